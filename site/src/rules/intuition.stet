// What the player's rows, or else their guesses, say about their idea of fairness, and a row of
// balls to match it.
import random { Rng }

import ./balls { Color, pairs, repeats }
import ./coin
import ./dice
import ./evidence
import ./habit { Habit }
import ./round { Round }
import ./rows { Row, row_size }

pub const urns_needed = 10

// The share of pairs that were repeats, across all the urns that got this guess.
pub fn repeat_rate(rounds: [Round], guess: Habit) -> F64? {
  chosen = rounds.filter(round => round.guess == guess)
  if chosen.is_empty() { return none }
  F64(chosen.sum(round => repeats(round.balls))) / F64(chosen.sum(round => pairs(round.balls)))
}

// The repeat rate that looks fair to this player. If they've called nothing fair, it's halfway
// between what they call choppy and what they call streaky, with the ends of the scale standing in
// for a guess that they never made.
pub fn fair_rate(rounds: [Round]) -> F64 {
  if repeat_rate(rounds, :fair) is some(rate) { return rate }
  ((repeat_rate(rounds, :choppy) else 0.0) + (repeat_rate(rounds, :streaky) else 1.0)) / 2.0
}

// How many repeats the mirror's row has. Once there's a finished row, the guesses play no part.
fn expected_repeats(rounds: [Round], finished: [Row]) -> Int {
  if sample(finished) is some(latest) { return latest.average() }
  (fair_rate(rounds) * F64(row_size - 1)).round().to_int() else panic("a rate is finite")
}

// What the mirror says that the player expects of chance.
pub type Lean = too_few_streaks | about_right | too_many_streaks | unclear

// The lean of a player who has no finished row. `percent` is the repeat rate that looks fair to
// them, as the page shows it.
pub fn lean(percent: Int, rounds: [Round]) -> Lean {
  claim (result == :about_right) == (45 <= percent <= 55)

  // Nobody is told that they misjudge chance, unless the review faults a guess that erred that way.
  claim if result == :too_few_streaks {
    percent < 50 and any round in rounds { is_misjudged_as(round, :streaky, :choppy) }
  }

  claim if result == :too_many_streaks {
    percent > 50 and any round in rounds { is_misjudged_as(round, :choppy, :streaky) }
  }

  if 45 <= percent <= 55 { return :about_right }

  // The rate also depends on which urns came up, so most of the mistakes have to point its way.
  too_streaky = rounds.count(round => slip(round) > 0)
  too_choppy = rounds.count(round => slip(round) < 0)
  if percent < 50 and too_streaky > too_choppy { return :too_few_streaks }
  if percent > 50 and too_choppy > too_streaky { return :too_many_streaks }
  :unclear
}

// How much streakier the guess was than the balls, or 0 if it was sensible.
fn slip(round: Round) -> Int {
  if round.verdict().is_sensible { return 0 }
  round.guess.repeat_chance - evidence.favorite(round.balls).repeat_chance
}

// The guess went against the evidence, toward one end of the scale or away from the other.
spec fn is_misjudged_as(round: Round, toward: Habit, away_from: Habit) -> Bool {
  not round.verdict().is_sensible
    and (round.guess == toward or evidence.favorite(round.balls) == away_from)
}

// The player's latest rows: how many there are, and their repeats in all.
pub data Sample { rows: Int, total: Int } where 1 <= rows <= 3 and 0 <= total <= 99 * rows

// `finished` has the oldest first.
pub fn sample(finished: [Row]) -> Sample? {
  claim never panics
  claim (result is none) == finished.is_empty()
  claim if result is some(latest) {
    latest.rows == min(finished.size, 3)
      and latest.total == finished[finished.size - latest.rows..].sum(row => repeats(row))
  }

  if finished.is_empty() { return none }
  recent = finished[max(finished.size - 3, 0)..]
  Sample { rows: recent.size, total: recent.sum(row => repeats(row)) }
}

pub fn Sample.rate(self) -> F64 { F64(@total) / F64(@rows * (row_size - 1)) }

// The nearest whole number of repeats, with halves rounded up.
fn Sample.average(self) -> Int {
  claim -@rows < 2 * (result * @rows - @total) <= @rows

  (2 * @total + @rows) / (2 * @rows)
}

pub fn Sample.lean(self) -> Lean {
  claim (result == :too_few_streaks) == (@total < [40, 85, 132][@rows - 1])
  claim (result == :too_many_streaks) == (@total > [59, 113, 165][@rows - 1])

  // Nobody is told that they lean if their rows repeated from 45% to 55% of the time.
  claim if 45 * 99 * @rows <= 100 * @total <= 55 * 99 * @rows { result == :about_right }

  (least, most) = coin.usual_total(@rows)
  if @total < least {
    :too_few_streaks
  } else if @total > most {
    :too_many_streaks
  } else {
    :about_right
  }
}

// A row with exactly this many repeats. Every way of placing them is equally likely.
fn row_with(wanted: Int, edit rng: Rng) -> List<Color> {
  require 0 <= wanted < row_size
  claim result.size == row_size and repeats(result) == wanted

  var row = Habit.fair.draw(dice.roll(1, edit rng)), owed = wanted
  for i in 1..row_size {
    invariant row.size == i and 0 <= owed <= row_size - i and repeats(row) + owed == wanted

    last = row[i - 1]
    if rng.below(row_size - i) < owed {
      row.push(last)
      owed -= 1
    } else {
      row.push(last.other())
    }
  }

  row
}

// Two rows to set side by side, in an order that gives nothing away.
pub data Lineup { imagined: List<Color>, fair: List<Color>, is_fair_first: Bool }

// The fair row is the first one drawn. Picking a nicely streaky one would make it unfair.
pub fn Lineup.new(rounds: [Round], finished: [Row], seed: u64) -> Lineup {
  claim Habit.fair.makes(result.fair, first_rolls(seed)) and result.imagined.size == 100
  claim repeats(result.imagined) == expected_repeats(rounds, finished)
  claim if sample(finished) is some(latest) { repeats(result.imagined) == latest.average() }

  var rng = random.new(seed)
  fair = Habit.fair.draw(dice.roll(row_size, edit rng))
  imagined = row_with(expected_repeats(rounds, finished), edit rng)
  Lineup { imagined, fair, is_fair_first: rng.chance(0.5) }
}

// The first hundred rolls that a seed gives.
spec fn first_rolls(seed: u64) -> List<dice.Roll> {
  var rng = random.new(seed)
  dice.roll(100, edit rng)
}
