// What the player's guesses say about their idea of fairness.
import ./balls { pairs, repeats }
import ./evidence
import ./habit { Habit }
import ./leaning { Lean }
import ./round { Round }
import ./rows { row_size }

// The share of pairs that were repeats, across all the urns that got this guess.
fn repeat_rate(rounds: [Round], guess: Habit) -> F64? {
  chosen = rounds.filter(round => round.guess == guess)
  if chosen.is_empty() { return none }
  F64(chosen.sum(round => repeats(round.balls))) / F64(chosen.sum(round => pairs(round.balls)))
}

// The repeat rate that looks fair to this player. If they've called nothing fair, it's halfway
// between what they call choppy and what they call streaky, with the ends of the scale standing in
// for a guess that they never made.
pub fn fair_rate(rounds: [Round]) -> F64 {
  if repeat_rate(rounds, :fair) is some(rate) { return rate }
  ((repeat_rate(rounds, :choppy) else 0.0) + (repeat_rate(rounds, :streaky) else 1.0)) / 2.0
}

// How many repeats a row would have at that rate.
pub fn fair_repeats(rounds: [Round]) -> Int {
  (fair_rate(rounds) * F64(row_size - 1)).round().to_int() else panic("a rate is finite")
}

// `percent` is the repeat rate that looks fair to the player, as the page shows it.
pub fn lean(percent: Int, rounds: [Round]) -> Lean {
  claim (result == :about_right) == (45 <= percent <= 55)

  // Nobody is told that they misjudge chance, unless the review faults a guess that erred that way.
  claim if result == :too_few_streaks {
    percent < 50 and any round in rounds { is_misjudged_as(round, :streaky, :choppy) }
  }

  claim if result == :too_many_streaks {
    percent > 50 and any round in rounds { is_misjudged_as(round, :choppy, :streaky) }
  }

  if 45 <= percent <= 55 { return :about_right }

  // The rate also depends on which urns came up, so most of the mistakes have to point its way.
  too_streaky = rounds.count(round => slip(round) > 0)
  too_choppy = rounds.count(round => slip(round) < 0)
  if percent < 50 and too_streaky > too_choppy { return :too_few_streaks }
  if percent > 50 and too_choppy > too_streaky { return :too_many_streaks }
  :unclear
}

// How much streakier the guess was than the balls, or 0 if it was sensible.
fn slip(round: Round) -> Int {
  if round.verdict().is_sensible { return 0 }
  round.guess.repeat_chance - evidence.favorite(round.balls).repeat_chance
}

// The guess went against the evidence, toward one end of the scale or away from the other.
spec fn is_misjudged_as(round: Round, toward: Habit, away_from: Habit) -> Bool {
  not round.verdict().is_sensible
    and (round.guess == toward or evidence.favorite(round.balls) == away_from)
}
