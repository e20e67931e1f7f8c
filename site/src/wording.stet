// The page's sentences that depend on numbers.
import ./rules/balls { Color }
import ./rules/bets
import ./rules/coin
import ./rules/evidence
import ./rules/giveaway { Giveaway, giveaways }
import ./rules/guess_reading
import ./rules/habit { Habit }
import ./rules/intuition { Reading }
import ./rules/lineup { Lineup }
import ./rules/round { Round }
import ./rules/row_reading { Sample }
import ./rules/streaks

const usual_range = "{coin.fewest_usual} to {coin.most_usual}"

fn whole_percent(share: F64) -> Int { (share * 100.0).round().to_int_clamped(0, 100) }

// Nothing here is ever certain, so a probability isn't rounded to 0% or 100%.
pub fn percent(probability: F64) -> Text {
  match whole_percent(probability) {
    0 => "<1%"
    100 => ">99%"
    whole => "{whole}%"
  }
}

pub fn signed(points: Int) -> Text {
  if points > 0 { "+{points}" } else if points < 0 { "−{-points}" } else { "0" }
}

pub fn payout(round: Round) -> Text {
  if round.spent() == 0 { return "{signed(round.points())} points" }
  "{signed(round.points())} points ({round.winnings()} won, {round.spent()} spent)"
}

// Why the guess got its verdict. Poured balls may tell another story, so then it says which
// counted.
pub fn explanation(round: Round) -> Text {
  reason = "{standing(round)} {outcome(round)}"
  if round.poured.is_empty() { return reason }
  "At your guess, after {round.balls.size} balls, {reason[..1].lower_ascii()}{reason[1..]}"
}

fn standing(round: Round) -> Text {
  favorite = evidence.favorite(round.balls)
  (best, yours) = (rated(favorite, round), rated(round.guess, round))
  if round.guess == favorite { return "You backed the favorite, {best}." }
  if round.verdict().is_sensible { return "It was a close call between {best} and {yours}." }
  "The balls favored {best}, and left {yours}."
}

fn outcome(round: Round) -> Text {
  has_favorite_won = round.habit == evidence.favorite(round.balls)
  match round.verdict() {
    :earned => "Well read."
    :unlucky if has_favorite_won => "It could have gone either way."
    :unlucky => "The balls left {rated(round.habit, round)}, but such things happen."
    :lucky => "You got away with it this time."
    :misread if has_favorite_won => "Following them would have won."
    :misread => "Following them would have lost too."
  }
}

fn rated(habit: Habit, round: Round) -> Text {
  "{habit.name} at {percent(evidence.probability(habit, round.balls))}"
}

// What the last of these balls added to the evidence.
pub fn last_ball(row: [Color]) -> Text {
  [.., before, last] = row else return "Ball 1 has nothing to repeat, so all three start level."
  if last == before {
    return "Ball {row.size} repeats {last.name}, so streaky gains."
  }

  "Ball {row.size} switches to {last.name}, so choppy gains."
}

// Puts the longest run in perspective, if it's long enough to have looked like a streak.
pub fn streak_note(row: [Color]) -> Text? {
  longest = balls.longest_run(row)
  if longest < 3 { return none }
  chance = percent(streaks.chance_of_run(longest, row.size))
  "In {row.size} balls, a fair urn makes a run of {longest} or longer {chance} of the time."
}

// Unlike a probability, a rate that was observed can be 0% or 100%.
pub fn rate(share: F64) -> Text { "{whole_percent(share)}%" }

// The repeats in the mirror's two rows, beside a coin's usual range.
pub fn pair_comparison(lineup: Lineup) -> Text {
  (yours, fair) = (balls.repeats(lineup.imagined), balls.repeats(lineup.fair))
  "Your idea of fair made {yours} repeats, and the coin made {fair}. "
    + "About 19 times in 20, a coin makes {usual_range}."
}

// How the player's idea of fair differs from the real thing.
pub fn leaning(reading: Reading, rounds: [Round]) -> Text {
  match reading.source {
    :guesses => leaning_of_guesses(reading.rate, rounds)
    :rows(latest) => leaning_of_rows(latest)
  }
}

fn leaning_of_guesses(fair_rate: F64, rounds: [Round]) -> Text {
  ending = match guess_reading.lean(whole_percent(fair_rate), rounds) {
    :too_few_streaks => "real randomness is streakier than you expect. Most people lean your way."
    :about_right => "you’re close. Most people expect fewer streaks than chance really makes."
    :too_many_streaks => "you allow more streaks than chance makes. Most people lean the other way."
    :unclear => "there’s a gap, but it may just be the luck of the urns that you were dealt."
  }

  "A fair urn repeats 50% of the time, so {ending}"
}

fn leaning_of_rows(latest: Sample) -> Text {
  (least, most) = coin.usual_total(latest.rows)
  ending = match latest.lean() {
    :too_few_streaks => "you expect too few streaks. Most people lean your way."
    :too_many_streaks => "you allow too many streaks. Most people lean the other way."
    else => "a coin could have done the same."
  }

  repeats = latest.total.with_noun("repeat", "repeats")
  "A fair urn repeats 50% of the time. "
    + "You made {repeats} in {latest.rows.with_noun("row", "rows")}. "
    + "A coin usually makes {least} to {most}, so {ending}"
}

// What the estimate of the player's idea of fair rests on.
pub fn basis(reading: Reading, rounds: [Round]) -> Text {
  count = rounds.count(round => round.guess == :fair)
  match reading.source {
    :rows(latest) =>
      "Your rate comes from your {latest.rows.with_noun("finished row", "latest rows")}. "
        + "Your guesses, on the map, would put it at {rate(guess_reading.fair_rate(rounds))}."
    :guesses if count == 0 =>
      "You haven’t called an urn fair yet, so this is a rough reading from your other guesses."
    :guesses => "Your rate comes from the {count.with_noun("urn", "urns")} you called fair. "
      + "The more you play, the better the likeness."
  }
}

pub const passes = "Could pass for a coin"

pub fn row_verdict(found: [Giveaway]) -> Text {
  if found.is_empty() { passes } else { found.map(one => one.title).join(" · ") }
}

pub fn giveaway_count(row: [Color]) -> Text {
  count = giveaways(row).size
  if count == 0 { "no giveaway" } else { count.with_noun("giveaway", "giveaways") }
}

// The player's number, beside a coin's usual range.
pub fn comparison(found: Giveaway, row: [Color]) -> Text {
  match found {
    :too_few_repeats | :too_many_repeats =>
      "You made {balls.repeats(row)}, and a coin usually makes {usual_range}."
    :no_long_run =>
      "Your longest is {balls.longest_run(row)}, and a coin’s is usually {coin.long_run} or more."
    :predictable =>
      "The page won {bets.right_bets(row)} bets, and against a coin it usually wins {usual_range}."
  }
}
