import random

import ./dice
import ./habit { Habit }
import ./helpers { failing, paired, passing, row, solid, striped }

expect giveaways(row(striped)) == [:too_few_repeats, :no_long_run, :predictable]
expect giveaways(row(solid)) == [:too_many_repeats, :predictable]
expect giveaways(row(paired)) == [:no_long_run, :predictable]
expect giveaways(row(passing)) == []
expect giveaways(row(failing)) == [:too_few_repeats, :predictable]

test "59 repeats aren't too many, and a run of 4 isn't long" {
  expect giveaways(row("G".repeat(60) + "BG".repeat(20))) == [:predictable]
  expect giveaways(row("G".repeat(61) + "BG".repeat(19) + "B")).has(:too_many_repeats)
  expect giveaways(row("GGGGB".repeat(20))).has(:no_long_run)
}

// Over 4,000 rows, 70 is four standard deviations.
test "a real coin shows a giveaway about 8% of the time" {
  set_time_limit(120s)
  var rng = random.new(1)
  tossed = List.filled_by(4000, _ => Habit.fair.draw(dice.roll(100, edit rng)))
  expect (tossed.count(balls => not giveaways(balls).is_empty()) - 320).abs() < 70
}
