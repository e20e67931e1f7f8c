import random

import ./dice
import ./habit { Habit }
import ./helpers { failing, paired, passing, row, solid, striped }

// The balls that aren't marked, numbered from 1.
fn unmarked(letters: Str) -> List<Int> {
  found = marks(row(letters))
  List.filled_by(found.size, i => i + 1).filter(number => not found[number - 1])
}

test "the page bets on a switch until it has something to go on" {
  expect unmarked(striped) == [1]
  expect unmarked(solid) == [1, 2, 3, 4]
  expect unmarked(paired) == [1, 2, 4]
  expect unmarked(passing)[..6] == [1, 4, 6, 7, 11, 13]
}

expect [striped, solid, paired, passing, failing].map(letters => right_bets(row(letters)))
  == [99, 96, 97, 59, 60]

expect marks(row("")).is_empty() and right_bets(row("G")) == 0

// Spells the steps out, and keeps a note of each three that have come in a row.
fn modeled_marks(balls: [Color]) -> List<Bool> {
  var steps = "", seen = List<Text>(), found: List<Bool> = [false]
  for i in 1..balls.size {
    lead_in = if steps.size < 2 { "" } else { steps[steps.size - 2..] }
    repeated = seen.count(three => three == "{lead_in}R")
    switched = seen.count(three => three == "{lead_in}S")
    step = if balls[i] == balls[i - 1] { "R" } else { "S" }
    found.push(step == if repeated > switched { "R" } else { "S" })
    if lead_in.size == 2 { seen.push("{lead_in}{step}") }
    steps.add(step)
  }

  found
}

test "the marks agree with a plain model" (seed: u64, maker: Habit) {
  var rng = random.new(seed)
  balls = maker.draw(dice.roll(100, edit rng))
  expect marks(balls) == modeled_marks(balls)
}
