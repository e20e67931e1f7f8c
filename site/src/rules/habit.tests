import random

// Over 10,000 pairs, 200 is at least four standard deviations.
test "each habit repeats as often as its summary says" {
  var rng = random.new(1)
  for (habit, expected) in [(Habit.streaky, 7500), (Habit.fair, 5000), (Habit.choppy, 2500)] {
    expect (balls.repeats(habit.draw(dice.roll(10_001, edit rng))) - expected).abs() < 200
  }
}

test "the first ball gives no habit away" {
  var rng = random.new(2)
  for habit in Habit.all {
    firsts = List.filled_by(10_000, _ => habit.draw(dice.roll(1, edit rng))[0])
    expect (firsts.count(ball => ball == :gold) - 5000).abs() < 200
  }
}
