import ./helpers { repeating, row }

test "three repeats and a switch weigh 27 to 16 to 3" {
  balls = row("GGGBB")
  expect Habit.all.map(habit => likelihood(habit, balls)) == [27, 16, 3]
  expect probability(:fair, balls) == 16.0 / 46.0
  expect favorite(balls) == :streaky
}

test "the trail starts level, and each point knows only the balls up to it" {
  expect trail(:streaky, row("GGGB")) == [1.0 / 3.0, 3.0 / 6.0, 9.0 / 14.0, 9.0 / 20.0]
}

test "a run of five doesn't make an urn streaky" {
  expect favorite(row("GGGGGBGBGB")) == :fair
  expect not is_sensible(:streaky, row("GGGGGBGBGB"))
}

test "both sides of a toss-up are sensible" {
  // Nine repeats in 14 pairs weigh 19,683 to 16,384 to 243.
  expect Habit.all.map(guess => is_sensible(guess, row("GGGBBBGGGBBGGBB"))) == [true, true, false]
}

test "a clear second place isn't sensible" {
  // Three repeats in 9 pairs weigh 27 to 512 to 729.
  expect Habit.all.map(guess => is_sensible(guess, row("GGBBGGBGBG"))) == [false, false, true]
}

test "the most lopsided rows can be weighed" {
  expect favorite(row("G".repeat(40))) == :streaky
  expect is_sensible(:choppy, row("GB".repeat(20)))
  expect favorite(row("")) == :fair
}

// Only the counts of repeats and switches matter, so these stand for every row that can be judged.
test "no verdict is at odds with the percentages that are shown beside it" {
  for size in 10..=40 by 5 {
    for repeats in 0..size {
      balls = row(repeating(repeats, size))
      expect (Habit.all.sum(guess => probability(guess, balls)) - 1.0).abs() < 1e-9
      for guess in Habit.all {
        odds = probability(guess, balls)
        expect if is_sensible(guess, balls) { odds > 0.42 } else { odds < 0.43 }
      }
    }
  }
}
