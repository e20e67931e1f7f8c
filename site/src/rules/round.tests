import ./helpers { played }

// These ten balls have eight repeats, so the evidence says streaky.
fn verdict_on(guess: Habit, habit: Habit) -> Verdict {
  played("GGGGGBBBBB", habit, guess).verdict()
}

test "the same guess is right or unlucky, by what the urn was" {
  expect verdict_on(:streaky, :streaky) == :earned
  expect verdict_on(:streaky, :fair) == :unlucky
}

test "a guess against the evidence is called that even when it wins" {
  expect verdict_on(:fair, :fair) == :lucky
  expect verdict_on(:fair, :streaky) == :misread
  expect verdict_on(:choppy, :fair) == :misread
}
