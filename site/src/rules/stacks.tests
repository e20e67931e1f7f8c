import ./helpers { played }

test "an urn goes to the nearest ninth, and a half goes up" {
  (letters, ninths) = each(
    ("GB".repeat(20), 0),
    ("GGBBGGBBGB", 4),
    ("GGBBGGBBGGBBGGB", 5),       // 50%
    ("GGGBBGGGBBGBBGGBBBGG", 5),  // 58%
    ("GGGGGBBBBGGGGBBBBGGG", 7),  // 79%
    ("G".repeat(40), 9),
  )
  expect place(played(letters, :fair, :fair)) == ninths
}

test "a stack has dots for its latest five urns, and counts the rest" {
  habits: List<Habit> = [:choppy, :choppy, :fair, :streaky, :fair, :fair, :streaky]
  rounds = habits.map(habit => played("GGBBGGBBGB", habit, :fair))
  expect lane(rounds, :fair)[4]
    == Stack { dots: [:streaky, :fair, :fair, :streaky, :fair], more: 2 }
  expect lane(rounds, :choppy).all(stack => stack == Stack {})
}
