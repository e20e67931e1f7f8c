import ./rules/helpers { row }

expect [0.004, 0.005, 0.616, 0.996].map(percent) == ["<1%", "1%", "62%", ">99%"]
expect [95, 0, -5].map(signed) == ["+95", "0", "−5"]

test "a toss-up is explained as one" {
  round = Round { habit: :streaky, balls: row("GGGBBBGGGBBGGBB"), guess: :fair }
  expect explanation(round)
    == "It was a close call between streaky at 54% and fair at 45%. It could have gone either way."
}
