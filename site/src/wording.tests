import ./rules/helpers { played }

expect [0.004, 0.005, 0.616, 0.996].map(percent) == ["<1%", "1%", "62%", ">99%"]
expect [95, 0, -5].map(signed) == ["+95", "0", "−5"]

test "a toss-up is explained as one" {
  round = played("GGGBBBGGGBBGGBB", :streaky, :fair)
  expect explanation(round)
    == "It was a close call between streaky at 54% and fair at 45%. It could have gone either way."
}

test "a rate within five points of a half is close" {
  wary = [played("GGGBBGGBBG", :fair, :streaky)]
  lax = [played("GGGGGBBBBB", :fair, :fair)]
  expect leaning_of_guesses(0.44, wary).contains("streakier than you expect")
  expect leaning_of_guesses(0.45, wary).contains("you’re close")
    and leaning_of_guesses(0.55, lax).contains("you’re close")
  expect leaning_of_guesses(0.56, lax).contains("you allow more streaks")
}
