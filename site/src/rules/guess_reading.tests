import ./helpers { played }

// The real habit is streaky in all of these tests, since only the guess should count.
test "the idea of fair pools the pairs of the urns that were called fair" {
  rounds = [
    played("GGBGBGBGBG", :streaky, :fair),
    played("GGGGGBBBBB", :streaky, :streaky),
    played("GGBBGGBBGGBBGGB", :streaky, :fair),
  ]
  expect fair_rate(rounds) == 8.0 / 23.0
  expect fair_repeats(rounds) == 34
}

test "someone who calls nothing fair still has an idea of it" {
  (streaky, choppy) = (
    played("GGGGBBBBGGGGBBBBG", :streaky, :streaky),
    played("GGBBGBGBGBGBGBGBG", :streaky, :choppy),
  )
  expect fair_rate([streaky, choppy]) == (0.75 + 0.125) / 2.0
  expect fair_rate([streaky]) == 0.375
  expect fair_rate([choppy]) == 0.5625
}

test "a lean is found when most of the mistakes point the same way as the rate" {
  (wary, lax) = (played("GBGBGBGBGB", :streaky, :fair), played("GGGGGBBBBB", :streaky, :fair))
  histories: List<List<Round>> = [[wary, lax, wary], [wary, lax], [lax, wary, lax]]
  expect histories.map(rounds => lean(30, rounds)) == [:too_few_streaks, :unclear, :unclear]
  expect histories.map(rounds => lean(70, rounds)) == [:unclear, :unclear, :too_many_streaks]
}
