import ./helpers { failing, paired, passing, played, row, solid, striped }

// The real habit is streaky in all of these tests, since only the guess should count.
test "the idea of fair pools the pairs of the urns that were called fair" (seed: u64) {
  rounds = [
    played("GGBGBGBGBG", :streaky, :fair),
    played("GGGGGBBBBB", :streaky, :streaky),
    played("GGBBGGBBGGBBGGB", :streaky, :fair),
  ]
  expect fair_rate(rounds) == 8.0 / 23.0
  expect repeats(Lineup(rounds, [], seed).imagined) == 34
}

test "someone who calls nothing fair still has an idea of it" {
  (streaky, choppy) = (
    played("GGGGBBBBGGGGBBBBG", :streaky, :streaky),
    played("GGBBGBGBGBGBGBGBG", :streaky, :choppy),
  )
  expect fair_rate([streaky, choppy]) == (0.75 + 0.125) / 2.0
  expect fair_rate([streaky]) == 0.375
  expect fair_rate([choppy]) == 0.5625
}

test "a lean is found when most of the mistakes point the same way as the rate" {
  (wary, lax) = (played("GBGBGBGBGB", :streaky, :fair), played("GGGGGBBBBB", :streaky, :fair))
  histories: List<List<Round>> = [[wary, lax, wary], [wary, lax], [lax, wary, lax]]
  expect histories.map(rounds => lean(30, rounds)) == [:too_few_streaks, :unclear, :unclear]
  expect histories.map(rounds => lean(70, rounds)) == [:unclear, :unclear, :too_many_streaks]
}

test "the oddest ideas get their row, and don't touch the fair one" (seed: u64) {
  plain = Lineup([played("GGGGGGGGGG", :streaky, :fair)], [], seed)
  zebra = Lineup([played("GBGBGBGBGB", :streaky, :fair)], [], seed)
  expect (repeats(plain.imagined), repeats(zebra.imagined)) == (99, 0)
  expect plain.fair == zebra.fair
}

// Each bound is about four standard deviations.
test "the fair row has a coin's mean and spread, and comes first half the time" {
  lineups =
    List.filled_by(1000, seed => Lineup([played("GBGBGBGBGB", :streaky, :fair)], [], u64(seed)))
  errors = lineups.map(lineup => F64(repeats(lineup.fair)) - 49.5)
  expect (errors.sum() / 1000.0).abs() < 0.65
  expect (errors.sum(error => error * error) / 1000.0 - 24.75).abs() < 4.5
  expect (lineups.count(lineup => lineup.is_fair_first) - 500).abs() < 65
}

test "the imagined row spreads its repeats evenly" {
  var rng = random.new(1)
  rows = List.filled_by(1000, _ => row_with(33, edit rng))
  for i in [1, 50, 99] {
    expect (rows.count(drawn => drawn[i] == drawn[i - 1]) - 333).abs() < 60
  }
}

fn made(all_letters: List<Text>) -> List<Row> { all_letters.map(letters => row(letters)) }

test "the latest three rows alone make the mirror's row, and not the fair one" (seed: u64) {
  rounds = [played("GGBBGGBGBG", :streaky, :fair)]
  histories: List<List<Text>> = [
    [],
    [passing],
    [passing, failing],
    [solid, paired],
    [solid, paired, paired],
    [solid, paired, paired, paired],
    [striped],
    [solid],
  ]
  lineups = histories.map(history => Lineup(rounds, made(history), seed))
  expect lineups.map(lineup => repeats(lineup.imagined)) == [33, 40, 40, 75, 66, 50, 0, 99]
  expect lineups.all(lineup => lineup.fair == lineups[0].fair)
}

test "a total at either end of a coin's range is still within it" {
  (count, least, most) = each((1, 40, 59), (2, 85, 113), (3, 132, 165))
  expect [least - 1, least, most, most + 1].map(total => Sample { rows: count, total }.lean())
    == [:too_few_streaks, :about_right, :about_right, :too_many_streaks]
}
