import ./helpers { failing, paired, passing, played, row, solid, striped }
import ./rows { Row }

test "the oddest ideas get their row, and don't touch the fair one" (seed: u64) {
  plain = Lineup(Reading([played("GGGGGGGGGG", :streaky, :fair)], []), seed)
  zebra = Lineup(Reading([played("GBGBGBGBGB", :streaky, :fair)], []), seed)
  expect (repeats(plain.imagined), repeats(zebra.imagined)) == (99, 0)
  expect plain.fair == zebra.fair
}

// Each bound is about four standard deviations.
test "the fair row has a coin's mean and spread, and comes first half the time" {
  lineups = List.filled_by(
    1000,
    seed => Lineup(Reading([played("GBGBGBGBGB", :streaky, :fair)], []), u64(seed)),
  )
  errors = lineups.map(lineup => F64(repeats(lineup.fair)) - 49.5)
  expect (errors.sum() / 1000.0).abs() < 0.65
  expect (errors.sum(error => error * error) / 1000.0 - 24.75).abs() < 4.5
  expect (lineups.count(lineup => lineup.is_fair_first) - 500).abs() < 65
}

test "the imagined row spreads its repeats evenly" {
  var rng = random.new(1)
  rows = List.filled_by(1000, _ => row_with(33, edit rng))
  for i in [1, 50, 99] {
    expect (rows.count(drawn => drawn[i] == drawn[i - 1]) - 333).abs() < 60
  }
}

fn made(all_letters: List<Text>) -> List<Row> { all_letters.map(letters => row(letters)) }

test "the latest three rows alone make the mirror's row, and not the fair one" (seed: u64) {
  rounds = [played("GGBBGGBGBG", :streaky, :fair)]
  histories: List<List<Text>> = [
    [],
    [passing],
    [passing, failing],
    [solid, paired],
    [solid, paired, paired],
    [solid, paired, paired, paired],
    [striped],
    [solid],
  ]
  lineups = histories.map(history => Lineup(Reading(rounds, made(history)), seed))
  expect lineups.map(lineup => repeats(lineup.imagined)) == [33, 40, 40, 75, 66, 50, 0, 99]
  expect lineups.all(lineup => lineup.fair == lineups[0].fair)
}
