// Pouring out the rest of an urn, after the guess.
import test_tabs { BrowserTab, css, wait }

import ./helpers { expect_counts_match, expect_rack, open_after, played, poured }
import ./rules/habit { Habit }

with test_tabs

const streaky_urn = "GGGGGBGGBB" + "BBGBGBBGBG" + "GGGGBBBBBB" + "BGBBBBBBBB"
const fair_urn = "GGBGBBBBGG" + "GGGBBGBGBG" + "BGBGBGBBGG" + "BBBGBGGBGG"

fn odds(tab: BrowserTab) -> Text { tab.texts(css(".odds .muted, .odds strong")).join(" ") }

fn chart_labels(tab: BrowserTab) -> List<Text> { tab.texts(css(".plot text:not(.level)")) }

test "a poured urn shows all 40 balls on Play, in the table and in its replay" {
  tab = open_after([poured(streaky_urn, 10, :streaky, :streaky)])
  expect_rack(tab, ".stage", streaky_urn)
  expect_counts_match(tab, ".stage")
  for label in ["Play", "Review"] {
    tab.click(label)
    if label == "Review" {
      expect_rack(tab, "tbody", streaky_urn, columns: 20)
      tab.click("Replay urn 1")
    }

    expect_rack(tab, ".chart", streaky_urn, columns: 40)
    expect odds(tab) == "Odds after 40 balls 82% 18% <1%"
    expect tab.texts(css("figcaption, .streak-note")) == [
      "Ball 40 repeats blue, so streaky gains.",
      "In 40 balls, a fair urn makes a run of 8 or longer 13% of the time.",
    ]
    points = (tab.attribute(css("polyline.streaky"), "points") else "").words().list()
    expect points.size == 40 and points[39] == "98.8,17.8"
    expect tab.count(css(".plot circle.streaky[cx='98.8%'][cy='17.8%']")) == 1
  }
}

test "the chart calls just the bought balls bought, and marks where the poured ones begin" {
  tab = open_after([poured(fair_urn, 35, :fair, :fair)])
  expect chart_labels(tab) == ["bought", "poured"]
  expect tab.count(css(".bought[x='25.0%'][width='62.5%'], .guessed[x1='87.5%']")) == 2

  free = open_after([poured(fair_urn, 10, :fair, :fair)])
  expect chart_labels(free) == ["poured"] and free.count(css(".bought")) == 0
  expect chart_labels(open_after([played(fair_urn, :fair, :fair)])) == ["bought"]
}

// The first ten balls say streaky, and all 40 say choppy.
test "poured balls change no verdict, no total and nothing in the mirror" {
  letters = "GGGGGBBBBB" + "GB".repeat(15)
  guess = each(Habit.streaky, Habit.fair, Habit.choppy)
  var readings = Set<List<Text>>()
  for round in [
    played(letters.first_bytes(10), :choppy, guess),
    poured(letters, 10, :choppy, guess),
  ] {
    tab = open_after(List.filled(10, round))
    var reading = tab.texts(css(".purse, .payout, .verdict"))
    tab.click("Review")
    reading.append(tab.texts(css(".summary, .verdict, tbody td:last-child")))
    for label in ["Mirror", "A is the fair one"] { tab.click(label) }
    reading.append(tab.texts(css(".guess-map")))
    reading.push(tab.attribute(css(".guess-map circle:first-of-type"), "cx") else "")
    expect reading.size == 30
    readings.add(reading)
    tab.close()
  }

  expect readings.size == 1
}
