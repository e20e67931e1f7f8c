// How a poured urn is shown: with all 40 balls, and always clear about which were out at the guess.
import test_tabs { BoundingBox, BrowserTab, css }

import ./helpers {
  chart_labels, expect_counts_match, expect_rack, guess_after, odds, open_after, read_rack,
}
import ./rules/habit { Habit }
import ./rules/helpers as rule_helpers { fair_urn, played, poured, streaky_urn }
import ./wording { explanation }

with test_tabs

// The first 15 balls say fair, and all 40 say streaky.
const turncoat = "GBGGBBGBBG" + "GGGGGGGGBB" + "BBBBBBBGGG" + "GGGGGBBBBB"

test "a poured urn shows all 40 balls on Play, in the table and in its replay" {
  tab = open_after([poured(streaky_urn, 10, :streaky, :streaky)])
  expect_rack(tab, ".stage", streaky_urn)
  expect_counts_match(tab, ".stage")
  for label in ["Play", "Review"] {
    tab.click(label)
    if label == "Review" {
      expect_rack(tab, "tbody", streaky_urn, columns: 20)
      tab.click("Replay urn 1")
    }

    expect_rack(tab, ".chart", streaky_urn, columns: 40)
    expect odds(tab) == "Odds after 40 balls 82% 18% <1%"
    expect tab.texts(css("figcaption, .streak-note")) == [
      "Ball 40 repeats blue, so streaky gains.",
      "In 40 balls, a fair urn makes a run of 8 or longer 13% of the time.",
    ]
    points = (tab.attribute(css("polyline.streaky"), "points") else "").words().list()
    expect points.size == 40 and points[39] == "98.8,17.8"
    expect tab.count(css(".plot circle.streaky[cx='98.8%'][cy='17.8%']")) == 1
  }
}

// The first ten balls say streaky, and all 40 say choppy.
test "poured balls change no verdict, no total and nothing in the mirror" {
  letters = "GGGGGBBBBB" + "GB".repeat(15)
  guess = each(Habit.streaky, Habit.fair, Habit.choppy)
  var readings = Set<List<Text>>()
  for round in [
    played(letters.first_bytes(10), :choppy, guess),
    poured(letters, 10, :choppy, guess),
  ] {
    tab = open_after(List.filled(10, round))
    var reading = tab.texts(css(".purse, .payout, .verdict"))
    tab.click("Review")
    reading.append(tab.texts(css(".summary, .verdict, tbody td:last-child")))
    for label in ["Mirror", "A is the fair one"] { tab.click(label) }
    reading.append(tab.texts(css(".guess-map")))
    reading.push(tab.attribute(css(".guess-map circle:first-of-type"), "cx") else "")
    expect reading.size == 30
    readings.add(
      reading.map(text => text.replace("At your guess, after 10 balls, ", "").lower_ascii())
    )
    tab.close()
  }

  expect readings.size == 1
}

test "the chart calls just the bought balls bought, and marks where the poured ones begin" {
  tab = open_after([poured(fair_urn, 35, :fair, :fair)])
  expect chart_labels(tab) == ["bought", "your guess", "poured"]
  expect tab.count(css(".bought[x='25.0%'][width='62.5%'], .guessed[x1='87.5%']")) == 2

  free = open_after([poured(fair_urn, 10, :fair, :fair)])
  expect chart_labels(free) == ["your guess", "poured"] and free.count(css(".bought")) == 0
  expect chart_labels(open_after([played(fair_urn, :fair, :fair)])) == ["bought"]
}

test "a poured urn's verdict and chart say when I guessed, on Play and in the replay" {
  tab = guess_after(15, turncoat, :streaky, :streaky)
  tab.click("Pour the rest")
  if each(false, true) {
    for label in ["Review", "Replay urn 1"] { tab.click(label) }
  }

  expect tab.texts(css(".purse, .verdict h3, .verdict p")) == [
    "125 points",
    "Against the evidence, but lucky",
    "At your guess, after 15 balls, the balls favored fair at 69%, and left streaky at 28%. "
      + "You got away with it this time.",
  ]
  expect odds(tab) == "Odds after 40 balls >99% <1% <1%"
  expect chart_labels(tab) == ["bought", "your guess", "poured"]
  expect tab.count(css(".guessed[x1='37.5%'], .guess-label[x='37.5%']")) == 2
}

test "Review's table says which balls were poured, and shows their runs on a phone" {
  set_time_limit(120s)
  tab = guess_after(15, turncoat, :streaky, :streaky)
  tab.click("Pour the rest")
  tab.resize(390, 844)
  tab.click("Review")
  expect tab.texts(css("tbody .run-length")) == ["2", "2", "2", "9", "9", "8", "5"]
  expect tab.bounding_boxes(css("tbody .run-length")).all(number => number.height >= 14.0)
  expect tab.texts(css("tbody .pour-note"))
    == ["You guessed after 15 balls, and poured the other 25."]
  expect tab.count(css("tbody .tray")) == 3
}

test "the table's shelves and trays follow the window across 1,168 px, and back" {
  set_time_limit(120s)
  tab = open_after([
    poured(turncoat, 15, :streaky, :streaky),
    played(turncoat[..15], :streaky, :fair),
  ])
  tab.click("Review")
  (first, second) = ("tbody tr:last-child", "tbody tr:first-child")
  for (width, columns, trays) in [(1168, 20, 2), (1167, 10, 3), (1168, 20, 2)] {
    tab.resize(width, 900)
    expect read_rack(tab, first, columns: columns) == turncoat
    expect tab.count(css("{first} .tray")) == trays and tab.count(css("{first} .pour-note")) == 1
    expect read_rack(tab, second, columns: columns) == turncoat[..15]
    expect tab.count(css("{second} .tray, {second} .pour-note")) == 0
  }
}

test "an urn that was bought to its end has nothing marked as poured" {
  tab = open_after([played(turncoat, :streaky, :streaky)])
  expect tab.texts(css(".verdict p")) == ["You backed the favorite, streaky at >99%. Well read."]
  expect chart_labels(tab) == ["bought"]
  tab.click("Review")
  expect tab.count(css("tbody .ball")) == 40 and tab.count(css(".tray, .pour-note")) == 0
}

const guess_points = [10, 15, 20, 25, 30, 35]

// The widths of phones upright and on their sides, of a tablet and of a desktop.
const widths = [320, 390, 720, 844, 1024, 1280]

// This urn is a toss-up after 15 balls, so that every kind of explanation comes up.
const wavering = "GGGBBBGGGB" + "BGGBBGBGBG" + "BGBGBGBGGB" + "GBBBBBBBBB"

test "a pour adds the number of balls at the guess to any verdict, and changes nothing else" {
  (seen, guess) = (guess_points[each(0..6)], each(Habit.streaky, Habit.fair, Habit.choppy))
  unpoured = explanation(played(wavering[..seen], :fair, guess))
  after = explanation(poured(wavering, seen, :fair, guess))
  expect after.lower_ascii() == "at your guess, after {seen} balls, {unpoured.lower_ascii()}"
}

fn middle_of(box: BoundingBox) -> BoundingBox {
  BoundingBox { x: box.x + box.width / 2.0, y: box.y + box.height / 2.0, width: 0.1, height: 0.1 }
}

fn spans(outer: BoundingBox, inner: BoundingBox) -> Bool {
  outer.x <= inner.x and inner.x + inner.width <= outer.x + outer.width + 0.5
}

fn expect_clear_labels(tab: BrowserTab, panel: Str, seen: Int) {
  (plot, label) = (tab.bounding_box(css(".chart")), tab.bounding_box(css(".guess-label")))
  expect (middle_of(label).x - plot.x - plot.width * F64(seen) / 40.0).abs() < 1.0

  words = tab.bounding_boxes(css(".plot text"))
  others = tab.bounding_boxes(css(".odds, .plot circle, .evidence .strip, .evidence input"))
  frame = tab.bounding_box(css(panel))
  expect words.all(word => spans(frame, word) and words.count(other => other.overlaps(word)) == 1)
  expect not others.any(other => other.overlaps(label))
}

test "wherever I guessed, at any width, the chart's labels are clear of each other" {
  set_time_limit(120s)
  seen = guess_points[each(0..6)]
  tab = open_after([poured(turncoat, seen, :streaky, :streaky)])
  for panel in [".play > .panel:not(.stage)", "dialog .panel"] {
    if panel == "dialog .panel" {
      for label in ["Review", "Replay urn 1"] { tab.click(label) }
    }

    for width in widths {
      tab.resize(width, 900)
      expect_clear_labels(tab, panel, seen)
    }
  }
}

test "wherever I guessed, at any width, the table marks just the poured balls, large enough to read" {
  set_time_limit(120s)
  tab = open_after(guess_points.map(seen => poured(turncoat, seen, :streaky, :streaky)))
  tab.click("Review")
  tab.resize(widths[each(0..6)], 900)
  for i, seen in guess_points {
    row = "tbody tr:nth-last-child({i + 1})"
    expect tab.texts(css("{row} .pour-note"))
      == ["You guessed after {seen} balls, and poured the other {40 - seen}."]

    trays = tab.bounding_boxes(css("{row} .tray"))
    balls = tab.bounding_boxes(css("{row} .ball"))
    expect balls.map(ball => trays.any(tray => tray.overlaps(middle_of(ball))))
      == List.filled_by(40, index => index >= seen)

    cell = tab.bounding_box(css("{row} td:nth-child(2)"))
    expect balls.all(ball => ball.width >= 15.0 and spans(cell, ball))
    expect tab.bounding_boxes(css("{row} .run-length")).all(number => number.height >= 11.0)
  }
}
