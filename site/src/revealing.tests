// The reveal's chart, and its note on streaks.
import test_tabs { BrowserTab, css, wait }

import ./helpers { expect_rack, open_after, open_urn, read_rack }
import ./rules/helpers as rule_helpers { played, poured, streaky_urn }

with test_tabs

// Nine repeats in 14 pairs weigh 19,683 to 16,384 to 243.
const toss_up = "GGGBBBGGGBBGGBB"

// This waits until the chart can be dragged.
fn open_toss_up() -> BrowserTab {
  tab = open_after([played(toss_up, :fair, :streaky)])
  wait(600ms)
  tab
}

// The first four points of a habit's line, and its last.
fn ends_of_line(tab: BrowserTab, habit: Str) -> Text {
  text = tab.attribute(css("polyline.{habit}"), "points") else ""
  points = text.words().list()
  expect points.size == 15
  "{points[..4].join(" ")} … {points[14]}"
}

test "each line follows its own habit's odds, above the balls that were shown" {
  tab = open_toss_up()

  // The first four balls weigh 1:1:1, 3:2:1, 9:4:1 and 9:8:3, and y runs down from 100%.
  expect ends_of_line(tab, "streaky") == "3.3,66.7 10.0,50.0 16.7,35.7 23.3,55.0 … 96.7,45.8"
  expect ends_of_line(tab, "fair") == "3.3,66.7 10.0,66.7 16.7,71.4 23.3,60.0 … 96.7,54.9"
  expect ends_of_line(tab, "choppy") == "3.3,66.7 10.0,83.3 16.7,92.9 23.3,85.0 … 96.7,99.3"
  expect tab.count(css("polyline.fair.truth")) == 1 and tab.count(css(".truth")) == 1
  expect read_rack(tab, ".chart .strip", columns: 15) == toss_up
  expect tab.attribute(css(".bought"), "x") == "66.7%"
}

test "the heading and the chart's key give each habit its own color" {
  tab = open_toss_up()
  expect tab.texts(css("h2 .fair, .key.fair")) == ["fair", "Fair 45%"]
  expect tab.texts(css("h2 .streaky, .key.streaky")) == ["Streaky 54%"]
  expect tab.texts(css("h2 .choppy, .key.choppy")) == ["Choppy 1%"]
}

test "the slider replays the evidence ball by ball" {
  tab = open_toss_up()
  expect tab.texts(css(".odds p"))
    == ["Odds after 15 balls", "Streaky 54%", "Fair 45%", "Choppy 1%"]
  expect tab.is_visible("Ball 15 repeats blue, so streaky gains.")

  tab.type("Replay ball by ball", "4")
  expect tab.texts(css(".odds .key")) == ["Streaky 45%", "Fair 40%", "Choppy 15%"]
  expect tab.is_visible("Ball 4 switches to blue, so choppy gains.")
  expect tab.count(css(".plot circle.fair[cx='23.3%'][cy='60.0%']")) == 1

  tab.type("Replay ball by ball", "1")
  expect tab.texts(css(".odds .key")) == ["Streaky 33%", "Fair 33%", "Choppy 33%"]
  expect tab.is_visible("Ball 1 has nothing to repeat, so all three start level.")
}

test "dragging over the chart picks a ball, and hovering doesn't" {
  tab = open_toss_up()
  width = tab.bounding_box(css(".chart")).width
  tab.point_at(css(".chart"), width * 0.5, 40.0)
  expect tab.is_visible("Odds after 15 balls")
  tab.pointer_down()
  tab.point_at(css(".chart"), width * 0.1, 40.0)
  expect tab.is_visible("Odds after 2 balls")
  tab.pointer_up()
  tab.point_at(css(".chart"), width * 0.5, 40.0)
  expect tab.is_visible("Odds after 2 balls")
  tab.click(css(".chart"))
  expect tab.is_visible("Odds after 8 balls")
}

test "a finger can tap the chart, or drag along it" {
  tab = open_toss_up()
  width = tab.bounding_box(css(".chart")).width
  tab.tap(css(".chart"))
  expect tab.is_visible("Odds after 8 balls")
  tab.finger_down(css(".chart"), width * 0.9, 40.0)
  tab.finger_move(css(".chart"), width * 0.1, 40.0)
  tab.finger_up()
  expect tab.is_visible("Odds after 2 balls")
}

test "on a phone the chart's balls stand on shelves, large enough to read" {
  set_time_limit(120s)
  tab = open_after([poured(streaky_urn, 10, :streaky, :streaky)])
  expect tab.is_visible(css(".chart .strip")) and not tab.is_visible(css(".shelves"))
  (width, height) = each((340, 640), (844, 390))
  tab.resize(width, height)
  if each(false, true) {
    for label in ["Review", "Replay urn 1"] { tab.click(label) }
  }

  wait(600ms)
  expect not tab.is_visible(css(".chart .strip"))
  expect_rack(tab, ".shelves", streaky_urn)
  expect tab.bounding_box(css(".shelves .ball[cx='25'][cy='25']")).width >= 20.0
  expect tab.bounding_box(css(".shelves .run-length[x='75'][y='75']")).height >= 11.0

  // The ring follows the chart, and the chart follows a tap on a ball.
  expect_ring(tab, 475, 175)
  tab.type("Replay ball by ball", "4")
  expect_ring(tab, 175, 25)
  tab.tap(css(".shelves .ball[cx='25'][cy='75']"))
  expect_ring(tab, 25, 75)
  expect tab.is_visible("Odds after 11 balls")
}

fn expect_ring(tab: BrowserTab, x: Int, y: Int) {
  expect tab.count(css(".ring")) == 1 and tab.count(css(".ring[cx='{x}'][cy='{y}']")) == 1
}

test "a double click on a guess neither skips the reveal nor rewinds it" {
  tab = open_urn(:fair, toss_up)
  tab.resize(each(1280, 390), 800)
  wait(3s)
  choices = tab.bounding_box(css(".choices"))
  tab.double_click("Choppy")
  expect tab.is_visible("Odds after 10 balls")
  expect not tab.bounding_box("Next urn").overlaps(choices)
}

test "nor does it rewind the reveal if the mouse slips by a pixel" {
  tab = open_urn(:fair, toss_up)
  wait(3s)
  button = tab.bounding_box("Fair")
  tab.point_at("Fair", 200.0, 60.0)
  tab.pointer_down()
  tab.pointer_up()
  wait(80ms)
  tab.pointer_down()
  chart = tab.bounding_box(css(".chart"))
  tab.point_at(css(".chart"), button.x + 201.0 - chart.x, button.y + 60.0 - chart.y)
  tab.pointer_up()
  expect tab.texts(css(".odds .muted")) == ["Odds after 10 balls"]
}

test "a drag that began anywhere else leaves the chart on the odds that the verdict quotes" {
  set_time_limit(120s)
  tab = open_toss_up()
  for start in [".verdict", ".stage", ".odds", "figcaption", ".streak-note"] {
    tab.hover(css(start))
    tab.pointer_down()
    tab.point_at(css(".chart"), 100.0, 40.0)
    tab.pointer_up()
    expect tab.texts(css(".odds .muted")) == ["Odds after 15 balls"]

    // A drag of the chart itself is over once it's let go, even outside.
    tab.click(css("h1"))
    tab.point_at(css(".chart"), 100.0, 40.0)
    tab.pointer_down()
    tab.point_at(css(".chart"), -100.0, 40.0)
    tab.pointer_up()
    tab.type("Replay ball by ball", "15")
  }
}

test "so does a rewind of an earlier urn, in a tab that goes straight to a later reveal" {
  rounds = [played(toss_up, :fair, :streaky), played("GGGGGBBBBB", :fair, :streaky)]
  later = open_after(rounds).stored(:unsent, "game")
  tab = open_after(rounds[..1])
  tab.type("Replay ball by ball", "4")
  tab.store(:unsent, "game", later)
  expect tab.texts(css(".urn-number, .odds .muted")) == ["Urn 2", "Odds after 10 balls"]
}

test "a streak is set against what a fair urn does" {
  // Of the 1,024 rows of ten, 476 have a run of four or more.
  tab = open_after([played("GBGGGGBBGB", :fair, :streaky)])
  expect tab.texts(css(".streak-note"))
    == ["In 10 balls, a fair urn makes a run of 4 or longer 46% of the time."]
  expect open_after([played("GBGGBGBBGB", :fair, :fair)]).count(css(".streak-note")) == 0
}

test "the balls that were bought count toward the chance of a streak" {
  // Of the 32,768 rows of fifteen, 1,974 have no run of three.
  expect open_toss_up().texts(css(".streak-note"))
    == ["In 15 balls, a fair urn makes a run of 3 or longer 94% of the time."]
}
