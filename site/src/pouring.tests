// Pour the rest: when it's offered, and what a press does.
import test_tabs { BrowserTab, css, wait }

import ./helpers {
  chart_labels, expect_rack, guess_after, odds, open_saved, open_streaky_reveal, read_rack,
  sealed_game,
}
import ./rules/helpers as rule_helpers { choppy_urn, fair_urn, streaky_urn }

with test_tabs

const pour = "Pour the rest"

fn tally(tab: BrowserTab) -> Text { tab.texts(css(".tally dd")).join(" ") }

test "pouring brings out the rest at once, for free, and the counts go on to ball 40" {
  tab = open_streaky_reveal()
  expect tab.texts(css(".purse")) == ["130 points"] and tally(tab) == "6 3 5"
  expect odds(tab) == "Odds after 10 balls 57% 40% 2%"
  expect tab.texts(css(".stage .run-length[x='475'][y='25']")) == ["2"]
  expect tab.texts(css(".key-hints > span")) == ["R pour the rest", "N next urn"]

  tab.click(pour)
  expect_rack(tab, ".stage", streaky_urn)
  expect tab.texts(css(".purse")) == ["130 points"] and tally(tab) == "26 13 8"
  expect odds(tab) == "Odds after 40 balls 82% 18% <1%"
  expect tab.is_visible("In 40 balls, a fair urn makes a run of 8 or longer 13% of the time.")
  expect tab.texts(css(".stage .run-length[y='25']")) == ["5", "2"]
  expect tab.texts(css(".stage .run-length[x='75'][y='75']")) == ["4"]
  expect chart_labels(tab) == ["your guess", "poured"]
  expect tab.is_visible(
    "At your guess, after 10 balls, you backed the favorite, streaky at 57%. Well read."
  )
  expect tab.texts(css(".key-hints > span")) == ["N next urn"]
  expect tab.has_text(css(".stage [role=status]"), "7 blue, 1 gold, 8 blue")

  tab.press("tab")
  expect tab.is_focused("Next urn")
}

test "R moves a dragged chart to ball 40, pours only once, and outlasts a reload" {
  set_time_limit(120s)
  tab = open_streaky_reveal()
  width = tab.bounding_box(css(".chart")).width
  if each(false, true) {
    tab.focus("Replay ball by ball")
    tab.type("Replay ball by ball", "4")
  } else {
    drag_chart(tab, width * 3.5 / 10.0)
  }

  expect tab.is_visible("Odds after 4 balls")
  tab.press("r")
  expect tab.is_visible("Odds after 40 balls") and tab.value("Replay ball by ball") == "40"
  drag_chart(tab, width * 11.5 / 40.0)
  expect odds(tab) == "Odds after 12 balls 76% 24% <1%" and not tab.is_visible(pour)

  saved = tab.stored(:unsent, "game")
  tab.press("r")
  expect tab.stored(:unsent, "game") == saved and tab.is_visible("Odds after 12 balls")
  tab.reload()
  expect read_rack(tab, ".stage") == streaky_urn and not tab.is_visible(pour)
}

fn drag_chart(tab: BrowserTab, x: F64) {
  tab.point_at(css(".chart"), 5.0, 40.0)
  tab.pointer_down()
  tab.point_at(css(".chart"), x, 40.0)
  tab.pointer_up()
}

test "pouring after 35 balls adds five that cost nothing, and after 40 isn't offered" {
  tab = guess_after(35, fair_urn, :fair, :fair)
  expect tab.texts(css(".purse")) == ["105 points"] and tally(tab).starts_with("13 21 ")
  expect odds(tab) == "Odds after 35 balls <1% 62% 38%"

  tab.click(pour)
  expect read_rack(tab, ".stage") == fair_urn.first_bytes(35) + "GGBGG"
  expect tab.texts(css(".purse")) == ["105 points"] and tally(tab).starts_with("15 24 ")
  expect odds(tab) == "Odds after 40 balls <1% 66% 34%"
  expect tab.count(css(".bought[x='25.0%'][width='62.5%']")) == 1
  tab.click("Review")
  expect tab.has_text(css(".summary"), "spent 25 points on extra balls.")

  expect not guess_after(40, fair_urn, :fair, :fair).is_visible(pour)
}

test "only the urn on the table can be poured, and only from Play" {
  tab = guess_after(10, choppy_urn, :choppy, :streaky)
  for label in [pour, "Next urn"] { tab.click(label) }
  wait(3s)
  tab.press("r")
  tab.click("Fair")
  for title in ["Mirror", "Be the urn", "Review"] {
    tab.click(title)
    tab.press("r")
  }

  expect read_rack(tab, "tbody tr:nth-child(2)", columns: 20) == choppy_urn
  expect tab.count(css("tbody tr:first-child .ball")) == 10
  tab.click("Replay urn 1")
  expect odds(tab) == "Odds after 40 balls <1% 2% 98%"
  tab.click("Close")
  tab.click("Replay urn 2")
  tab.press("r")
  expect tab.is_visible("Odds after 10 balls") and not tab.is_visible(pour)

  for label in ["Close", "Play"] { tab.click(label) }
  tab.reload()
  tab.click(pour)
  expect read_rack(tab, ".stage").size == 40
}

test "the second half of a double click on a guess can't land on either button" {
  set_time_limit(120s)
  tab = open_saved(sealed_game(:streaky, streaky_urn, drawn: 10))
  tab.resize(each(320, 390, 660, 720, 1280), 900)
  choices = tab.bounding_box(css(".choices"))
  tab.double_click("Fair")
  expect read_rack(tab, ".stage").size == 10 and not tab.overflows_horizontally(css("html"))
  for label in [pour, "Next urn"] { expect not tab.bounding_box(label).overlaps(choices) }

  // Nor does a double click on the pour go on to the next urn.
  wait(600ms)
  tab.double_click(pour)
  expect tab.texts(css(".urn-number, .odds .muted")) == ["Urn 1", "Odds after 40 balls"]
}
