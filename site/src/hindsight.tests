// Wherever a poured urn is shown, it's clear which balls were out at the guess.
import test_tabs { BrowserTab, css, wait }

import ./helpers { open_after, open_urn, played }

with test_tabs

// The first 15 balls say fair, and all 40 say streaky.
const turncoat = "GBGGBBGBBG" + "GGGGGGGGBB" + "BBBBBBBGGG" + "GGGGGBBBBB"

fn guess_after_15_and_pour() -> BrowserTab {
  tab = open_urn(:streaky, turncoat)
  wait(3s)
  tab.press("m")
  wait(2s)
  for label in ["Streaky", "Pour the rest"] { tab.click(label) }
  tab
}

test "a poured urn's verdict and chart say when I guessed, on Play and in the replay" {
  tab = guess_after_15_and_pour()
  if each(false, true) {
    for label in ["Review", "Replay urn 1"] { tab.click(label) }
  }

  expect tab.texts(css(".purse, .verdict h3, .verdict p")) == [
    "125 points",
    "Against the evidence, but lucky",
    "At your guess, after 15 balls, the balls favored fair at 69%, and left streaky at 28%. "
      + "You got away with it this time.",
  ]
  expect tab.texts(css(".odds .muted, .odds strong"))
    == ["Odds after 40 balls", ">99%", "<1%", "<1%"]
  expect tab.texts(css(".plot text:not(.level)")) == ["bought", "your guess", "poured"]
  expect tab.count(css(".guessed[x1='37.5%'], .guess-label[x='37.5%']")) == 2
}

test "Review's table says which balls were poured, and shows their runs on a phone" {
  set_time_limit(120s)
  tab = guess_after_15_and_pour()
  tab.resize(390, 844)
  tab.click("Review")
  expect tab.texts(css("tbody .run-length")) == ["2", "2", "2", "9", "9", "8", "5"]
  expect tab.bounding_boxes(css("tbody .run-length")).all(number => number.height >= 14.0)
  expect tab.texts(css("tbody .pour-note"))
    == ["You guessed after 15 balls, and poured the other 25."]
  expect tab.count(css("tbody .tray")) == 3
}

test "an urn that was bought to its end has nothing marked as poured" {
  tab = open_after([played(turncoat, :streaky, :streaky)])
  expect tab.texts(css(".verdict p")) == ["You backed the favorite, streaky at >99%. Well read."]
  expect tab.texts(css(".plot text:not(.level)")) == ["bought"]
  tab.click("Review")
  expect tab.count(css("tbody .ball")) == 40 and tab.count(css(".tray, .pour-note")) == 0
}
