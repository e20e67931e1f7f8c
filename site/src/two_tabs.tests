// Two tabs on one game. A tab that misses the other's saves, as a frozen one can, has fallen
// behind.
import test_tabs { BrowserTab, css, open_tab, wait }

import ./helpers {
  expect_draft, key_in, open_saved, open_streaky_reveal, open_studio, open_urn, read_rack,
  saved_rows, sealed_game,
}
import ./rules/helpers as rule_helpers { paired, played, solid, streaky_urn }

with test_tabs

test "two tabs draw from the same urn at once, and share its one guess" {
  one = open_urn(:fair, "GGBGBBBGBG")
  other = open_tab("/")
  wait(3s)
  expect read_rack(one, ".stage") == "GGBGBBBGBG" and read_rack(other, ".stage") == "GGBGBBBGBG"
  one.click("Choppy")
  expect other.is_visible("You said choppy: 0 points")
}

test "two tabs share one pour" {
  one = open_streaky_reveal()
  other = open_tab("/")
  other.type("Replay ball by ball", "4")
  one.press("r")
  other.press("r")
  for tab in [one, other] {
    expect read_rack(tab, ".stage") == streaky_urn and tab.is_visible("Odds after 40 balls")
    expect tab.texts(css(".purse")) == ["130 points"]
  }
}

test "two tabs make one row between them, while balls are being drawn" {
  (one, other) = (open_studio(), open_studio())
  for _ in 0..10 {
    one.press("g")
    other.press("b")
    wait(250ms)
  }

  for tab in [one, other] { expect_draft(tab, "GB".repeat(10)) }
  one.click("Play")
  expect read_rack(one, ".stage").size == 10
}

test "a tab that has fallen behind catches up, and makes no move on an urn that it didn't show" {
  tab = open_urn(:streaky, "GGGGGBBBBB")
  wait(3s)

  // While this tab is frozen, another opens that urn and draws from the next.
  earlier = played("GGGGGBBBBB", :streaky, :fair)
  newer = sealed_game(:choppy, "GBGBGBGBGB", rounds: [earlier], drawn: 10)
  tab.store(:unsent, "game", newer, is_heard: false)
  expect read_rack(tab, ".stage") == "GGGGGBBBBB"

  tab.click(each("Streaky", "See 5 more for 5 points"))
  wait(3s)
  expect tab.count(css(".verdict")) == 0
  expect read_rack(tab, ".stage") == "GBGBGBGBGB"
  expect tab.texts(css(".purse, .urn-number")) == ["30 points", "Urn 2"]
  tab.click("Choppy")
  expect tab.texts(css(".verdict h3")) == ["Sensible and right"]
}

// A tab on urn 1's reveal, which hasn't heard that another has guessed urn 2. It comes with the
// saved game, and urn 2's balls.
fn open_frozen_reveal() -> (BrowserTab, Text?, Text) {
  other = open_streaky_reveal()
  first_reveal = other.stored(:unsent, "game") else ""
  other.click("Next urn")
  wait(3s)
  other.click("Fair")
  (newer, second_urn) = (other.stored(:unsent, "game"), read_rack(other, ".stage"))
  other.close()

  frozen = open_saved(first_reveal)
  frozen.store(:unsent, "game", newer, is_heard: false)
  expect frozen.texts(css(".urn-number")) == ["Urn 1"]
  (frozen, newer, second_urn)
}

test "a tab that has fallen behind pours neither urn, and catches up" {
  (frozen, newer, second_urn) = open_frozen_reveal()
  if each(false, true) { frozen.press("r") } else { frozen.click("Pour the rest") }
  expect frozen.stored(:unsent, "game") == newer
  expect frozen.texts(css(".urn-number")) == ["Urn 2"] and read_rack(frozen, ".stage") == second_urn
  expect frozen.is_visible("Pour the rest")
}

test "nor does its Next urn skip a reveal that it never showed" {
  (frozen, newer, second_urn) = open_frozen_reveal()
  if each(false, true) { frozen.press("n") } else { frozen.click("Next urn") }
  expect frozen.texts(css(".urn-number")) == ["Urn 2"] and read_rack(frozen, ".stage") == second_urn
  expect frozen.stored(:unsent, "game") == newer
  expect frozen.is_visible("Pour the rest") and frozen.is_focused(css("h2"))

  frozen.press("n")
  expect frozen.texts(css(".urn-number")) == ["Urn 3"] and frozen.is_focused(css("#stage"))
}

test "a tab that has fallen behind ignores its next press on a row, and catches up" {
  tab = open_studio()
  key_in(tab, "GB")
  tab.store(:unsent, "rows", saved_rows([solid], draft: "BBG"), is_heard: false)
  expect_draft(tab, "GB")
  tab.press(each("g", "backspace"))
  expect_draft(tab, "BBG")
  tab.press("b")
  expect_draft(tab, "BBGB")
}

test "nor does its Make another dismiss a result that it never showed" {
  tab = open_studio()
  tab.store(:unsent, "rows", saved_rows([solid], draft: none))
  tab.store(:unsent, "rows", saved_rows([solid, paired], draft: none), is_heard: false)
  tab.click("Make another")
  expect read_rack(tab, ".board") == paired
}

test "a tab that has fallen behind doesn't bring back rows that were erased" {
  tab = open_studio()
  tab.store(:unsent, "rows", saved_rows([solid], draft: "GB"))
  tab.store(:unsent, "rows", none, is_heard: false)
  tab.press("g")
  expect_draft(tab, "")
  expect tab.count(css("tbody tr")) == 0
}

test "making a row doesn't undo a move that this tab hasn't heard of" {
  tab = open_saved(sealed_game(:choppy, "GB", drawn: 10))
  tab.click("Be the urn")
  tab.store(:unsent, "rows", saved_rows([], draft: solid[..98]))
  newer = sealed_game(:choppy, "GB", drawn: 15)
  tab.store(:unsent, "game", newer, is_heard: false)
  for label in ["Gold", "Take back", "Blue", "Gold", "Make another"] { tab.click(label) }
  expect tab.count(css("tbody tr")) == 1 and tab.stored(:unsent, "game") == newer
}

test "nor does a guess undo a row that this tab hasn't heard of" {
  tab = open_saved(sealed_game(:choppy, "GB", drawn: 10))
  newer = saved_rows([solid], draft: "GB")
  tab.store(:unsent, "rows", newer, is_heard: false)
  tab.click("Choppy")
  expect tab.texts(css(".purse")) == ["130 points"] and tab.stored(:unsent, "rows") == newer
}
