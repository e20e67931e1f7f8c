// What outlasts a reload, what earlier versions of the page saved, and a browser that can't save.
// The scripts in test/ kill the browser.
import test_tabs { css, wait }

import ./helpers { expect_draft, key_in, open_saved, open_studio, open_urn, read_rack, sealed_game }
import ./rules/helpers as rule_helpers { paired, played, streaky_urn }

with test_tabs

test "a reload while balls are being drawn goes on with the same urn" {
  tab = open_urn(:fair, "GGGBGGBBBB")
  wait(1100ms)
  tab.reload()
  expect read_rack(tab, ".stage") == "GGGB"
  wait(3s)
  expect read_rack(tab, ".stage") == "GGGBGGBBBB"
}

test "a reload keeps a row in progress, and doesn't bring back a ball that was taken back" {
  tab = open_studio()
  for key in ["backspace", "b", "b", "backspace", "backspace"] { tab.press(key) }
  for drafted in [0, 37] {
    key_in(tab, paired.first_bytes(drafted))
    tab.reload()
    tab.click("Be the urn")
    expect_draft(tab, paired.first_bytes(drafted))
  }
}

test "a game from an earlier version of the page goes on, until it's erased" {
  rounds = [played("GGGGGBBBBB", :streaky, :streaky)]
  text = sealed_game(:fair, "GGBGBBBGBG", rounds: rounds, drawn: each(4, 10))
  tab = open_saved(text, area: :local)
  wait(3s)
  expect read_rack(tab, ".stage") == "GGBGBBBGBG"
  tab.click("Fair")
  tab.reload()
  expect tab.texts(css(".purse, .urn-number, h2")) == ["230 points", "Urn 2", "It was fair"]

  for label in ["Review", "Start over", "Erase"] { tab.click(label) }
  tab.reload()
  expect tab.texts(css(".purse, .urn-number")) == ["30 points", "Urn 1"]
  expect not (tab.stored(:local, "game") else "").contains("gold")
}

test "an old save opens with no rows, and making them leaves its game alone" {
  text = sealed_game(:choppy, "GGBGBBBGBGGBBGB", drawn: 15)
  tab = open_saved(text)
  tab.click("Be the urn")
  expect_draft(tab, "")
  key_in(tab, "SFCMN{paired}SFCMN")
  tab.click("Make another")
  key_in(tab, "GSFCMNB")
  wait(3s)
  expect_draft(tab, "GB")

  tab.click("Play")
  tab.press("g")
  expect read_rack(tab, ".stage") == "GGBGBBBGBGGBBGB"
  expect tab.texts(css(".purse, .urn-number")) == ["25 points", "Urn 1"]
  expect tab.stored(:unsent, "game") == text

  for label in ["Review", "Start over", "Erase", "Be the urn"] { tab.click(label) }
  expect tab.texts(css(".purse")) == ["30 points"] and tab.count(css("tbody tr")) == 0
  expect_draft(tab, "")
}

// This is as the page saved it before an urn could be poured.
const old_reveal = `{"rounds":[{"habit":"streaky","balls":["gold","gold","gold","gold","gold",`
  + `"blue","gold","gold","blue","blue"],"guess":"streaky"}],"points":130}`

test "an urn that an earlier version of the page opened has nothing to pour" {
  tab = open_saved(old_reveal)
  tab.press("r")
  expect read_rack(tab, ".stage") == "GGGGGBGGBB" and not tab.is_visible("Pour the rest")
  expect tab.texts(css(".purse, h2")) == ["130 points", "It was streaky"]
  tab.click("Next urn")
  expect tab.is_visible("Urn 2")
}

test "one that it left sealed can be poured after the guess" {
  tab = open_saved(sealed_game(:streaky, streaky_urn, drawn: 10))
  tab.click("Streaky")
  tab.press("r")
  expect read_rack(tab, ".stage") == streaky_urn
}

test "the game goes on when the browser can't save it" {
  tab = open_urn(:fair, "GGBGBBBGBG")
  tab.set_storage_full(true)
  wait(3s)
  tab.click("Fair")
  expect tab.texts(css(".purse")) == ["130 points"]
  tab.click("Next urn")
  expect tab.is_visible("Urn 2")
}

test "the page says that it couldn't save, and a reload goes back to the last save" {
  tab = open_urn(:fair, "GGBGBBBGBG")
  wait(3s)
  notice = "Your changes couldn't be saved on this device."
  expect tab.texts(css(".purse")) == ["30 points"] and not tab.is_visible(notice)
  tab.set_storage_full(true)
  tab.click("Fair")
  expect tab.texts(css(".purse")) == ["130 points"] and tab.is_visible(notice)

  tab.reload()
  expect tab.texts(css(".purse, .urn-number, h2"))
    == ["30 points", "Urn 1", "What is this urn’s habit?"]
  expect read_rack(tab, ".stage") == "GGBGBBBGBG"
}

test "a row goes on when the browser can't save it" {
  tab = open_studio()
  key_in(tab, "GB")
  tab.set_storage_full(true)
  key_in(tab, "BG")
  expect_draft(tab, "GBBG")
  for label in ["Review", "Start over", "Erase", "Be the urn"] { tab.click(label) }
  expect_draft(tab, "")
}
