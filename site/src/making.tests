// Making a row on the screen "Be the urn", and saving it.
import test_tabs { css, open_tab, wait }

import ./helpers {
  expect_draft, key_in, open_saved, open_studio, read_rack, saved_rows, sealed_game,
}
import ./rules/helpers as rule_helpers { paired, solid }

with test_tabs

test "the buttons and the keys add balls, and take them back" {
  tab = open_studio()
  expect tab.is_disabled("Take back")
  tab.press("backspace")
  expect_draft(tab, "")

  tab.double_click("Gold")
  tab.click("Blue")
  key_in(tab, "BGB")
  expect_draft(tab, "GGBBGB")
  tab.click("Take back")
  tab.press("backspace")
  expect_draft(tab, "GGBB")
}

test "a held key counts once" {
  (key, letters) = each(("g", "BGBG"), ("b", "BGBB"), ("backspace", "BG"), ("enter", "BGBB"))
  tab = open_studio()
  for label in ["Blue", "Gold", "Blue"] { tab.click(label) }
  tab.key_down(key)
  for _ in 0..3 { tab.key_repeat(key) }
  tab.key_up(key)
  expect_draft(tab, letters)
}

test "the keys work only on their own screen" {
  tab = open_studio()
  key_in(tab, "GB")
  tab.click(each("Play", "Review", "Mirror"))
  tab.press(each("g", "b", "backspace"))
  tab.click("Be the urn")
  expect_draft(tab, "GB")
}

test "a row in progress has nothing to steer by" {
  tab = open_studio()
  key_in(tab, "GBGBG")
  striped = tab.texts(css("main"))
  for _ in 0..4 { tab.press("backspace") }
  key_in(tab, "GGBB")
  expect tab.texts(css("main")) == striped
  expect tab.count(css(".board svg > :not(.ball):not(.socket)")) == 0
  expect tab.name_of(css(".board svg")) == "gold, gold, gold, blue, blue"
}

test "the hundredth ball finishes the row, and nothing more counts until another is begun" {
  tab = open_studio()
  key_in(tab, solid.first_bytes(99))
  expect tab.is_visible("1 ball to go") and not tab.is_visible("Make another")
  tab.click("Gold")
  finished = tab.screen()
  for key in ["g", "b", "backspace", "enter", "space", "escape", "n"] { tab.press(key) }
  expect ["Gold", "Blue", "Take back"].all(label => tab.is_disabled(label))
  expect tab.screen() == finished

  tab.reload()
  tab.click("Be the urn")
  expect read_rack(tab, ".board") == solid
  tab.click("Make another")
  key_in(tab, "B")
  expect_draft(tab, "B")
}

test "a reload keeps a row in progress, and doesn't bring back a ball that was taken back" {
  tab = open_studio()
  for key in ["backspace", "b", "b", "backspace", "backspace"] { tab.press(key) }
  for drafted in [0, 37] {
    key_in(tab, paired.first_bytes(drafted))
    tab.reload()
    tab.click("Be the urn")
    expect_draft(tab, paired.first_bytes(drafted))
  }
}

test "a row goes on when the browser can't save it" {
  tab = open_studio()
  key_in(tab, "GB")
  tab.set_storage_full(true)
  key_in(tab, "BG")
  expect_draft(tab, "GBBG")
  for label in ["Review", "Start over", "Erase", "Be the urn"] { tab.click(label) }
  expect_draft(tab, "")
}

test "an old save opens with no rows, and making them leaves its game alone" {
  text = sealed_game(:choppy, "GGBGBBBGBGGBBGB", drawn: 15)
  tab = open_saved(text)
  tab.click("Be the urn")
  expect_draft(tab, "")
  key_in(tab, "SFCMN{paired}SFCMN")
  tab.click("Make another")
  key_in(tab, "GSFCMNB")
  wait(3s)
  expect_draft(tab, "GB")

  tab.click("Play")
  tab.press("g")
  expect read_rack(tab, ".stage") == "GGBGBBBGBGGBBGB"
  expect tab.texts(css(".purse, .urn-number")) == ["25 points", "Urn 1"]
  expect tab.stored(:unsent, "game") == text

  for label in ["Review", "Start over", "Erase", "Be the urn"] { tab.click(label) }
  expect tab.texts(css(".purse")) == ["30 points"] and tab.count(css("tbody tr")) == 0
  expect_draft(tab, "")
}

test "Start over is offered for a row alone, finished or not, and erases it once I agree" {
  tab = open_tab("/")
  tab.click("Review")
  expect not tab.is_visible("Start over")
  text = each(saved_rows([], draft: "G"), saved_rows([solid], draft: none), saved_rows([solid]))
  tab.store(:unsent, "rows", text)

  tab.click("Start over")
  expect tab.is_visible("Your points, all your urns and all your rows will be erased.")
  tab.click("Cancel")
  expect tab.stored(:unsent, "rows") == text

  for label in ["Start over", "Erase"] { tab.click(label) }
  if each(false, true) { tab.reload() }
  tab.click("Be the urn")
  expect_draft(tab, "")
  expect tab.count(css("tbody tr")) == 0
}
