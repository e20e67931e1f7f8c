// Making a row on the screen "Be the urn".
import test_tabs { css }

import ./helpers { expect_draft, key_in, open_studio, read_rack }
import ./rules/helpers as rule_helpers { solid }

with test_tabs

test "the buttons and the keys add balls, and take them back" {
  tab = open_studio()
  expect tab.is_disabled("Take back")
  tab.press("backspace")
  expect_draft(tab, "")

  tab.double_click("Gold")
  tab.click("Blue")
  key_in(tab, "BGB")
  expect_draft(tab, "GGBBGB")
  tab.click("Take back")
  tab.press("backspace")
  expect_draft(tab, "GGBB")
}

test "a held key counts once" {
  (key, letters) = each(("g", "BGBG"), ("b", "BGBB"), ("backspace", "BG"), ("enter", "BGBB"))
  tab = open_studio()
  for label in ["Blue", "Gold", "Blue"] { tab.click(label) }
  tab.key_down(key)
  for _ in 0..3 { tab.key_repeat(key) }
  tab.key_up(key)
  expect_draft(tab, letters)
}

test "the keys work only on their own screen" {
  tab = open_studio()
  key_in(tab, "GB")
  tab.click(each("Play", "Review", "Mirror"))
  tab.press(each("g", "b", "backspace"))
  tab.click("Be the urn")
  expect_draft(tab, "GB")
}

test "a row in progress has nothing to steer by" {
  tab = open_studio()
  key_in(tab, "GBGBG")
  striped = tab.texts(css("main"))
  for _ in 0..4 { tab.press("backspace") }
  key_in(tab, "GGBB")
  expect tab.texts(css("main")) == striped
  expect tab.count(css(".board svg > :not(.ball):not(.socket)")) == 0
  expect tab.name_of(css(".board svg")) == "gold, gold, gold, blue, blue"
}

test "the hundredth ball finishes the row, and nothing more counts until another is begun" {
  tab = open_studio()
  key_in(tab, solid.first_bytes(99))
  expect tab.is_visible("1 ball to go") and not tab.is_visible("Make another")
  tab.click("Gold")
  finished = tab.screen()
  for key in ["g", "b", "backspace", "enter", "space", "escape", "n"] { tab.press(key) }
  expect ["Gold", "Blue", "Take back"].all(label => tab.is_disabled(label))
  expect tab.screen() == finished

  tab.reload()
  tab.click("Be the urn")
  expect read_rack(tab, ".board") == solid
  tab.click("Make another")
  key_in(tab, "B")
  expect_draft(tab, "B")
}
