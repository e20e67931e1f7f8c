// A saved game may be damaged, or written by a version of the page that this one can't follow.
import test_tabs { css, wait }

import ./helpers { open_saved, open_urn, played, sealed_game }

with test_tabs

fn sound_game() -> Text {
  sealed_game(:fair, "GGBGBBBGBG", rounds: [played("GGGGGBBBBB", :streaky, :streaky)], drawn: 10)
}

test "a saved game that can't be read isn't replaced without a word" {
  text = sound_game().replace("130", "131")
  tab = open_saved(text)
  wait(3s)
  expect tab.texts(css("h2")) == ["Your saved game can’t be read"]
  expect tab.stored(:unsent, "game") == text
}

test "no pour, move or reload writes over such a game, even in a tab that hasn't heard of it" {
  tab = open_urn(:fair, "GB")
  wait(each(1s, 3s))
  if each(false, true) { tab.press("f") }

  text = sound_game().replace("streaky", "sticky")
  tab.store(:unsent, "game", text, is_heard: each(true, false))
  tab.press(each("f", "m", "n"))
  wait(3s)
  expect tab.stored(:unsent, "game") == text
  tab.reload()
  wait(3s)
  expect tab.stored(:unsent, "game") == text

  tab.store(:unsent, "game", sound_game())
  tab.click("Fair")
  expect tab.texts(css(".purse")) == ["230 points"]
}
