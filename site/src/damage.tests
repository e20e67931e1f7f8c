// A saved game may be damaged, or written by a version of the page that this one can't follow.
import test_tabs { css, wait }

import ./helpers { open_saved, played, sealed_game }

with test_tabs

fn sound_game() -> Text {
  sealed_game(:fair, "GGBGBBBGBG", rounds: [played("GGGGGBBBBB", :streaky, :streaky)], drawn: 10)
}

test "a saved game that can't be read isn't replaced without a word" {
  text = sound_game().replace("130", "131")
  tab = open_saved(text)
  wait(3s)
  expect tab.texts(css("h2")) == ["Your saved game can’t be read"]
  expect tab.stored(:unsent, "game") == text
}
