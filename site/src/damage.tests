// A saved game may be damaged, or written by a version of the page that this one can't follow.
import test_tabs { BrowserTab, TabStorageArea, css, wait }

import ./helpers { open_after, open_saved, open_urn, read_rack, saved_rows, sealed_game }
import ./rules/helpers as rule_helpers { played, solid }

with test_tabs

fn sound_game() -> Text {
  sealed_game(:fair, "GGBGBBBGBG", rounds: [played("GGGGGBBBBB", :streaky, :streaky)], drawn: 10)
}

test "a saved game that can't be read isn't replaced without a word" {
  text = sound_game().replace("130", "131")
  tab = open_saved(text)
  wait(3s)
  expect tab.texts(css("h2")) == ["Your saved game can’t be read"]
  expect tab.stored(:unsent, "game") == text
}

test "nor is one whose poured or leftover balls don't make up an urn" {
  tab = open_saved(sound_game())
  tab.click("Fair")
  sound = tab.stored(:unsent, "game") else ""
  (field, damaged) =
    each((`"poured":[`, `"poured":["gold"`), (`"leftover":[`, `"leftover":["gold",`))
  tab.store(:unsent, "game", sound.replace(field, damaged))
  expect tab.texts(css("h2")) == ["Your saved game can’t be read"]
}

test "no draw, move or reload writes over such a game, even in a tab that hasn't heard of it" {
  tab = open_urn(:fair, "GB")
  wait(each(1s, 3s))
  if each(false, true) { tab.press("f") }

  text = sound_game().replace("streaky", "sticky")
  tab.store(:unsent, "game", text, is_heard: each(true, false))
  tab.press(each("f", "m", "n", "r"))
  wait(3s)
  expect tab.stored(:unsent, "game") == text
  tab.reload()
  wait(3s)
  expect tab.stored(:unsent, "game") == text

  tab.store(:unsent, "game", sound_game())
  tab.click("Fair")
  expect tab.texts(css(".purse")) == ["230 points"]
}

test "a game that's damaged or doesn't add up is replaced by a new one, once the player agrees" {
  text = each("not a game", `{"rounds": [], "points": 9000}`)
  area = each(TabStorageArea.unsent, TabStorageArea.local)
  tab = open_saved(text, area: area)
  tab.set_storage_full(each(false, true))
  for label in ["Start over", "Cancel"] { tab.click(label) }
  expect tab.stored(area, "game") == text and tab.count(css(".purse")) == 0

  for label in ["Start over", "Erase"] { tab.click(label) }
  wait(3s)
  expect tab.texts(css(".purse")) == ["30 points"] and tab.is_enabled("Fair")
}

test "rows that can't be read are left alone until the player agrees, and the game goes on" {
  text =
    each("not rows", saved_rows(["GB"]), saved_rows([], draft: solid), saved_rows([], draft: none))
  tab = open_saved(sound_game())
  tab.click("Be the urn")
  tab.store(:unsent, "rows", text, is_heard: each(true, false))
  tab.press("g")
  expect tab.texts(css("h2")) == ["Your saved list of rows can’t be read"]

  for label in ["Play", "Fair", "Be the urn", "Erase my rows", "Cancel"] { tab.click(label) }
  expect tab.texts(css(".purse")) == ["230 points"] and tab.stored(:unsent, "rows") == text

  tab.set_storage_full(each(false, true))
  way_out: List<Text> = each(["Erase my rows"], ["Review", "Start over"])
  for label in way_out + ["Erase", "Be the urn", "Blue"] { tab.click(label) }
  expect read_rack(tab, ".board") == "B"
}

test "no key makes a row while the game can't be read" {
  tab = open_saved(sound_game())
  tab.click("Be the urn")
  tab.store(:unsent, "game", "not a game")
  tab.press("g")
  expect tab.stored(:unsent, "rows") is none
}

test "if neither the game nor the rows can be read, Start over is the one way out, and mends both" {
  tab = open_saved("nonsense")
  tab.store(:unsent, "rows", "nonsense")
  tab.click("Be the urn")
  expect tab.texts(css("h2, main button")) == ["Your saved game can’t be read", "Start over"]

  for label in ["Start over", "Erase"] { tab.click(label) }
  expect tab.texts(css(".purse, .urn-number")) == ["30 points", "Urn 1"]
  tab.click("Be the urn")
  tab.press("g")
  expect tab.is_visible("99 balls to go")
}

test "while the rows can't be read, the mirror goes by guesses, and Make a row leads to the notice" {
  tab = open_after(List.filled(10, played("GGGBBGGBBG", :fair, :fair)))
  tab.store(:unsent, "rows", "nonsense")
  expect tab.texts(css(".purse")) == ["1,030 points"]
  for label in ["Mirror", "A is the fair one"] { tab.click(label) }
  expect tab.is_visible("To you, fair repeats 56% of the time")
  tab.click("Make a row")
  expect tab.texts(css("h2")) == ["Your saved list of rows can’t be read"]

  tab.click("Erase my rows")
  expect tab.is_visible("Erase your rows?")
  expect tab.is_visible("All your rows will be erased. Your points and your urns will be kept.")
  tab.press("escape")
  expect tab.texts(css("h2")) == ["Your saved list of rows can’t be read"]
  expect not tab.is_visible("Erase your rows?") and tab.stored(:unsent, "rows") == "nonsense"
}

test "Erase my rows asks first, and then gives me an empty row and keeps my game" {
  tab = open_saved(sound_game())
  tab.store(:unsent, "rows", "nonsense")
  for label in ["Be the urn", "Erase my rows", "Cancel"] { tab.click(label) }
  expect tab.texts(css("h2")) == ["Your saved list of rows can’t be read"]
  expect tab.stored(:unsent, "rows") == "nonsense" and not tab.is_visible("Start over")

  for label in ["Erase my rows", "Erase"] { tab.click(label) }
  expect tab.is_visible("100 balls to go") and tab.is_focused(css("#studio"))
  tab.press("g")
  tab.reload()
  expect tab.texts(css(".purse, .urn-number")) == ["130 points", "Urn 2"]
  expect read_rack(tab, ".stage") == "GGBGBBBGBG" and tab.stored(:unsent, "game") == sound_game()
  tab.click("Be the urn")
  expect read_rack(tab, ".board") == "G"
}

// This takes whatever way out the notice offers.
fn mend_rows(tab: BrowserTab) {
  tab.click(css("main [role=alert] button"))
  tab.click("Erase")
}

test "getting my rows going again costs no game anything, whatever state it's in" {
  tab = open_saved(sound_game(), area: each(TabStorageArea.unsent, TabStorageArea.local))
  for key in each("", "m", "f", "fr").chars { tab.press("{key}") }
  wait(2s)
  tab.store(:unsent, "rows", "nonsense")
  tab.set_storage_full(each(false, true))
  saves = [tab.stored(:unsent, "game"), tab.stored(:local, "game")]
  before = tab.texts(css(".purse, .play"))

  tab.click("Be the urn")
  mend_rows(tab)
  expect [tab.stored(:unsent, "game"), tab.stored(:local, "game")] == saves
  tab.press("b")
  expect read_rack(tab, ".board") == "B"
  tab.click("Play")
  expect tab.texts(css(".purse, .play")) == before
}

test "nor does it cost a move or a row that this tab hasn't heard of" {
  tab = open_saved(sound_game())
  tab.store(:unsent, "rows", "nonsense")
  tab.click("Be the urn")
  (game, rows) = (sealed_game(:choppy, "GB", drawn: 15), saved_rows([solid], draft: "GB"))
  tab.store(:unsent, "game", game, is_heard: false)
  tab.store(:unsent, "rows", rows, is_heard: false)

  mend_rows(tab)
  expect tab.stored(:unsent, "game") == game and tab.stored(:unsent, "rows") == rows
  expect read_rack(tab, ".board") == "GB"
}
