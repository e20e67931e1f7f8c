// Ways to open the page on a game whose balls are known, and to read the balls back off it.
import json
import test_tabs { BrowserTab, css, open_blank_tab }

import ./rules/habit { Habit }
import ./rules/helpers { row }
import ./rules/round { Round }

pub fn played(letters: Str, habit: Habit, guess: Habit) -> Round {
  Round { habit, balls: row(letters), guess }
}

pub fn open_saved(text: Str) -> BrowserTab {
  tab = open_blank_tab()
  tab.store(:local, "game", text)
  tab.visit("/")
  tab
}

// A saved game whose urn holds `letters`, and then gold up to 40. `drawn` of them are out.
pub fn sealed_game(habit: Habit, letters: Str, rounds: List<Round> = [], drawn: Int = 0) -> Text {
  allowed = max(drawn.ceil_div(5) * 5, 10)
  json.fill(
    `{"rounds": ?, "points": ?, "urn": {"habit": ?, "balls": ?, "drawn": ?, "allowed": ?}}`,
    rounds,
    points_after(rounds) - (allowed - 10),
    habit,
    row(letters.pad_end(40, fill: 'G')),
    drawn,
    allowed,
  )
}

// Opens the page before the first draw from such an urn.
pub fn open_urn(habit: Habit, letters: Str, rounds: List<Round> = []) -> BrowserTab {
  open_saved(sealed_game(habit, letters, rounds: rounds))
}

// Opens the page on the reveal of the last of these rounds.
pub fn open_after(rounds: List<Round>) -> BrowserTab {
  open_saved(json.fill(`{"rounds": ?, "points": ?}`, rounds, points_after(rounds)))
}

fn points_after(rounds: [Round]) -> Int { 30 + rounds.sum(round => round.points()) }

// The balls that are drawn inside `scope`, as letters. They're read by where they stand.
pub fn read_rack(tab: BrowserTab, scope: Str, columns: Int = 10) -> Text {
  var letters = ""
  for i in 0..tab.count(css("{scope} .ball")) {
    at = "[cx='{25 + i % columns * 50}'][cy='{25 + i / columns * 50}']"
    expect tab.count(css("{scope} .ball{at}")) == 1
    letters.add(if tab.count(css("{scope} .ball.gold{at}")) == 1 { "G" } else { "B" })
  }

  letters
}

// Checks a rack's numbers, links and tally against its balls, without using the page's own
// counting.
pub fn expect_counts_match(tab: BrowserTab, scope: Str, columns: Int = 10) {
  letters = read_rack(tab, scope, columns: columns)
  spaced = letters.replace("GB", "G B").replace("BG", "B G")
  lengths = spaced.words().list().map(run => Int(run.size))
  repeats = lengths.sum(length => length - 1)
  expect tab.texts(css("{scope} .run-length")) == lengths.filter(n => n > 1).map(n => "{n}")
  expect tab.count(css("{scope} .repeat")) == repeats
  expect tab.texts(css("{scope} .tally dd"))
    == ["{repeats}", "{max(lengths.size - 1, 0)}", "{lengths.max() else 0}"]
}
