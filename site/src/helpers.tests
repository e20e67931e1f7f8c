// Ways to open the page on a game whose balls are known, and to read the balls back off it.
import json
import test_tabs { BrowserTab, TabStorageArea, css, open_tab, wait }

import ./rules/habit { Habit }
import ./rules/helpers { row, streaky_urn }
import ./rules/round { Round }

// A test can't reach the :unsent area until the page is open.
pub fn open_saved(text: Str, area: TabStorageArea = :unsent) -> BrowserTab {
  tab = open_tab("/")
  tab.store(:unsent, "game", none, is_heard: false)
  tab.store(area, "game", text, is_heard: false)
  tab.reload()
  tab
}

// A saved game whose urn holds `letters`, and then gold up to 40. `drawn` of them are out.
pub fn sealed_game(habit: Habit, letters: Str, rounds: List<Round> = [], drawn: Int = 0) -> Text {
  allowed = max(drawn.ceil_div(5) * 5, 10)
  json.fill(
    `{"rounds": ?, "points": ?, "urn": {"habit": ?, "balls": ?, "drawn": ?, "allowed": ?}}`,
    rounds,
    points_after(rounds) - (allowed - 10),
    habit,
    row(letters.pad_end(40, fill: 'G')),
    drawn,
    allowed,
  )
}

// Opens the page before the first draw from such an urn.
pub fn open_urn(habit: Habit, letters: Str, rounds: List<Round> = []) -> BrowserTab {
  open_saved(sealed_game(habit, letters, rounds: rounds))
}

// Opens the page on the reveal of the last of these rounds.
pub fn open_after(rounds: List<Round>) -> BrowserTab {
  open_saved(json.fill(`{"rounds": ?, "points": ?}`, rounds, points_after(rounds)))
}

// Buys until `seen` of these balls are out, and guesses. Then it waits until the chart can be
// dragged.
pub fn guess_after(seen: Int, letters: Str, habit: Habit, guess: Habit) -> BrowserTab {
  tab = open_urn(habit, letters)
  wait(3s)
  for _ in 10..seen by 5 {
    tab.press("m")
    wait(2s)
  }

  expect read_rack(tab, ".stage") == letters[..seen]
  tab.click(guess.title)
  wait(600ms)
  tab
}

pub fn open_streaky_reveal() -> BrowserTab { guess_after(10, streaky_urn, :streaky, :streaky) }

// Opens the mirror on these rounds. Its reading and its map come only with a pick.
pub fn open_mirror(rounds: List<Round>, picks: Bool = false) -> BrowserTab {
  tab = open_after(rounds)
  tab.click("Mirror")
  if picks { tab.click("A is the fair one") }
  tab
}

// Saved rows, of which `finished` has the oldest first.
pub fn saved_rows(finished: List<Text>, draft: Str? = "") -> Text {
  json.fill(
    `{"finished": ?, "draft": ?}`,
    finished.map(letters => row(letters)),
    draft.map(letters => row(letters)),
  )
}

pub fn open_studio() -> BrowserTab {
  tab = open_tab("/")
  tab.click("Be the urn")
  tab
}

// Opens "Be the urn" on the result of the last of these rows.
pub fn open_result(finished: List<Text>) -> BrowserTab {
  tab = open_studio()
  tab.store(:unsent, "rows", saved_rows(finished, draft: none))
  tab
}

// Presses the key for each letter.
pub fn key_in(tab: BrowserTab, letters: Str) {
  for letter in letters.lower_ascii().chars { tab.press("{letter}") }
}

fn points_after(rounds: [Round]) -> Int { 30 + rounds.sum(round => round.points()) }

fn middle(index: Int, columns: Int) -> (Int, Int) {
  (25 + index % columns * 50, 25 + index / columns * 50)
}

// The balls that are shown inside `scope`, as letters. They're read by where they stand.
pub fn read_rack(tab: BrowserTab, scope: Str, columns: Int = 10) -> Text {
  var letters = ""
  for i in 0..tab.count(css("{scope} .ball")) {
    (x, y) = middle(i, columns)
    at = "[cx='{x}'][cy='{y}']"
    expect tab.count(css("{scope} .ball{at}")) == 1
    letters.add(if tab.count(css("{scope} .ball.gold{at}")) == 1 { "G" } else { "B" })
  }

  letters
}

// The lengths of a row's runs, worked out without the page's own counting.
pub fn run_lengths(letters: Str) -> List<Int> {
  spaced = letters.replace("GB", "G B").replace("BG", "B G")
  spaced.words().list().map(run => Int(run.size))
}

// A row as a screen reader should say it, such as "3 gold, 1 blue".
pub fn spoken(letters: Str) -> Text {
  if letters.is_empty() { return "No balls yet" }
  colors = if letters[0] == 'G' { ["gold", "blue"] } else { ["blue", "gold"] }
  lengths = run_lengths(letters)
  List.filled_by(lengths.size, i => "{lengths[i]} {colors[i % 2]}").join(", ")
}

// Checks that a rack shows these balls, with a link at each repeat, each run's length on its last
// ball, and the same runs in its name for a screen reader.
pub fn expect_rack(tab: BrowserTab, scope: Str, letters: Str, columns: Int = 10) {
  expect read_rack(tab, scope, columns: columns) == letters
  lengths = run_lengths(letters)
  expect tab.texts(css("{scope} .run-length")) == lengths.filter(n => n > 1).map(n => "{n}")
  expect tab.count(css("{scope} .repeat")) == letters.size - lengths.size

  var end = 0
  for length in lengths {
    color = if letters[end] == 'G' { "gold" } else { "blue" }
    end += length
    if length == 1 { continue }

    (x, y) = middle(end - 1, columns)
    expect tab.texts(css("{scope} .run-length.{color}[x='{x}'][y='{y}']")) == ["{length}"]
    for i in end - length + 1..end {
      (from, to) = (middle(i - 1, columns), middle(i, columns))
      link = ".repeat.{color}[d^='M{from.0} {from.1}'][d$=' {to.1}H{to.0}']"
      expect tab.count(css("{scope} {link}")) == 1
    }
  }

  expect tab.count(css("{scope} svg[aria-label='{spoken(letters)}']")) == 1
}

// Checks a rack, and the tally under it, against its own balls.
pub fn expect_counts_match(tab: BrowserTab, scope: Str, columns: Int = 10) {
  letters = read_rack(tab, scope, columns: columns)
  expect_rack(tab, scope, letters, columns: columns)
  lengths = run_lengths(letters)
  repeats = lengths.sum(length => length - 1)
  expect tab.texts(css("{scope} .tally dd"))
    == ["{repeats}", "{max(lengths.size - 1, 0)}", "{lengths.max() else 0}"]
  expect tab.texts(css("{scope} .tally dt")) == ["Repeats", "Switches", "Longest run"]
}

// Checks the bars of runs against these balls.
pub fn expect_bars(tab: BrowserTab, scope: Str, letters: Str) {
  lengths = run_lengths(letters)
  bars = List.filled_by(6, i => lengths.count(length => length == i + 1))
    + [lengths.count(length => length >= 7)]
  expect tab.texts(css("{scope} .run-bars dt")) == ["1", "2", "3", "4", "5", "6", "7+"]
  expect tab.texts(css("{scope} .run-bars dd")) == bars.map(count => "{count}")
  style = tab.attribute(css("{scope} .run-bars div:first-child dd"), "style") else ""
  expect style.contains("--count: {bars[0]}")
}

// The balls that have a ring, numbered from 1. A screen reader has to be told the same.
pub fn read_rings(tab: BrowserTab, scope: Str) -> List<Int> {
  ringed = List.filled_by(100, i => i + 1).filter(number => {
    (x, y) = middle(number - 1, 10)
    tab.count(css("{scope} .ring[cx='{x}'][cy='{y}']")) == 1
  })

  expect tab.count(css("{scope} .ring")) == ringed.size
  listed = ringed.map(number => "{number}").join(", ")
  expect tab.texts(css("{scope} .called")) == ["Balls with a ring: {listed}."]
  ringed
}

// The odds above the chart, as in "Odds after 10 balls 57% 40% 2%".
pub fn odds(tab: BrowserTab) -> Text { tab.texts(css(".odds .muted, .odds strong")).join(" ") }

pub fn chart_labels(tab: BrowserTab) -> List<Text> { tab.texts(css(".plot text:not(.level)")) }

// Checks the row in progress, and how many balls it still needs.
pub fn expect_draft(tab: BrowserTab, letters: Str) {
  expect read_rack(tab, ".board") == letters
  expect tab.texts(css(".remaining")) == ["{100 - letters.size} balls to go"]
}
