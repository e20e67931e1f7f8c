// The mirror: its pair of rows, what it reads from guesses and from rows, and when it opens.
import test_tabs { BrowserTab, css, open_tab, wait }

import ./helpers {
  expect_bars, expect_counts_match, key_in, open_after, open_mirror, open_urn, read_rack,
  run_lengths, saved_rows,
}
import ./rules/helpers as rule_helpers { failing, paired, passing, played, solid, wary_of_streaks }
import ./rules/round { Round }

with test_tabs

test "the mirror waits for ten urns" {
  tab = open_mirror(wary_of_streaks()[..9])
  expect tab.has_text(css("main"), "Open 1 more urn,") and tab.count(css(".candidate")) == 0
}

test "each deal hides which row is which, and then names them rightly" {
  tab = open_mirror(wary_of_streaks())
  var outcomes = Set<Bool>()
  for _ in 0..14 {
    expect tab.texts(css(".candidate h3")) == ["A", "B"] and tab.count(css(".tally")) == 0
    tab.click("A is the fair one")
    is_right = tab.is_visible("A: Truly fair")
    outcomes.add(is_right)
    expect tab.is_visible(
      if is_right { "You spotted the fair one" } else { "You picked your own reflection" }
    )

    (fair, yours) = if is_right { (0, 1) } else { (1, 0) }
    repeats = tab.texts(css(".tally div:first-child dd"))
    expect repeats[yours] == "33"
    expect tab.has_text(
      css("main"),
      "Your idea of fair made 33 repeats, and the coin made {repeats[fair]}.",
    )
    tab.click("Deal another pair")
  }

  expect outcomes.size == 2
}

test "a pick leaves the balls as they were, and the tallies and bars match them" {
  tab = open_mirror(wary_of_streaks())
  scope = ".candidate:nth-child({each(1, 2)})"
  letters = read_rack(tab, scope, columns: 20)
  tab.click("B is the fair one")
  expect letters.size == 100 and read_rack(tab, scope, columns: 20) == letters
  expect_counts_match(tab, scope, columns: 20)
  expect_bars(tab, scope, letters)
}

fn read_rows(tab: BrowserTab) -> List<Text> {
  [1, 2].map(i => read_rack(tab, ".candidate:nth-child({i})", columns: 20))
}

test "a guess in another tab doesn't change the rows that are waiting for a pick" {
  tab = open_urn(:fair, "GGGGGGGGGG", rounds: wary_of_streaks())
  wait(3s)
  tab.click("Mirror")
  dealt = read_rows(tab)
  open_tab("/").click("Fair")
  expect read_rows(tab) == dealt
}

test "no move in another tab changes any part of a deal, and the next deal learns from it" {
  tab = open_urn(:fair, "GGGGGBBBBB", rounds: wary_of_streaks())
  wait(3s)
  tab.click("Mirror")
  has_picked = each(true, false)
  if has_picked { tab.click("A is the fair one") }
  dealt = tab.texts(css("main"))

  other = open_tab("/")
  for key in ["f", "n", "m", "s", "n", "c"] {
    other.press(key)
    wait(3s)
    expect tab.texts(css("main")) == dealt
  }

  if not has_picked { tab.click("A is the fair one") }
  for label in ["Deal another pair", "A is the fair one"] { tab.click(label) }
  expect tab.has_text(css("main"), "Your idea of fair made 41 repeats,")
}

test "after a pick, the mirror gives the rate of the urns that were called fair, and its lean" {
  tab = open_mirror(wary_of_streaks(), picks: true)
  expect tab.is_visible("To you, fair repeats 33% of the time")
  expect tab.has_text(css(".reading"), "Your rate comes from the 6 urns you called fair.")
  expect tab.has_text(css(".reading"), "streakier than you expect. Most people lean your way.")
}

test "the mirror goes on learning after the tenth urn" {
  // The urns that were called fair have 26 repeats in 63 pairs.
  tab = open_mirror(wary_of_streaks() + [played("GGGGGBBBBB", :fair, :fair)], picks: true)
  expect tab.has_text(css("main"), "Your idea of fair made 41 repeats,")
  expect tab.is_visible("To you, fair repeats 41% of the time")
}

test "someone who calls everything streaky gets a mirror too" {
  tab = open_mirror(List.filled(10, played("GGGGGBBBBB", :streaky, :streaky)))
  tab.click("B is the fair one")
  expect tab.is_visible("To you, fair repeats 44% of the time")
  expect tab.has_text(css(".reading"), "You haven’t called an urn fair yet")
}

// Ten balls can come no nearer to a half than four or five repeats in nine pairs.
test "someone who always backed the favorite isn't told that they misjudge chance" {
  (letters, rate) = each(("GGBBGGBBGB", "44%"), ("GGGBBGGBBG", "56%"))
  tab = open_mirror(
    List.filled(3, played(letters, :fair, :fair))
      + List.filled(7, played("GGGGGBBBBB", :streaky, :streaky)),
    picks: true,
  )
  expect tab.is_visible("To you, fair repeats {rate} of the time")
  expect not tab.has_text(css(".reading"), "Most people lean")
  expect tab.has_text(css(".reading"), "it may just be the luck of the urns")
}

test "someone whose fair urns repeated half the time is told that they're close" {
  tab = open_mirror(
    List.filled(7, played("GGBBGGBBGB", :choppy, :fair))
      + List.filled(7, played("GGGBBGGBBG", :streaky, :fair)),
    picks: true,
  )
  expect tab.texts(css(".reading > *")) == [
    "To you, fair repeats 50% of the time",
    "A fair urn repeats 50% of the time, so you’re close. "
      + "Most people expect fewer streaks than chance really makes.",
    "Your rate comes from the 14 urns you called fair. The more you play, the better the likeness.",
  ]

  (fair, yours) = if tab.is_visible("A: Truly fair") { (0, 1) } else { (1, 0) }
  repeats = tab.texts(css(".tally div:first-child dd"))
  expect repeats[yours] == "50"
  expect tab.is_visible(
    "Your idea of fair made 50 repeats, and the coin made {repeats[fair]}. "
      + "About 19 times in 20, a coin makes 40 to 59."
  )
}

// Every one of these guesses is sensible, and their rate is 56%.
fn flawless() -> List<Round> { List.filled(10, played("GGGBBGGBBG", :fair, :fair)) }

// Deals a pair, and checks the player's rate, the repeats in their row and the words on both.
fn expect_reflection(tab: BrowserTab, rate: Str, repeats: Int, rows: Str, lean: Str) {
  for label in ["Play", "Mirror", "A is the fair one"] { tab.click(label) }
  yours = ".candidate:nth-child({if tab.is_visible("A: Truly fair") { 2 } else { 1 }})"
  letters = read_rack(tab, yours, columns: 20)
  expect letters.size - run_lengths(letters).size == repeats
  expect not [failing, paired, passing, solid].has(letters)
  expect tab.texts(css(".reading > *")) == [
    "To you, fair repeats {rate} of the time",
    "A fair urn repeats 50% of the time. {lean}",
    "Your rate comes from your {rows}. Your guesses, on the map, would put it at 56%.",
  ]
  expect tab.attribute(css(".yours"), "x1") == rate and tab.attribute(css(".you"), "x") == rate
  expect not tab.is_visible("Make a row")
}

test "until a row is finished, the mirror goes by guesses and invites me to make one" {
  tab = open_mirror(flawless()[..each(9, 10)])
  tab.click("Make a row")
  expect tab.is_focused(css("#studio"))
  key_in(tab, "GGG")
  expect tab.is_visible("97 balls to go")
  tab.click("Mirror")
  expect tab.is_visible("Make a row") and not tab.has_text(css("main"), "latest row")
}

test "finished rows alone decide the lean, even if every guess was sensible" {
  tab = open_mirror(flawless())
  tab.store(:unsent, "rows", saved_rows([passing], draft: none))
  lean = "You made 40 repeats in 1 row. "
    + "A coin usually makes 40 to 59, so a coin could have done the same."
  expect_reflection(tab, "40%", 40, "1 finished row", lean)

  for draft in ["", solid[..99]] {
    tab.store(:unsent, "rows", saved_rows([passing, failing], draft: draft))
    too_few = "You made 79 repeats in 2 rows. A coin usually makes 85 to 113, "
      + "so you expect too few streaks. Most people lean your way."
    expect_reflection(tab, "40%", 40, "2 latest rows", too_few)
  }
}

test "a fourth row pushes the first out of the mirror, but not off the list" {
  tab = open_mirror(flawless())
  tab.store(:unsent, "rows", saved_rows([solid, paired]))
  too_many = "You made 149 repeats in 2 rows. A coin usually makes 85 to 113, "
    + "so you allow too many streaks. Most people lean the other way."
  expect_reflection(tab, "75%", 75, "2 latest rows", too_many)

  tab.store(:unsent, "rows", saved_rows([solid, paired, paired], draft: paired[..99]))
  for label in ["Be the urn", "Blue"] { tab.click(label) }
  expect tab.texts(css("tbody td:first-child")) == ["Row 4", "Row 3", "Row 2", "Row 1"]
  lean = "You made 150 repeats in 3 rows. "
    + "A coin usually makes 132 to 165, so a coin could have done the same."
  expect_reflection(tab, "51%", 50, "3 latest rows", lean)
}

test "rows don't open the mirror early" {
  tab = open_mirror(flawless()[..9])
  tab.store(:unsent, "rows", saved_rows([passing, failing]))
  expect tab.has_text(
    css("main"),
    "Open 1 more urn, and the mirror will turn your latest rows into",
  )
  expect tab.count(css(".candidate")) == 0
}

test "a row that's finished in another tab changes no part of a deal, until the next" {
  tab = open_mirror(flawless())
  dealt = read_rows(tab)
  tab.store(:unsent, "rows", saved_rows([solid], draft: none))
  expect read_rows(tab) == dealt
  tab.click("A is the fair one")
  expect tab.is_visible("To you, fair repeats 56% of the time")
  for label in ["Deal another pair", "A is the fair one"] { tab.click(label) }
  expect tab.is_visible("To you, fair repeats 100% of the time")
}

test "the tenth guess opens the way to the mirror" {
  tab = open_urn(:fair, "GGGGGBBBBB", rounds: wary_of_streaks()[..9])
  wait(3s)
  expect tab.is_visible("In 1 more urn, meet your own idea of fairness.")
  tab.click("Streaky")
  tab.click(each("Take a look", "Meet your idea of fairness"))
  expect tab.is_visible("Which of these is truly fair?")
  tab.click("Play")
  expect not tab.is_visible("Take a look")
}

test "a second game's mirror is announced too" {
  tab = open_after(wary_of_streaks())
  for label in ["Review", "Start over", "Erase"] { tab.click(label) }
  for _ in 0..10 {
    tab.press("n")
    wait(3s)
    tab.press("f")
  }

  expect tab.is_visible("Take a look")
}

test "each game announces its mirror just once, with or without reloads" {
  set_time_limit(120s)
  reloads = each(true, false)
  tab = open_tab("/")
  var announced_at = List<Int>()
  for _ in 0..2 {
    for number in 1..=11 {
      tab.press("n")
      wait(3s)
      tab.press("f")
      if tab.is_visible("Take a look") { announced_at.push(number) }
      tab.click("Mirror")
      if reloads { tab.reload() } else { tab.click("Play") }
      if tab.is_visible("Take a look") { announced_at.push(number) }
    }

    for label in ["Review", "Start over", "Erase"] { tab.click(label) }
  }

  expect announced_at == [10, 10]
}
