// The result of a finished row.
import test_tabs { BrowserTab, css, role }

import ./helpers {
  expect_bars, expect_counts_match, key_in, open_result, open_studio, read_rack, read_rings,
}
import ./rules/helpers as rule_helpers { failing, paired, passing, solid, striped }

with test_tabs

// `first_misses` numbers the balls from 1, and begins with the first, which has no bet.
data Case {
  letters: Text,
  tally: List<Text>,
  right: Int,
  first_misses: List<Int>,
  verdict: List<Text>,
}

const cases: List<Case> = [
  Case {
    letters: striped,
    tally: ["0", "99", "1"],
    right: 99,
    first_misses: [1],
    verdict: [
      "Too few repeats. You made 0, and a coin usually makes 40 to 59.",
      "No long run. Your longest is 1, and a coin’s is usually 5 or more.",
      "Predictable. The page won 99 bets, and against a coin it usually wins 40 to 59.",
    ],
  },
  Case {
    letters: solid,
    tally: ["99", "0", "100"],
    right: 96,
    first_misses: [1, 2, 3, 4],
    verdict: [
      "Too many repeats. You made 99, and a coin usually makes 40 to 59.",
      "Predictable. The page won 96 bets, and against a coin it usually wins 40 to 59.",
    ],
  },
  Case {
    letters: paired,
    tally: ["50", "49", "2"],
    right: 97,
    first_misses: [1, 2, 4],
    verdict: [
      "No long run. Your longest is 2, and a coin’s is usually 5 or more.",
      "Predictable. The page won 97 bets, and against a coin it usually wins 40 to 59.",
    ],
  },
  Case {
    letters: passing,
    tally: ["40", "59", "5"],
    right: 59,
    first_misses: [1, 4, 6, 7, 11, 13],
    verdict: [],
  },
  Case {
    letters: failing,
    tally: ["39", "60", "5"],
    right: 60,
    first_misses: [1, 4, 6, 7, 11, 13],
    verdict: [
      "Too few repeats. You made 39, and a coin usually makes 40 to 59.",
      "Predictable. The page won 60 bets, and against a coin it usually wins 40 to 59.",
    ],
  },
]

fn expect_result(tab: BrowserTab, scope: Str, case: Case) {
  expect read_rack(tab, scope) == case.letters
  expect_counts_match(tab, scope)
  expect_bars(tab, scope, case.letters)
  expect tab.texts(css("{scope} .tally dd")) == case.tally

  ringed = read_rings(tab, scope)
  misses = List.filled_by(100, i => i + 1).filter(number => not ringed.has(number))
  expect ringed.size == case.right and misses[..case.first_misses.size] == case.first_misses
  expect tab.texts(css("{scope} .bets h3")) == ["The page called {case.right} of 99 balls rightly"]
  expect tab.has_text(css("{scope} .bets"), "Against a coin, these bets are right half the time.")

  passes = case.verdict.is_empty()
  verdict = css("{scope} .findings .verdict")
  expect tab.texts(css("{scope} .findings li")) == case.verdict
  expect tab.has_text(verdict, "Could pass for a coin") == passes
  expect tab.has_text(verdict, "A real coin shows a giveaway about 8% of the time.") != passes
  expect tab.is_visible(css("{scope} .findings .sensible")) == passes
}

test "a row's result has its counts, its marks and its giveaways" {
  set_time_limit(120s)
  (at, count) = each(
    (0, "3 giveaways"),
    (1, "2 giveaways"),
    (2, "2 giveaways"),
    (3, "no giveaway"),
    (4, "2 giveaways"),
  )
  tab = open_studio()
  key_in(tab, cases[at].letters)
  for key in ["g", "backspace"] { tab.press(key) }
  expect_result(tab, "#studio", cases[at])
  expect tab.texts(css(".remaining")) == ["Finished, with {count}"]
}

test "earlier rows, balls that were taken back and a reload leave no trace in the bets" {
  set_time_limit(120s)
  tab = open_result([solid, striped])
  tab.click("Make another")
  for key in ["backspace", "b", "b", "backspace", "backspace"] { tab.press(key) }
  key_in(tab, paired[..37])
  tab.reload()
  tab.click("Be the urn")
  key_in(tab, paired[37..])
  expect_result(tab, "#studio", cases[2])
}

test "on a phone, the buttons are in sight, and the hundredth ball doesn't move them" {
  set_time_limit(120s)
  tab = open_studio()
  tab.resize(each(340, 390), 660)
  key_in(tab, striped[..99])
  before = ["Gold", "Blue", "Take back"].map(label => tab.bounding_box(label))
  expect before.all(box => box.y + box.height <= 660.0 and box.height >= 44.0)
  tab.double_click("Blue")
  expect ["Gold", "Blue", "Take back"].map(label => tab.bounding_box(label)) == before
  expect tab.is_visible("Make another") and not tab.overflows_horizontally(css("html"))
}

test "finished rows are listed newest first, and a row in progress isn't" {
  expect not open_studio().is_visible("Your finished rows")
  tab = open_result([solid, passing, striped])
  tab.click("Make another")
  key_in(tab, "GB")
  expect tab.is_visible("Your finished rows")
  expect tab.texts(css("tbody td")) == [
    "Row 3",
    "0",
    "99",
    "Too few repeats · No long run · Predictable",
    "Row 2",
    "40",
    "59",
    "Could pass for a coin",
    "Row 1",
    "99",
    "96",
    "Too many repeats · Predictable",
  ]
  expect tab.texts(css("tbody .sensible")) == ["Could pass for a coin"]
}

test "the list sorts by repeats or by right bets, and still reopens the row that's chosen" {
  tab = open_result([solid, striped, paired])
  tab.click("Repeats")
  expect tab.texts(css("tbody td:first-child, tbody td:nth-child(2)"))
    == ["Row 2", "0", "Row 3", "50", "Row 1", "99"]
  tab.click("Right bets")
  expect tab.texts(css("tbody td:first-child, tbody td:nth-child(3)"))
    == ["Row 1", "96", "Row 3", "97", "Row 2", "99"]
  tab.click("Reopen row 1")
  expect tab.texts(css("dialog .bets h3")) == ["The page called 96 of 99 balls rightly"]
}

test "any row can be reopened, and no key reaches the row in progress behind it" {
  at = each(0..5)
  tab = open_result(cases.map(case => case.letters))
  tab.click("Make another")
  key_in(tab, "GBB")
  tab.click("Reopen row {at + 1}")
  for key in ["g", "b", "backspace"] { tab.press(key) }
  expect_result(tab, "dialog", cases[at])

  tab.click("Close")
  expect tab.count(role(:dialog)) == 0
  key_in(tab, "G")
  expect read_rack(tab, ".board") == "GBBG"
}

test "the oldest row can still be reached once the list has a second page" {
  tab = open_result([solid] + List.filled(25, passing))
  for label in ["Next page", "Reopen row 1"] { tab.click(label) }
  expect read_rack(tab, "dialog") == solid
}

test "the list and a reopened row fit the window" {
  set_time_limit(120s)
  tab = open_result([solid, striped])
  for width in [340, 390, 820, 1280] {
    tab.resize(width, 660)
    expect not tab.overflows_horizontally(css("html"))
    expect not tab.overflows_horizontally(css(".history"))
    expect tab.bounding_box(css("tbody tr:first-child .verdict")).width > 200.0
    tab.click("Reopen row 2")
    box = tab.bounding_box(role(:dialog))
    expect box.x >= 0.0 and box.x + box.width <= F64(width)
    expect not tab.overflows_horizontally(role(:dialog))
    tab.press("escape")
  }
}
