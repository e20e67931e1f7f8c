// Review: its totals, its table of urns, and Start over.
import test_tabs { BrowserTab, css, open_tab, role, wait }

import ./helpers { expect_draft, open_after, open_urn, read_rack, saved_rows }
import ./rules/helpers as rule_helpers { played, solid }

with test_tabs

const two_runs = "GGGGGBBBBB"

// Each verdict comes up a different number of times.
fn open_review() -> BrowserTab {
  tab = open_after(
    List.filled(1, played("GBGBGBGBGBGGBGB", :choppy, :choppy))
      + List.filled(2, played(two_runs, :fair, :streaky))
      + List.filled(3, played(two_runs, :fair, :fair))
      + List.filled(4, played(two_runs, :streaky, :choppy))
  )
  tab.click("Review")
  tab
}

test "the review counts each kind of guess" {
  tab = open_review()
  expect tab.texts(css(".verdicts dt, .verdicts dd")) == [
    "Sensible and right", "1", "Sensible, but unlucky", "2",
    "Against the evidence, but lucky", "3", "Against the evidence, and wrong", "4",
  ]
  expect tab.has_text(css(".summary"), "You got 4 of 10 right, and spent 5 points on extra balls.")
  expect tab.has_text(css(".summary"), "Backing the favorite every time would have got 5 right.")
}

test "the urns are listed newest first" {
  tab = open_review()
  expect tab.texts(css("tbody tr:nth-child(9) td"))
    == ["Urn 2", "5 5", "Streaky", "Fair", "Sensible, but unlucky", "0"]
  expect tab.texts(css("tbody tr:nth-child(10) td:last-child")) == ["+95"]
  expect read_rack(tab, "tbody tr:nth-child(10)", columns: 20) == "GBGBGBGBGBGGBGB"
}

test "the table sorts points as numbers, and a replay still opens its own urn" {
  tab = open_after([
    played("GGGGGBBBBBGGGGG", :streaky, :streaky),
    played("GGGGGBBBBBGGGGGBBBBB", :streaky, :fair),
    played("GBGBGBGBGB", :choppy, :choppy),
    played("GGGBBGGBBG", :fair, :choppy),
  ])
  expect tab.texts(css(".purse")) == ["215 points"]
  (urns, points) = (css("tbody td:first-child"), css("tbody td:last-child"))
  for label in ["Review", "Points"] { tab.click(label) }
  expect tab.texts(urns) == ["Urn 2", "Urn 4", "Urn 1", "Urn 3"]
  expect tab.texts(points) == ["−10", "0", "+95", "+100"]

  tab.click("Points")
  expect tab.texts(urns) == ["Urn 3", "Urn 1", "Urn 4", "Urn 2"]
  expect tab.texts(points) == ["+100", "+95", "0", "−10"]
  tab.click("Replay urn 2")
  expect tab.texts(css("dialog .payout")) == ["You said fair: −10 points (0 won, 10 spent)"]
}

test "a strip has room for a shelf that's only partly full" {
  tab = open_after([played("GGBGB".repeat(5), :fair, :fair)])
  tab.click("Review")
  expect tab.attribute(css("tbody .strip"), "viewBox") == "0 0 1000 100"
}

test "an old urn's reveal can be opened again" {
  tab = open_review()
  tab.click("Replay urn 2")
  expect tab.texts(css("dialog h2, dialog h3")) == ["It was fair", "Sensible, but unlucky"]
  tab.click("Close")
  tab.click("Replay urn 1")
  expect tab.is_visible("Odds after 15 balls")
  tab.press("escape")
  expect tab.count(role(:dialog)) == 0
}

test "the review says nothing of a sealed urn, which waits on the table" {
  tab = open_urn(:fair, two_runs)
  tab.click("Review")
  wait(3s)
  expect tab.is_visible("Name your first urn’s habit, and your guess will be reviewed here.")
  tab.click("Play")
  expect read_rack(tab, ".stage") == two_runs
}

test "starting over asks first" {
  tab = open_review()
  tab.click("Start over")
  tab.click("Cancel")
  expect tab.texts(css(".purse")) == ["425 points"]
  tab.click("Start over")
  tab.click("Erase")
  wait(3s)
  expect tab.texts(css(".purse, .urn-number")) == ["30 points", "Urn 1"] and tab.is_enabled("Fair")
}

test "Start over is offered for a row alone, finished or not, and erases it once I agree" {
  tab = open_tab("/")
  tab.click("Review")
  expect not tab.is_visible("Start over")
  text = each(saved_rows([], draft: "G"), saved_rows([solid], draft: none), saved_rows([solid]))
  tab.store(:unsent, "rows", text)

  tab.click("Start over")
  expect tab.is_visible("Your points, all your urns and all your rows will be erased.")
  tab.click("Cancel")
  expect tab.stored(:unsent, "rows") == text

  for label in ["Start over", "Erase"] { tab.click(label) }
  if each(false, true) { tab.reload() }
  tab.click("Be the urn")
  expect_draft(tab, "")
  expect tab.count(css("tbody tr")) == 0
}

test "the oldest urn can still be reached once the list has a second page" {
  tab = open_after(List.filled(26, played(two_runs, :fair, :fair)))
  tab.click("Review")
  tab.click("Next page")
  expect tab.texts(css("tbody td:first-child")) == ["Urn 1"]
}
