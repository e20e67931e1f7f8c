// Wherever a verdict is shown, its words and its look go by the judgment and not by the luck.
import test_tabs { BrowserTab, css, role, wait }

import ./helpers { open_after, open_urn }
import ./rules/habit { Habit }
import ./rules/helpers as rule_helpers { played, wary_of_streaks }
import ./rules/round { Round }
import ./views/mantel

with test_tabs

const sensible: List<Text> = ["Sensible and right", "Sensible, but unlucky"]
const against: List<Text> = ["Against the evidence, but lucky", "Against the evidence, and wrong"]

// A round for each of those, in that order. The balls have eight repeats, so they say streaky.
fn one_of_each() -> List<Round> {
  [
    played("GGGGGBBBBB", :streaky, :streaky),
    played("GGGGBBBBBB", :fair, :streaky),
    played("GGGBBBBBBB", :fair, :fair),
    played("GGBBBBBBBB", :streaky, :choppy),
  ]
}

fn expect_reveal_of(tab: BrowserTab, scope: Str, index: Int) {
  expect tab.texts(css("{scope} .verdict h3")) == [(sensible + against)[index]]
  expect tab.count(css("{scope} .verdict.sensible")) == if index < 2 { 1 } else { 0 }
}

// Eight repeats in nine pairs weigh 6,561 to 512 to 3.
const endings: List<(Habit, Habit, Text, Text)> = [
  (:streaky, :streaky, "Sensible and right", "You backed the favorite, streaky at 93%. Well read."),
  (
    :fair,
    :streaky,
    "Sensible, but unlucky",
    "You backed the favorite, streaky at 93%. The balls left fair at 7%, but such things happen.",
  ),
  (
    :fair,
    :fair,
    "Against the evidence, but lucky",
    "The balls favored streaky at 93%, and left fair at 7%. You got away with it this time.",
  ),
  (
    :streaky,
    :fair,
    "Against the evidence, and wrong",
    "The balls favored streaky at 93%, and left fair at 7%. Following them would have won.",
  ),
  (
    :fair,
    :choppy,
    "Against the evidence, and wrong",
    "The balls favored streaky at 93%, and left choppy at <1%. Following them would have lost too.",
  ),
]

test "the reveal tells bad luck from a bad guess" {
  (truth, guess, title, explanation) = endings[each(0..5)]
  tab = open_urn(truth, "GGGGGBBBBB")
  wait(3s)
  tab.click(guess.title)
  expect tab.is_focused(role(:heading, "It was {truth.name}"))
  expect tab.texts(css(".urn-label .habit")) == [truth.title]
  expect tab.texts(css(".verdict > *")) == [title, explanation]
}

test "the reveal shows an unlucky guess as sensible, and a lucky one as not" {
  index = each(0..4)
  expect_reveal_of(open_after(one_of_each()[..index + 1]), ".play", index)
}

test "the review's totals, its table and its replays show them that way too" {
  tab = open_after(one_of_each())
  tab.click("Review")
  expect tab.texts(css(".verdicts .verdict.sensible dt")) == sensible
  expect tab.texts(css(".verdicts .verdict:not(.sensible) dt")) == against
  expect tab.texts(css("tbody .verdict.sensible")) == sensible.reversed()
  expect tab.texts(css("tbody .verdict:not(.sensible)")) == against.reversed()
  for index in 0..4 {
    tab.click("Replay urn {index + 1}")
    expect_reveal_of(tab, "dialog", index)
    tab.click("Close")
  }
}

test "each urn keeps its own balls, colors and look when the table is sorted" {
  tab = open_after(one_of_each())
  tab.click("Review")
  tab.click("Verdict")
  expect tab.texts(css("tbody td:first-child")) == ["Urn 4", "Urn 3", "Urn 1", "Urn 2"]
  expect tab.texts(css("tbody .shown")) == ["2 8", "3 7", "5 5", "4 6"]
  expect tab.texts(css("tbody .verdict.sensible")) == sensible
  expect tab.texts(css("tbody .habit.streaky")) == List.filled(4, "Streaky")
  expect tab.texts(css("tbody .habit.fair")) == List.filled(3, "Fair")
  expect tab.texts(css("tbody .habit.choppy")) == ["Choppy"]
}

test "the mantel colors each urn by its judgment, and marks it by its luck" {
  tab = open_after(one_of_each())
  for index, mark in [mantel.tick, mantel.cross, mantel.tick, mantel.cross] {
    urn = ".mantel svg:nth-child({index + 1})"
    expect tab.attribute(css(urn), "data-tip") == "Urn {index + 1}: {(sensible + against)[index]}"
    expect tab.count(css("{urn} .opened.sensible")) == if index < 2 { 1 } else { 0 }
    expect tab.attribute(css("{urn} .mark"), "d") == mark
  }
}

test "the mantel holds the latest ten urns" {
  tab = open_after(wary_of_streaks() + [played("GGGGGBBBBB", :fair, :streaky)])
  expect tab.name_of(css(".mantel svg:first-child")) == "Urn 2: Against the evidence, and wrong"
  expect tab.name_of(css(".mantel svg:last-child")) == "Urn 11: Sensible, but unlucky"
  expect tab.count(css(".mantel .sensible")) == 1
}

test "the losing side of a toss-up looks sensible, though it wasn't the favorite" {
  tab = open_after([played("GGGBBBGGGBBGGBB", :streaky, :fair)])
  expect tab.count(css(".verdict.sensible, .opened.sensible")) == 2
  tab.click("Review")
  expect tab.texts(css("tbody .verdict.sensible")) == ["Sensible, but unlucky"]
  expect tab.texts(css(".verdicts dd")) == ["0", "1", "0", "0"]
}
