import test_tabs { css, open_tab, role, wait }

import ./helpers { expect_counts_match, open_urn, read_rack }
import ./rules/habit { Habit }

with test_tabs

const buy = "See 5 more for 5 points"

test "a handful costs 5 points, even on a double click, and its run carries over the shelf's end" {
  tab = open_urn(:streaky, "GGGBGGBBBBBBGGB")
  wait(3s)
  tab.double_click(buy)
  wait(3s)
  expect read_rack(tab, ".stage") == "GGGBGGBBBBBBGGB"
  expect tab.texts(css(".run-length")) == ["3", "2", "6", "2"]
  expect tab.texts(css(".stage [role=status]"))
    == ["3 gold, 1 blue, 2 gold, 6 blue, 2 gold, 1 blue"]
  expect tab.texts(css(".purse")) == ["25 points"]
  expect tab.is_visible("Not sure? 25 balls are still inside.")

  tab.click("Streaky")
  expect tab.is_visible("You said streaky: +95 points (100 won, 5 spent)")
  expect tab.texts(css(".purse")) == ["125 points"]
  expect_counts_match(tab, ".stage")
}

// Eight repeats in nine pairs weigh 6,561 to 512 to 3.
const endings: List<(Habit, Habit, Text, Text)> = [
  (:streaky, :streaky, "Sensible and right", "You backed the favorite, streaky at 93%. Well read."),
  (
    :fair,
    :streaky,
    "Sensible, but unlucky",
    "You backed the favorite, streaky at 93%. The balls left fair at 7%, but such things happen.",
  ),
  (
    :fair,
    :fair,
    "Against the evidence, but lucky",
    "The balls favored streaky at 93%, and left fair at 7%. You got away with it this time.",
  ),
  (
    :streaky,
    :fair,
    "Against the evidence, and wrong",
    "The balls favored streaky at 93%, and left fair at 7%. Following them would have won.",
  ),
  (
    :fair,
    :choppy,
    "Against the evidence, and wrong",
    "The balls favored streaky at 93%, and left choppy at <1%. Following them would have lost too.",
  ),
]

test "the reveal tells bad luck from a bad guess" {
  (truth, guess, title, explanation) = endings[each(0..5)]
  tab = open_urn(truth, "GGGGGBBBBB")
  wait(3s)
  tab.click(guess.title)
  expect tab.is_focused(role(:heading, "It was {truth.name}"))
  expect tab.texts(css(".urn-label .habit")) == [truth.title]
  expect tab.texts(css(".verdict > *")) == [title, explanation]
}

test "nothing on the screen gives a sealed habit away" {
  var screens = Set<Text>()
  for truth in Habit.all {
    tab = open_urn(truth, "GGBGBBBGBG")
    wait(3s)
    expect tab.count(css(".urn-label .habit")) == 0
    screens.add(tab.screen())
    tab.close()
  }

  expect screens.size == 1
}

test "the page says why no more can be bought" {
  tab = open_urn(:fair, "GB")
  for _ in 0..6 {
    expect tab.is_disabled(buy) and tab.is_disabled("Fair")
    wait(3s)
    tab.click(buy)
  }

  wait(3s)
  expect tab.is_disabled(buy) and tab.is_visible("The urn is empty. Time to decide.")

  tab.click("Choppy")
  expect tab.is_visible("You said choppy: −30 points (0 won, 30 spent)")
  tab.click("Next urn")
  expect read_rack(tab, ".stage") == "" and tab.is_visible("Urn 2")
  wait(3s)
  expect tab.is_disabled(buy) and tab.is_visible("You can’t afford more. Time to decide.")
  expect tab.is_enabled("Fair")
}

test "a round can be played by keys, and a held key buys once" {
  (key, guess) = each(("s", "streaky"), ("f", "fair"), ("c", "choppy"))
  tab = open_urn(:fair, "GGBGBBBGBG")
  tab.press(key)
  wait(3s)
  tab.key_down("m")
  wait(3s)
  tab.key_repeat("m")
  tab.key_up("m")
  tab.press("n")
  expect tab.texts(css(".purse, .urn-number")) == ["25 points", "Urn 1"]

  tab.press(key)
  tab.press("s")
  expect tab.has_text(css(".payout"), "You said {guess}:")
  tab.press("n")
  expect tab.is_visible("Urn 2")
}

test "the keys do nothing while the urn is out of sight" {
  tab = open_urn(:fair, "GGBGBBBGBG")
  wait(3s)
  tab.click("Review")
  tab.press("f")
  expect tab.texts(css(".purse")) == ["30 points"]
}

test "each choice pictures its own odds of a repeat" {
  tab = open_tab("/")
  expect Habit.all.map(choice => tab.count(css(".choice.{choice.name} rect ~ .same"))) == [3, 2, 1]
}
