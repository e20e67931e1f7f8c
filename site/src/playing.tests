// Play, up to the guess: the free balls, buying more, and the keys.
import test_tabs { css, open_tab, wait }

import ./helpers { expect_counts_match, open_urn, read_rack }
import ./rules/habit { Habit }

with test_tabs

const buy = "See 5 more for 5 points"

test "the first urn's balls are drawn without a press, and the counts match at every ball" {
  tab = open_tab("/")
  var sizes_seen = Set<Int>()
  for _ in 0..30 {
    expect_counts_match(tab, ".stage")
    sizes_seen.add(read_rack(tab, ".stage").size)
    wait(100ms)
  }

  expect sizes_seen.size == 11
}

test "the rack shows the free balls and no more, even if a run goes on inside the urn" {
  tab = open_urn(:fair, "GGGBGGBBBBBBB")
  wait(10s)
  expect read_rack(tab, ".stage") == "GGGBGGBBBB"
  expect tab.texts(css(".run-length")) == ["3", "2", "4"]
  expect tab.texts(css(".tally dd")) == ["6", "3", "4"]
  expect tab.attribute(css(".stage svg"), "aria-label") == "3 gold, 1 blue, 2 gold, 4 blue"
  expect tab.texts(css(".stage [role=status]")) == ["3 gold, 1 blue, 2 gold, 4 blue"]
}

test "a handful costs 5 points, even on a double click, and its run carries over the shelf's end" {
  tab = open_urn(:streaky, "GGGBGGBBBBBBGGB")
  wait(3s)
  tab.double_click(buy)
  wait(3s)
  expect read_rack(tab, ".stage") == "GGGBGGBBBBBBGGB"
  expect tab.texts(css(".run-length")) == ["3", "2", "6", "2"]
  expect tab.texts(css(".stage [role=status]"))
    == ["3 gold, 1 blue, 2 gold, 6 blue, 2 gold, 1 blue"]
  expect tab.texts(css(".purse")) == ["25 points"]
  expect tab.is_visible("Not sure? 25 balls are still inside.")

  tab.click("Streaky")
  expect tab.is_visible("You said streaky: +95 points (100 won, 5 spent)")
  expect tab.texts(css(".purse")) == ["125 points"]
  expect_counts_match(tab, ".stage")
}

test "the page says why no more can be bought" {
  tab = open_urn(:fair, "GB")
  for _ in 0..6 {
    expect tab.is_disabled(buy) and tab.is_disabled("Fair")
    wait(3s)
    tab.click(buy)
  }

  wait(3s)
  expect tab.is_disabled(buy) and tab.is_visible("The urn is empty. Time to decide.")

  tab.click("Choppy")
  expect tab.is_visible("You said choppy: −30 points (0 won, 30 spent)")
  tab.click("Next urn")
  expect read_rack(tab, ".stage") == "" and tab.is_visible("Urn 2")
  wait(3s)
  expect tab.is_disabled(buy) and tab.is_visible("You can’t afford more. Time to decide.")
  expect tab.is_enabled("Fair")
}

test "a round can be played by keys, and a held key buys once" {
  (key, guess) = each(("s", "streaky"), ("f", "fair"), ("c", "choppy"))
  tab = open_urn(:fair, "GGBGBBBGBG")
  tab.press(key)
  wait(3s)
  tab.key_down("m")
  wait(3s)
  tab.key_repeat("m")
  tab.key_up("m")
  tab.press("n")
  expect tab.texts(css(".purse, .urn-number")) == ["25 points", "Urn 1"]

  tab.press(key)
  tab.press("s")
  expect tab.has_text(css(".payout"), "You said {guess}:")
  tab.press("n")
  expect tab.is_visible("Urn 2")
}

test "the keys do nothing while the urn is out of sight" {
  tab = open_urn(:fair, "GGBGBBBGBG")
  wait(3s)
  tab.click("Review")
  tab.press("f")
  expect tab.texts(css(".purse")) == ["30 points"]
}

test "each choice pictures its own odds of a repeat" {
  tab = open_tab("/")
  expect Habit.all.map(choice => tab.count(css(".choice.{choice.name} rect ~ .same"))) == [3, 2, 1]
}
