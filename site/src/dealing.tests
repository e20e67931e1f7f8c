// The urns that the page brings by itself. The other page tests plant theirs in its storage.
import json
import test_tabs { BrowserTab, css, open_tab, wait }

import ./helpers { read_rack }
import ./rules/balls { Color, repeats }
import ./rules/habit { Habit }
import ./rules/helpers as rule_helpers { row }

with test_tabs

fn revealed_habit(tab: BrowserTab) -> Habit {
  Habit.from_name(tab.texts(css("h2 em"))[0]) else panic("the reveal names a habit")
}

// Each habit gets about 180 pairs, so 0.125 is over three standard deviations. It's also halfway to
// the next habit's rate.
test "each new urn has its own luck, and its balls follow the habit that's revealed" {
  set_time_limit(120s)
  tab = open_tab("/")
  var seen = Map<Habit, List<Text>>(), order = List<Habit>()
  for _ in 0..60 {
    wait(3s)
    letters = read_rack(tab, ".stage")
    tab.press("f")
    seen.get_or_insert(revealed_habit(tab), []).push(letters)
    order.push(revealed_habit(tab))
    tab.press("n")
  }

  // The verdicts take each urn as a fresh start, so any habit has to be able to follow any other.
  expect Set.of(List.filled_by(59, i => (order[i], order[i + 1]))).size == 9

  for (truth, stated) in [(Habit.streaky, 0.75), (Habit.fair, 0.5), (Habit.choppy, 0.25)] {
    racks = seen.get(truth) else []
    expect Set.of(racks).size >= 8
    rate = F64(racks.sum(letters => repeats(row(letters)))) / F64(racks.size * 9)
    expect (rate - stated).abs() < 0.125
  }
}

test "starting over doesn't bring the same first urn again" {
  tab = open_tab("/")
  var racks = Set<Text>()
  for _ in 0..6 {
    wait(3s)
    racks.add(read_rack(tab, ".stage"))
    for label in ["Fair", "Review", "Start over", "Erase"] { tab.click(label) }
  }

  expect racks.size >= 4
}

test "the habit and balls that are saved before the first draw are the ones revealed" {
  tab = open_tab("/")
  for guess in Habit.all {
    expect read_rack(tab, ".stage") == ""
    saved = json.parse(tab.stored(:unsent, "game") else "")
    for _ in 0..2 {
      wait(1s)
      tab.reload()
      wait(3s)
      tab.press("m")
    }

    wait(3s)
    tab.click(guess.title)
    expect revealed_habit(tab) == saved.at("urn").at("habit").decode<Habit>()
    expect row(read_rack(tab, ".stage")) == saved.at("urn").at("balls").decode<List<Color>>()[..20]
    tab.click("Next urn")
  }
}
