import test_tabs { css, open_tab, wait }

import ./helpers { expect_counts_match, open_after, open_urn, read_rack }
import ./rules/helpers as rule_helpers { played }

with test_tabs

test "the first urn's balls are drawn without a press, and the counts match at every ball" {
  tab = open_tab("/")
  var sizes_seen = Set<Int>()
  for _ in 0..30 {
    expect_counts_match(tab, ".stage")
    sizes_seen.add(read_rack(tab, ".stage").size)
    wait(100ms)
  }

  expect sizes_seen.size == 11
}

test "the rack shows the free balls and no more, even if a run goes on inside the urn" {
  tab = open_urn(:fair, "GGGBGGBBBBBBB")
  wait(10s)
  expect read_rack(tab, ".stage") == "GGGBGGBBBB"
  expect tab.texts(css(".run-length")) == ["3", "2", "4"]
  expect tab.texts(css(".tally dd")) == ["6", "3", "4"]
  expect tab.attribute(css(".stage svg"), "aria-label") == "3 gold, 1 blue, 2 gold, 4 blue"
  expect tab.texts(css(".stage [role=status]")) == ["3 gold, 1 blue, 2 gold, 4 blue"]
}

test "every screen fits the window, with no ball cut off" {
  set_time_limit(120s)
  tab = open_after(List.filled(10, played("GGBGB".repeat(8), :streaky, :streaky)))

  for width in [340, 390, 820, 1280] {
    tab.resize(width, 800)
    for title in ["Play", "Be the urn", "Mirror", "Review"] {
      tab.click(title)
      expect not tab.overflows_horizontally(css("html"))
    }

    strip = tab.bounding_box(css("tbody tr:first-child .strip"))
    ledger = tab.bounding_box(css(".ledger"))
    expect strip.x + strip.width <= ledger.x + ledger.width
    points = tab.bounding_box(css("tbody tr:first-child td:last-child"))
    expect (points.x + points.width).floor() <= ledger.x + ledger.width
  }
}

test "random clicks and reloads break nothing" {
  set_time_limit(120s)
  tab = open_after(List.filled(each(0, 9, 30), played("GGBGBBBGBG", :fair, :fair)))
  for _ in 0..5 {
    wait(3s)
    tab.run_random_steps(10)
  }
}
