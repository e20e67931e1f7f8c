// The page as a whole.
import test_tabs { css, wait }

import ./helpers { open_after }
import ./rules/helpers as rule_helpers { played }

with test_tabs

test "every screen fits the window, with no ball cut off" {
  set_time_limit(120s)
  tab = open_after(List.filled(10, played("GGBGB".repeat(8), :streaky, :streaky)))

  for width in [340, 390, 820, 1280] {
    tab.resize(width, 800)
    for title in ["Play", "Be the urn", "Mirror", "Review"] {
      tab.click(title)
      expect not tab.overflows_horizontally(css("html"))
    }

    strip = tab.bounding_box(css("tbody tr:first-child .strip"))
    ledger = tab.bounding_box(css(".ledger"))
    expect strip.x + strip.width <= ledger.x + ledger.width
    points = tab.bounding_box(css("tbody tr:first-child td:last-child"))
    expect (points.x + points.width).floor() <= ledger.x + ledger.width
  }
}

test "random clicks and reloads break nothing" {
  set_time_limit(120s)
  tab = open_after(List.filled(each(0, 9, 30), played("GGBGBBBGBG", :fair, :fair)))
  for _ in 0..5 {
    wait(3s)
    tab.run_random_steps(10)
  }
}
