// What's sealed in an urn mustn't reach the page at all, even as a class or a position.
import json
import test_tabs { BrowserTab, css, wait }

import ./helpers { open_after, open_urn, sealed_game }
import ./rules/balls { Color }
import ./rules/game { Game }
import ./rules/habit { Habit }
import ./rules/helpers as rule_helpers { played, spell }
import ./views/stage { Stage }

// A tab can't list an element's attributes, so these are asked for by name. Reading `style` takes
// Chromium, which is too slow for this many questions.
const attributes = """
  class id role title hidden disabled autofocus tabindex value href data-tip
  aria-label aria-description aria-disabled aria-hidden aria-selected aria-current aria-pressed
  viewBox transform d points x y x1 x2 y1 y2 cx cy r rx ry width height
  fill stroke stroke-width opacity offset stop-color
  """

// A line for each element from `path` down, and for each of those attributes that it has. It leaves
// out the inside of the stage, which has its own test below, and the balls in a strip.
fn outline(tab: BrowserTab, path: Str, names: [Str]) -> List<Text> {
  var lines: List<Text> = [path]
  for name in names {
    value = tab.attribute(css(path), name) else continue

    // The data table makes up new ids whenever it's drawn.
    if not (name == "id" and value.starts_with("table-")) { lines.push("{path} {name}={value}") }
  }

  children = tab.count(css("{path}:not(.stage):not(.strip) > *"))
  if children == 0 { return lines }
  below = names.filter(name => tab.count(css("{path} [{name}]")) > 0)
  for i in 1..=children {
    lines.append(outline(tab, "{path} > :nth-child({i})", below))
  }

  lines
}

// These urns start alike, and differ in their habits and in the balls that stay inside.
const start = "GGBGBBBGBGGBBGB"
const twins: List<(Habit, Text)> = [(:streaky, "BBBBB"), (:fair, "GGBGG"), (:choppy, "GBGBG")]

test "nothing on the screen gives a sealed habit away" with test_tabs {
  var screens = Set<Text>()
  for truth in Habit.all {
    tab = open_urn(truth, "GGBGBBBGBG")
    wait(3s)
    expect tab.count(css(".urn-label .habit")) == 0
    screens.add(tab.screen())
    tab.close()
  }

  expect screens.size == 1
}

test "no screen's text, elements or attributes depend on what's sealed" with test_tabs {
  set_time_limit(120s)
  title = each("Play", "Review", "Mirror", "Be the urn")
  var first: List<Text>? = none
  for (truth, inside) in twins {
    tab = open_urn(truth, start + inside, rounds: [played("GGGGGBBBBB", :fair, :streaky)])
    wait(3s)
    tab.press("m")
    wait(3s)
    tab.click(title)
    lines = outline(tab, "body", attributes.words().list()) + [tab.title(), tab.screen()]
    tab.close()
    if first is some(expected) {
      expect lines.filter(line => not expected.has(line)) == []
      expect lines.size == expected.size
    } else {
      expect lines.any(line => line.ends_with("class=panel"))
      first = lines
    }
  }
}

type Filling = List<Color> where it.size <= 40

// The stage has no handlers, so all of its markup can be compared, whatever the attribute.
test "the stage's markup doesn't depend on what's sealed" (shown: Filling, truth: Habit) {
  letters = spell(shown)
  one = sealed_game(truth, letters.pad_end(40, fill: 'G'), drawn: shown.size)
  for other_truth in Habit.all {
    other = sealed_game(other_truth, letters.pad_end(40, fill: 'B'), drawn: shown.size)
    expect Stage.html(json.decode<Game>(one)) == Stage.html(json.decode<Game>(other))
  }
}

test "before a pick, the mirror's markup is the same whichever row is fair" with test_tabs {
  set_time_limit(120s)
  tab = open_after(List.filled(10, played("GGBBGGBGBG", :choppy, :fair)))
  tab.click("Mirror")

  // A strip's label reads out its balls, which differ from deal to deal.
  names = attributes.words().list().filter(name => name != "aria-label")
  var outlines = Set<List<Text>>(), outcomes = Set<Bool>()
  for _ in 0..14 {
    outlines.add(outline(tab, "main", names))
    tab.click("A is the fair one")
    outcomes.add(tab.is_visible("A: Truly fair"))
    if outcomes.size == 2 { break }
    tab.click("Deal another pair")
  }

  expect (outcomes.size, outlines.size) == (2, 1)
}
