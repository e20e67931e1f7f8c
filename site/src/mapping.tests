// The mirror's map: where each urn goes, and that every one can be counted.
import random
import test_tabs { BoundingBox, BrowserTab, css }

import ./helpers { open_mirror }
import ./rules/dice
import ./rules/habit { Habit }
import ./rules/helpers as rule_helpers { played, repeating, wary_of_streaks }
import ./rules/round { Round }

with test_tabs

test "the map places each urn by its repeat rate and guess, in the color of its habit" {
  tab = open_mirror(wary_of_streaks(), picks: true)
  expect tab.attribute(css(".yours"), "x1") == "33%"
  expect tab.count(css(".guess-map circle.choppy[cx='33.3%']")) == 5
  expect tab.texts(css(".guess-map .more[x^='33.3']")) == ["+1"]
  expect tab.count(css(".guess-map circle.fair[cx='55.6%']")) == 4
  lane = tab.attribute(css(".lane", text: "streaky"), "y") else ""
  expect tab.count(css(".guess-map circle.fair[cy='{lane}']")) == 1
}

test "a sixth urn with the same rate and guess doesn't hide the first" {
  tab = open_mirror(wary_of_streaks(), picks: true)
  lane = tab.attribute(css(".lane", text: "fair"), "y") else ""
  expect tab.count(css(".guess-map circle[cy='{lane}']")) == 1
}

fn boxes(tab: BrowserTab, selector: Str) -> List<BoundingBox> {
  target = css(".guess-map {selector}")
  if tab.count(target) == 0 { [] } else { tab.bounding_boxes(target) }
}

// How many urns someone could count in the lane beside each habit's name. A dot or a count is left
// out if it touches another or a label, or if it isn't wholly in its lane and on the panel.
fn count_by_eye(tab: BrowserTab) -> List<Int> {
  (dots, counts) = (boxes(tab, "circle"), boxes(tab, ".more"))
  numbers = tab.texts(css(".more")).map(text => text.to_int() else panic("a count is a number"))
  everything = dots + boxes(tab, "text")
  panel = tab.bounding_box(css(".guess-map"))
  lanes = boxes(tab, "rect").map(lane => BoundingBox { ..lane, x: panel.x, width: panel.width })
  expect lanes.size == 3

  Habit.all.map(guess => {
    name = tab.bounding_box(css(".lane", text: guess.name))
    area = lanes.first_where(lane => lane.overlaps(name)) else panic("each name has a lane")
    var total = dots.count(dot => dot.width >= 10.0 and is_clear(dot, area, everything))
    for i, count in counts {
      if count.height >= 10.0 and is_clear(count, area, everything) { total += numbers[i] }
    }

    total
  })
}

fn is_clear(box: BoundingBox, area: BoundingBox, everything: [BoundingBox]) -> Bool {
  area.x <= box.x
    and box.x + box.width <= area.x + area.width
    and area.y <= box.y
    and box.y + box.height <= area.y + area.height
    and everything.count(other => other.overlaps(box)) == 1
}

test "an urn at 58% doesn't hide the count of those at 56%" {
  set_time_limit(120s)
  tab = open_mirror(
    [played("GGGBBGGGBBGBBGGBBBGG", :fair, :fair)]
      + List.filled(9, played("GGGBBGGBBG", :fair, :fair)),
    picks: true,
  )
  for width in [1280, 320] {
    tab.resize(width, 900)
    expect count_by_eye(tab) == [0, 10, 0]
  }
}

test "two urns at 79% are two dots on a phone, each in its own color" {
  set_time_limit(120s)
  tab = open_mirror(
    [
      played("GGGGGBBBBGGGGBBBBGGG", :fair, :streaky),
      played("GGGGGBBBBGGGGBBBBGGGGBBBB", :streaky, :streaky),
    ] + List.filled(8, played("GBGBGBGBGB", :choppy, :choppy)),
    picks: true,
  )
  tab.resize(390, 844)
  expect count_by_eye(tab) == [2, 0, 8]
  expect (boxes(tab, "circle.fair").size, boxes(tab, "circle.streaky").size) == (1, 1)
}

test "two full stacks side by side each have five dots and a count of their own" {
  set_time_limit(120s)
  tab = open_mirror(
    List.filled(7, played("GGBBGGBBGB", :choppy, :fair))
      + List.filled(7, played("GGGBBGGBBG", :streaky, :fair)),
    picks: true,
  )
  expect count_by_eye(tab) == [0, 14, 0]
  for (habit, x) in [(Habit.choppy, "44.4%"), (Habit.streaky, "55.6%")] {
    expect tab.count(css(".guess-map circle.{habit.name}[cx='{x}']")) == 5
    expect tab.texts(css(".guess-map .more[x='{x}']")) == ["+2"]
  }
}

fn expect_all_counted(rounds: List<Round>) {
  tab = open_mirror(rounds, picks: true)
  for width in [320, 390, 600, 860, 1280] {
    tab.resize(width, 900)
    expect count_by_eye(tab) == Habit.all.map(guess => rounds.count(round => round.guess == guess))
  }
}

test "in any game and at any width, each lane adds up to the urns with that guess" {
  set_time_limit(120s)
  size = each(10, 25, 60, 300)
  var rng = random.new(u64(size))
  expect_all_counted(List.filled_by(size, _ => {
    truth = Habit.all[rng.below(3)]
    balls = truth.draw(dice.roll(10 + 5 * rng.below(7), edit rng))
    Round { habit: truth, balls, guess: if rng.below(4) == 0 { :fair } else { truth } }
  }))
}

test "so it does when the guesses are at random, however long the game" {
  set_time_limit(120s)
  var rng = random.new(1)
  expect_all_counted(List.filled_by(each(10, 60, 200), i => {
    truth = Habit.all[rng.below(3)]
    balls = truth.draw(dice.roll(if i % 10 == 0 { 15 } else { 10 }, edit rng))
    Round { habit: truth, balls, guess: Habit.all[rng.below(3)] }
  }))
}

test "and with every rate that an urn can have, and with large crowds side by side" {
  set_time_limit(120s)
  var rounds = List<Round>()
  for size in 10..=40 by 5 {
    for count in 0..size {
      rounds.extend(Habit.all.map(guess => played(repeating(count, size), guess, guess)))
    }
  }

  for count in 0..10 {
    rounds.append(List.filled(120, played(repeating(count, 10), :fair, :fair)))
  }

  expect_all_counted(rounds)
}
