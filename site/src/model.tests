// Generated rounds are played on the page, and checked against a plain model that uses none of the
// page's rules.
import random
import test_tabs { css }

import ./helpers { expect_counts_match, expect_rack, guess_after, read_rack, run_lengths, spoken }
import ./rules/dice
import ./rules/habit { Habit }
import ./rules/helpers as rule_helpers { spell }

with test_tabs

fn power(base: Int, exponent: Int) -> i128 { base.pow(exponent) }

fn verdict_on(letters: Str, truth: Habit, guess: Habit) -> Str {
  switches = run_lengths(letters).size - 1
  repeats = letters.size - 1 - switches
  weights = [power(3, repeats), power(2, repeats + switches), power(3, switches)]
  if weights.all(weight => 4 * weights[Int(guess)] >= 3 * weight) {
    if guess == truth { "Sensible and right" } else { "Sensible, but unlucky" }
  } else if guess == truth {
    "Against the evidence, but lucky"
  } else {
    "Against the evidence, and wrong"
  }
}

fn expect_agreement(inside: Str, truth: Habit, handfuls: Int, guess: Habit) {
  seen = inside.first_bytes(10 + 5 * handfuls)
  verdict = verdict_on(seen, truth, guess)
  points = 30 - 5 * handfuls + (if guess == truth { 100 } else { 0 })

  tab = guess_after(seen.size, inside, truth, guess)
  expect tab.texts(css(".purse, h2, h3")) == ["{points} points", "It was {truth.name}", verdict]
  expect read_rack(tab, ".stage") == seen
  expect_counts_match(tab, ".stage")
  expect_rack(tab, ".chart", seen, columns: seen.size)

  tab.click("Review")
  expect tab.texts(css("tbody span.habit, tbody .verdict")) == [guess.title, truth.title, verdict]
  expect tab.is_visible(css("tbody .sensible")) == verdict.starts_with("Sensible")
  expect_rack(tab, "tbody", seen, columns: 20)

  // A pour shows the whole urn, and changes neither the points nor the verdict.
  tab.click("Play")
  expect tab.is_visible("Pour the rest") == (seen != inside)
  tab.press("r")
  expect tab.texts(css(".purse, h3")) == ["{points} points", verdict]
  expect tab.attribute(css(".stage svg"), "aria-label") == spoken(inside)
  expect tab.texts(css(".chart .run-length"))
    == run_lengths(inside).filter(n => n > 1).map(n => "{n}")
}

type Handfuls = Int where 0 <= it <= 6

// The balls come from a habit of their own, so that they often point away from the truth.
test "a round agrees with the model" (
  seed: u64,
  filler: Habit,
  truth: Habit,
  handfuls: Handfuls,
  guess: Habit,
) {
  set_time_limit(120s)
  var rng = random.new(seed)
  inside = filler.draw(dice.roll(40, edit rng))
  expect_agreement(spell(inside), truth, handfuls, guess)
}

test "so do the longest run and the longest stripe" {
  (inside, truth) = each(("B".repeat(40), Habit.streaky), ("GB".repeat(20), Habit.choppy))
  expect_agreement(inside, truth, 6, :streaky)
}
