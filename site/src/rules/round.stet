// An urn that has been opened, and the judgment of the guess that opened it.
import json { Json }

import ./balls { Color }
import ./evidence { chance_of }
import ./habit { Habit }
import ./terms

// `balls` were out at the guess, and only they are judged and paid for. `poured` has the rest of
// the urn, if the player asked to see it afterward.
pub data Round { habit: Habit, balls: List<Color>, guess: Habit, poured: List<Color> = [] }
  where terms.free_balls <= balls.size <= terms.most_balls
    and (poured.is_empty() or balls.size + poured.size == terms.most_balls)

pub Round is Json

pub table Verdict | title: Str                        | is_sensible: Bool | is_right: Bool {
  earned          | "Sensible and right"              | true              | true
  unlucky         | "Sensible, but unlucky"           | true              | false
  lucky           | "Against the evidence, but lucky" | false             | true
  misread         | "Against the evidence, and wrong" | false             | false
}

// Every ball that has come out, before the guess or after it.
pub fn Round.shown(self) -> List<Color> { @balls + @poured }

pub fn Round.is_right(self) -> Bool { @guess == @habit }

pub fn Round.verdict(self) -> Verdict {
  claim never panics
  claim terminates
  claim result.is_right == (@guess == @habit)
  claim result.is_sensible == every other: Habit {
    4 * chance_of(@guess, @balls) >= 3 * chance_of(other, @balls)
  }

  match (evidence.is_sensible(@guess, @balls), @is_right()) {
    (true, true) => :earned
    (true, false) => :unlucky
    (false, true) => :lucky
    (false, false) => :misread
  }
}

// Neither what the urn turned out to be nor what was poured changes whether the guess was sensible.
pub proof fn has_no_hindsight(one: Round, other: Round) {
  claim if one.balls == other.balls and one.guess == other.guess {
    one.verdict().is_sensible == other.verdict().is_sensible
  }
}

// Someone who made the best guess there was is never told that they went against the evidence.
pub proof fn never_blames_the_best_guess(round: Round) {
  claim if round.guess == evidence.favorite(round.balls) { round.verdict() is :earned | :unlucky }
}

pub fn Round.winnings(self) -> Int {
  claim result == if @guess == @habit { 100 } else { 0 }

  if @is_right() { terms.prize } else { 0 }
}

pub fn Round.spent(self) -> Int { terms.price_of(@balls.size) }

pub fn Round.points(self) -> Int {
  claim result == (if @guess == @habit { 100 } else { 0 }) - (@balls.size - 10)

  @winnings() - @spent()
}
