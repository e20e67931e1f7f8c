// A sealed urn. Its habit and the balls still inside are private, so no view can give them away.
import json { Json }
import random { Rng }

import ./balls { Color }
import ./habit { Habit }
import ./round { Round }
import ./terms

// `allowed` counts the balls that the player may see, free or paid for, and `drawn` those that have
// come out so far.
pub type Urn { habit: Habit, balls: List<Color>, drawn: Int, pub readonly allowed: Int }
  claim @balls.size == terms.most_balls
  claim 0 <= @drawn <= @allowed and terms.free_balls <= @allowed <= terms.most_balls
  // Nothing that's done to an urn changes its habit or its balls, or puts a ball back.
  claim every method {
    @habit == old @habit and @balls == old @balls and @drawn >= old @drawn
  }

pub Urn is Json

pub fn Urn.new(habit: Habit, edit rng: Rng) -> Urn {
  claim result.secret() == habit and result.shown().is_empty()

  Urn { habit, balls: habit.draw(terms.most_balls, edit rng), drawn: 0, allowed: terms.free_balls }
}

// The habit, which only claims can read.
pub spec fn Urn.secret(self) -> Habit { @habit }

pub fn Urn.shown(self) -> [Color] { @balls[..@drawn] }

pub fn Urn.is_pouring(self) -> Bool { @drawn < @allowed }

pub fn Urn.has_handful(self) -> Bool { @allowed + terms.handful <= terms.most_balls }

pub fn Urn.spent(self) -> Int { terms.price_of(@allowed) }

// Lets one more ball out, if the player is owed one.
pub fn Urn.draw(edit self) {
  if @is_pouring() { @drawn += 1 }
}

pub fn Urn.allow_handful(edit self) {
  proved require @has_handful()

  @allowed += terms.handful
}

// The guess is judged on the balls that came out, and never on those that stayed inside.
pub fn Urn.open(self, guess: Habit) -> Round {
  proved require not @is_pouring()
  claim result.habit == @secret() and result.balls == @shown() and result.guess == guess

  Round { habit: @habit, balls: @shown(), guess }
}
