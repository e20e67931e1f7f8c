// A sealed urn. Its habit and the balls still inside are private, and package.stet keeps the views
// from the calls that would bring them out.
import json { Json }

import ./balls { Color }
import ./dice { Throw }
import ./habit { Habit }
import ./round { Round }
import ./terms

// `allowed` counts the balls that the player may see, free or paid for, and `drawn` those that have
// come out so far.
pub type Urn { habit: Habit, balls: List<Color>, drawn: Int, pub readonly allowed: Int }
  claim @balls.size == terms.most_balls
  claim 0 <= @drawn <= @allowed and terms.free_balls <= @allowed <= terms.most_balls
  // Nothing that's done to an urn changes its habit or its balls, or puts a ball back.
  claim every method {
    @habit == old @habit and @balls == old @balls and @drawn >= old @drawn
  }

pub Urn is Json

pub fn Urn.new(throw: Throw) -> Urn {
  claim result.comes_from(throw) and result.shown().is_empty()

  habit = Habit.all[throw.for_habit]
  Urn { habit, balls: habit.draw(throw.for_balls), drawn: 0, allowed: terms.free_balls }
}

// The habit, and all the balls in the order that they come out. Only claims can call these.
pub spec fn Urn.secret(self) -> Habit { @habit }
pub spec fn Urn.contents(self) -> [Color] { @balls }

// Each habit has one face of the first die, and the balls are made by the habit that's sealed in.
pub spec fn Urn.comes_from(self, throw: Throw) -> Bool {
  Int(@habit) == throw.for_habit and @habit.makes(@balls, throw.for_balls)
}

pub fn Urn.shown(self) -> [Color] {
  claim result.size == @drawn and result.size <= @allowed and result == @contents()[..result.size]

  @balls[..@drawn]
}

// The balls that haven't come out, in the order that they would.
pub fn Urn.inside(self) -> [Color] {
  claim @shown() + result == @contents()

  @balls[@drawn..]
}

// Whether free or bought balls are still coming out.
pub fn Urn.is_drawing(self) -> Bool { @drawn < @allowed }

pub fn Urn.has_handful(self) -> Bool { @allowed + terms.handful <= terms.most_balls }

pub fn Urn.spent(self) -> Int { terms.price_of(@allowed) }

// Lets one more ball out, if the player is owed one.
pub fn Urn.draw(edit self) {
  if @is_drawing() { @drawn += 1 }
}

pub fn Urn.allow_handful(edit self) {
  proved require @has_handful()

  @allowed += terms.handful
}

// The guess is judged on the balls that came out, and never on those that stayed inside.
pub fn Urn.open(self, guess: Habit) -> Round {
  proved require not @is_drawing()
  claim result.habit == @secret() and result.balls == @shown() and result.guess == guess
  claim result.poured.is_empty()

  Round { habit: @habit, balls: @shown(), guess, poured: [] }
}
