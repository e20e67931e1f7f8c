// The three habits that an urn can have, and how each one chooses its balls.
import json { Json }
import random { Rng }

import ./balls { Color }

// `repeat_chance` is how many times in four a ball has the color of the one before.
pub table Habit | title: Str | repeat_chance: Int | summary: Str {
  streaky       | "Streaky"  | 3                  | "Repeats 3 times in 4"
  fair          | "Fair"     | 2                  | "Has no memory at all"
  choppy        | "Choppy"   | 1                  | "Switches 3 times in 4"
}

pub Habit is Json

// How many times in four this habit repeats the last color, or else switches from it.
pub fn Habit.chance(self, is_repeat: Bool) -> Int {
  if is_repeat { @repeat_chance } else { 4 - @repeat_chance }
}

// The ball that follows `last`, given the roll of a four-sided die that's numbered from 0.
fn Habit.next(self, last: Color, roll: Int) -> Color {
  if roll < @repeat_chance { last } else { last.other() }
}

// The evidence is weighed with `chance`, so that has to be what the urns really do.
pub proof fn draws_match_chances(habit: Habit, last: Color, ball: Color) {
  claim [0, 1, 2, 3].count(roll => habit.next(last, roll) == ball) == habit.chance(ball == last)
}

// The first ball is a coin toss, since it has nothing to remember.
pub fn Habit.draw(self, count: Size, edit rng: Rng) -> List<Color> {
  claim result.size == count

  var balls = List<Color>()
  for _ in 0..count {
    roll = rng.below(4)
    balls.push(
      if balls.last() is some(last) { @next(last, roll) } else { Habit.fair.next(:gold, roll) }
    )
  }

  balls
}
