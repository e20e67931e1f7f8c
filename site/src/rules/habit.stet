// The three habits that an urn can have, and how each one chooses its balls.
import json { Json }

import ./balls { Color }
import ./dice { Roll }

// `repeat_chance` is how many times in four a ball has the color of the one before.
pub table Habit | title: Str | repeat_chance: Int | summary: Str {
  streaky       | "Streaky"  | 3                  | "Repeats 3 times in 4"
  fair          | "Fair"     | 2                  | "Has no memory at all"
  choppy        | "Choppy"   | 1                  | "Switches 3 times in 4"
}

pub Habit is Json

// How many times in four this habit repeats the last color, or else switches from it.
pub fn Habit.chance(self, is_repeat: Bool) -> Int {
  if is_repeat { @repeat_chance } else { 4 - @repeat_chance }
}

// The ball that follows `last`, given the roll of a four-sided die that's numbered from 0.
fn Habit.next(self, last: Color, roll: Int) -> Color {
  if roll < @repeat_chance { last } else { last.other() }
}

// The evidence is weighed with `chance`, so that has to be what the urns really do.
pub proof fn draws_match_chances(habit: Habit, last: Color, ball: Color) {
  claim [0, 1, 2, 3].count(roll => habit.next(last, roll) == ball) == habit.chance(ball == last)
}

// These are the balls that this habit makes of these rolls, by the odds that the page tells the
// player. The first is a coin toss, since it has nothing to remember.
pub spec fn Habit.makes(self, balls: [Color], rolls: [Roll]) -> Bool {
  repeating_faces = match self {
    :streaky => 3
    :fair => 2
    :choppy => 1
  }

  balls.size == rolls.size
    and (balls.is_empty() or (balls[0] == :gold) == (rolls[0] < 2))
    and every i in 1..balls.size { (balls[i] == balls[i - 1]) == (rolls[i] < repeating_faces) }
}

// One ball for each roll.
pub fn Habit.draw(self, rolls: [Roll]) -> List<Color> {
  claim @makes(result, rolls)

  var balls = List<Color>()
  for roll in rolls {
    balls.push(
      if balls.last() is some(last) { @next(last, roll) } else { Habit.fair.next(:gold, roll) }
    )
  }

  balls
}
