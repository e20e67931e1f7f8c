// The luck that goes into an urn. It's kept apart from the rules that turn rolls into habits and
// balls, so that those can be proved for every way that the dice could fall.
import random { Rng }

import ./terms

// The roll of a four-sided die that's numbered from 0.
pub type Roll = Int where 0 <= it < 4

pub fn roll(count: Size, edit rng: Rng) -> List<Roll> {
  claim result.size == count

  var rolls = List<Roll>()
  for _ in 0..count { rolls.push(rng.below(4)) }

  rolls
}

// The rolls for one urn: a three-sided die for its habit, and a four-sided one for each ball.
pub data Throw { for_habit: Int, for_balls: List<Roll> }
  where 0 <= for_habit < 3 and for_balls.size == terms.most_balls

pub fn Throw.new(seed: u64) -> Throw {
  var rng = random.new(seed)
  for_habit = rng.below(3)
  Throw { for_habit, for_balls: roll(terms.most_balls, edit rng) }
}
