// The mirror's pair: a row that matches the player's idea of fair, and one that's truly fair.
import random { Rng }

import ./balls { Color, repeats }
import ./dice
import ./habit { Habit }
import ./intuition { Reading }
import ./rows { row_size }

// A row with exactly this many repeats. Every way of placing them is equally likely.
fn row_with(wanted: Int, edit rng: Rng) -> List<Color> {
  require 0 <= wanted < row_size
  claim result.size == row_size and repeats(result) == wanted

  var row = Habit.fair.draw(dice.roll(1, edit rng)), owed = wanted
  for i in 1..row_size {
    invariant row.size == i and 0 <= owed <= row_size - i and repeats(row) + owed == wanted

    last = row[i - 1]
    if rng.below(row_size - i) < owed {
      row.push(last)
      owed -= 1
    } else {
      row.push(last.other())
    }
  }

  row
}

// Two rows to set side by side, in an order that gives nothing away.
pub data Lineup { imagined: List<Color>, fair: List<Color>, is_fair_first: Bool }

// The fair row is the first one drawn. Picking a nicely streaky one would make it unfair.
pub fn Lineup.new(reading: Reading, seed: u64) -> Lineup {
  claim Habit.fair.makes(result.fair, first_rolls(seed)) and result.imagined.size == 100
  claim repeats(result.imagined) == reading.repeats

  var rng = random.new(seed)
  fair = Habit.fair.draw(dice.roll(row_size, edit rng))
  imagined = row_with(reading.repeats, edit rng)
  Lineup { imagined, fair, is_fair_first: rng.chance(0.5) }
}

// The first hundred rolls that a seed gives.
spec fn first_rolls(seed: u64) -> List<dice.Roll> {
  var rng = random.new(seed)
  dice.roll(100, edit rng)
}
