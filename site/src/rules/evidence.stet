// What a row of balls says about the habit that made it.
import ./balls { Color }
import ./habit { Habit }

// The chance that this habit would make just these repeats and switches, times 4 for each pair.
// It's a whole number, so no verdict hangs on a rounding.
pub fn likelihood(habit: Habit, balls: [Color]) -> i128 {
  claim result == chance_of(habit, balls)

  var product: i128 = 1
  for i in 1..balls.size { product *= habit.chance(balls[i] == balls[i - 1]) }

  product
}

// The same from first principles, with the chances that the page tells the player.
pub spec fn chance_of(habit: Habit, balls: [Color]) -> Int {
  claim result >= 1

  if balls.size < 2 { return 1 }
  earlier = chance_of(habit, balls[..balls.size - 1])
  is_repeat = balls[balls.size - 1] == balls[balls.size - 2]
  match habit {
    :streaky => if is_repeat { 3 * earlier } else { earlier }
    :fair => 2 * earlier
    :choppy => if is_repeat { earlier } else { 3 * earlier }
  }
}

// The habit that explains the balls best. That's fair until there's a pair to go on.
pub fn favorite(balls: [Color]) -> Habit {
  claim every habit: Habit { chance_of(habit, balls) <= chance_of(result, balls) }

  if likelihood(:streaky, balls) > max(likelihood(:fair, balls), likelihood(:choppy, balls)) {
    :streaky
  } else if likelihood(:choppy, balls) > likelihood(:fair, balls) {
    :choppy
  } else {
    :fair
  }
}

// A guess is sensible if it's at least three quarters as likely as the favorite, so that nobody is
// scolded for taking the 49% side of a toss-up.
pub fn is_sensible(guess: Habit, balls: [Color]) -> Bool {
  claim result == every other: Habit { 4 * chance_of(guess, balls) >= 3 * chance_of(other, balls) }

  4 * likelihood(guess, balls) >= 3 * likelihood(favorite(balls), balls)
}

// How likely the habit is after these balls, from 0 to 1. The three start level.
pub fn probability(habit: Habit, balls: [Color]) -> F64 {
  F64(likelihood(habit, balls)) / F64(Habit.all.sum(other => likelihood(other, balls)))
}

// The habit's probability after each ball in turn.
pub fn trail(habit: Habit, balls: [Color]) -> List<F64> {
  List.filled_by(balls.size, i => probability(habit, balls[..i + 1]))
}
