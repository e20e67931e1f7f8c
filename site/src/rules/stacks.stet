// How the mirror's map gathers urns. A lane has a stack for each rate that ten balls can have,
// which is as many as fit side by side on a phone.
import ./balls { pairs, repeats }
import ./habit { Habit }
import ./round { Round }

pub const last_place = 9
pub const most_dots = 5

// `dots` has the true habits of the stack's latest urns, newest first, and `more` counts the rest.
pub data Stack { dots: List<Habit> = [], more: Size = 0 } where dots.size <= most_dots

// The urn's repeat rate at the guess, to the nearest ninth, with halves rounded up.
pub fn place(round: Round) -> Int {
  claim 0 <= result <= last_place
  claim -pairs(round.balls)
    < 2 * (result * pairs(round.balls) - 9 * repeats(round.balls))
    <= pairs(round.balls)

  (2 * last_place * repeats(round.balls) + pairs(round.balls)) / (2 * pairs(round.balls))
}

// The stacks of the urns with this guess, from no repeats to all.
pub fn lane(rounds: [Round], guess: Habit) -> List<Stack> {
  claim result.size == last_place + 1
  claim result.sum(stack => stack.dots.size + stack.more)
    == rounds.count(round => round.guess == guess)

  var stacks = List.filled(last_place + 1, Stack {})
  for round in reverse rounds {
    if round.guess != guess { continue }
    edit stack = stacks[place(round)]
    if stack.dots.size < most_dots { stack.dots.push(round.habit) } else { stack.more += 1 }
  }

  stacks
}
