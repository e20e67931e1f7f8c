// The game that's being played. It's kept in the browser, so a reload can't swap an urn for
// another.
import storage

import ./rules/game { Game }
import ./rules/habit { Habit }

const time_between_balls = 250ms

// Only the :unsent area outlasts a crash. A game that an earlier version of the page kept in :local
// stands in until there's one there.
live earlier = storage.slot("game", Game())
live saved = storage.slot("game", @earlier.value, area: :unsent)
pub live current = @saved.value

pub fn bring_urn() {
  seed = Random.bytes(8).load_le64(0)
  @saved.change(it => it.bring_urn(seed))
}

// A tab that was frozen may be showing an older game than the one that's saved. Its purchase or
// guess was meant for other balls, so it only catches up.
pub fn buy_handful() {
  seen = @current
  @saved.change(it => if it == seen { it.buy_handful() })
}

pub fn guess(choice: Habit) {
  seen = @current
  @saved.change(it => if it == seen { it.guess(choice) })
}

pub fn start_over() {
  @saved.set(Game())
  @earlier.set(Game())
}

task bring_first_urn {
  run while @current.urn is none and @current.rounds.is_empty()

  bring_urn()
}

task pour {
  run while @current.is_pouring()

  loop {
    await sleep(time_between_balls)
    @saved.change(it => it.draw())
  }
}
