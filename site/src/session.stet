// The game that's being played. It's kept in the browser, so a reload can't swap an urn for
// another.
import storage

import ./rules/game { Game }
import ./rules/habit { Habit }

const time_between_balls = 250ms

// Only the :unsent area outlasts a crash. A game that an earlier version of the page kept in :local
// stands in until there's one there.
live earlier = storage.slot("game", Game())
live saved = storage.slot("game", @earlier.value, area: :unsent)
pub live current = @saved.value

// If the browser can't save, starting over leaves the old text there, and the game has to go on.
pub live is_unreadable = not @saved.has_failed
  and (@saved.is_unreadable or (@saved.found is none and @earlier.is_unreadable))

// Every move comes through here. One that was made on the stand-in for an unreadable game would be
// saved over that game.
fn make_move(move: pure fn(edit Game)) {
  @saved.read_again()
  if not @is_unreadable { @saved.change(move) }
}

fn new_seed() -> u64 { Random.bytes(8).load_le64(0) }

pub fn bring_urn() {
  seed = new_seed()
  make_move(it => it.bring_urn(seed))
}

// A tab that was frozen may be showing an older game than the one that's saved. Its purchase or
// guess was meant for other balls, so it only catches up.
pub fn buy_handful() {
  seen = @current
  make_move(it => if it == seen { it.buy_handful() })
}

pub fn guess(choice: Habit) {
  seen = @current
  make_move(it => if it == seen { it.guess(choice) })
}

// The new game has its urn already, since a slot won't replace unreadable text with its default.
pub fn start_over() {
  var game = Game()
  game.bring_urn(new_seed())
  @saved.set(game)
  @earlier.set(Game())
}

task bring_first_urn {
  run while @current.urn is none and @current.rounds.is_empty() and not @is_unreadable

  bring_urn()
}

task pour {
  run while @current.is_pouring()

  loop {
    await sleep(time_between_balls)
    make_move(it => it.draw())
  }
}
