// The game that's being played. It's kept in the browser, so a reload can't swap an urn for
// another.
import storage

import ./rules/game { Game }
import ./rules/habit { Habit }

const time_between_balls = 250ms

// Only the :unsent area outlasts a crash. A game that an earlier version of the page kept in :local
// stands in until there's one there.
live earlier = storage.slot("game", Game())
live saved = storage.slot("game", @earlier.value, area: :unsent)
pub live current = @saved.value

// If the browser can't save, starting over leaves the old text there, and the game has to go on.
pub live is_unreadable = not @saved.has_failed
  and (@saved.is_unreadable or (@saved.found is none and @earlier.is_unreadable))

type Move = bring_urn(seed: u64) | draw | buy_handful | guess(Habit)

fn make_move(move: Move) {
  seen = @current

  // A move on the stand-in for an unreadable game would be saved over that game.
  @saved.read_again()
  if @is_unreadable { return }

  @saved.change(it => apply(move, edit it, seen))
}

// A tab that was frozen may have `seen` an older game than the one that's saved. Its purchase or
// guess was meant for other balls, so it only catches up.
fn apply(move: Move, edit newest: Game, seen: Game) {
  claim game.keeps_its_word(old newest, newest)
  claim if old newest != seen and move is :buy_handful | :guess(_) { identical(newest, old newest) }

  match move {
    :bring_urn(seed) => newest.bring_urn(seed)
    :draw => newest.draw()
    :buy_handful => if newest == seen { newest.buy_handful() }
    :guess(choice) => if newest == seen { newest.guess(choice) }
  }
}

pub fn bring_urn() { make_move(:bring_urn(new_seed())) }
pub fn buy_handful() { make_move(:buy_handful) }
pub fn guess(choice: Habit) { make_move(:guess(choice)) }

fn new_seed() -> u64 { Random.bytes(8).load_le64(0) }

// The new game has its urn already, since a slot won't replace unreadable text with its default.
pub fn start_over() {
  var fresh = Game()
  fresh.bring_urn(new_seed())
  @saved.set(fresh)
  @earlier.set(Game())
}

task bring_first_urn {
  run while @current.urn is none and @current.rounds.is_empty() and not @is_unreadable

  bring_urn()
}

task pour {
  run while @current.is_pouring() and not @is_unreadable

  loop {
    await sleep(time_between_balls)
    make_move(:draw)
  }
}
