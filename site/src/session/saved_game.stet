// The game that's being played. It's kept in the browser, so a reload can't swap an urn for
// another.
import storage

import ../rules/game { Game }
import ../rules/habit { Habit }
import ./old_save
import ./opening { has_opened }

// Only the :unsent area outlasts a crash.
live slot = storage.slot("game", old_save.stand_in, area: :unsent)
pub live current = @slot.value

// If the browser can't save, starting over leaves the old text there, and the game has to go on.
pub live is_unreadable =
  not @slot.has_failed and (@slot.is_unreadable or (@slot.found is none and old_save.is_unreadable))

pub fn read_again() { @slot.read_again() }

// What the player can do to the game. Drawing a ball isn't a move, and no move names a seed.
pub type Move = bring_urn | buy_handful | guess(Habit) | pour_rest

pub fn make_move(move: Move) {
  if not has_opened() { return }
  seen = @current

  // A move on the stand-in for an unreadable game would be saved over that game.
  @slot.read_again()
  if @is_unreadable { return }

  // Only a new urn has any use for a seed.
  seed = if move == :bring_urn { new_seed() } else { 0 }
  @slot.change(it => apply(move, edit it, seen, seed))
}

// A tab that was frozen may have `seen` an older game than the one that's saved. Its move was meant
// for other balls, so it only catches up.
fn apply(move: Move, edit newest: Game, seen: Game, seed: u64) {
  claim game.keeps_its_word(old newest, newest)
  claim if old newest != seen { identical(newest, old newest) }
  claim if move == :pour_rest { newest.points == old newest.points }
  claim if move == :pour_rest and old newest == seen and seen.can_pour_rest() {
    game.is_poured_out(old newest, newest)
  }

  if newest != seen { return }
  match move {
    :bring_urn => newest.bring_urn(seed)
    :buy_handful => newest.buy_handful()
    :guess(choice) => newest.guess(choice)
    :pour_rest => newest.pour_rest()
  }
}

fn new_seed() -> u64 { Random.bytes(8).load_le64(0) }

// Any tab may draw, even one that has fallen behind.
pub fn draw_ball() {
  if not has_opened() { return }
  @slot.read_again()
  if not @is_unreadable { @slot.change(it => it.draw()) }
}

// The new game has its urn already, since a slot won't replace unreadable text with its default.
pub fn erase() {
  var fresh = Game()
  fresh.bring_urn(new_seed())
  @slot.set(fresh)
}
