// The game that's being played, and the player's rows. They're kept in the browser, so a reload
// can't swap an urn for another.
import storage

import ./rules/balls { Color }
import ./rules/game { Game }
import ./rules/habit { Habit }
import ./rules/rows { Rows, keeps_finished }

const time_between_balls = 250ms

// Only the :unsent area outlasts a crash. A game that an earlier version of the page kept in :local
// stands in until there's one there.
live earlier = storage.slot("game", Game())
live saved = storage.slot("game", @earlier.value, area: :unsent)
pub live current = @saved.value

// If the browser can't save, starting over leaves the old text there, and the game has to go on.
pub live is_unreadable = not @saved.has_failed
  and (@saved.is_unreadable or (@saved.found is none and @earlier.is_unreadable))

// The rows have a key of their own, so that saving one can't write over another tab's move.
const rows_key = "rows"
live saved_rows = storage.slot(rows_key, Rows(), area: :unsent)
pub live rows = @saved_rows.value
pub live has_unreadable_rows = @saved_rows.is_unreadable and not @saved_rows.has_failed

// After a crash the slots begin with older values, and Stet puts the newest back a moment later. It
// gives that up for a key that's saved after any press, even a click on nothing. So until then the
// page saves nothing, and shows no game.
pub var has_opened = false

task open {
  // Stet has no call that waits for this. But a call for a file, even one that isn't there, takes
  // its turn behind it. test/opening.py fails if that ever stops being so.
  _ = await Storage.get_file("none")
  @saved.read_again()
  @saved_rows.read_again()
  @has_opened = true
}

pub fn may_save() -> Bool { @has_opened }

// What the player can do to the game. Drawing a ball isn't a move, and no move names a seed.
pub type Move = bring_urn | buy_handful | guess(Habit) | pour_rest

pub fn make_move(move: Move) {
  if not may_save() { return }
  seen = @current

  // A move on the stand-in for an unreadable game would be saved over that game.
  @saved.read_again()
  if @is_unreadable { return }

  // Only a new urn has any use for a seed.
  seed = if move == :bring_urn { new_seed() } else { 0 }
  @saved.change(it => apply(move, edit it, seen, seed))
}

// A tab that was frozen may have `seen` an older game than the one that's saved. Its move was meant
// for other balls, so it only catches up.
fn apply(move: Move, edit newest: Game, seen: Game, seed: u64) {
  claim game.keeps_its_word(old newest, newest)
  claim if old newest != seen { identical(newest, old newest) }
  claim if move == :pour_rest { newest.points == old newest.points }
  claim if move == :pour_rest and old newest == seen and seen.can_pour_rest() {
    game.is_poured_out(old newest, newest)
  }

  if newest != seen { return }
  match move {
    :bring_urn => newest.bring_urn(seed)
    :buy_handful => newest.buy_handful()
    :guess(choice) => newest.guess(choice)
    :pour_rest => newest.pour_rest()
  }
}

// Any tab may draw, even one that has fallen behind.
fn draw_ball() {
  if not may_save() { return }
  @saved.read_again()
  if not @is_unreadable { @saved.change(it => it.draw()) }
}

fn new_seed() -> u64 { Random.bytes(8).load_le64(0) }

pub type Press = add(Color) | take_back | begin_another

pub fn change_rows(press: Press) {
  if not may_save() { return }
  seen = @rows

  @saved_rows.read_again()
  if @has_unreadable_rows { return }

  @saved_rows.change(it => apply_press(press, edit it, seen))
}

// A press in a tab that has fallen behind was meant for other balls, so it only catches up.
fn apply_press(press: Press, edit newest: Rows, seen: Rows) {
  claim keeps_finished(old newest, newest)
  claim if old newest != seen { identical(newest, old newest) }
  claim if old newest == seen {
    match (press, seen.draft) {
      (:add(color), some(draft)) if draft.size < 99 => newest.draft == draft + [color]
      (:add(color), some(draft)) => newest.just_finished() == draft + [color]
      (:take_back, some(draft)) => newest.draft == draft[..max(draft.size - 1, 0)]
      (:begin_another, none) => newest.draft?.size == 0
      else => identical(newest, old newest)
    }
  }

  if newest != seen { return }
  match press {
    :add(color) => newest.add(color)
    :take_back => newest.take_back()
    :begin_another => newest.begin_another()
  }
}

// The new game has its urn already, since a slot won't replace unreadable text with its default.
pub fn start_over() {
  if not may_save() { return }
  var fresh = Game()
  fresh.bring_urn(new_seed())
  @saved.set(fresh)
  @earlier.set(Game())
  clear_rows()
}

// Another tab may have erased them already, and made new ones that this tab never showed.
pub fn erase_unreadable_rows() {
  if not may_save() { return }
  @saved_rows.read_again()
  if @has_unreadable_rows { clear_rows() }
}

// The text is removed first, since the empty rows are their slot's default.
fn clear_rows() {
  _ = Storage.set(:unsent, rows_key, none)
  @saved_rows.set(Rows())
}

live can_play = @has_opened and not @is_unreadable

task bring_first_urn {
  run while @can_play and @current.urn is none and @current.rounds.is_empty()

  make_move(:bring_urn)
}

task draw_balls {
  run while @can_play and @current.is_drawing()

  loop {
    await sleep(time_between_balls)
    draw_ball()
  }
}
