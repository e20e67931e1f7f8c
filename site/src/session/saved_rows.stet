// The rows that the player has made. They have a key of their own, so that saving one can't write
// over another tab's move.
import storage

import ../rules/balls { Color }
import ../rules/rows { Rows, keeps_finished }
import ./opening { has_opened }

const slot_key = "rows"
live slot = storage.slot(slot_key, Rows(), area: :unsent)
pub live current = @slot.value
pub live is_unreadable = @slot.is_unreadable and not @slot.has_failed

pub fn read_again() { @slot.read_again() }

pub type Press = add(Color) | take_back | begin_another

pub fn change(press: Press) {
  if not has_opened() { return }
  seen = @current

  @slot.read_again()
  if @is_unreadable { return }

  @slot.change(it => apply(press, edit it, seen))
}

// A press in a tab that has fallen behind was meant for other balls, so it only catches up.
fn apply(press: Press, edit newest: Rows, seen: Rows) {
  claim keeps_finished(old newest, newest)
  claim if old newest != seen { identical(newest, old newest) }
  claim if old newest == seen {
    match (press, seen.draft) {
      (:add(color), some(draft)) if draft.size < 99 => newest.draft == draft + [color]
      (:add(color), some(draft)) => newest.just_finished() == draft + [color]
      (:take_back, some(draft)) => newest.draft == draft[..max(draft.size - 1, 0)]
      (:begin_another, none) => newest.draft?.size == 0
      else => identical(newest, old newest)
    }
  }

  if newest != seen { return }
  match press {
    :add(color) => newest.add(color)
    :take_back => newest.take_back()
    :begin_another => newest.begin_another()
  }
}

// The text is removed first, since the empty rows are their slot's default.
pub fn erase() {
  _ = Storage.set(:unsent, slot_key, none)
  @slot.set(Rows())
}
