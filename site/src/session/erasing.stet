// The two ways to erase what's saved. app.stet asks the player before either.
import ./old_save
import ./opening { has_opened }
import ./saved_game
import ./saved_rows

pub fn start_over() {
  if not has_opened() { return }
  saved_game.erase()
  old_save.erase()
  saved_rows.erase()
}

// Another tab may have erased them already, and made new ones that this tab never showed.
pub fn erase_unreadable_rows() {
  if not has_opened() { return }
  saved_rows.read_again()
  if saved_rows.is_unreadable { saved_rows.erase() }
}
