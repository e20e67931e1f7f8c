// The wait while the page opens. After a crash the slots begin with older values, and Stet puts the
// newest back a moment later. It gives that up for a key that's saved after any press, even a click
// on nothing. So until then the page saves nothing, and shows no game.
import ./saved_game
import ./saved_rows

var are_saves_back = false

// This is a function so that app.stet can claim that every save asks it first.
pub fn has_opened() -> Bool { @are_saves_back }

task wait_for_saves {
  // Stet has no call that waits for this. But a call for a file, even one that isn't there, takes
  // its turn behind it. test/opening.py fails if that ever stops being so.
  _ = await Storage.get_file("none")
  saved_game.read_again()
  saved_rows.read_again()
  @are_saves_back = true
}
