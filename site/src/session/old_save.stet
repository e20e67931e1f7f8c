// Earlier versions of the page kept the game in the :local area, which doesn't outlast a crash.
// Such a game stands in until saved_game.stet has one of its own.
import storage

import ../rules/game { Game }

live slot = storage.slot("game", Game())
pub live stand_in = @slot.value
pub live is_unreadable = @slot.is_unreadable

pub fn erase() { @slot.set(Game()) }
