// The keys that play the game, and those that make a row.
import widgets/shortcuts { Command }

import ../rules/game { Game }
import ../session/saved_game { Move }
import ../session/saved_rows { Press }

pub fn commands(game: Game) -> List<Command<Move>> {
  if game.urn is none {
    next = Command { id: Move.bring_urn, label: "next urn", keys: "n" }
    if not game.can_pour_rest() { return [next] }
    return [Command { id: Move.pour_rest, label: "pour the rest", keys: "r" }, next]
  }

  [
    Command { id: Move.guess(:streaky), label: "streaky", keys: "s" },
    Command { id: Move.guess(:fair), label: "fair", keys: "f" },
    Command { id: Move.guess(:choppy), label: "choppy", keys: "c" },
    Command { id: Move.buy_handful, label: "more", keys: "m" },
  ]
}

pub fn row_commands() -> List<Command<Press>> {
  [
    Command { id: Press.add(:gold), label: "gold", keys: "g" },
    Command { id: Press.add(:blue), label: "blue", keys: "b" },
    Command { id: Press.take_back, label: "take back", keys: "backspace" },
  ]
}

pub view KeyHints<T: Copy + Equal + Owned>(listed: [Command<T>]) {
  <p class="key-hints muted">
    for command in listed key command.label {
      <span><shortcuts.KeyCaps keys={command.keys}/>" {command.label}"</span>
    }
  </p>
}
