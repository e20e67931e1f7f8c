// The keys that play the game.
import widgets/shortcuts { Command }

import ../rules/game { Game }
import ../rules/habit { Habit }

pub type Move = guess(Habit) | buy | next_urn

pub fn commands(game: Game) -> List<Command<Move>> {
  if game.urn is none {
    return [Command { id: Move.next_urn, label: "next urn", keys: "n" }]
  }

  [
    Command { id: Move.guess(:streaky), label: "streaky", keys: "s" },
    Command { id: Move.guess(:fair), label: "fair", keys: "f" },
    Command { id: Move.guess(:choppy), label: "choppy", keys: "c" },
    Command { id: Move.buy, label: "more", keys: "m" },
  ]
}

pub view KeyHints(game: Game) {
  <p class="key-hints muted">
    for command in commands(game) key command.label {
      <span><shortcuts.KeyCaps keys={command.keys}/>" {command.label}"</span>
    }
  </p>
}
