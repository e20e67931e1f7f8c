// The table of opened urns. Choosing one shows its reveal again.
import fields
import icons { Icon }
import extra/data_table

import ../rules/round { Round }
import ../wording
import ./history { EntryDialog, History, VerdictTag }
import ./rack { Strip }
import ./revelation { Reveal }

// Below this width, 20 balls to a shelf would be too small to read.
const narrow = "(width < 73rem)"

pub data Entry { number: Int, guess: Text, habit: Text, verdict: Text, points: Int }
pub Entry is fields.Fields

fn Entry.new(number: Int, round: Round) -> Entry {
  Entry {
    number,
    guess: round.guess.title,
    habit: round.habit.title,
    verdict: round.verdict().title,
    points: round.points(),
  }
}

pub view Ledger(rounds: List<Round>) {
  var replayed: Int? = none
  var is_narrow = Window.matches_media(narrow)
  live entries = List.filled_by(rounds.size, i => Entry(i + 1, rounds[i]))
  live columns = [
    data_table.column("number", "Urn"),
    data_table.column("balls", "Balls", sortable: false, has_data: false),
    data_table.column("guess", "You said"),
    data_table.column("habit", "It was"),
    data_table.column("verdict", "Verdict"),
    data_table.column("points", "Points", numeric: true),
  ]

  task follow_width {
    loop {
      await Window.wait_for(["resize"])
      @is_narrow = Window.matches_media(narrow)
    }
  }

  <History
    entries={@entries}
    number_of={entry => entry.number}
    columns={@columns}
    label="Your urns"
    class="ledger"
  >
    view cell(entry, field) {
      round = rounds.get(entry.number - 1) else return
      match field {
        "number" => <button
          class="link"
          aria-label="Replay urn {entry.number}"
          on.click={@replayed = entry.number}
        >
          <Icon name={icons.chart_line}/>"Urn {entry.number}"
        </button>
        "balls" => <Balls round={round} columns={if @is_narrow { 10 } else { 20 }}/>
        "guess" => <span class="habit {round.guess.name}">{entry.guess}</span>
        "habit" => <span class="habit {round.habit.name}">{entry.habit}</span>
        "verdict" => <VerdictTag title={entry.verdict} is_good={round.verdict().is_sensible}/>
        else => "{wording.signed(entry.points)}"
      }
    }
  </History>
  if @replayed is some(number) and rounds.get(number - 1) is some(round) {
    <EntryDialog class="replay" aria-label="Urn {number}" on.close={@replayed = none}>
      <Reveal round={round}><button on.click={@replayed = none}>"Close"</button></Reveal>
    </EntryDialog>
  }
}

view Balls(round: Round, columns: Int) {
  <div class="shown">
    <Strip row={round.shown()} columns={columns} poured={round.poured.size}/>
    if not round.poured.is_empty() {
      <p class="pour-note muted">
        "You guessed after {round.balls.size} balls, and "
        <span>"poured"</span>
        " the other {round.poured.size}."
      </p>
    }
  </div>
}
