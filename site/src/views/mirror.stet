// The player's idea of fairness, beside the real thing.
import ../rules/balls { Color }
import ../rules/intuition { Reading }
import ../rules/lineup { Lineup }
import ../rules/round { Round }
import ../rules/rows { Row }
import ../wording
import ./guess_map { GuessMap }
import ./mantel { Mantel }
import ./rack { Strip }
import ./run_bars { RunBars }
import ./tally { Tally }

pub view Mirror(rounds: List<Round>, finished: List<Row>, on.make_row) {
  var deal_number = 1
  live missing = intuition.urns_needed - rounds.size
  live reading = Reading(rounds, finished)
  goes_by_guesses = @reading.source == :guesses
  source = if goes_by_guesses { "guesses" } else { "latest rows" }

  if @missing > 0 {
    <section class="panel">
      <h2>"What does fair look like to you?"</h2>
      <p class="muted">
        "Open {@missing.with_noun("more urn", "more urns")}, and the mirror will turn your {source} "
        "into a row of balls, and set it beside a truly fair one."
      </p>
      <Mantel rounds={rounds}/>
    </section>
  } else {
    <Deal key={@deal_number} rounds={rounds} reading={@reading} on.again={@deal_number += 1}/>
  }
  if goes_by_guesses {
    <section class="invitation panel">
      <p class="muted">
        "Guesses say only so much. Make a row of your own, and the mirror will go by that."
      </p>
      <button on.click={on.make_row()}>"Make a row"</button>
    </section>
  }
}

// The rows have no names or tallies until the player has picked one. A deal keeps the rounds and
// the reading that it began with, since a row that changed with another tab's move would give
// itself away.
view Deal(rounds: List<Round>, reading: Reading, on.again) {
  var dealt_from = rounds
  var dealt_reading = reading
  var seed = Random.bytes(8).load_le64(0)
  var has_picked_fair: Bool? = none
  live lineup = Lineup(@dealt_reading, @seed)

  fn pick(is_fair: Bool) {
    @has_picked_fair = is_fair
    Window.focus("deal-title")
  }

  <section class="panel">
    <header>
      <div>
        <h2 id="deal-title" tabindex="-1">{title(@has_picked_fair)}</h2>
        <p class="muted">
          if @has_picked_fair is none {
            "One is a hundred coin tosses. The other was made to match your idea of fair."
          } else {
            {wording.pair_comparison(@lineup)}
          }
        </p>
      </div>
      if @has_picked_fair is not none { <button on.click={on.again()}>"Deal another pair"</button> }
    </header>
    <div class="pair">
      for i, letter in ["A", "B"] key i {
        is_fair = (i == 0) == @lineup.is_fair_first
        <Candidate
          letter={letter}
          row={if is_fair { @lineup.fair } else { @lineup.imagined }}
          name={if @has_picked_fair is none { none } else { row_name(is_fair) }}
          on.pick={pick(is_fair)}
        />
      }
    </div>
  </section>
  if @has_picked_fair is not none {
    <GuessMap rounds={@dealt_from} reading={@dealt_reading}/>
  }
}

table title(has_picked_fair: Bool?) -> Str {
  none        => "Which of these is truly fair?"
  some(true)  => "You spotted the fair one"
  some(false) => "You picked your own reflection"
}

table row_name(is_fair: Bool) -> Str {
  true  => "Truly fair"
  false => "Your idea of fair"
}

view Candidate(letter: Str, row: [Color], name: Str?, on.pick) {
  <div class="candidate">
    <h3>
      if name is some(known) { "{letter}: {known}" } else { {letter} }
    </h3>
    <Strip row={row} columns={20}/>
    if name is none {
      <button class="primary" on.click={on.pick()}>"{letter} is the fair one"</button>
    } else {
      <Tally row={row}/>
      <RunBars row={row}/>
    }
  </div>
}
