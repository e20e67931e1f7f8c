// Where the mirror's row came from, and every urn, placed by its repeat rate and the player's
// guess.
import ../rules/balls { pairs, repeats }
import ../rules/habit { Habit }
import ../rules/intuition { Sample }
import ../rules/round { Round }
import ../wording

const lane_height = 56
const height = lane_height * 3

// A crowd's latest urns take these offsets, so as not to hide each other, and the rest are counted.
const offsets = [0, -10, 10, -20, 20]

fn lane_middle(guess: Habit) -> Int { Int(guess) * lane_height + lane_height / 2 }

fn repeat_percent(round: Round) -> F64 { F64(100 * repeats(round.balls)) / F64(pairs(round.balls)) }

// The urns that have the same guess and the same whole percentage, newest first.
fn crowds(rounds: [Round]) -> List<List<Round>> {
  var found = Map<(Habit, Int), List<Round>>()
  for round in reverse rounds {
    found.get_or_insert((round.guess, repeat_percent(round).to_int_clamped(0, 100)), []).push(round)
  }

  found.values()
}

pub view GuessMap(rounds: [Round], sample: Sample?) {
  rate = sample?.rate() else intuition.fair_rate(rounds)

  <section class="guess-map panel">
    <div class="reading">
      <h2>"To you, fair repeats {wording.rate(rate)} of the time"</h2>
      if sample is some(latest) {
        <p>"A fair urn repeats 50% of the time. {wording.row_leaning(latest)}"</p>
        <p class="muted">{wording.row_basis(latest, rounds)}</p>
      } else {
        <p>"A fair urn repeats 50% of the time, so {wording.leaning(rate, rounds)}"</p>
        <p class="muted">{wording.basis(rounds)}</p>
      }
    </div>
    <figure>
      <svg height={height} role="img" aria-label="Your guesses, by how often each urn repeated">
        <Axes/>
        <line class="yours" x1={wording.rate(rate)} x2={wording.rate(rate)} y2={height}/>
        <text class="you" x={wording.rate(rate)} y="-10">"you"</text>
        for i, crowd in crowds(rounds) key i { <Crowd rounds={crowd}/> }
      </svg>
      <figcaption class="muted">
        "Each dot is an urn, placed by how often it repeated. It was really "
        <b class="streaky">"streaky"</b>", "
        <b class="fair">"fair"</b>
        " or "
        <b class="choppy">"choppy"</b>"."
      </figcaption>
    </figure>
  </section>
}

view Crowd(rounds: [Round]) {
  y = lane_middle(rounds[0].guess)
  drawn = min(rounds.size, offsets.size)

  for i, round in rounds[..drawn] key i {
    x = repeat_percent(round).to_fixed(1)
    <circle class="{round.habit.name}" cx="{x}%" cy={y + offsets[i]} r="6"/>
  }
  if rounds.size > drawn {
    <text class="more" x="{repeat_percent(rounds[0])}%" dx="7" y={y}>"+{rounds.size - drawn}"</text>
  }
}

view Axes() {
  <text class="lane" x="-12" y="-10">"You said"</text>
  for guess in Habit.all {
    y = lane_middle(guess)
    <rect y={y - lane_height / 2 + 2} width="100%" height={lane_height - 4} rx="6"/>
    <text class="lane" x="-12" y={y}>{guess.name}</text>
  }
  <line x1="50%" x2="50%" y2={height}/>
  for percent in 0..=100 by 25 { <text x="{percent}%" y={height + 14}>"{percent}%"</text> }
}
