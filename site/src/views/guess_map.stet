// Where the mirror's row came from: every urn, placed by its repeat rate and the player's guess.
import ../rules/balls { pairs, repeats }
import ../rules/habit { Habit }
import ../rules/intuition
import ../rules/round { Round }
import ../wording

const lane_height = 56
const height = lane_height * 3

// Urns with the same rate and guess take these offsets in turn, so as not to hide each other.
const offsets = [0, -10, 10, -20, 20]

data Dot { percent: F64, y: Int, habit: Habit }

fn lane_middle(guess: Habit) -> Int { Int(guess) * lane_height + lane_height / 2 }

fn dots(rounds: [Round]) -> List<Dot> {
  var placed = List<Dot>(), crowds = Map<(Habit, Int), Int>()
  for round in rounds {
    percent = F64(100 * repeats(round.balls)) / F64(pairs(round.balls))
    edit crowd = crowds.get_or_insert((round.guess, percent.to_int_clamped(0, 100)), 0)
    y = lane_middle(round.guess) + offsets[crowd % offsets.size]
    placed.push(Dot { percent, y, habit: round.habit })
    crowd += 1
  }

  placed
}

pub view GuessMap(rounds: [Round]) {
  rate = intuition.fair_rate(rounds)

  <section class="guess-map panel">
    <div class="reading">
      <h2>"To you, fair repeats {wording.rate(rate)} of the time"</h2>
      <p>"A fair urn repeats 50% of the time, so {wording.leaning(rate, rounds)}"</p>
      <p class="muted">{wording.basis(rounds)}</p>
    </div>
    <figure>
      <svg height={height} role="img" aria-label="Your guesses, by how often each urn repeated">
        <Axes/>
        <line class="yours" x1={wording.rate(rate)} x2={wording.rate(rate)} y2={height}/>
        <text class="you" x={wording.rate(rate)} y="-10">"you"</text>
        for i, dot in dots(rounds) key i {
          <circle class="{dot.habit.name}" cx="{dot.percent.to_fixed(1)}%" cy={dot.y} r="6"/>
        }
      </svg>
      <figcaption class="muted">
        "Each dot is an urn, placed by how often it repeated. It was really "
        <b class="streaky">"streaky"</b>", "
        <b class="fair">"fair"</b>
        " or "
        <b class="choppy">"choppy"</b>"."
      </figcaption>
    </figure>
  </section>
}

view Axes() {
  <text class="lane" x="-12" y="-10">"You said"</text>
  for guess in Habit.all {
    y = lane_middle(guess)
    <rect y={y - lane_height / 2 + 2} width="100%" height={lane_height - 4} rx="6"/>
    <text class="lane" x="-12" y={y}>{guess.name}</text>
  }
  <line x1="50%" x2="50%" y2={height}/>
  for percent in 0..=100 by 25 { <text x="{percent}%" y={height + 14}>"{percent}%"</text> }
}
