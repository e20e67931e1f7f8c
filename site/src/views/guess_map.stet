// Where the mirror's row came from, and every urn, placed by its repeat rate and the player's
// guess.
import ../rules/habit { Habit }
import ../rules/intuition { Reading }
import ../rules/round { Round }
import ../rules/stacks { Stack }
import ../wording

const lane_height = 100
const height = lane_height * 3

// How far each of a stack's dots is from the middle of its lane, and how far its count is.
const dot_offsets = [0, -13, 13, -26, 26]
const count_offset = 40

fn lane_middle(guess: Habit) -> Int { Int(guess) * lane_height + lane_height / 2 }

pub view GuessMap(rounds: [Round], reading: Reading) {
  rate = wording.rate(reading.rate)

  <section class="guess-map panel">
    <div class="reading">
      <h2>"To you, fair repeats {rate} of the time"</h2>
      <p>{wording.leaning(reading, rounds)}</p>
      <p class="muted">{wording.basis(reading, rounds)}</p>
    </div>
    <figure>
      <svg height={height} role="img" aria-label="Your guesses, by how often each urn repeated">
        <Axes/>
        <line class="yours" x1={rate} x2={rate} y2={height}/>
        <text class="you" x={rate} y="-10">"you"</text>
        for guess in Habit.all {
          for place, stack in stacks.lane(rounds, guess) key place {
            <Dots stack={stack} place={place} y={lane_middle(guess)}/>
          }
        }
      </svg>
      <figcaption class="muted">
        "Each dot is an urn, placed by about how often it repeated. It was really "
        <b class="streaky">"streaky"</b>", "
        <b class="fair">"fair"</b>
        " or "
        <b class="choppy">"choppy"</b>"."
      </figcaption>
    </figure>
  </section>
}

view Dots(stack: Stack, place: Int, y: Int) {
  x = (F64(100 * place) / F64(stacks.last_place)).to_fixed(1)

  for i, habit in stack.dots key i {
    <circle class="{habit.name}" cx="{x}%" cy={y + dot_offsets[i]} r="6"/>
  }

  // A long count is wider than its stack on a phone, so neighbors take turns above and below.
  if stack.more > 0 {
    offset = if place % 2 == 0 { -count_offset } else { count_offset }
    <text class="more" x="{x}%" y={y + offset}>"+{stack.more}"</text>
  }
}

view Axes() {
  <text class="lane" x="-12" y="-10">"You said"</text>
  for guess in Habit.all {
    y = lane_middle(guess)
    <rect y={y - lane_height / 2 + 2} width="100%" height={lane_height - 4} rx="6"/>
    <text class="lane" x="-12" y={y}>{guess.name}</text>
  }
  <line x1="50%" x2="50%" y2={height}/>
  for percent in 0..=100 by 25 { <text x="{percent}%" y={height + 14}>"{percent}%"</text> }
}
