// How likely each habit was after every ball. Positions are percentages of the plot, so that it can
// take any shape while its text and dots keep their size.
import ../rules/balls { Color }
import ../rules/evidence
import ../rules/habit { Habit }
import ../rules/round { Round }
import ../rules/terms
import ../wording
import ./rack { Strip }

const double_click_time = 500ms
const shelf_size = 10

// Balls are numbered from 1, and each has an equal share of the width.
fn across(number: Int, count: Int) -> F64 { (F64(number) - 0.5) * 100.0 / F64(count) }

fn down(probability: F64) -> F64 { 100.0 - probability * 100.0 }

fn line_through(trail: [F64]) -> Text {
  List
    .filled_by(
      trail.size,
      i => "{across(i + 1, trail.size).to_fixed(1)},{down(trail[i]).to_fixed(1)}",
    )
    .join(" ")
}

pub view EvidenceChart(round: Round) {
  var chosen: Int? = none
  var is_dragging = false
  var has_just_appeared = true
  live row = round.shown()
  live count = @row.size
  live number = min(@chosen else @count, @count)

  task outlast_double_click {
    await sleep(double_click_time)
    @has_just_appeared = false
  }

  task follow_poured_balls {
    restart on @count

    @chosen = none
  }

  fn choose_ball_at(pointer: PointerEvent) {
    @chosen = (pointer.x / pointer.width * F64(@count)).ceil().to_int_clamped(1, @count)
  }

  fn choose_shelved_ball_at(pointer: PointerEvent) {
    side = pointer.width / F64(shelf_size)
    column = (pointer.x / side).floor().to_int_clamped(0, shelf_size - 1)
    shelf = (pointer.y / side).floor().to_int_clamped(0, @count / shelf_size)
    @chosen = min(shelf * shelf_size + column + 1, @count)
  }

  <figure
    class="evidence"
    class.long={@count > shelf_size}
    class.has-poured={not round.poured.is_empty()}
  >
    <Odds row={@row[..@number]}/>
    // The chart appears under the pointer that has just guessed. So it ignores hovering, and the
    // second half of a double click, and opens on the last ball.
    <div
      class="chart"
      role="presentation"
      on.click={if event.click_count == 1 and not @has_just_appeared { choose_ball_at(event) }}
      on.pointerdown={@is_dragging = not @has_just_appeared}
      on.pointermove={if @is_dragging and event.pressure > 0.0 { choose_ball_at(event) }}
      on.pointerup={@is_dragging = false}
      on.pointercancel={@is_dragging = false}
    >
      <Plot round={round} number={@number}/>
      <Strip row={@row} columns={@count}/>
    </div>
    <input
      type="range"
      aria-label="Replay ball by ball"
      min="1"
      max="{@count}"
      style.--balls="{@count}"
      value={@number}
      on.input={@chosen = value}
    />
    // On a phone, these take the place of a strip that would be too small to read.
    if @count > shelf_size {
      <div
        class="shelves"
        role="presentation"
        on.click={if not @has_just_appeared { choose_shelved_ball_at(event) }}
      >
        <Strip
          row={@row}
          columns={shelf_size}
          ringed={List.filled_by(@count, i => i + 1 == @number)}
        />
      </div>
    }
    <figcaption class="muted">{wording.last_ball(@row[..@number])}</figcaption>
  </figure>
}

view Odds(row: [Color]) {
  <div class="odds">
    <p class="muted">"Odds after {row.size.with_noun("ball", "balls")}"</p>
    for one in Habit.all {
      <p class="key {one.name}">
        "{one.title} " <strong>{wording.percent(evidence.probability(one, row))}</strong>
      </p>
    }
  </div>
}

view Plot(round: Round, number: Int) {
  row = round.shown()
  x = across(number, row.size)

  <svg class="plot" role="img" aria-label="The odds of each habit after every ball">
    <Backdrop guessed_after={round.balls.size} count={row.size}/>
    <line class="cursor" x1="{x}%" x2="{x}%" y2="100%"/>
    <svg viewBox="0 0 100 100" preserveAspectRatio="none">
      for one in Habit.all {
        <polyline
          class="{one.name}"
          class.truth={one == round.habit}
          points={line_through(evidence.trail(one, row))}
        />
      }
    </svg>
    for one in Habit.all {
      y = down(evidence.probability(one, row[..number]))
      <circle class="{one.name}" cx="{x.to_fixed(1)}%" cy="{y.to_fixed(1)}%" r="6"/>
    }
  </svg>
}

view Backdrop(guessed_after: Int, count: Int) {
  guess_edge = F64(guessed_after * 100) / F64(count)

  if guessed_after > terms.free_balls {
    edge = F64(terms.free_balls * 100) / F64(count)
    <rect class="bought" x="{edge.to_fixed(1)}%" width="{guess_edge - edge}%" height="100%"/>
    <text x="{edge}%" y="-5">"bought"</text>
  }
  if count > guessed_after {
    <line class="guessed" x1="{guess_edge}%" x2="{guess_edge}%" y2="100%"/>
    // This goes below the line, where no other label can be in its way.
    <text class="guess-label" x="{guess_edge}%" y="100%" dy="19">"your guess"</text>
    // It's centered, since a single handful leaves "bought" no room on a phone.
    <text class="poured" x="{(guess_edge + 100.0) / 2.0}%" y="-5">"poured"</text>
  }
  for level in [0, 50, 100] {
    <line x2="100%" y1="{100 - level}%" y2="{100 - level}%"/>
    <text class="level" x="-6" y="{100 - level}%">"{level}%"</text>
  }
}
