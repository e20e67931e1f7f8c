// The screen where the player is the urn, and makes a row by hand.
import ../rules/balls { Color }
import ../rules/rows { Rows, row_size }
import ../session/saved_rows
import ../wording
import ./findings { Findings, MarkedRow }
import ./keys { KeyHints }
import ./rack { BareStrip }
import ./row_list { RowList }

// Moving the focus also brings the empty rack into view on a phone.
fn make_another() {
  saved_rows.change(:begin_another)
  Window.focus("studio")
}

pub view Studio(rows: Rows) {
  // This changes only when a row is finished, so the list's bets aren't worked out at every press.
  live finished = rows.finished

  <section id="studio" class="panel" tabindex="-1" aria-label="Your row">
    <header>
      <h2>"Can you pass for a coin?"</h2>
      <p class="muted">"Choose {row_size} balls that could pass for coin tosses."</p>
    </header>
    <div class="board">
      if rows.just_finished() is some(row) {
        <MarkedRow row={row}/>
      } else if rows.draft is some(draft) {
        <BareStrip row={draft} columns={10} sockets={row_size}/>
      }
    </div>
    <Pad rows={rows}/>
    if rows.just_finished() is some(row) {
      <div class="result">
        <Findings row={row}/>
        <button class="primary" on.click={make_another()}>"Make another"</button>
      </div>
    }
  </section>
  if not @finished.is_empty() { <RowList finished={@finished}/> }
}

// The buttons stay where they are once the row is finished, and keep the focus. So a press too many
// can't land on something that would dismiss the result.
view Pad(rows: Rows) {
  draft = rows.draft

  <div class="pad">
    <p class="remaining" role="status">
      if draft is some(balls) {
        "{(row_size - balls.size).with_noun("ball", "balls")} to go"
      } else if rows.just_finished() is some(row) {
        "Finished, with {wording.giveaway_count(row)}"
      }
    </p>
    for (color, label) in [(Color.gold, "Gold"), (Color.blue, "Blue")] key label {
      <button
        class="{color.name}"
        aria-disabled={draft is none}
        on.click={saved_rows.change(:add(color))}
      >
        {label}
      </button>
    }
    <button
      aria-disabled={draft is none or draft?.size == 0}
      on.click={saved_rows.change(:take_back)}
    >
      "Take back"
    </button>
    <footer><KeyHints listed={keys.row_commands()}/></footer>
  </div>
}
