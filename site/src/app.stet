import widgets/dialog
import widgets/shortcuts
import widgets/tabs
import widgets/toasts
import widgets/tooltips

import ./rules/game { Game }
import ./rules/intuition
import ./session
import ./views/keys
import ./views/mirror { Mirror }
import ./views/play { Play }
import ./views/rack { BallPaints }
import ./views/review { Review }
import ./views/studio { Studio }

// Each urn's seed is the browser's own randomness, asked for as that urn is brought.
claim before Game.bring_urn(_, seed) {
  any Random.bytes(_) returned bytes { bytes.le64(0) == seed }
}

// Nothing is erased unless the player has agreed to it.
claim before session.start_over() { dialog.confirm returned true }
claim before session.erase_unreadable_rows() { dialog.confirm returned true }

// Apart from that, the saved game only changes by a move or a draw, which keeps the urn and the
// rounds, and the saved rows by a press, which keeps those that are finished.
claim never uses Storage.set except [
  session.make_move,
  session.draw_ball,
  session.change_rows,
  session.start_over,
  session.erase_unreadable_rows,
]

// A save while the page is opening could take the place of a newer one that a crash has hidden.
claim before Storage.set(_, _, _) { session.may_save() returned true }

table Screen | title: Str {
  play       | "Play"
  review     | "Review"
  mirror     | "Mirror"
  studio     | "Be the urn"
}

var screen = Screen.play
var listener = shortcuts.Listener()
var is_mirror_news = false

live has_just_earned_mirror =
  session.current.rounds.size == intuition.urns_needed and session.current.urn is none

// A key that's held down counts once, or it would go on spending points or adding balls.
fn press(key: KeyEvent) {
  if session.is_unreadable or key.repeat { return }
  if @screen == :play and @listener.press(key, keys.commands(session.current)) is some(move) {
    if move == :bring_urn { play.next_urn() } else { session.make_move(move) }
  }

  if @screen == :studio and @listener.press(key, keys.row_commands()) is some(pressed) {
    session.change_rows(pressed)
  }
}

// Moving the focus also brings the rack into view on a phone.
fn go_to_studio() {
  @screen = :studio
  Window.focus("studio")
}

action ask_to_start_over() {
  skip if running

  is_sure = await dialog.confirm(
    "Start over?",
    detail: "Your points, all your urns and all your rows will be erased.",
    accept: "Erase",
    is_destructive: true,
  )
  if not is_sure { return }
  session.start_over()
  @screen = :play
}

action ask_to_erase_rows() {
  skip if running

  is_sure = await dialog.confirm(
    "Erase your rows?",
    detail: "All your rows will be erased. Your points and your urns will be kept.",
    accept: "Erase",
    is_destructive: true,
  )
  if not is_sure { return }
  session.erase_unreadable_rows()
  go_to_studio()
}

task await_mirror {
  run while session.has_opened and session.current.rounds.size < intuition.urns_needed

  @is_mirror_news = true
}

task announce_mirror {
  run while @screen == :play and @has_just_earned_mirror

  if not @is_mirror_news { return }
  @is_mirror_news = false
  if await toasts.show_with_button("Your mirror is ready.", "Take a look") { @screen = :mirror }
}

view Page() {
  game = session.current

  <div class="page dark" on.keydown={press(event)}>
    <BallPaints/>
    <header>
      <h1>"Is This Urn Streaky?"</h1>
      <tabs.Tabs
        id="screens"
        class="screens"
        aria-label="Screens"
        items={Screen.all}
        selected={@screen}
        on.select={@screen = value}
      >
        view label(item) { {item.title} }
      </tabs.Tabs>
      if not session.is_unreadable {
        <p class="purse">
          if session.has_opened { <strong>{game.points.with_commas()}</strong>" points" }
        </p>
      }
    </header>
    <main>
      <tabs.Panel id="screens">
        match @screen {
          _ if not session.has_opened => <p class="muted" role="status">"Opening your game…"</p>
          _ if session.is_unreadable => <Unreadable what="game">
            <button on.click={ask_to_start_over()}>"Start over"</button>
          </Unreadable>
          :play => <Play game={game} on.look_in_mirror={@screen = :mirror}/>
          :review => <Review
            rounds={game.rounds}
            has_rows={not session.rows.is_empty()}
            on.start_over={ask_to_start_over()}
          />
          :mirror => <Mirror
            rounds={game.rounds}
            finished={session.rows.finished}
            on.make_row={go_to_studio()}
          />
          :studio if session.has_unreadable_rows => <Unreadable what="list of rows">
            <button on.click={ask_to_erase_rows()}>"Erase my rows"</button>
          </Unreadable>
          :studio => <Studio rows={session.rows}/>
        }
      </tabs.Panel>
    </main>
    <dialog.ConfirmDialog/>
    <toasts.ToastList/>
    <tooltips.Tooltips/>
  </div>
}

// `children` has the way out.
view Unreadable(what: Str, children: view()) {
  <section class="panel" role="alert">
    <h2>"Your saved {what} can’t be read"</h2>
    <p class="muted">
      "It has been left as it is. If a newer version of this page saved it, a reload will bring it "
      "back."
    </p>
    <p>children()</p>
  </section>
}
