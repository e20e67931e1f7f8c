import widgets/dialog
import widgets/shortcuts
import widgets/tabs
import widgets/toasts
import widgets/tooltips

import ./rules/game { Game }
import ./rules/intuition
import ./session/dealer  // Nothing calls this. It's imported so that its tasks run.
import ./session/erasing
import ./session/opening
import ./session/saved_game
import ./session/saved_rows
import ./views/keys
import ./views/mirror { Mirror }
import ./views/play { Play }
import ./views/rack { BallPaints }
import ./views/review { Review }
import ./views/studio { Studio }

// Each urn's seed is the browser's own randomness, asked for as that urn is brought.
claim before Game.bring_urn(_, seed) {
  any Random.bytes(_) returned bytes { bytes.le64(0) == seed }
}

// Nothing is erased unless the player has agreed to it.
claim before erasing.start_over() { dialog.confirm returned true }
claim before erasing.erase_unreadable_rows() { dialog.confirm returned true }

// Apart from that, the saved game only changes by a move or a draw, which keeps the urn and the
// rounds, and the saved rows by a press, which keeps those that are finished.
claim never uses Storage.set except [
  saved_game.make_move,
  saved_game.draw_ball,
  saved_rows.change,
  erasing.start_over,
  erasing.erase_unreadable_rows,
]

// A save while the page is opening could take the place of a newer one that a crash has hidden.
claim before Storage.set(_, _, _) { opening.has_opened() returned true }

table Screen | title: Str {
  play       | "Play"
  review     | "Review"
  mirror     | "Mirror"
  studio     | "Be the urn"
}

var screen = Screen.play
var listener = shortcuts.Listener()
var is_mirror_news = false

live has_just_earned_mirror =
  saved_game.current.rounds.size == intuition.urns_needed and saved_game.current.urn is none

// A key that's held down counts once, or it would go on spending points or adding balls.
fn press(key: KeyEvent) {
  if saved_game.is_unreadable or key.repeat { return }
  if @screen == :play and @listener.press(key, keys.commands(saved_game.current)) is some(move) {
    if move == :bring_urn { play.next_urn() } else { saved_game.make_move(move) }
  }

  if @screen == :studio and @listener.press(key, keys.row_commands()) is some(pressed) {
    saved_rows.change(pressed)
  }
}

// Moving the focus also brings the rack into view on a phone.
fn go_to_studio() {
  @screen = :studio
  Window.focus("studio")
}

action ask_to_start_over() {
  skip if running

  is_sure = await dialog.confirm(
    "Start over?",
    detail: "Your points, all your urns and all your rows will be erased.",
    accept: "Erase",
    is_destructive: true,
  )
  if not is_sure { return }
  erasing.start_over()
  @screen = :play
}

action ask_to_erase_rows() {
  skip if running

  is_sure = await dialog.confirm(
    "Erase your rows?",
    detail: "All your rows will be erased. Your points and your urns will be kept.",
    accept: "Erase",
    is_destructive: true,
  )
  if not is_sure { return }
  erasing.erase_unreadable_rows()
  go_to_studio()
}

task await_mirror {
  run while opening.has_opened() and saved_game.current.rounds.size < intuition.urns_needed

  @is_mirror_news = true
}

task announce_mirror {
  run while @screen == :play and @has_just_earned_mirror

  if not @is_mirror_news { return }
  @is_mirror_news = false
  if await toasts.show_with_button("Your mirror is ready.", "Take a look") { @screen = :mirror }
}

view Page() {
  game = saved_game.current

  <div class="page dark" on.keydown={press(event)}>
    <BallPaints/>
    <header>
      <h1>"Is This Urn Streaky?"</h1>
      <tabs.Tabs
        id="screens"
        class="screens"
        aria-label="Screens"
        items={Screen.all}
        selected={@screen}
        on.select={@screen = value}
      >
        view label(item) { {item.title} }
      </tabs.Tabs>
      if not saved_game.is_unreadable {
        <p class="purse">
          if opening.has_opened() { <strong>{game.points.with_commas()}</strong>" points" }
        </p>
      }
    </header>
    <main>
      <tabs.Panel id="screens">
        match @screen {
          _ if not opening.has_opened() => <p class="muted" role="status">"Opening your game…"</p>
          _ if saved_game.is_unreadable => <Unreadable what="game">
            <button on.click={ask_to_start_over()}>"Start over"</button>
          </Unreadable>
          :play => <Play game={game} on.look_in_mirror={@screen = :mirror}/>
          :review => <Review
            rounds={game.rounds}
            has_rows={not saved_rows.current.is_empty()}
            on.start_over={ask_to_start_over()}
          />
          :mirror => <Mirror
            rounds={game.rounds}
            finished={saved_rows.current.finished}
            on.make_row={go_to_studio()}
          />
          :studio if saved_rows.is_unreadable => <Unreadable what="list of rows">
            <button on.click={ask_to_erase_rows()}>"Erase my rows"</button>
          </Unreadable>
          :studio => <Studio rows={saved_rows.current}/>
        }
      </tabs.Panel>
    </main>
    <dialog.ConfirmDialog/>
    <toasts.ToastList/>
    <tooltips.Tooltips/>
  </div>
}

// `children` has the way out.
view Unreadable(what: Str, children: view()) {
  <section class="panel" role="alert">
    <h2>"Your saved {what} can’t be read"</h2>
    <p class="muted">
      "It has been left as it is. If a newer version of this page saved it, a reload will bring it "
      "back."
    </p>
    <p>children()</p>
  </section>
}
