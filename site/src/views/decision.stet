import ../rules/game { Game }
import ../rules/habit { Habit }
import ../rules/terms
import ../session/saved_game

// The buttons use aria-disabled, so that they keep the focus while balls come out. The rules ignore
// a press that comes too soon.
pub view Decision(game: Game) {
  <h2>"What is this urn’s habit?"</h2>
  <p class="muted how">
    "One of these three was picked at random and sealed in before the first ball. "
    "Name it to win {terms.prize} points."
  </p>
  <div class="choices">
    for choice in Habit.all { <Choice choice={choice} is_ready={game.can_guess()}/> }
  </div>
  <div class="offer">
    <p class="muted" role="status">{offer_note(game)}</p>
    <button aria-disabled={not game.can_buy()} on.click={saved_game.make_move(:buy_handful)}>
      "See {terms.handful} more for {terms.handful_price} points"
    </button>
  </div>
}

fn offer_note(game: Game) -> Text {
  urn = game.urn else return ""
  if urn.is_drawing() { return "Drawing…" }
  if not urn.has_handful() { return "The urn is empty. Time to decide." }
  if not game.can_buy() { return "You can’t afford more. Time to decide." }
  "Not sure? {terms.most_balls - urn.allowed} balls are still inside."
}

view Choice(choice: Habit, is_ready: Bool) {
  <button
    class="plain choice {choice.name}"
    aria-label={choice.title}
    aria-description={choice.summary}
    aria-disabled={not is_ready}
    on.click={saved_game.make_move(:guess(choice))}
  >
    <span><strong>{choice.title}</strong><small>{choice.summary}</small></span>
    <NextBall choice={choice}/>
  </button>
}

// A gold ball, and the four equally likely balls that this habit might follow it with.
view NextBall(choice: Habit) {
  <svg viewBox="0 0 150 44" aria-hidden="true">
    <circle class="same" cx="13" cy="14" r="9"/>
    <path d="M29 14h14m-5-5l5 5l-5 5"/>
    <rect x="50" y="1" width="98" height="26" rx="13"/>
    for i in 0..4 {
      <circle class.same={i < choice.repeat_chance} cx={64 + i * 23} cy="14" r="9"/>
    }
    <text x="13" y="41">"last"</text>
    <text x="99" y="41">"odds for the next"</text>
  </svg>
}
