// Every urn so far, with good judgment told apart from good luck.
import ../rules/evidence
import ../rules/round { Round, Verdict }
import ./ledger { Ledger }

pub view Review(rounds: List<Round>, has_rows: Bool, on.start_over) {
  <section class="panel">
    <h2>"Judgment or luck?"</h2>
    if rounds.is_empty() {
      <p class="muted">"Name your first urn’s habit, and your guess will be reviewed here."</p>
      if has_rows {
        <p><button on.click={on.start_over()}>"Start over"</button></p>
      }
    } else {
      <p class="summary muted">{summary(rounds)}</p>
      <dl class="verdicts">
        for verdict in Verdict.all {
          <div class="verdict" class.sensible={verdict.is_sensible}>
            <dt>{verdict.title}</dt>
            <dd>"{rounds.count(round => round.verdict() == verdict)}"</dd>
          </div>
        }
      </dl>
      <p class="muted">"Choose an urn to replay its evidence."</p>
      <Ledger rounds={rounds}/>
      <footer>
        <p class="muted">
          "A guess is sensible if the balls you had seen by then made it the favorite, or at least "
          "three quarters as likely as the favorite. What the urn turned out to be plays no part."
        </p>
        <button on.click={on.start_over()}>"Start over"</button>
      </footer>
    }
  </section>
}

fn summary(rounds: [Round]) -> Text {
  right = rounds.count(round => round.is_right())
  spent = rounds.sum(round => round.spent())
  by_the_book = rounds.count(round => evidence.favorite(round.balls) == round.habit)
  "You got {right} of {rounds.size} right, and spent {spent} points on extra balls. "
    + "Backing the favorite every time would have got {by_the_book} right."
}
