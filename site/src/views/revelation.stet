import ../rules/round { Round }
import ../wording
import ./evidence_chart { EvidenceChart }

// What an urn turned out to be. `children` has the buttons. They go on the top line, where the
// second half of a double click on a guess can't land.
pub view Reveal(round: Round, children: view()) {
  verdict = round.verdict()

  <header>
    <div class="top-line">
      <h2 tabindex="-1" autofocus>
        "It was " <em class="{round.habit.name}">{round.habit.name}</em>
      </h2>
      children()
    </div>
    <p class="payout muted">"You said {round.guess.name}: {wording.payout(round)}"</p>
  </header>
  <div class="verdict" class.sensible={verdict.is_sensible}>
    <h3>{verdict.title}</h3>
    <p>{wording.explanation(round)}</p>
  </div>
  <EvidenceChart round={round}/>
  if wording.streak_note(round.shown()) is some(note) { <p class="streak-note">{note}</p> }
}
