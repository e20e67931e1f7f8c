import ../rules/game { Game }
import ../session
import ./decision { Decision }
import ./revelation { Reveal }
import ./stage { Stage }

// Moving the focus also brings the urn back into view on a phone.
fn next_urn() {
  session.bring_urn()
  Window.focus("stage")
}

pub view Play(game: Game) {
  <div class="play">
    <Stage game={game}/>
    <section class="panel">
      if game.revealed() is some(round) {
        <Reveal round={round}>
          <button class="primary" on.click={next_urn()}>"Next urn"</button>
        </Reveal>
      } else {
        <Decision game={game}/>
      }
    </section>
  </div>
}
