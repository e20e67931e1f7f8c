import ../rules/game { Game }
import ../rules/intuition
import ../session/saved_game
import ./decision { Decision }
import ./keys { KeyHints }
import ./mantel { Mantel }
import ./revelation { Reveal }
import ./stage { Stage }

// Moving the focus also brings the urn back into view on a phone. A tab that has only caught up to
// a later reveal leaves the focus on that.
pub fn next_urn() {
  saved_game.make_move(:bring_urn)
  if saved_game.current.urn is not none { Window.focus("stage") }
}

pub view Play(game: Game, on.look_in_mirror) {
  missing = intuition.urns_needed - game.rounds.size

  <div class="play">
    <Stage game={game}/>
    <section class="panel">
      if game.revealed() is some(round) {
        <Reveal key={game.urn_number()} round={round}>
          // This takes the focus when the first button goes.
          <div class="moves" tabindex="-1">
            if game.can_pour_rest() {
              <button on.click={saved_game.make_move(:pour_rest)}>"Pour the rest"</button>
            }
            <button class="primary" on.click={next_urn()}>"Next urn"</button>
          </div>
        </Reveal>
      } else {
        <Decision game={game}/>
      }
    </section>
    <footer>
      <Mantel rounds={game.rounds}/>
      if missing > 0 {
        <p class="muted">
          "In {missing.with_noun("more urn", "more urns")}, meet your own idea of fairness."
        </p>
      } else {
        <button on.click={on.look_in_mirror()}>"Meet your idea of fairness"</button>
      }
      <KeyHints listed={keys.commands(game)}/>
    </footer>
  </div>
}
