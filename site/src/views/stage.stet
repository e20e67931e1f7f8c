import ../rules/game { Game }
import ../rules/terms
import ./amphora { Amphora }
import ./rack { Rack }
import ./tally { Tally }

// The urn on the table, and the balls that have come out of it.
pub view Stage(game: Game) {
  row = game.shown()
  is_poured = game.revealed() is some(round) and not round.poured.is_empty()

  <section id="stage" class="stage panel" tabindex="-1" aria-label="The table">
    <p class="urn-number">"Urn {game.urn_number()}"</p>
    <svg viewBox="0 -250 500 450" role="img" aria-label={rack.describe(row)}>
      <g transform="translate(250 -220)">
        <Amphora habit={game.revealed()?.habit} is_drawing={game.is_drawing()}/>
      </g>
      <Rack row={row} columns={10} sockets={terms.most_balls}/>
    </svg>
    <Tally row={row}/>
    <p class="sr-only" role="status">
      if game.can_guess() or is_poured { {rack.describe(row)} }
    </p>
  </section>
}
