// What a finished row gives away. All of it is worked out from the row's balls.
import ../rules/balls { Color, pairs }
import ../rules/bets
import ../rules/giveaway { giveaways }
import ../wording
import ./rack { Strip }
import ./run_bars { RunBars }
import ./tally { Tally }

pub view MarkedRow(row: [Color]) {
  marks = bets.marks(row)
  numbers = List.filled_by(marks.size, i => i + 1).filter(number => marks[number - 1])

  <Strip row={row} columns={10} ringed={marks}/>
  <p class="called sr-only">"Balls with a ring: {numbers.map(number => "{number}").join(", ")}."</p>
}

pub view Findings(row: [Color]) {
  found = giveaways(row)

  <div class="findings">
    <div class="verdict" class.sensible={found.is_empty()}>
      if found.is_empty() {
        <h3>{wording.passes}</h3>
      } else {
        <h3>"What gives you away"</h3>
        <ul>
          for one in found key one.name {
            <li><strong>"{one.title}."</strong>" {wording.comparison(one, row)}"</li>
          }
        </ul>
        <p class="muted">"A real coin shows a giveaway about 8% of the time."</p>
      }
    </div>
    <div class="bets">
      <h3>"The page called {bets.right_bets(row)} of {pairs(row)} balls rightly"</h3>
      <p class="muted">
        "Those have a ring. Each ball after the first is a step: a repeat or a switch. Before each "
        "one, the page took your last two steps, found them earlier in this row, and bet on what "
        "had followed them more often. On a tie, or with nothing to go on, it bet on a switch. "
        "Against a coin, these bets are right half the time."
      </p>
    </div>
    <div class="counts"><Tally row={row}/><RunBars row={row}/></div>
  </div>
}
