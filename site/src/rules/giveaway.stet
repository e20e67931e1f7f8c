// What shows that a row of 100 balls wasn't made by a coin.
import ./balls { Color, longest_run, repeats }
import ./bets { right_bets }
import ./coin { fewest_usual, long_run, most_usual }

pub table Giveaway | title: Str {
  too_few_repeats  | "Too few repeats"
  too_many_repeats | "Too many repeats"
  no_long_run      | "No long run"
  predictable      | "Predictable"
}

fn Giveaway.applies_to(self, row: [Color]) -> Bool {
  match self {
    :too_few_repeats => repeats(row) < fewest_usual
    :too_many_repeats => repeats(row) > most_usual
    :no_long_run => longest_run(row) < long_run
    :predictable => right_bets(row) > most_usual
  }
}

pub fn giveaways(row: [Color]) -> List<Giveaway> {
  claim result.has(:too_few_repeats) == (repeats(row) < 40)
  claim result.has(:too_many_repeats) == (repeats(row) > 59)
  claim result.has(:no_long_run) == (longest_run(row) < 5)
  claim result.has(:predictable) == (right_bets(row) > 59)

  Giveaway.all.filter(giveaway => giveaway.applies_to(row))
}
