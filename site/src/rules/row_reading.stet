// What the player's finished rows say about their idea of fairness.
import ./balls { repeats }
import ./coin
import ./leaning { Lean }
import ./rows { Row, row_size }

// The player's latest rows: how many there are, and their repeats in all.
pub data Sample { rows: Int, total: Int } where 1 <= rows <= 3 and 0 <= total <= 99 * rows

// `finished` has the oldest first.
pub fn sample(finished: [Row]) -> Sample? {
  claim never panics
  claim (result is none) == finished.is_empty()
  claim if result is some(latest) {
    latest.rows == min(finished.size, 3)
      and latest.total == finished[finished.size - latest.rows..].sum(row => repeats(row))
  }

  if finished.is_empty() { return none }
  recent = finished[max(finished.size - 3, 0)..]
  Sample { rows: recent.size, total: recent.sum(row => repeats(row)) }
}

pub fn Sample.rate(self) -> F64 { F64(@total) / F64(@rows * (row_size - 1)) }

// The nearest whole number of repeats, with halves rounded up.
pub fn Sample.average(self) -> Int {
  claim -@rows < 2 * (result * @rows - @total) <= @rows

  (2 * @total + @rows) / (2 * @rows)
}

pub fn Sample.lean(self) -> Lean {
  claim (result == :too_few_streaks) == (@total < [40, 85, 132][@rows - 1])
  claim (result == :too_many_streaks) == (@total > [59, 113, 165][@rows - 1])

  // Nobody is told that they lean if their rows repeated from 45% to 55% of the time.
  claim if 45 * 99 * @rows <= 100 * @total <= 55 * 99 * @rows { result == :about_right }

  (least, most) = coin.usual_total(@rows)
  if @total < least {
    :too_few_streaks
  } else if @total > most {
    :too_many_streaks
  } else {
    :about_right
  }
}
