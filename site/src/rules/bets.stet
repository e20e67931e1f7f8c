// The page's bets on a row that the player made. Each ball after the first is a step, which either
// repeats the ball before it or switches from it.
import ./balls { Color }

fn is_repeat(row: [Color], at: Int) -> Bool { row[at] == row[at - 1] }

// Whether the page bets that the ball after these will be a repeat.
fn bets_on_repeat(before: [Color]) -> Bool {
  claim result == (times_followed(before, true) > times_followed(before, false))

  next = before.size
  var lead = 0
  for at in 3..next {
    if is_repeat(before, at - 2) == is_repeat(before, next - 2)
        and is_repeat(before, at - 1) == is_repeat(before, next - 1) {
      lead += if is_repeat(before, at) { 1 } else { -1 }
    }
  }

  lead > 0
}

// How often the row's last two steps have been followed by a repeat, or else by a switch.
spec fn times_followed(row: [Color], by_repeat: Bool) -> Int {
  range_list(3, row.size).count(at => {
    (row[at - 3] == row[at - 2]) == (row[row.size - 3] == row[row.size - 2])
      and (row[at - 2] == row[at - 1]) == (row[row.size - 2] == row[row.size - 1])
      and (row[at - 1] == row[at]) == by_repeat
  })
}

// For each ball, whether the page called it rightly. There's no bet on the first.
pub fn marks(row: [Color]) -> List<Bool> {
  claim result.size == row.size
  claim every i in 0..row.size {
    result[i] == (i > 0 and bets_on_repeat(row[..i]) == (row[i] == row[i - 1]))
  }

  List.filled_by(row.size, i => i > 0 and bets_on_repeat(row[..i]) == is_repeat(row, i))
}

pub fn right_bets(row: [Color]) -> Int {
  claim result == range_list(0, row.size).count(i => marks(row)[i])

  marks(row).count(is_marked => is_marked)
}

// The page can't cheat. Whatever comes later, it calls just one of the two colors that could follow
// the same balls, which is also why it's right half the time against a coin.
pub proof fn never_peeks(one: [Color], other: [Color], at: Int) {
  claim if 0 < at < min(one.size, other.size) and one[..at] == other[..at] {
    (marks(one)[at] == marks(other)[at]) == (one[at] == other[at])
  }
}
