// What a coin usually does in a row of 100 tosses.

// Each of 99 even chances comes off this often in about 19 rows in 20. That goes for a coin's
// repeats, and for the bets against it.
pub const fewest_usual = 40
pub const most_usual = 59

// Its longest run is usually at least this long.
pub const long_run = 5

// The least and the most that its repeats usually add up to, over one, two or three rows.
pub fn usual_total(rows: Int) -> (Int, Int) {
  require 1 <= rows <= 3

  match rows {
    1 => (fewest_usual, most_usual)
    2 => (85, 113)
    else => (132, 165)
  }
}
