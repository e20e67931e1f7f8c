import ./balls { Color }

// Reads a row such as "GGB", where G is a gold ball and B is a blue one.
pub fn row(letters: Str) -> List<Color> {
  letters.bytes.map(letter => if letter == 'G' { Color.gold } else { Color.blue })
}

// This row is just inside three limits, with 40 repeats, a longest run of 5 and 59 right bets.
pub const passing = "BGBBGGGBBGBBBGBGBGBGBGGGBBGGGGBBGGBGGBBBGBGGBBGGBG"
  + "BGGGBGBBBBBGGGGBBGGGBBGBGBGGBGBGBGBGGGBGBGBGBBGGGG"

// Its last ball tips this one over two of them.
pub const failing = passing.first_bytes(99) + "B"

pub const striped = "GB".repeat(50)
pub const solid = "G".repeat(100)
pub const paired = "GGBB".repeat(25)
