import ./balls { Color }

// Reads a row such as "GGB", where G is a gold ball and B is a blue one.
pub fn row(letters: Str) -> List<Color> {
  letters.bytes.map(letter => if letter == 'G' { Color.gold } else { Color.blue })
}
