// Rows and rounds whose balls are known, for the tests of the rules and of the page.
import ./balls { Color }
import ./habit { Habit }
import ./round { Round }

// Reads a row such as "GGB", where G is a gold ball and B is a blue one.
pub fn row(letters: Str) -> List<Color> {
  letters.bytes.map(letter => if letter == 'G' { Color.gold } else { Color.blue })
}

pub fn spell(balls: [Color]) -> Text {
  balls.map(color => if color == :gold { "G" } else { "B" }).join("")
}

// A row of `size` balls that has this many repeats.
pub fn repeating(count: Int, size: Int) -> Text { ("G".repeat(count) + "GB".repeat(20))[..size] }

pub fn played(letters: Str, habit: Habit, guess: Habit) -> Round {
  Round { habit, balls: row(letters), guess }
}

// A round that was guessed after `seen` of these 40 balls, and then poured.
pub fn poured(letters: Str, seen: Int, habit: Habit, guess: Habit) -> Round {
  Round { habit, balls: row(letters)[..seen], guess, poured: row(letters)[seen..] }
}

// This player calls three repeats in nine fair, and five in nine streaky.
pub fn wary_of_streaks() -> List<Round> {
  List.filled(6, played("GGBBGGBGBG", :choppy, :fair))
    + List.filled(4, played("GGGBBBGGBG", :fair, :streaky))
}

// This row is just inside three limits, with 40 repeats, a longest run of 5 and 59 right bets.
pub const passing = "BGBBGGGBBGBBBGBGBGBGBGGGBBGGGGBBGGBGGBBBGBGGBBGGBG"
  + "BGGGBGBBBBBGGGGBBGGGBBGBGBGGBGBGBGBGGGBGBGBGBBGGGG"

// Its last ball tips this one over two of them.
pub const failing = passing.first_bytes(99) + "B"

pub const striped = "GB".repeat(50)
pub const solid = "G".repeat(100)
pub const paired = "GGBB".repeat(25)

// Whole urns, each named for the habit that its 40 balls point to.
pub const streaky_urn = "GGGGGBGGBB" + "BBGBGBBGBG" + "GGGGBBBBBB" + "BGBBBBBBBB"
pub const fair_urn = "GGBGBBBBGG" + "GGGBBGBGBG" + "BGBGBGBBGG" + "BBBGBGGBGG"
pub const choppy_urn = "GBGBGBGGBB" + "BGBGBGGBGB" + "GGBBGBBGBB" + "GBGBGBBGGG"
