// The claims take the dice as they fall, so a test has to say that they're even. There are 48 ways
// for three dice to fall, and over 19,200 throws, 80 is four standard deviations.
test "the dice are even, and a ball's roll owes nothing to the habit's or to the one before" {
  throws = List.filled_by(19_200, seed => Throw(u64(seed)))
  for i in [1, 10, 39] {
    var counts = Map<(Int, Int, Int), Int>()
    for throw in throws {
      counts.get_or_insert((throw.for_habit, throw.for_balls[i - 1], throw.for_balls[i]), 0) += 1
    }

    expect counts.size == 48 and counts.all((_, count) => (count - 400).abs() < 80)
  }
}
