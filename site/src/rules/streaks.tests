import ./balls { Color, longest_run }

test "the chance of a run agrees with a count of all 1,024 rows of ten" {
  longest = List.filled_by(1024, bits => {
    longest_run(List.filled_by(10, i => Color.all[(bits >> i) & 1]))
  })

  for length in 1..=11 {
    expect chance_of_run(length, 10) == F64(longest.count(found => found >= length)) / 1024.0
  }
}
