import ./helpers { row }

test "a row is counted as it would be by hand" {
  balls = row("GGGBGGBBBB")
  expect runs(balls).map(run => run.length()) == [3, 1, 2, 4]
  expect (repeats(balls), switches(balls), longest_run(balls)) == (6, 3, 4)
}

test "it takes two balls to repeat or to switch" {
  expect (repeats(row("")), switches(row("")), longest_run(row(""))) == (0, 0, 0)
  expect (repeats(row("B")), switches(row("B")), longest_run(row("B"))) == (0, 0, 1)
}
