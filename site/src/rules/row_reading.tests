test "a total at either end of a coin's range is still within it" {
  (count, least, most) = each((1, 40, 59), (2, 85, 113), (3, 132, 165))
  expect [least - 1, least, most, most + 1].map(total => Sample { rows: count, total }.lean())
    == [:too_few_streaks, :about_right, :about_right, :too_many_streaks]
}
