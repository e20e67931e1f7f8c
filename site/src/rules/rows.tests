import ./helpers { paired, row, solid }

fn add_all(edit rows: Rows, letters: Str) {
  for color in row(letters) { rows.add(color) }
}

test "the hundredth ball finishes a row, and only making another lets more in" {
  var rows = Rows()
  add_all(edit rows, solid.first_bytes(99))
  rows.begin_another()
  expect rows.finished.is_empty() and rows.draft?.size == 99

  add_all(edit rows, "GB")
  rows.take_back()
  expect rows.finished == [row(solid)] and rows.draft is none

  rows.begin_another()
  rows.take_back()
  add_all(edit rows, paired)
  expect rows.finished == [row(solid), row(paired)]
}

test "balls that are taken back leave no trace" {
  var rows = Rows()
  rows.take_back()
  add_all(edit rows, "BG")
  rows.take_back()
  expect rows.draft == row("B") and not rows.is_empty()
  rows.take_back()
  expect rows == Rows()
}
