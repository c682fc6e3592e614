test "a row with one change shares all but one half of each size" {
  var halves = Halves.new()
  plain = halves.row_of(List.filled_by(1_024, at => u32(at)))
  expect halves.rows.size == 126

  changed = halves.changed(plain, [Change { at: 700, item: 5 }])
  expect halves.rows.size == 126 + 6
  expect [699, 700, 701].map(at => halves.get(changed, at))[..] == [699, 5, 701]
  expect halves.get(plain, 700) == 700
}

test "a row with no changes is the same row" {
  var halves = Halves.new()
  plain = halves.row_of(List.filled(17, u32(0)))
  expect halves.changed(plain, []) == plain and halves.rows.size == 2
}
