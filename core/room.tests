test rows_for {
  0      => 16
  16     => 16
  17     => 24
  24     => 24
  25     => 32
  33     => 48
  16_400 => 24_576
}

test "a table's room is enough, is at most half as much again, and lasts until it's full" (
  count: u32,
) {
  rows = rows_for(count)
  expect count <= rows <= max(least_rows, 3 * Int(count) / 2) and rows_for(rows) == rows
}
