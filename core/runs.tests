test "the last page number is given, and none after it" {
  var runs = Runs.new(max_pages)
  for order in reverse 0..32 {
    expect runs.reserve(1 << order) == max_pages + 1 - (2 << order)
  }

  expect runs.end == max_pages and runs.reserve(each(1, 2, 1 << 31, 1 << 32)) is none
}

test "two of the largest runs don't fit, though a smaller one still does" {
  var runs = Runs.new(max_pages)
  expect runs.reserve((1 << 31) + 1) is none
  expect runs.reserve(1 << 31) == 1 and runs.reserve((1 << 30) + 1) is none
  expect runs.reserve(1 << 30) == (1 << 31) + 1
}

test "a released run is reused only for one of the same length" {
  var runs = Runs.new(5)
  expect runs.reserve(3) == 1
  runs.release(1, 3)
  expect runs.reserve(each(1, 2, 5)) is none and runs.reserve(4) == 1
}

test "a released run of any length is reused" {
  var runs = Runs.new(max_pages)
  length = 1 << each(0..32)
  count = each(length / 2 + 1, length)
  for _ in 0..3 {
    expect runs.reserve(count) == 1 and runs.end == 1 + length
    runs.release(1, count)
  }
}
