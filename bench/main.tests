test "a small run posts all its messages, and frees them" {
  var load = Load.new(Options { messages: 3200, ticks: 24 })
  for day in 0..day_count {
    before = load.posted
    load.run_day(day)
    expect load.posted - before == if day == busy_day { 500 } else { 100 }
  }

  load.expire(day_count * 24)
  expect load.heap.footprint().frames == 0
}
