test "a run posts all its messages, and each pass wins back space" {
  var server = Server.new(20_000, 1)
  for week in 0..week_count {
    server.run_week(week)
    meshed = server.mesh(64)
    expect meshed.after.frames < meshed.before.frames
    expect meshed.after.objects == server.allocations - server.frees
  }

  expect server.allocations == 20_000
}

// test/chat.sh checks the same limits, but sees only the rounded sizes.
test "the whole workload ends each week within its limit" {
  set_time_limit(120s)
  var server = Server.new(3_000_000, 1)
  for week, most_mib in [3.7, 6.2, 6.7, 6.7] {
    server.run_week(week)
    meshed = server.mesh(64)
    expect F64(meshed.after.physical_bytes()) / 1_048_576.0 <= most_mib
  }
}

test "with steps, the whole workload is already small before each weekly pass" {
  set_time_limit(120s)
  var server = Server.new(3_000_000, 1, StepLimits { budget: 256, tries_per_frame: 64 })
  for week, most_mib in [4.5, 8.5, 9.0, 9.0] {
    server.run_week(week)
    meshed = server.mesh(64)
    expect F64(meshed.before.physical_bytes()) / 1_048_576.0 <= most_mib
  }

  expect server.steps.count == 30_000 and 0 < server.steps.passes_finished < 30_000
}

test "a message that has changed is noticed, both after a pass and when it expires" {
  var server = Server.new(0, 1)
  server.post(0)
  message = server.expiring.flat_map(messages => messages)[0]
  server.heap.write(message.address, [~server.noise[message.start]])
  expect server.mesh(64) fails Damaged { .. }
  expect server.delete(message) fails Damaged { .. }
}

test "a failure names the message" {
  expect "{Damaged { address: Address(4096) }}" == "the message at address 4096 has changed"
}
