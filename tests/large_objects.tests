// Checks that a large object slows only the calls that name it. Work is measured in the steps that
// the runtime counts in a test, which don't depend on the machine.
import meshing { Address, Allocator }
import runtime

const mib = 1 << 20

fn steps_so_far() -> Int { runtime.read(:test_steps) else panic("this is a test") }

// Returns the work of allocating 16 bytes, just after 1 GiB.
fn work_after_large(is_written: Bool, is_beside: Bool) -> Int {
  var heap = Allocator.new()
  neighbor: Address? = if is_beside { heap.allocate(16) } else { none }
  large = heap.allocate(1024 * mib)
  if is_written { heap.write(large, "x") }

  start = steps_so_far()
  _ = if neighbor is some(address) { heap.allocate_beside(16, address) } else { heap.allocate(16) }
  work = steps_so_far() - start
  expect heap.size_of(large) == 1024 * mib
  work
}

test "a small allocation takes no longer if the large object before it wasn't written to" {
  set_time_limit(120s)
  is_beside = each(false, true)
  expect work_after_large(is_written: false, is_beside)
    <= work_after_large(is_written: true, is_beside) + 100
}

test "a large object in used frames is all zeros, apart from what's written to it" {
  var heap = Allocator.new()
  dirty = heap.allocate(mib)
  heap.write(dirty, List.filled(mib, u8(255)))
  heap.free(dirty)

  large = heap.allocate(mib)
  _ = heap.allocate(16)
  var expected = List.filled(mib, u8(0))
  expect heap.read(large, mib) == expected

  heap.write(large, "hello", at: 5000)
  expected[5000..5005].copy_from("hello")
  expect heap.read(large, mib) == expected
}
