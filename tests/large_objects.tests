// Checks that a large object slows only the calls that name it. Work is measured in the steps that
// the runtime counts in a test, which don't depend on the machine.
import meshing { Address, Allocator }
import ./helpers { steps_so_far }

const mib = 1 << 20

// Returns the work of allocating 16 bytes, just after 1 GiB.
fn work_after_large(is_written: Bool, is_beside: Bool) -> Int {
  var heap = Allocator.new()
  neighbor: Address? = if is_beside { heap.allocate(16) } else { none }
  large = heap.allocate(1024 * mib)
  if is_written { heap.write(large, "x") }

  start = steps_so_far()
  _ = if neighbor is some(address) { heap.allocate_beside(16, address) } else { heap.allocate(16) }
  work = steps_so_far() - start
  expect heap.size_of(large) == 1024 * mib
  work
}

test "a small allocation takes no longer if the large object before it wasn't written to" {
  set_time_limit(120s)
  is_beside = each(false, true)
  expect work_after_large(is_written: false, is_beside)
    <= work_after_large(is_written: true, is_beside) + 100
}

test "a large object in used frames is all zeros, apart from what's written to it" {
  var heap = Allocator.new()
  dirty = heap.allocate(mib)
  heap.write(dirty, List.filled(mib, u8(255)))
  heap.free(dirty)

  large = heap.allocate(mib)
  _ = heap.allocate(16)
  var expected = List.filled(mib, u8(0))
  expect heap.read(large, mib) == expected

  heap.write(large, "hello", at: 5000)
  expected[5000..5005].copy_from("hello")
  expect heap.read(large, mib) == expected
}

type OtherSize = Int where 0 <= it <= 10_000

// The last two name the large object. The others name the latest of the other objects, if any.
type Call =
  | allocate(OtherSize)
  | allocate_beside(OtherSize)
  | write
  | read
  | free
  | mesh
  | mesh_step
  | look
  | write_large
  | read_large

type Calls = List<Call> where it.size <= 12

// Returns the work of each call that follows a large object's allocation, or 0 if it names it.
fn work_beside(large_size: Size, calls: [Call]) -> List<Int> {
  // These leave enough page numbers of each kind that no later call has to grow the tables.
  var heap = Allocator.new(), others = List<Address>()
  for size in [2048, 8192, 12_288] {
    for address in List.filled_by(30, _ => heap.allocate(size)) { heap.free(address) }
  }

  first = heap.allocate(16)
  _ = heap.mesh()
  large = heap.allocate(large_size)
  calls.map(call => {
    other = others.last() else first
    start = steps_so_far()
    match call {
      :allocate(size) => others.push(heap.allocate(size))
      :allocate_beside(size) => others.push(heap.allocate_beside(size, other))
      :write => heap.write(other, "x")
      :read => _ = heap.read(other, 16)
      :free => if others.pop() is some(address) { heap.free(address) }
      :mesh => _ = heap.mesh(4)
      :mesh_step => _ = heap.mesh_step(8)
      :look => _ = (heap.footprint(), heap.table_bytes(), heap.physical_address(other))
      :write_large => heap.write(large, "x", at: 5000)
      :read_large => _ = heap.read(large, 16)
    }

    if call is :write_large | :read_large { 0 } else { steps_so_far() - start }
  })
}

// Rule 13. Even one step for each of the larger object's pages would be over the allowance. Both
// objects end at the same place in a segment of frames, so the segments grow alike.
test "a call that doesn't name a large object does the same work whatever its size" (calls: Calls) {
  beside_smaller = work_beside(4 * mib, calls)
  for index, work in work_beside(20 * mib, calls) { expect work <= beside_smaller[index] + 1000 }
}
