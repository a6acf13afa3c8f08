// Checks that the program really gets its memory back. Each test runs under the runtime's limit on
// memory, and then asks for a list that only fits if the allocator has let go of its spare frames.
import meshing { Allocator }
import sim
import tasks
import ./helpers { fragment }

const mib = 1 << 20

// Says whether some work can be done in `limit` bytes, and leaves room for a list of `room`.
fn leaves_room(room: Size, limit: Size, work: fn(edit Allocator)) -> Bool {
  tasks.isolated(limits: tasks.Limits { memory: limit }, () => {
    var heap = Allocator.new()
    work(edit heap)
    filler = List.filled(room, u8(1))

    // Both are used here, so that neither is freed early.
    filler.size + heap.footprint().objects > 0
  }) catch e {
    expect e.reason is :memory
    false
  }
}

// The smallest heap is all in one segment, which has to be shrunk. The others drop whole ones too.
test "a pass gives the released frames' memory back to the program" {
  (size, room, limit) = each(
    (3 * mib, 5 * mib, 7 * mib),
    (12 * mib, 20 * mib, 26 * mib),
    (48 * mib, 44 * mib, 60 * mib),
  )
  sim.allow_panics(1)  // Without a pass, the list goes over the limit.
  expect not leaves_room(room, limit, (edit heap) => fragment(edit heap, size))
  expect leaves_room(room, limit, (edit heap) => {
    fragment(edit heap, size)
    _ = heap.mesh()
  })
}

test "freeing alone gives memory back to the program" {
  object_size = each(2048, 40_000)
  count = 40 * mib / object_size
  sim.allow_panics(1)  // With every object kept, the list goes over the limit.
  for kept in [0, count] {
    has_room = leaves_room(48 * mib, 60 * mib, (edit heap) => {
      addresses = List.filled_by(count, _ => heap.allocate(object_size))
      for address in addresses[kept..] { heap.free(address) }
    })

    expect has_room == (kept == 0)
  }
}

test "a heap of just over 1 MiB leaves the rest of the program's memory alone" {
  expect leaves_room(8 * mib, 20 * mib, (edit heap) => {
    for _ in 0..5500 { _ = heap.allocate(200) }
    _ = heap.mesh()
  })
}
