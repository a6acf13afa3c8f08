// Checks where an object goes when it names a neighbor. This sees only what a user of the package
// does.
import meshing { Address, Allocator, Footprint }

fn page_of(address: Address) -> Int { Int(address) / 4096 }

fn allocate_many(edit heap: Allocator, count: Size, size: Size) -> List<Address> {
  List.filled_by(count, _ => heap.allocate(size))
}

// Allocates beside a neighbor, and expects the address that a plain allocation would have got.
fn expect_plain(edit heap: Allocator, size: Size, neighbor: Address) -> ignorable Address {
  var plain = copy heap
  address = heap.allocate_beside(size, neighbor)
  expect address == plain.allocate(size) and heap.footprint() == plain.footprint()
  address
}

test "a reply takes the hole in its neighbor's page, and after that goes where any object would" {
  var heap = Allocator.new()
  objects = allocate_many(edit heap, 64, 256)
  for address in objects { heap.write(address, List.filled(256, u8(255))) }
  for index in 0..64 by 16 { heap.free(objects[index]) }
  neighbor = objects[1]

  reply = heap.allocate_beside(250, neighbor)
  expect reply == objects[0] and heap.size_of(reply) == 256
  expect heap.read(reply, 256) == List.filled(256, u8(0))
  expect heap.footprint() == Footprint { objects: 61, object_bytes: 15_616, pages: 4, frames: 4 }

  expect [objects[16], objects[32], objects[48]].has(expect_plain(edit heap, 250, neighbor))
  _ = allocate_many(edit heap, 2, 256)
  expect heap.footprint() == Footprint { objects: 64, object_bytes: 16_384, pages: 4, frames: 4 }
  expect_plain(edit heap, 250, neighbor)
  expect heap.footprint() == Footprint { objects: 65, object_bytes: 16_640, pages: 5, frames: 5 }

  // The reply was never written to, and isn't the newest object now.
  expect heap.read(reply, 256) == List.filled(256, u8(0))
}

test "only a size in the neighbor's size class goes in its page" {
  var heap = Allocator.new()
  first = heap.allocate(100)
  for size in [97, 112] {
    expect page_of(heap.allocate_beside(size, first)) == page_of(first)
  }

  others = [96, 113, 5000].map(size => expect_plain(edit heap, size, first))
  expect others.all(address => page_of(address) != page_of(first))
  expect heap.footprint() == Footprint { objects: 6, object_bytes: 8752, pages: 5, frames: 5 }
  expect page_of(expect_plain(edit heap, 100, others[2])) == page_of(first)
}

test "a large neighbor's page takes nothing, whatever the size" {
  var heap = Allocator.new()
  large = heap.allocate(each(2049, 5000))
  expect page_of(expect_plain(edit heap, each(0, 16, 2048, 2049, 5000), large)) != page_of(large)
  expect heap.allocate_beside(1 << 56, large) fails :out_of_addresses
}

test "the footprint counts each object once, whichever way it was created" {
  var heap = Allocator.new()
  first = heap.allocate(0)
  large = heap.allocate_beside(2049, first)
  beside_first = heap.allocate_beside(0, first)
  beside_large = heap.allocate_beside(17, large)
  expect [first, large, beside_first, beside_large].map(page_of) == [1, 2, 1, 3]
  expect heap.allocate_beside(1 << 50, first) fails :out_of_addresses
  expect heap.footprint() == Footprint { objects: 4, object_bytes: 4160, pages: 3, frames: 3 }

  for address in [first, large] { heap.free(address) }
  expect heap.footprint() == Footprint { objects: 2, object_bytes: 48, pages: 2, frames: 2 }
}

test "a neighbor that isn't live is refused, and later objects go where they would have" {
  var heap = Allocator.new()
  live = heap.allocate(256)
  freed = heap.allocate(256)
  heap.free(freed)
  var untouched = copy heap

  size = each(256, 16, 5000, 1 << 56)
  for bad in [Address(0), freed, live + 16, live + 4096, Address(u64.max_value())] {
    expect heap.allocate_beside(size, bad) fails :not_allocated
  }

  expect heap.footprint() == untouched.footprint()
  expect allocate_many(edit heap, 10, 256) == allocate_many(edit untouched, 10, 256)
}

test "a reply's slot is drawn evenly from its page's vacant ones" {
  var hits = [0; 3]
  for seed in 0..1000 {
    var heap = Allocator.new(seed)
    objects = allocate_many(edit heap, 8, 1024)
    for address in objects[1..5] { heap.free(address) }
    reply = heap.allocate_beside(1024, objects[0])
    rank = objects[1..4].sorted().find(reply) else panic("the reply is in the first page")
    hits[rank] += 1
  }

  expect hits.all(count => count >= 260)
}

// Returns 1,000 threads of one 64-byte message, each of which has a page to itself.
fn start_threads(edit heap: Allocator) -> List<List<Address>> {
  var threads = List<List<Address>>()
  for page in allocate_many(edit heap, 64_000, 64).chunks(64) {
    threads.push([page[0]])
    for address in page[1..] { heap.free(address) }
  }

  threads
}

test "deleting threads empties their pages, where plain allocations leave holes" {
  is_beside = each(true, false)
  var heap = Allocator.new()
  var threads = start_threads(edit heap)
  for _ in 0..63 {
    for edit thread in threads {
      thread.push(if is_beside { heap.allocate_beside(64, thread[0]) } else { heap.allocate(64) })
    }
  }

  expect heap.footprint().objects == 64_000 and heap.footprint().frames == 1000
  for index in 0..1000 by 2 {
    for address in threads[index] { heap.free(address) }
  }

  expect heap.footprint().objects == 32_000
  expect heap.footprint().frames == if is_beside { 500 } else { 1000 }
}

// README.md gives this figure, as a warning.
test "with a step after each reply, few replies reach their message's page" {
  var heap = Allocator.new(), reached = 0
  threads = start_threads(edit heap)
  for _ in 0..63 {
    for thread in threads {
      if page_of(heap.allocate_beside(64, thread[0])) == page_of(thread[0]) { reached += 1 }
      _ = heap.mesh_step(256)
    }
  }

  expect reached == 311
}

test "a reply and the unwritten object before it are both zeros, and neither needs the other" {
  var heap = Allocator.new()
  dirty = allocate_many(edit heap, 4, 1024)
  for address in dirty { heap.write(address, List.filled(1024, u8(255))) }
  for address in dirty[1..] { heap.free(address) }

  unwritten = heap.allocate(1024)
  reply = heap.allocate_beside(1024, unwritten)
  expect heap.read(unwritten, 1024) == List.filled(1024, u8(0))
  heap.free(unwritten)
  heap.write(reply, [7], at: 1)
  expect heap.read(reply, 1024) == List<u8>.filled_by(1024, at => if at == 1 { 7 } else { 0 })
}

// Leaves two pages that share a frame of four slots. Each has one object, which is full of its
// page's number.
fn mesh_two_pages(edit heap: Allocator) -> [Address; 2] {
  objects = allocate_many(edit heap, 8, 1024).sorted()
  kept = [objects[0], objects[5]]
  for address in objects {
    heap.write(address, List.filled(1024, u8(page_of(address))))
    if not kept.has(address) { heap.free(address) }
  }

  expect heap.mesh().frames_released == 1
  kept
}

// Rule 2: a page that shares its frame can't use the slots where the other has objects.
test "a meshed page takes replies until its frame is full, and overwrites nothing" {
  var heap = Allocator.new(each(0..10))
  kept = mesh_two_pages(edit heap)
  neighbor = kept[each(0, 1)]
  for _ in 0..2 {
    reply = heap.allocate_beside(1024, neighbor)
    expect page_of(reply) == page_of(neighbor) and Int(reply) % 4096 >= 2048
    expect heap.read(reply, 1024) == List.filled(1024, u8(0))
    heap.write(reply, List.filled(1024, u8(255)))
  }

  expect heap.footprint() == Footprint { objects: 4, object_bytes: 4096, pages: 2, frames: 1 }

  // Rule 9: it takes a new frame only if no other is open.
  if each(false, true) { _ = heap.allocate(1024) }
  expect page_of(expect_plain(edit heap, 1024, neighbor)) == 3 and heap.footprint().frames == 2
  for address in kept {
    expect heap.read(address, 1024) == List.filled(1024, u8(page_of(address)))
  }
}

test "a merge isn't undone to make room for a reply, even if it takes a new frame anyway" {
  var heap = Allocator.new()
  _ = allocate_many(edit heap, 4, 2048)
  for address in [Address(6144), Address(8192)] { heap.free(address) }
  expect heap.mesh().frames_released == 1
  expect heap.allocate_beside(2048, Address(4096)) == 14_336 and heap.footprint().frames == 2
}

test "in a meshed page, a reply's slot is drawn evenly from those that are vacant in the frame" {
  which = each(0, 1)
  var hits = Map<Int, Int>()
  for seed in 0..400 {
    var heap = Allocator.new(seed)
    neighbor = mesh_two_pages(edit heap)[which]
    hits.increment(Int(heap.allocate_beside(1024, neighbor)) - 4096 * page_of(neighbor))
  }

  expect hits.keys().sorted() == [2048, 3072] and hits.all((_, count) => count >= 160)
}

test "a neighbor can't be named through another page of its frame" {
  var heap = Allocator.new()
  [first, second] = mesh_two_pages(edit heap)
  expect heap.allocate_beside(1024, each(first + 4096, second - 4096)) fails :not_allocated
}
