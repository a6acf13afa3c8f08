test "an object starts as zeros, and keeps what's written to it" {
  var heap = Allocator.new()
  address = heap.allocate(11)
  expect heap.size_of(address) == 16
  expect heap.read(address, 16) == List.filled(16, u8(0))

  heap.write(address, "hello world")
  heap.write(address, "there", at: 6)
  expect heap.read(address, 11).utf8() == "hello there"

  var word = [u8(0); 3]
  heap.read_into(address, edit word, at: 6)
  expect word[..].utf8() == "the"
  expect heap.footprint() == Footprint { objects: 1, object_bytes: 16, pages: 1, frames: 1 }

  heap.free(address)
  expect heap.footprint() == Footprint { objects: 0, object_bytes: 0, pages: 0, frames: 0 }
}

test "a new object doesn't show what its slot held before, whatever is done first" {
  var heap = Allocator.new()
  size = each(16, 32, 160, 336, 2048, 4096, 12_288)
  dirty = List.filled_by(max(2, 4096 / size), _ => heap.allocate(size))
  for address in dirty { heap.write(address, List.filled(size, u8(0xff))) }
  heap.free(dirty[0])

  address = heap.allocate(size)
  var expected = List.filled(size, u8(0))
  match each(0..5) {
    0 => {}
    1 => _ = heap.allocate(size)
    2 => heap.free(dirty[1])
    3 => expect heap.write(address, "x", at: size) fails :out_of_bounds
    else => {
      at = each(0, 1)
      count = each(0, 1, max(0, size - 33), max(0, size - 32), size - at)
      expected[at..at + count].fill(7)
      heap.write(address, expected[at..at + count], at)
    }
  }

  var buffer = List.filled(size, u8(9))
  heap.read_into(address, edit buffer)
  expect buffer == expected and heap.read(address, size) == expected
  expect heap.read(address, 8, at: 8) == expected[8..16]
}

test "empty objects have addresses of their own" {
  var heap = Allocator.new()
  first = heap.allocate(0)
  expect heap.allocate(0) != first and heap.read(first, 0).is_empty()
}

test "an address where no live object starts is refused" {
  var heap = Allocator.new()
  live = heap.allocate(64)
  freed = heap.allocate(64)
  heap.free(freed)
  before = heap.footprint()

  bad = each(freed, live + 1, live + 16, live + 4096, Address(0), Address(u64.max_value()))
  expect heap.free(bad) fails :not_allocated
  expect heap.write(bad, "x") fails :not_allocated
  expect heap.read(bad, 1) fails :not_allocated
  expect heap.size_of(bad) fails :not_allocated
  expect heap.physical_address(bad) fails :not_allocated
  expect heap.footprint() == before and heap.read(live, 64) == List.filled(64, u8(0))
}

test "a range that leaves the object is refused, and nothing is written" {
  var heap = Allocator.new(), buffer = [u8(9); 2]
  address = heap.allocate(32)
  at = each(-1, 31, 32, 33, Int.min_value(), Int.max_value())
  expect heap.write(address, "ab", at) fails :out_of_bounds
  expect heap.read(address, 2, at) fails :out_of_bounds
  expect heap.read_into(address, edit buffer, at) fails :out_of_bounds
  expect heap.read(address, each(-1, 33, Int.max_value())) fails :out_of_bounds
  expect heap.physical_address(address, 32) fails :out_of_bounds
  expect heap.read(address, 32) == List.filled(32, u8(0)) and buffer == [9, 9]
}

test "a large object spans pages whose frames needn't be side by side" {
  var heap = Allocator.new()
  gaps = List.filled_by(6, _ => heap.allocate(4096))
  for index in 0..6 by 2 { heap.free(gaps[index]) }

  address = heap.allocate(10_000)
  expect heap.size_of(address) == 3 * 4096
  expect heap.physical_address(address, 4096) != heap.physical_address(address, 4095) + 1
  expect heap.free(address + 4096) fails :not_allocated

  bytes = List.filled_by(8000, index => u8(index % 251))
  heap.write(address, bytes, at: 4000)
  expect heap.read(address, 3 * 4096) == List.filled(4000, u8(0)) + bytes + List.filled(288, u8(0))

  heap.free(address)
  expect heap.footprint() == Footprint { objects: 3, object_bytes: 3 * 4096, pages: 3, frames: 3 }
}

test "a large object's page numbers go to a larger one that fits its run" {
  var heap = Allocator.new()
  first = heap.allocate(12_288)
  expect first == 4096
  for past in [16_384, 20_480] { expect heap.size_of(Address(past)) fails :not_allocated }

  heap.free(first)
  second = heap.allocate(16_384)
  expect second == 4096
  heap.write(second, "end", at: 16_381)
  expect heap.read(second, 16_384) == concat([List.filled(16_381, u8(0)), "end"])
  expect heap.footprint() == Footprint { objects: 1, object_bytes: 16_384, pages: 4, frames: 4 }
  expect heap.allocate(4096) == 20_480
}

test "a large object keeps its bytes at the address of a small one that was never written to" {
  var heap = Allocator.new()
  for _ in 0..2 { heap.write(heap.allocate(2048), List.filled(2048, u8(255))) }
  heap.free(Address(4096))
  unwritten = heap.allocate(2048)
  expect unwritten == 4096
  heap.free(Address(6144))
  heap.free(unwritten)

  large = heap.allocate(4096)
  expect large == 4096
  heap.write(large, "hello", at: 10)
  _ = heap.allocate(16)
  var expected = List.filled(4096, u8(0))
  expected[10..15].copy_from("hello")
  expect heap.read(large, 4096) == expected
}

test "an empty range may start at an object's end, and no later" {
  var heap = Allocator.new()
  (asked, size) = each((100, 112), (5000, 8192))
  address = heap.allocate(asked)
  expect heap.size_of(address) == size
  expect heap.read(address, 0, at: size).is_empty()
  expect heap.write(address, "", at: size) succeeds
  expect heap.write(address, "", at: size + 1) fails :out_of_bounds
  expect heap.read(address, size) == List.filled(size, u8(0))
}

test "a copy of an allocator shares nothing with the original" {
  var heap = Allocator.new()
  for _ in 0..4 { heap.write(heap.allocate(2048), "old") }
  for address in [6144, 8192] { heap.free(Address(address)) }

  var duplicate = copy heap
  expect duplicate.mesh().frames_released == 1
  duplicate.write(Address(4096), "new")
  duplicate.free(Address(10_240))
  expect duplicate.footprint() == Footprint { objects: 1, object_bytes: 2048, pages: 1, frames: 1 }
  expect duplicate.read(Address(4096), 3).utf8() == "new"

  expect heap.footprint() == Footprint { objects: 2, object_bytes: 4096, pages: 2, frames: 2 }
  for address in [4096, 10_240] { expect heap.read(Address(address), 3).utf8() == "old" }
}

test "a steady turnover of objects needs no more addresses" {
  var heap = Allocator.new(), pages = Set<u64>()
  for size in [16, 2048, 4096, 9000, 16_384] {
    for _ in 0..50 {
      address = heap.allocate(size)
      pages.add(u64(address) / 4096)
      heap.free(address)
    }
  }

  expect pages.size == 2
}

test "allocating and freeing one size over and over reaches no higher page than doing it once" {
  var heap = Allocator.new()
  size = each(0, 2048, 2049, 1 << 20, 2 << 20, (4 << 20) + 1)
  pages = List.filled_by(101, _ => {
    address = heap.allocate(size)
    heap.free(address)
    u64(address) / 4096
  })

  expect pages.max() == pages[0]
}

test "an object that the address space can't hold is refused" {
  var heap = Allocator.new()
  expect heap.allocate(each((1 << 43) + 1, 1 << 44, 1 << 56)) fails :out_of_addresses
  expect heap.footprint() == Footprint { objects: 0, object_bytes: 0, pages: 0, frames: 0 }
}

test "once the page numbers run out, only what needs a new page is refused" {
  var heap = Allocator { ..Allocator.new(), memory: Memory.new(page_limit: 6) }
  large = heap.allocate(3 * 4096)
  small = heap.allocate(2048)
  heap.write(large, "kept")
  before = heap.footprint()

  expect heap.allocate(each(0, 1024, 2049, 4 * 4096)) fails :out_of_addresses
  expect heap.footprint() == before and heap.read(large, 4).utf8() == "kept"
  expect heap.read(small, 2048) == List.filled(2048, u8(0))

  expect u64(heap.allocate(2048)) / 4096 == 5
  expect heap.allocate(2048) fails :out_of_addresses
  heap.free(large)
  expect heap.allocate(4 * 4096) == large
}

test "once the page numbers run out, naming a neighbor is refused only where `allocate` is" {
  var heap = Allocator { ..Allocator.new(), memory: Memory.new(page_limit: 2) }
  neighbor = heap.allocate(2048)
  expect heap.allocate_beside(each(0, 2049), neighbor) fails :out_of_addresses
  expect u64(heap.allocate_beside(2048, neighbor)) / 4096 == 1

  before = heap.footprint()
  expect heap.allocate_beside(2048, neighbor) fails :out_of_addresses
  expect heap.footprint() == before
}

fn first_address(seed: Int) -> Address {
  var heap = Allocator.new(seed)
  heap.allocate(256)
}

test "slots are chosen evenly at random, and a seed repeats them" {
  var hits = Map<Address, Int>()
  for seed in 0..1600 { hits.increment(first_address(seed)) }
  expect hits.size == 16 and hits.all((_, count) => 60 <= count <= 140)
  expect first_address(5) == first_address(5)
}

test "every slot of a frame is used before another frame is taken" {
  var heap = Allocator.new()
  size = size_class.slot_size(u8(each(0..size_class.class_count)))
  for _ in 0..4096 / size { _ = heap.allocate(size) }
  expect heap.footprint().frames == 1
  _ = heap.allocate(size)
  expect heap.footprint().frames == 2
}

// Leaves about one in 16 of some objects alive. Each holds its own address.
fn fragment(edit heap: Allocator, size: Size, count: Size) -> List<Address> {
  var kept = List<Address>()
  for index, address in List.filled_by(count, _ => heap.allocate(size)) {
    heap.write(address, u64(address).le_bytes())
    if index % 16 == 0 { kept.push(address) } else { heap.free(address) }
  }

  kept
}

fn holds_its_address(heap: Allocator, address: Address) -> Bool {
  heap.read(address, 8).load_le64(0) == u64(address)
}

test "meshing releases most of the frames of a sparse heap, and moves no address" {
  var heap = Allocator.new()
  kept = fragment(edit heap, 256, 3200)
  expect heap.footprint().frames == 200

  report = heap.mesh()
  after = heap.footprint()
  expect after.pages == 200 and 13 <= after.frames <= 25
  expect report.frames_released == 200 - after.frames
  expect report.bytes_copied == 256 * report.frames_released
  expect kept.all(address => holds_its_address(heap, address))
}

test "later objects fill the gaps in meshed frames, and nothing else" {
  var heap = Allocator.new()
  kept = fragment(edit heap, 256, 3200)
  _ = heap.mesh()
  frames = heap.footprint().frames

  for _ in kept.size..16 * frames { heap.write(heap.allocate(256), List.filled(256, u8(0xff))) }
  expect heap.footprint().frames == frames and heap.footprint().object_bytes == 4096 * frames
  expect kept.all(address => holds_its_address(heap, address))
  expect heap.mesh().pairs_tried == 0
}

test "a pass with nothing to try changes nothing" {
  var heap = Allocator.new()
  nothing_done = MeshReport { pairs_tried: 0, frames_released: 0, bytes_copied: 0 }
  expect heap.mesh(1 << 56) == nothing_done

  // Frames of different size classes aren't paired, and nor are those of large objects.
  for size in [16, 32, 48, 3000, 3000] { _ = heap.allocate(size) }
  expect heap.mesh() == nothing_done

  _ = fragment(edit heap, 256, 320)
  expect heap.mesh(0) == nothing_done
}

test "a free moves at most two frames' bytes for each that it releases" {
  var heap = Allocator.new()
  size = each(1000, 4096, 1 << 20)
  addresses = List.filled_by((48 << 20) / size, _ => heap.allocate(size))
  for address in addresses { heap.write(address, u64(address).le_bytes()) }
  for address in addresses {
    expect holds_its_address(heap, address)
    frames = heap.footprint().frames
    moved = heap.memory.bytes_moved()
    heap.free(address)
    expect heap.memory.bytes_moved() - moved <= 2 * 4096 * (frames - heap.footprint().frames)
  }

  // Together they moved more than any one free may.
  expect heap.memory.bytes_moved() > 12 << 20
}

test "a failure says what went wrong" {
  expect "{AllocateError.out_of_addresses}"
    == "the virtual address space has no room for the object"
  expect "{AccessError.not_allocated}" == "no live object starts at that address"
  expect "{AccessError.out_of_bounds}" == "the bytes aren't all inside the object"
}

test "a step reports the bytes that it moved to give memory back" {
  var heap = Allocator.new()
  addresses = List.filled_by(100, _ => heap.allocate(4096))
  for address in addresses[..90] { heap.free(address) }

  // Ten frames move into gaps, and are copied again as their segment is shrunk.
  expect heap.mesh_step(1000)
    == StepReport { ..idle_step, bytes_moved: 20 * 4096, is_finished: true }
  expect heap.mesh_step(1000) == StepReport { ..idle_step, is_finished: true }
}
