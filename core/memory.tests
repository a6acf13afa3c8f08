fn Memory.new_frame(edit self, slot_size: Size) -> FrameId {
  @map_slots(slot_size) else panic("there are page numbers left")
}

fn Memory.object(self, address: Address) -> Object { @find(address) else panic("it's live") }

// Creates an object that's filled with one byte.
fn Memory.put(edit self, frame: FrameId, granule: Granule, byte: u8) -> Address {
  address = @occupy(frame, granule)
  object = @object(address)
  @store(object, 0, List.filled(object.size, byte))
  address
}

fn Memory.contents(self, address: Address) -> List<u8> {
  object = @object(address)
  var bytes = List.filled(object.size, u8(0))
  @load(object, 0, edit bytes)
  bytes
}

test "an object is found only at the address where it starts" {
  var memory = Memory.new()
  frame = memory.new_frame(32)
  address = memory.put(frame, 2, 7)
  expect address == 4096 + 32
  expect memory.contents(address) == List.filled(32, u8(7))
  for other in 0..3 * 4096 {
    expect (memory.find(Address(other)) is none) == (other != 4128)
  }

  expect memory.find(Address(u64.max_value())) is none
}

test "a page and its frame go with their last object, and their numbers are reused" {
  var memory = Memory.new()
  frame = memory.new_frame(32)
  first = memory.put(frame, 0, 1)
  second = memory.put(frame, 2, 2)
  memory.vacate(memory.object(first))
  expect memory.find(first) is none and memory.contents(second) == List.filled(32, u8(2))
  expect memory.mapped_pages == 1 and memory.frame_count() == 1

  memory.vacate(memory.object(second))
  expect memory.mapped_pages == 0 and memory.frame_count() == 0
  expect memory.frames[frame].bytes.is_empty()

  expect memory.new_frame(64) == frame
  expect memory.occupy(frame, 0) == first
}

test "a new object doesn't show what its slot held before" {
  var memory = Memory.new()
  frame = memory.new_frame(32)
  _ = memory.put(frame, 0, 1)
  memory.vacate(memory.object(memory.put(frame, 2, 2)))
  expect memory.contents(memory.occupy(frame, 2)) == List.filled(32, u8(0))
}
