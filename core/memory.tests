fn Memory.new_frame(edit self, slot_size: Size) -> FrameId {
  @frame_of(@map_slots(size_class.of(slot_size)) else panic("there are page numbers left"))
}

fn Memory.object(self, address: Address) -> Object { @find(address) else panic("it's live") }

fn Memory.add(edit self, frame: FrameId, granule: Granule) -> Address {
  home = @home(frame)
  @occupy(home, home, granule, is_last: @vacant(home).count() == 1)
}

fn Memory.vacate(edit self, object: Object) {
  if object.entry.role == :guest { return @vacate_guest(object) }
  if @vacate_home(object) { _ = @unmap_home(object.page()) }
}

// Creates an object that's filled with one byte.
fn Memory.put(edit self, frame: FrameId, granule: Granule, byte: u8) -> Address {
  address = @add(frame, granule)
  object = @object(address)
  @store(object, 0, List.filled(@size_of(object), byte))
  address
}

fn Memory.contents(self, address: Address) -> List<u8> {
  object = @object(address)
  var bytes = List.filled(@size_of(object), u8(0))
  @load(object, 0, edit bytes)
  bytes
}

test "an object is found only at the address where it starts" {
  var memory = Memory.new()
  frame = memory.new_frame(32)
  address = memory.put(frame, 2, 7)
  expect address == 4096 + 32
  expect memory.contents(address) == List.filled(32, u8(7))
  for other in 0..3 * 4096 {
    expect (memory.find(Address(other)) is none) == (other != 4128)
  }

  expect memory.find(Address(u64.max_value())) is none
}

test "a page and its frame go with their last object, and their numbers are reused" {
  var memory = Memory.new()
  frame = memory.new_frame(32)
  first = memory.put(frame, 0, 1)
  second = memory.put(frame, 2, 2)
  memory.vacate(memory.object(first))
  expect memory.find(first) is none and memory.contents(second) == List.filled(32, u8(2))
  expect memory.mapped_pages == 1 and memory.frame_count() == 1

  memory.vacate(memory.object(second))
  expect memory.mapped_pages == 0 and memory.frame_count() == 0
  expect memory.storage.spare_count() == 1

  expect memory.new_frame(64) == frame
  expect memory.add(frame, 0) == first
}

test "clearing an object removes what its slot held before, and nothing else" {
  var memory = Memory.new()
  frame = memory.new_frame(32)
  neighbor = memory.put(frame, 0, 1)
  memory.vacate(memory.object(memory.put(frame, 2, 2)))
  address = memory.add(frame, 2)
  memory.clear(memory.object(address), 0, 32)
  expect memory.contents(address) == List.filled(32, u8(0))
  expect memory.contents(neighbor) == List.filled(32, u8(1))
}

test "a merge keeps each address and its contents, and releases the spare frame" {
  var memory = Memory.new()
  source = memory.new_frame(32)
  target = memory.new_frame(32)
  moved = memory.put(source, 2, 1)
  stayed = memory.put(target, 4, 2)

  expect memory.merge(source, target) == 32
  expect memory.contents(moved) == List.filled(32, u8(1))
  expect memory.contents(stayed) == List.filled(32, u8(2))
  expect memory.translate(memory.object(moved), 0) == Int(target) * 4096 + 32
  expect memory.mapped_pages == 2 and memory.frame_count() == 1
  expect memory.storage.spare_count() == 1

  // Each page leads only to its own objects, though the other's are in the same frame.
  expect memory.find(moved + 32) is none and memory.find(stayed - 32) is none
}

test "a guest's new object takes its slot from the whole frame, until it's removed" {
  var memory = Memory.new()
  source = memory.new_frame(1024)
  target = memory.new_frame(1024)
  in_home = memory.put(source, 0, 1)
  guest = memory.object(memory.put(target, 64, 2)).page()
  _ = memory.merge(source, target)
  home = memory.home(target)

  added = memory.occupy(home, guest, 128, is_last: false)
  expect added == Address(Int(guest) * 4096 + 2048)
  expect memory.find(added) is not none and memory.find(in_home + 2048) is none
  expect memory.vacant(home).only() == 192 and memory.role(home) == :open_home

  _ = memory.occupy(home, guest, 192, is_last: true)
  expect memory.vacant(home).is_empty() and memory.role(home) == :full_home

  memory.vacate(memory.object(added))
  expect memory.vacant(home).only() == 128 and memory.role(home) == :open_home
}

test "a shared frame is kept until its last page goes, in whatever order they do" {
  var memory = Memory.new()
  frames = List.filled_by(4, _ => memory.new_frame(16))
  var addresses = List.filled_by(4, index => memory.put(frames[index], index, u8(index)))
  _ = memory.merge(frames[0], frames[1])
  _ = memory.merge(frames[2], frames[3])
  _ = memory.merge(frames[1], frames[3])

  for pick in [each(0..4), each(0..3), each(0..2), 0] {
    expect memory.frame_count() == 1 and memory.mapped_pages == addresses.size
    for address in addresses {
      expect memory.contents(address) == List.filled(16, u8(page_offset(address) / 16))
    }

    memory.vacate(memory.object(addresses.remove(pick)))
  }

  expect memory.frame_count() == 0 and memory.mapped_pages == 0
}

test "256 pages can share one frame" {
  var memory = Memory.new()
  frames = List.filled_by(256, _ => memory.new_frame(16))
  addresses = List.filled_by(256, index => memory.put(frames[index], index, u8(index)))
  for index in 1..256 {
    expect memory.merge(frames[index - 1], frames[index]) == 16 * index
  }

  expect memory.frame_count() == 1 and memory.occupied(frames[255]).count() == 256

  for index, address in addresses {
    expect memory.contents(address) == List.filled(16, u8(index))
    memory.vacate(memory.object(address))
  }

  expect memory.frame_count() == 0
}

test "trimming gives back a released frame's bytes, and every page follows its frame" {
  var memory = Memory.new()
  frames = List.filled_by(4, _ => memory.new_frame(16))
  addresses = List.filled_by(4, index => memory.put(frames[index], index, u8(index)))
  for source in 0..2 { _ = memory.merge(frames[source], frames[3]) }
  for _ in 0..memory.excess(0) { memory.drop_block() }
  memory.shrink_to_fit()
  expect memory.storage.spare_count() == 0

  for index, address in addresses {
    expect memory.contents(address) == List.filled(16, u8(index))
  }

  expect memory.translate(memory.object(addresses[0]), 0) == Int(frames[3]) * 4096
}

test "freeing alone gives memory back" {
  var memory = Memory.new()
  is_large = each(false, true)
  addresses = List.filled_by(4000, _ => {
    if is_large {
      memory.map_large(1) else panic("it fits")
    } else {
      memory.put(memory.new_frame(16), 0, 1)
    }
  })

  for address in addresses {
    object = memory.object(address)
    if is_large { memory.unmap_large(object) } else { memory.vacate(object) }
    expect memory.storage.spare_count() <= memory.frame_count() + 1024
  }
}
