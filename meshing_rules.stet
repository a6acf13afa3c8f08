// The terms that the allocator's claims use, and what follows from those claims. They describe an
// allocator by what a caller can see: which addresses have a live object, its size and its bytes.
part of meshing

// These are limits that README.md promises. Each is written out, and not taken from the code that
// has to keep to it, so that a change there breaks a claim.
const promised_spare_frames = 1024   // A free or a step may leave this many more spare than held.
const promised_step_bytes = 8 << 20  // A step may move this much, on top of what its budget allows.

pub spec fn Allocator.is_live(self, address: Address) -> Bool { @memory.is_live(address) }

pub spec fn Allocator.size(self, address: Address) -> Int { @memory.size_at(address) }

pub spec fn Allocator.byte(self, address: Address, at: Int) -> u8 {
  if address == @blank { 0 } else { @memory.byte(address, at) }
}

// Says whether an address has the object that it had before, with the same bytes, or still has
// none.
pub spec fn Allocator.keeps(self, before: Allocator, address: Address) -> Bool {
  @is_live(address) == before.is_live(address)
    and if before.is_live(address) {
      @size(address) == before.size(address)
        and every at in 0..before.size(address) { @byte(address, at) == before.byte(address, at) }
    }
}

// Says whether a range is all inside a live object.
pub spec fn Allocator.has_range(self, address: Address, at: Int, size: Int) -> Bool {
  @is_live(address) and 0 <= at <= at + size <= @size(address)
}

// Says whether some bytes are now in an object at `at`, and no other byte of any object has
// changed.
pub spec fn Allocator.has_written(
  self,
  before: Allocator,
  address: Address,
  bytes: [u8],
  at: Int,
) -> Bool {
  @is_live(address)
    and @size(address) == before.size(address)
    and (every i in 0..before.size(address) {
      @byte(address, i)
        == if at <= i < at + bytes.size { bytes[i - at] } else { before.byte(address, i) }
    })
    and every other: Address { other == address or @keeps(before, other) }
}

// No two bytes of live objects have the same physical address, or are kept in the same place.
pub proof fn no_byte_is_shared(heap: Allocator, a: Address, i: Int, b: Address, j: Int) {
  require heap.has_range(a, i, 1), heap.has_range(b, j, 1), a != b or i != j
  claim if heap.physical_address(a, i) returns x and heap.physical_address(b, j) returns y {
    x != y
  }

  claim heap.memory.stored_at(a, i) != heap.memory.stored_at(b, j)

  memory.bytes_are_apart(heap.memory, a, i, b, j)
}

pub spec fn Allocator.frames_held(self) -> Int { @memory.frames_held() }

pub spec fn Allocator.pages_left(self) -> Int { @memory.pages_left() }

// Says whether some page numbers that have been freed would suit an object of this size.
pub spec fn Allocator.can_reuse(self, size: Int) -> Bool { @memory.can_reuse(pages_for(size)) }

spec fn pages_for(size: Int) -> Int { max(size, 1).ceil_div(page_size) }

// Says whether a neighbor is live, has the size that this one is rounded up to, and is in a frame
// that has a vacant slot.
pub spec fn Allocator.has_room_beside(self, size: Size, neighbor: Address) -> Bool {
  @is_live(neighbor)
    and size <= max_small_size
    and @size(neighbor) == size_class.slot_size(size_class.of(size))
    and any granule: Granule { @memory.is_vacant(Int(neighbor) / page_size, granule) }
}

// The tests that `allocate_beside` makes pass only where there's room.
internal proof fn room_is_found(heap: Allocator, size: Size, neighbor: Address) {
  require heap.is_live(neighbor), not heap.has_room_beside(size, neighbor)
  claim if heap.memory.find(neighbor) is some(object) and object.has_class_for(size) {
    heap.memory.vacant(heap.memory.home(heap.memory.frame_of(object.page()))).is_empty()
  }
}

// Counts the frames that a pass looks at, which are those that are listed as having a vacant slot.
pub spec fn Allocator.open_count(self) -> Int { @open.below(class_count).size }

// Says whether steps have started a pass, and haven't finished it.
pub spec fn Allocator.is_in_pass(self) -> Bool { @unfinished is not none }

// Returns a budget that's enough to finish the pass that's under way, or else a new one.
pub spec fn Allocator.budget_left(self) -> Int {
  if @unfinished is some(current) { current.units_left() } else { 8 * (@frames_held() + 2000) }
}

// Returns the most frames that may still get their tries in that pass.
pub spec fn Allocator.turns_left(self) -> Int {
  if @unfinished is some(current) { current.turns_left() } else { @frames_held() }
}

// Says whether that pass will give back all that a whole pass has to, if no other call disturbs it.
pub spec fn Allocator.will_end_trimmed(self) -> Bool {
  if @unfinished is some(current) { current.will_trim(@memory) } else { true }
}

pub proof fn open_frames_are_held(heap: Allocator) {
  claim heap.open_count() <= heap.frames_held()

  open_homes_differ(heap, class_count)
  memory.open_homes_have_frames(heap.memory, heap.open.below(class_count))
}

proof fn open_homes_differ(heap: Allocator, class: Int) {
  require 0 <= class <= class_count
  claim heap.open.below(class).all_distinct(home => home)
  claim every home in heap.open.below(class) { 0 <= heap.memory.open_class(Int(home)) < class }

  if class > 0 { open_homes_differ(heap, class - 1) }
}

// Says whether objects may have changed frames, but are otherwise as they were.
spec fn Allocator.has_same_objects(self, before: Allocator) -> Bool {
  @memory.keeps_all(before.memory)
    and @memory.empties_no_page(before.memory)
    and @blank == before.blank
}

// Says whether the only change to the memory is a new object of this size, whose bytes may be
// anything.
spec fn Allocator.has_added(self, before: Allocator, address: Address, size: Int) -> Bool {
  @memory.has_added(before.memory, address)
    and @size(address) == size
    and @memory.empties_no_page(before.memory)
}
