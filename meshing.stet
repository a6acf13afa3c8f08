// An allocator that wins back the space in sparsely filled pages, without changing any address.
//
// Objects are grouped by size, placed in random slots, and read and written through a simulated
// page table. `mesh` finds frames whose objects are all at different offsets, and has their virtual
// pages share one of them.

pub module

part meshing_rules

import random
import ./core/bitmap { Bitmap, Granule }
import ./core/memory { Memory, Object, PageId }
import ./core/open_frames { OpenFrames }
import ./core/pass { Pass, lists_open_homes, pairs_searched }
import ./core/size_class { SizeClass, class_count, max_small_size }

pub const page_size = size_class.page_size

// A virtual address. It's never 0, and is a multiple of 16. To keep one inside another object,
// convert it with `u64(address)` and `Address(number)`.
pub type Address = memory.Address

// A call that fails with either of these has changed nothing.
pub type AllocateError = out_of_addresses

pub type AccessError =
  | not_allocated  // No live object starts at the address.
  | out_of_bounds  // The bytes aren't all inside the object.

AllocateError is Shown {
  fn text(self) -> Text {
    match self {
      :out_of_addresses => "the virtual address space has no room for the object"
    }
  }
}

AccessError is Shown {
  fn text(self) -> Text {
    match self {
      :not_allocated => "no live object starts at that address"
      :out_of_bounds => "the bytes aren't all inside the object"
    }
  }
}

pub data Footprint {
  objects: Size,
  object_bytes: Size,  // This adds up each object's `size_of`.
  pages: Size,         // These are the virtual pages that are mapped.
  frames: Size,        // These are the physical frames that are held.
}

pub fn Footprint.physical_bytes(self) -> Int { @frames * page_size }

// What one meshing pass did: its `pairs_tried`, `frames_released` and `bytes_copied`.
pub type MeshReport = pass.MeshReport

// What one step of a pass did.
pub data StepReport {
  pairs_tried: Int,
  frames_released: Int,
  bytes_copied: Int,  // These were copied by merges.
  bytes_moved: Int,   // These were moved to give memory back.
  is_finished: Bool,  // This says that the step finished the pass.
}

pub type Allocator {
  memory: Memory,
  open: OpenFrames,
  rng: random.Rng,
  unfinished: Pass? = none,  // This is the pass that the next step carries on.
  objects: Size = 0,
  object_bytes: Size = 0,
  // The newest object, if it's small and nothing has been written to it. Its slot still has an
  // earlier object's bytes, so it's read as zeros. A write usually comes next, and leaves little to
  // be cleared. It may have been freed since, but only a new object could reuse its address, and it
  // resets this.
  blank: Address = no_address,
  filled_since_free: Int = 0,  // This counts the frames that `allocate` filled since the last free.
}
  claim @memory.is_valid()
  claim lists_open_homes(@open, @memory)
  claim @memory.over_limit() <= 0
  // No large object's clearing is left for a later call.
  claim not @memory.is_live(@blank) or @memory.size_at(@blank) <= max_small_size
  // An object keeps its address and its contents until it's written to or freed.
  claim every pub method except [write, free] {
    every address: Address {
      if (old self).is_live(address) { @keeps(old self, address) }
    }
  }
  // No page is kept once it holds nothing, and so no frame is.
  claim every pub method { @memory.empties_no_page(old @memory) }
  // Only a new object uses up page numbers.
  claim every pub method except [allocate, allocate_beside] {
    @pages_left() == (old self).pages_left()
  }
  // Nothing that's done between steps can add to what a pass has left to do.
  claim every pub method except [mesh, mesh_step] { identical(@unfinished, old @unfinished) }

const no_address = Address(0)

const idle_step = StepReport {
  pairs_tried: 0,
  frames_released: 0,
  bytes_copied: 0,
  bytes_moved: 0,
  is_finished: false,
}

// The frames that were opened last are filled first, and about this many of them are likely to be
// in the cache still. Prefetching those would only cost time.
const warm_frame_count = 1024

// The same seed and the same calls give the same addresses.
pub fn Allocator.new(seed: Int = 0) -> Allocator {
  claim every address: Address { not result.is_live(address) }
  claim every page: Int { not result.memory.is_mapped(page) }
  claim result.pages_left() == (1 << 32) - 1

  Allocator { memory: Memory.new(), open: OpenFrames.new(), rng: random.new(seed) }
}

// Returns the address of a new object of at least `size` bytes, which are all zero. Asking for more
// than the machine has ends the program, so check a size that comes from outside.
pub simd fn Allocator.allocate(edit self, size: Size) -> Address fails AllocateError {
  claim if succeeds {
    result != no_address
      and Int(result) % 16 == 0
      and not (old self).is_live(result)
      and @is_live(result)
      and @size(result) >= size
      and every at in 0..@size(result) { @byte(result, at) == 0 }
  }

  claim every other: Address { (succeeds and other == result) or @keeps(old self, other) }

  // It uses up no more than about twice its pages' numbers, and is refused only if fewer are left.
  claim ((old self).pages_left() - @pages_left()) * page_size < 2 * (size + page_size)
  claim if fails {
    (old self).pages_left() * page_size < 2 * (size + page_size)
      and @footprint() == (old self).footprint()
  }

  // It uses up none if some that suit it have been freed.
  claim if (old self).can_reuse(size) { succeeds and @pages_left() == (old self).pages_left() }
  claim if succeeds { pages_for(@size(result)) == pages_for(size) }

  // This has no loop, but `simd` lets it use the newer instructions for shifting and counting bits.
  @clear_blank()
  if size > max_small_size { return @allocate_large(size.ceil_div(page_size)) }
  address = @allocate_small(size_class.of(size))
  proof memory.zero_is_not_live(@memory)
  address
}

// Does what `allocate` does, but puts the object in a live neighbor's page if it's of the same size
// class and there's room. A meshed page has room only where no page of its frame has an object.
pub simd fn Allocator.allocate_beside(edit self, size: Size, neighbor: Address) -> Address
    fails AccessError | AllocateError {
  claim if succeeds {
    result != no_address
      and Int(result) % 16 == 0
      and not (old self).is_live(result)
      and @is_live(result)
      and @size(result) >= size
      and every at in 0..@size(result) { @byte(result, at) == 0 }
  }

  claim every other: Address { (succeeds and other == result) or @keeps(old self, other) }
  claim (fails :not_allocated) == not (old self).is_live(neighbor)
  claim (old self).is_live(neighbor) or identical(self, old self)

  // Where there's room it takes no frame and no page number. proved.stet covers the other calls.
  claim if (old self).has_room_beside(size, neighbor) {
    succeeds
      and Int(result) / page_size == Int(neighbor) / page_size
      and @size(result) == (old self).size(neighbor)
      and @frames_held() == (old self).frames_held()
      and @pages_left() == (old self).pages_left()
  }

  object = @find(neighbor)
  if not object.has_class_for(size) { return @allocate(size) }
  home = @memory.home(@memory.frame_of(object.page()))
  vacant = @memory.vacant(home)
  if vacant.is_empty() { return @allocate(size) }

  @clear_blank()
  if vacant.count() == 1 { @open.remove(object.entry.class, home) }
  @create_in_slot(home, object.page(), object.entry.class, vacant)
}

// Ends an object's life. A later object may be given the same address.
pub inline fn Allocator.free(edit self, address: Address) fails AccessError {
  claim if (old self).is_live(address) {
    succeeds
  } else {
    fails :not_allocated and identical(self, old self)
  }

  claim not @is_live(address)
    and every other: Address { other == address or @keeps(old self, other) }
  claim @frames_held() == (old self).frames_held()
    or @memory.is_trimmed(@frames_held() + promised_spare_frames)
  claim @memory.has_paid_for_moves(old @memory)

  // A large object's page numbers can be reused, and so can that of a page that's left empty.
  claim if succeeds {
    size = (old self).size(address)
    @can_reuse(size) or (size <= max_small_size and @memory.is_mapped(Int(address) / page_size))
  }

  object = @find(address)
  @objects -= 1
  @filled_since_free = 0
  match object.entry.role {
    :full_home => @open.add(object.entry.class, object.page())
    :open_home => {}
    else => return @free_large_or_guest(object)
  }

  @object_bytes -= object.entry.slot_size
  if @memory.vacate_home(object) { @unmap_home(object.entry.class, object.page()) }
}

// Returns how many bytes an object has, which is the size that was asked for, rounded up.
pub fn Allocator.size_of(self, address: Address) -> Size fails AccessError {
  claim if @is_live(address) { succeeds and result == @size(address) } else { fails :not_allocated }

  @memory.size_of(@find(address))
}

// Copies bytes into an object, starting `at` bytes into it.
pub inline fn Allocator.write(edit self, address: Address, bytes: [u8], at: Int = 0)
    fails AccessError {
  claim fails == not (old self).has_range(address, at, bytes.size)
  claim (fails :not_allocated) == not (old self).is_live(address)
  claim if succeeds {
    @has_written(old self, address, bytes, at)
  } else {
    identical(self, old self)
  }

  object = @find(address)
  if not object.slot_has(at, bytes.size) { return @write_any(address, bytes, at) }
  if address != @blank { return @memory.write_slot(object, at, bytes) }
  if at != 0 { return @write_any(address, bytes, at) }
  @memory.replace_slot(object, bytes)
  @blank = no_address
}

// Returns a copy of `size` bytes of an object, starting `at` bytes into it.
pub inline fn Allocator.read(self, address: Address, size: Int, at: Int = 0) -> List<u8>
    fails AccessError {
  claim fails == not @has_range(address, at, size)
  claim (fails :not_allocated) == not @is_live(address)
  claim if succeeds {
    result.size == size and every i in 0..size { result[i] == @byte(address, at + i) }
  }

  object = @find(address)
  if address == @blank or not object.slot_has(at, size) { return @read_any(address, size, at) }
  copy @memory.fetch(object, at, size)
}

// Does what `read` does, but fills the caller's buffer.
pub inline fn Allocator.read_into(self, address: Address, edit out: [u8], at: Int = 0)
    fails AccessError {
  claim fails == not @has_range(address, at, out.size)
  claim (fails :not_allocated) == not @is_live(address)
  claim if succeeds {
    every i in 0..out.size { out[i] == @byte(address, at + i) }
  } else {
    out == old out
  }

  object = @find(address)
  if address == @blank or not object.slot_has(at, out.size) {
    return @read_any_into(address, edit out, at)
  }

  out.copy_from(@memory.fetch(object, at, out.size))
}

// Returns where one byte of an object is in physical memory now: its frame's number times the page
// size, plus an offset.
pub fn Allocator.physical_address(self, address: Address, at: Int = 0) -> Int fails AccessError {
  claim fails == not @has_range(address, at, 1)
  claim (fails :not_allocated) == not @is_live(address)
  claim if succeeds { result == @memory.physical(address, at) }

  @memory.translate(@find_range(address, at, 1), at)
}

// Merges frames of the same size class whose objects don't overlap, and releases the spare ones. It
// tries at most `tries_per_frame` pairs for each frame that's partly filled. Another pass tries
// other pairs, and so may release more. It drops a pass that steps have left unfinished.
pub fn Allocator.mesh(edit self, tries_per_frame: Size = 64) -> MeshReport {
  claim every address: Address { @keeps(old self, address) }
  claim result.pairs_tried <= tries_per_frame * (old self).open_count()
  claim pairs_searched() == result.pairs_tried
  claim 0 <= result.frames_released <= result.pairs_tried
  claim @frames_held() == (old self).frames_held() - result.frames_released
  claim not @is_in_pass()

  // It leaves about a sixteenth as many spare frames as are held, at most.
  claim @memory.is_trimmed(@frames_held() / 16)

  @unfinished = none
  var whole = Pass.new(@memory, @open)
  report = whole.run(edit @memory, edit @open, edit @rng, whole.work_left(), tries_per_frame)
  proof memory.spare_is_counted(@memory)
  report
}

// Does one step of a pass, and starts a pass if none is under way. Its time follows the budget, and
// not the heap's size. Any other call may come between steps.
pub fn Allocator.mesh_step(edit self, budget: Size, tries_per_frame: Size = 64) -> StepReport {
  claim every address: Address { @keeps(old self, address) }
  claim @frames_held() == (old self).frames_held() - result.frames_released
  claim pairs_searched() == result.pairs_tried
  claim result.bytes_moved == @memory.bytes_moved() - (old @memory).bytes_moved()
  claim if budget == 0 {
    identical(self, old self) and result == idle_step
  } else {
    result.is_finished == not @is_in_pass()
  }

  // It keeps to its budget.
  claim result.pairs_tried <= budget * tries_per_frame
  claim 0 <= result.frames_released <= budget
  claim 0 <= result.bytes_moved <= 4 * budget * page_size + promised_step_bytes

  // It brings the pass nearer to its end by all of its budget, and no frame gets its tries twice.
  claim budget == 0 or result.is_finished or 0 < @budget_left() <= (old self).budget_left() - budget
  claim result.pairs_tried
    <= tries_per_frame
      * ((old self).turns_left() - if result.is_finished { 0 } else { @turns_left() })

  // It leaves no more spare than a free may, and an undisturbed pass ends as a whole one does.
  claim @memory.is_trimmed(@frames_held() + promised_spare_frames)
  claim if (old self).will_end_trimmed() {
    @will_end_trimmed() and (not result.is_finished or @memory.is_trimmed(@frames_held() / 16))
  }

  proof memory.spare_is_counted(@memory)
  proof open_frames_are_held(self)
  if budget == 0 { return idle_step }

  moved_before = @memory.bytes_moved()
  var current = @unfinished.take() else Pass.new(@memory, @open)
  MeshReport { pairs_tried, frames_released, bytes_copied } =
    current.run(edit @memory, edit @open, edit @rng, budget, tries_per_frame)
  @memory.limit_spare()
  bytes_moved = @memory.bytes_moved() - moved_before
  is_finished = current.is_finished()
  if not is_finished { @unfinished = take current }
  StepReport { pairs_tried, frames_released, bytes_copied, bytes_moved, is_finished }
}

pub fn Allocator.footprint(self) -> Footprint {
  claim result.frames == @frames_held()

  Footprint {
    objects: @objects,
    object_bytes: @object_bytes,
    pages: @memory.mapped_pages,
    frames: @memory.frame_count(),
  }
}

// Returns about how many bytes the tables hold, counting the room that they've reserved. It's
// within a factor of two of what the program is charged for them, give or take 64 KiB. It leaves
// out spare memory and an unfinished pass, and takes constant time.
pub fn Allocator.table_bytes(self) -> Int { @memory.table_bytes() + @open.table_bytes() }

inline fn Allocator.find(self, address: Address) -> Object {
  @memory.find(address) else fail AccessError.not_allocated
}

fn Allocator.find_range(self, address: Address, at: Int, size: Int) -> Object {
  claim fails == not @has_range(address, at, size)
  claim (fails :not_allocated) == not @is_live(address)
  claim if succeeds { result.address == address and @memory.is_current(result) }

  object = @find(address)
  if at < 0 or size < 0 or size > @memory.size_of(object) - at { fail AccessError.out_of_bounds }
  object
}

// Reads, writes and frees are inlined, and handle only the usual case, in as few instructions as
// they can. While the processor waits for one object's bytes, it can then run far enough ahead to
// ask for the next one's. The three `any` functions handle the other ranges, and blank objects.
// They're `simd` only because that keeps them from being inlined too.
simd fn Allocator.write_any(edit self, address: Address, bytes: [u8], at: Int) {
  claim fails == not (old self).has_range(address, at, bytes.size)
  claim (fails :not_allocated) == not (old self).is_live(address)
  claim if succeeds {
    @has_written(old self, address, bytes, at)
  } else {
    identical(self, old self)
  }

  claim @memory.empties_no_page(old @memory)

  object = @find_range(address, at, bytes.size)
  @memory.store(object, at, bytes)
  if address == @blank {
    @memory.clear(object, 0, at)
    @memory.clear(object, at + bytes.size, @memory.size_of(object))
    @blank = no_address
  }
}

simd fn Allocator.read_any(self, address: Address, size: Int, at: Int) -> List<u8> {
  claim fails == not @has_range(address, at, size)
  claim (fails :not_allocated) == not @is_live(address)
  claim if succeeds {
    result.size == size and every i in 0..size { result[i] == @byte(address, at + i) }
  }

  object = @find_range(address, at, size)
  var bytes = List.filled(size, u8(0))
  if address != @blank { @memory.load(object, at, edit bytes) }
  bytes
}

simd fn Allocator.read_any_into(self, address: Address, edit out: [u8], at: Int) {
  claim fails == not @has_range(address, at, out.size)
  claim (fails :not_allocated) == not @is_live(address)
  claim if succeeds {
    every i in 0..out.size { out[i] == @byte(address, at + i) }
  } else {
    out == old out
  }

  object = @find_range(address, at, out.size)
  if address == @blank { out.fill(0) } else { @memory.load(object, at, edit out) }
}

// Every allocation starts with this, since only the newest object can be blank.
inline fn Allocator.clear_blank(edit self) {
  claim @blank == no_address and every address: Address { @keeps(old self, address) }
  claim @memory.empties_no_page(old @memory)
  claim @footprint() == (old self).footprint()

  proof memory.zero_is_not_live(@memory)
  if @blank == no_address { return }
  object = @memory.find(replace(edit @blank, no_address)) else return
  @memory.clear_slot(object)
}

// Uses the frame at the end of the open list. That's usually one that was full a moment ago, which
// leaves the sparse frames to empty or to be meshed.
inline fn Allocator.allocate_small(edit self, class: SizeClass) -> Address {
  proved require @blank == no_address
  claim if succeeds {
    @has_added(old self, result, size_class.slot_size(class)) and @blank == result
  }

  claim @pages_left() >= (old self).pages_left() - 1
  claim if (old @memory).can_reuse(1) { succeeds and @pages_left() == (old self).pages_left() }
  claim if fails { @pages_left() < 2 and identical(self, old self) }

  home = @open.of_class(class).last() else { @add_frame(class) }
  vacant = @memory.vacant(home)

  // The call is written twice for speed, so that each copy is compiled for its own case.
  if vacant.count() > 1 { return @create_in_slot(home, home, class, vacant) }

  @open.remove_last(class)
  @filled_since_free += 1
  if @filled_since_free > warm_frame_count { @prefetch_next_frames(class) }
  @create_in_slot(home, home, class, vacant)
}

// Creates a blank object in one of a frame's `vacant` slots, with an address in `page`. If that
// fills the frame, the caller first takes it off the open list.
inline fn Allocator.create_in_slot(
  edit self,
  home: PageId,
  page: PageId,
  class: SizeClass,
  vacant: Bitmap,
) -> Address {
  proved require @memory.home_at(@memory.frame_at(Int(page))) == Int(home)
  proved require @memory.frame_class(@memory.frame_at(Int(page))) == class
  proved require @blank == no_address and (vacant.count() > 1 or not @open.has(class, home))
  claim every other: Address { other == result or @keeps(old self, other) }
  claim @has_added(old self, result, size_class.slot_size(class)) and @blank == result
  claim Int(result) / page_size == Int(page) and not @memory.is_empty_page(Int(page))
  claim @frames_held() == (old self).frames_held() and @pages_left() == (old self).pages_left()

  // The slot is random, since pages that all filled from the front would always overlap.
  is_last = vacant.count() <= 1
  granule = if is_last { vacant.only() } else { vacant.nth(@rng.below(vacant.count())) }
  address = @memory.occupy(home, page, granule, is_last)
  @blank = address
  @count_object(size_class.slot_size(class))
  address
}

inline fn Allocator.count_object(edit self, size: Size) {
  @objects += 1
  @object_bytes += size
}

// Starts to fetch the slots that a size class will use next, and the bitmaps that will say which
// come after those.
inline fn Allocator.prefetch_next_frames(self, class: SizeClass) {
  homes = @open.of_class(class)
  if homes.size < 3 { return }
  @memory.prefetch_page(homes[homes.size - 3])
  @memory.prefetch_vacant(homes[homes.size - 1])
}

fn Allocator.add_frame(edit self, class: SizeClass) -> PageId {
  claim if succeeds { @open.of_class(class).last() == result }
  claim @memory.keeps_all(old @memory) and @blank == old @blank
  claim @memory.empties_only(old @memory, if succeeds { Int(result) } else { -1 })
  claim @pages_left() >= (old self).pages_left() - 1
  claim if (old @memory).can_reuse(1) { succeeds and @pages_left() == (old self).pages_left() }
  claim if fails { @pages_left() < 2 and identical(self, old self) }

  home = @memory.map_slots(class) else fail AllocateError.out_of_addresses
  @open.add_new(class, home)
  home
}

// Clears the object at once, since a later call for another object shouldn't have to wait for that.
fn Allocator.allocate_large(edit self, page_count: Size) -> Address {
  proved require page_count >= 1 and @blank == no_address
  claim if succeeds {
    @has_added(old self, result, page_count * page_size)
      and @blank == no_address
      and every at in 0..page_count * page_size { @byte(result, at) == 0 }
  }

  claim @pages_left() > (old self).pages_left() - 2 * page_count
  claim if (old @memory).can_reuse(page_count) {
    succeeds and @pages_left() == (old self).pages_left()
  }

  claim if fails { @pages_left() < 2 * page_count and identical(self, old self) }

  address = @memory.map_large(page_count) else fail AllocateError.out_of_addresses
  @memory.clear(@memory.find(address) else panic("a new object is live"), 0, page_count * page_size)
  @count_object(page_count * page_size)
  address
}

fn Allocator.free_large_or_guest(edit self, object: Object) {
  proved require @memory.is_current(object) and object.entry.role is not :open_home | :full_home
  claim @memory.has_removed(old @memory, object.address) and @blank == old @blank
  claim @memory.empties_no_page(old @memory)
  claim @frames_held() == (old self).frames_held()
    or @memory.is_trimmed(@frames_held() + promised_spare_frames)
  claim @memory.has_paid_for_moves(old @memory)
  claim @can_reuse((old self).size(object.address))
    or (object.entry.role == :guest and @memory.is_mapped(Int(object.address) / page_size))

  @object_bytes -= @memory.size_of(object)
  if object.entry.role == :large { return @memory.unmap_large(object) }

  home = @memory.home(@memory.frame_of(object.page()))
  if @memory.role(home) == :full_home { @open.add(object.entry.class, home) }
  @memory.vacate_guest(object)
}

fn Allocator.unmap_home(edit self, class: SizeClass, home: PageId) {
  proved require @memory.open_class(Int(home)) == class
  proved require every granule: Granule { not @memory.has_object(Int(home), granule) }
  claim @has_same_objects(old self) and not @memory.is_mapped(Int(home))
  claim @memory.is_trimmed(@frames_held() + promised_spare_frames) and @memory.can_reuse(1)
  claim @memory.has_paid_for_moves(old @memory)

  match @memory.unmap_home(home) {
    some(successor) => @open.rename(class, home, successor)
    none => @open.remove_released(class, home)
  }
}
