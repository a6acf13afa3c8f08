// The simulated machine: physical frames, a page table that maps virtual pages to them, and a
// record of where the objects are. The caller chooses the slots.
//
// One of a frame's pages is its home, and any others are guests. New objects get addresses in the
// home unless the caller asks for a guest, so that the guests empty over time. The home also keeps
// what's known about the frame's slots, so the usual call looks at one page and nothing else.
part memory_pages, memory_large, memory_rules, memory_contents

import ./bitmap { Bitmap, Granule }
import ./room
import ./runs { PageLimit, Runs, max_pages }
import ./size_class { SizeClass, granule_size, max_small_size, page_size }
import ./storage { Block, Storage }

// A virtual address, which is a page's number times the page size, plus an offset. It's never 0.
pub type Address = distinct u64

pub type FrameId = index of Memory.homes
pub type PageId = index of Memory.entries

// Freeing may leave this many more spare blocks than frames, so that a small heap that fills and
// empties isn't trimmed each time.
const spare_allowance = 1024

const cache_line_size = 64

// The bytes that a page takes in `entries`, `slots` and `links`.
const page_row_size = 8 + 64 + 24

// The bytes that a frame takes in `homes`, in `spare_frames` and in the storage's two tables. Those
// keep room for the most frames that there have been, which is as many as `homes` has.
const frame_row_size = 8 + 4 + 4 + 4

pub type Role =
  | open_home  // Its frame has a vacant slot.
  | full_home
  | guest
  | large  // It's a part of a large object.
  | unmapped

// An entry of the page table. Every read has to wait for one before it can fetch any bytes, so it's
// kept to 8 bytes, and the table mostly stays in the cache.
pub data Entry {
  block: Block,    // This is where the frame's bytes are.
  slot_size: u16,  // A large object's pages each have one slot, which is the whole page.
  class: SizeClass,
  role: Role,
}

// This is one cache line. A call only tests it, so it can be fetched at the same time as the bytes.
type Slots {
  // The objects whose addresses are in this page. Without this, an object in a shared frame could
  // also be reached through the frame's other pages. A large object is only in its first page.
  objects: Bitmap = Bitmap.empty(),
  // A home has the slots that none of its guests is using. Any other page has none.
  usable: Bitmap = Bitmap.empty(),
}

// What's needed about a page less often.
type Link {
  frame: FrameId,
  next: PageId? = none,   // This is the next page that maps to the same frame.
  page_count: u32 = 1,    // This is more than 1 only in the first page of a large object.
  first: ProofOnly<Int>,  // This is the first page of its run.
  rank: ProofOnly<Rank> = proof_only(Rank { value: 0 }),
}

const unmapped_entry = Entry { block: Block(0), slot_size: 0, class: 0, role: :unmapped }

pub type Memory {
  // These three have an item for each page up to the highest ever mapped. Page 0 is never mapped.
  entries: List<Entry> = [unmapped_entry],
  slots: List<Slots> = [Slots {}],
  links: List<Link?> = [none],
  // Each frame's home, which starts the list of its pages. A released frame has none.
  homes: List<PageId?> = [],
  storage: Storage = Storage.new(),
  runs: Runs,
  spare_frames: List<FrameId> = [],
  pub readonly mapped_pages: Size = 0,
}

// A live object, as it was found in the page table. Any edit can make `entry` out of date.
pub type Object { pub readonly address: Address, pub readonly entry: Entry }

// Some consecutive bytes of one frame.
data Piece { block: Block, start: Int, size: Int }

pub inline fn Object.page(self) -> PageId { PageId(page_number(@address)) }

// Says whether a range is all inside the object, and all in its first page.
pub inline fn Object.slot_has(self, at: Int, size: Int) -> Bool {
  at >= 0 and size >= 0 and size <= Int(@entry.slot_size) - at
}

// Says whether the object is small, and one of this size would be in its size class.
pub inline fn Object.has_class_for(self, size: Size) -> Bool {
  @entry.role != :large and size <= max_small_size and size_class.of(size) == @entry.class
}

// Only tests pass a limit, since a page table for the whole address space wouldn't fit in memory.
pub fn Memory.new(page_limit: PageLimit = max_pages) -> Memory {
  claim result.is_valid()
  claim every address: Address { not result.is_live(address) }
  claim every page: Int { not result.is_mapped(page) }
  claim result.pages_left() == page_limit - 1

  Memory { runs: Runs.new(page_limit) }
}

pub fn Memory.frame_count(self) -> Size {
  claim if @is_valid() { result == @frames_held() }

  @homes.size - @spare_frames.size
}

// Counts the blocks that are kept from released frames.
pub fn Memory.spare_count(self) -> Size { @storage.spare_count() }

// Counts all the bytes that have ever been moved to give memory back.
pub fn Memory.bytes_moved(self) -> Int { @storage.bytes_moved }

pub fn Memory.table_bytes(self) -> Int {
  room.rows_for(@entries.size) * page_row_size
    + room.rows_for(@homes.size) * frame_row_size
    + @runs.table_bytes()
}

// Returns the slots of a home's frame that no page is using.
pub inline fn Memory.vacant(self, home: PageId) -> Bitmap {
  claim every granule: Granule {
    result.has(granule) == (@is_usable(Int(home), granule) and not @has_object(Int(home), granule))
  }

  slots = @slots[Int(home)]
  slots.usable.without(slots.objects)
}

// Returns the small objects of all the pages that map to a frame.
pub fn Memory.occupied(self, frame: FrameId) -> Bitmap {
  claim every granule: Granule { result.has(granule) == @is_taken(Int(frame), granule) }

  home = @home(frame)
  size_class.slot_starts(@entries[home].class).without(@vacant(home))
}

// Does what `occupied` does, if the frame is held for this size class and has a vacant slot.
pub fn Memory.occupied_if_open(self, frame: FrameId, class: SizeClass) -> Bitmap? {
  claim (result is not none) == (@open_class(@home_at(Int(frame))) == class)
  claim if result is some(occupied) {
    every granule: Granule { occupied.has(granule) == @is_taken(Int(frame), granule) }
  }

  entry = @entries[try @homes[frame]]
  if entry.role == :open_home and entry.class == class { @occupied(frame) } else { none }
}

pub inline fn Memory.prefetch_page(self, page: PageId) {
  @entries.prefetch(Int(page))
  @slots.prefetch(Int(page))
}

// Starts to fetch all that a pass reads about a home.
pub inline fn Memory.prefetch_home(self, home: PageId) {
  @prefetch_page(home)
  @links.prefetch(Int(home))
}

pub inline fn Memory.prefetch_frame(self, frame: FrameId) {
  if @homes[frame] is some(home) { @prefetch_home(home) }
}

pub inline fn Memory.prefetch_vacant(self, home: PageId) { @prefetch_slots(home, @vacant(home)) }

// Starts to fetch the bytes in some of a home's slots.
pub inline fn Memory.prefetch_slots(self, home: PageId, slots: Bitmap) {
  entry = @entries[home]
  slots.each(granule => {
    prefetch(@storage.bytes(entry.block, granule * granule_size, entry.slot_size))
  })
}

// Returns the live object that starts at this address.
pub inline fn Memory.find(self, address: Address) -> Object? {
  proved require @is_valid()
  claim (result is not none) == @is_live(address)
  claim if result is some(object) { object.address == address and @is_current(object) }

  entry = try @entries.get(page_number(address))
  if u64(address) % granule_size != 0 { return none }
  if not @slots[page_number(address)].objects.has(granule_of(address)) { return none }
  Object { address, entry }
}

pub fn Memory.size_of(self, object: Object) -> Size {
  claim if @is_current(object) { result == @size_at(object.address) }

  if object.entry.role != :large { return object.entry.slot_size }
  Int(@link(object.page()).page_count) * page_size
}

// Maps a new page of empty slots to a new frame. Returns none if the page numbers are used up.
pub fn Memory.map_slots(edit self, class: SizeClass) -> PageId? {
  proved require @is_valid()
  claim @is_valid() and @stays_open(old self)
  claim if result is some(page) {
    (old self).open_class(Int(page)) < 0 and @open_class(Int(page)) == class
  }

  claim @keeps_all(old self)
  claim @empties_only(old self, if result is some(page) { Int(page) } else { -1 })
  claim @pages_left() >= (old self).pages_left() - 1
  claim @over_limit() <= (old self).over_limit()
  claim if (old self).can_reuse(1) {
    result is not none and @pages_left() == (old self).pages_left()
  }

  claim if result is none { (old self).pages_left() < 2 and identical(self, old self) }

  page = try @reserve_run(1)
  @map(page, u16(size_class.slot_size(class)), class, :open_home, proof_only(Int(page)))
  @slots[Int(page)].usable = size_class.slot_starts(class)
  proof contents_are_kept(old self, self)
  page
}

// Creates an object in a vacant slot, and leaves its bytes as they were. `is_last` says that it's
// the frame's only one.
pub inline fn Memory.occupy(edit self, home: PageId, granule: Granule, is_last: Bool) -> Address {
  proved require @is_valid()
  claim @is_valid() and @others_stay_open(old self, if is_last { Int(home) } else { -1 })
  claim @has_added(old self, result)
  claim @size_at(result) == size_class.slot_size((old self).entry_at(Int(home)).class)
  claim @empties_no_page(old self) and not @is_empty_page(Int(home))

  edit slots = @slots[Int(home)]
  if not slots.usable.has(granule) or slots.objects.has(granule) {
    panic("a new object's slot is vacant")
  }

  slots.objects.add(granule)
  if is_last { @entries[home].role = :full_home }
  proof contents_are_kept(old self, self)
  Address(Int(home) * page_size + granule * granule_size)
}

// Does what `occupy` does, but gives the object an address in a guest. Its home gives up the slot.
pub fn Memory.occupy_guest(edit self, page: PageId, granule: Granule, is_last: Bool) -> Address {
  spec frame = (old self).frame_at(Int(page))

  proved require @is_valid() and @entry_at(Int(page)).role == :guest
  claim @is_valid() and @others_stay_open(old self, if is_last { @home_at(frame) } else { -1 })
  claim @has_added(old self, result) and page_number(result) == Int(page)
  claim @size_at(result) == size_class.slot_size((old self).entry_at(Int(page)).class)
  claim @empties_no_page(old self)

  home = @home(@frame_of(page))
  if not @vacant(home).has(granule) { panic("a new object's slot is vacant") }
  @slots[Int(home)].usable.remove(granule)
  @slots[Int(page)].objects.add(granule)
  if is_last { @entries[home].role = :full_home }
  proof contents_are_kept(old self, self)
  Address(Int(page) * page_size + granule * granule_size)
}

// Removes a small object from a home. Returns true if it was the page's last, and the caller then
// has to unmap the page.
pub inline fn Memory.vacate_home(edit self, object: Object) -> Bool {
  proved require @is_valid() and @is_current(object) and @is_home(page_number(object.address))
  claim @is_valid()
  claim @stays_open(old self) and @open_class(page_number(object.address)) == object.entry.class
  claim result == every granule: Granule { not @has_object(page_number(object.address), granule) }
  claim @has_removed(old self, object.address)
  claim @empties_only(old self, if result { page_number(object.address) } else { -1 })
  claim @frames_held() == (old self).frames_held() and @has_only_released(old self)

  @entries[object.page()].role = :open_home
  edit objects = @slots[Int(object.page())].objects
  objects.remove(granule_of(object.address))
  is_empty = objects.is_empty()
  proof contents_are_kept(old self, self)
  is_empty
}

// Unmaps an empty home, and returns the guest that takes its place. If there's none, the frame is
// released.
pub fn Memory.unmap_home(edit self, home: PageId) -> PageId? {
  proved require @is_valid() and @is_home(Int(home))
  proved require every granule: Granule { not @has_object(Int(home), granule) }
  claim @is_valid() and @others_stay_open(old self, Int(home))
  claim if result is some(page) {
    (old self).open_class(Int(page)) < 0
      and @open_class(Int(page)) == (old self).entry_at(Int(home)).class
  }

  claim @keeps_all(old self)
  claim @empties_no_page(old self) and not @is_mapped(Int(home)) and @can_reuse(1)
  claim @is_trimmed(@frames_held() + spare_allowance)
  claim @over_limit() <= 0 and ((old self).over_limit() > 0 or @has_paid_for_moves(old self))

  usable = @slots[Int(home)].usable
  successor = @link(home).next
  if successor is some(page) {
    @entries[page].role = :open_home
    edit slots = @slots[Int(page)]
    slots.usable = usable.union(slots.objects)
  }

  @unmap(home)
  @runs.release(u32(Int(home)), 1)

  // Taking the rules one at a time keeps this proof short.
  proof {
    prove every page: Int { @is_large(page) == (old self).is_large(page) }
    prove @frames_are_valid()
    prove @roles_are_valid()
    prove @slots_are_valid()
    prove @runs_are_valid()
    prove @keeps_bytes(old self)
    prove @keeps_sizes(old self)
  }

  proof contents_are_kept(old self, self)
  @limit_spare()
  successor
}

// Removes a small object from a guest, which is unmapped with its last one.
pub fn Memory.vacate_guest(edit self, object: Object) {
  proved require @is_valid() and @is_current(object) and object.entry.role == :guest
  claim @is_valid() and @stays_open(old self)
  claim @open_class((old self).home_at((old self).frame_at(page_number(object.address))))
    == object.entry.class
  claim @has_removed(old self, object.address)
  claim @empties_no_page(old self)
  claim @frames_held() == (old self).frames_held() and @has_only_released(old self)
  claim @is_mapped(page_number(object.address)) or @can_reuse(1)

  page = object.page()
  home = @home(@frame_of(page))
  granule = granule_of(object.address)
  @entries[home].role = :open_home
  @slots[Int(home)].usable.add(granule)
  @slots[Int(page)].objects.remove(granule)

  // Taking the rules one at a time keeps this proof short.
  proof {
    prove @is_home(Int(home)) and (old self).is_home(Int(home))
    prove every other: Int { @is_large(other) == (old self).is_large(other) }
    prove @frames_are_valid()
    prove @roles_are_valid()
    prove @slots_are_valid()
    prove @runs_are_valid()
  }

  proof contents_are_kept(old self, self)
  if @slots[Int(page)].objects.is_empty() { @unmap_guest(page) }
}

fn Memory.unmap_guest(edit self, page: PageId) {
  proved require @is_valid() and @entry_at(Int(page)).role == :guest
  proved require every granule: Granule { not @has_object(Int(page), granule) }
  claim @is_valid() and @stays_open(old self) and @keeps_all(old self)
  claim @empties_no_page(old self) and not @is_mapped(Int(page)) and @can_reuse(1)
  claim @frames_held() == (old self).frames_held() and @has_only_released(old self)

  @unmap(page)
  @runs.release(u32(Int(page)), 1)
  proof contents_are_kept(old self, self)
}

// Copies one frame's objects into another at the same offsets, points its pages there, and releases
// it. The last of those pages becomes the target's home. Returns the number of bytes copied.
pub fn Memory.merge(edit self, source: FrameId, target: FrameId) -> Int {
  // These are tested on every merge, so a mistake in the search can't overwrite an object.
  require source != target, @home_entry(source).slot_size == @home_entry(target).slot_size
  require not @occupied(source).overlaps(@occupied(target))
  proved require @is_valid() and @can_merge(Int(source), Int(target))
  claim @is_valid() and @keeps_all(old self) and @empties_no_page(old self)
  claim @has_merged(old self, Int(source), Int(target)) and @has_only_released(old self)
  claim @home_at(Int(target)) == (old self).home_at(Int(source))
    or (old self).open_class(@home_at(Int(target))) < 0

  from = @home_entry(source)
  to = @home_entry(target)
  moved = @occupied(source)
  vacant = @vacant(@home(target)).without(moved)
  prove every granule: Granule { moved.has(granule) == @is_taken(Int(source), granule) }
  prove every granule: Granule { not (moved.has(granule) and @is_taken(Int(target), granule)) }
  @copy_slots(source, target, moved)
  spec copied = @storage

  @make_guest(@home(source))
  @make_guest(@home(target))
  @move_pages(source, target, to.block)
  @make_home(@home(target), vacant)
  @release(source, from.block)
  prove @frames_are_valid()
  prove @is_merge_of(old self, Int(source), Int(target))
  proof merge_is_valid(old self, self, Int(source), Int(target))
  proof merge_keeps_all(old self, copied, self, Int(source), Int(target), moved)
  moved.count() * from.slot_size
}

fn Memory.make_guest(edit self, page: PageId) {
  claim @has_new_role(old self, Int(page)) and @entry_at(Int(page)).role == :guest
  claim every granule: Granule { not @is_usable(Int(page), granule) }

  @entries[page].role = :guest
  @slots[Int(page)].usable = Bitmap.empty()
}

fn Memory.make_home(edit self, page: PageId, vacant: Bitmap) {
  claim @has_new_role(old self, Int(page)) and @is_home(Int(page))
  claim every granule: Granule {
    @is_usable(Int(page), granule) == (vacant.has(granule) or @has_object(Int(page), granule))
  }

  @entries[page].role = if vacant.is_empty() { :full_home } else { :open_home }
  @slots[Int(page)].usable = vacant.union(@slots[Int(page)].objects)
}

fn Memory.copy_slots(edit self, source: FrameId, target: FrameId, slots: Bitmap) {
  proved require @is_valid() and source != target
  proved require @frame_class(Int(source)) >= 0 and @frame_class(Int(target)) >= 0
  proved require every granule: Granule {
    if slots.has(granule) { @is_taken(Int(source), granule) }
  }

  claim identical(self, Memory { ..old self, storage: @storage })
  claim has_copied_slots(
    @storage,
    old @storage,
    Int(source),
    Int(target),
    @entry_at(@home_at(Int(source))).class,
    slots,
  )

  from = @home_entry(source)
  to = @home_entry(target)
  proof size_class.slots_are_apart(from.class)
  proof storage.blocks_are_apart(@storage, Int(source), Int(target))
  prove from == @entry_at(@home_at(Int(source)))
    and from.slot_size == size_class.slot_size(from.class)
  prove @storage.blocks.get(Int(source)) == from.block
    and @storage.blocks.get(Int(target)) == to.block
  prove every frame: Int {
    frame == Int(target) or @storage.blocks.get(frame) != to.block
  } by {
    storage.blocks_are_apart(@storage, Int(target), frame)
  }

  var uncopied = copy slots
  while uncopied.pop() is some(granule) {
    invariant identical(self, Memory { ..old self, storage: @storage })
    invariant has_copied_slots(
      @storage,
      old @storage,
      Int(source),
      Int(target),
      from.class,
      slots.without(uncopied),
    )
    invariant every granule: Granule {
      if uncopied.has(granule) { slots.has(granule) }
    }

    decreases uncopied.weight()

    @storage.copy_range(from.block, to.block, granule * granule_size, from.slot_size)
  }
}

// Moves each of one frame's pages to the front of another's list, and points it at that one's
// block.
fn Memory.move_pages(edit self, source: FrameId, target: FrameId, block: Block) {
  proved require lists_are_valid(@links, @homes) and @entries.size == @links.size
  proved require source != target and @home_at(Int(source)) >= 0 and @home_at(Int(target)) >= 0
  claim @has_moved_pages(old self, Int(source), Int(target), block)
  claim @home_at(Int(source)) < 0 and (old self).frame_at(@home_at(Int(target))) == Int(source)

  while @homes[source] is some(page) {
    invariant @has_moved_pages(old self, Int(source), Int(target), block)
    invariant @home_at(Int(source)) >= 0
      or (old self).frame_at(@home_at(Int(target))) == Int(source)

    spec before = self
    spec rank = rank_in(@links, @home_at(Int(target))) + 1
    edit link = @links[Int(page)] else panic("a frame lists only mapped pages")
    @homes[source] = link.next
    link.frame = target
    link.next = replace(edit @homes[target], page)
    link.rank = proof_only(Rank { value: rank })
    @entries[page].block = block
    prove every other: Int {
      if other == Int(page) {
        @frame_at(other) == Int(target)
          and rank_in(@links, other) == rank
          and next_in(@links, other) == before.home_at(Int(target))
      } else {
        @frame_at(other) == before.frame_at(other)
          and rank_in(@links, other) == rank_in(before.links, other)
          and next_in(@links, other) == next_in(before.links, other)
      }
    }

    prove every frame: Int {
      @home_at(frame)
        == if frame == Int(source) {
          next_in(before.links, Int(page))
        } else if frame == Int(target) {
          Int(page)
        } else {
          before.home_at(frame)
        }
    }

    prove lists_are_valid(@links, @homes)
  }
}

// Returns how many spare blocks are worth dropping, or 0 if that's no more than `allowed`.
pub fn Memory.excess(self, allowed: Size) -> Size { @storage.excess(allowed) }

// Gives back the room that dropped blocks have left, unless that would take a long copy.
pub fn Memory.shrink_to_fit(edit self) {
  proved require @is_valid()
  claim @is_valid() and @has_tables_of(old self) and @keeps_all(old self)
  claim @stays_open(old self) and @empties_no_page(old self)
  claim @frames_held() == (old self).frames_held()
  claim @spare_count() == (old self).spare_count()
  claim 0 <= @bytes_moved() - (old self).bytes_moved() <= 2 << 20

  @storage.shrink_to_fit()
}

// Leaves one spare block fewer, which may move one frame's bytes.
pub fn Memory.drop_block(edit self) {
  proved require @is_valid() and @spare_count() > 0
  claim @is_valid() and @has_tables_of(old self) and @keeps_all(old self)
  claim @stays_open(old self) and @empties_no_page(old self)
  claim @frames_held() == (old self).frames_held()
  claim @spare_count() == (old self).spare_count() - 1
  claim 0 <= @bytes_moved() - (old self).bytes_moved() <= page_size

  if @storage.drop_block() is some(move) { @point_pages(move.owner, move.block) }
  proof contents_are_kept(old self, self)
}

// Points all of a frame's pages at the block that its bytes have moved to.
fn Memory.point_pages(edit self, frame: Size, block: Block) {
  proved require lists_are_valid(@links, @homes) and @entries.size == @links.size
  claim identical(self, Memory { ..old self, entries: @entries })
    and @entries.size == old @entries.size
  claim every page: Int {
    was = (old self).entry_at(page)
    @entry_at(page) == if @frame_at(page) == frame { Entry { ..was, block } } else { was }
  }

  var next = @homes[frame]
  while next is some(page) {
    invariant if next is some(page) { @frame_at(Int(page)) == frame }
    invariant every other: Int {
      was = (old self).entry_at(other)
      is_left = next is some(page) and rank_in(@links, other) <= rank_in(@links, Int(page))
      @entry_at(other)
        == if @frame_at(other) == frame and not is_left { Entry { ..was, block } } else { was }
    }

    @entries[page].block = block
    next = (@links[Int(page)] else panic("a frame lists only mapped pages")).next
  }
}

// Returns a range of an object's bytes, which has to pass `slot_has`. It asks for all the bytes at
// once, where a copy would ask for a few at a time.
pub inline fn Memory.fetch(self, object: Object, at: Int, size: Int) -> [u8] {
  proved require @is_valid()
    and @is_current(object)
    and 0 <= at <= at + size <= object.entry.slot_size
  claim @has_range(object.address, at, size) and result.size == size
  claim every i in 0..size { result[i] == @byte(object.address, at + i) }

  start = page_offset(object.address) + at
  proof slot_is_a_piece(self, object, at, size)
  bytes = @storage.bytes(object.entry.block, start, size)
  prefetch(bytes)
  bytes
}

// Does what `store` does, for a range that passes `slot_has`.
pub inline fn Memory.write_slot(edit self, object: Object, at: Int, bytes: [u8]) {
  proved require @is_valid()
    and @is_current(object)
    and 0 <= at
    and at + bytes.size <= object.entry.slot_size
  claim @is_valid()
    and @has_range(object.address, at, bytes.size)
    and @differs_only_in(old self, object.address, at, at + bytes.size)
  claim every i in at..at + bytes.size { @byte(object.address, i) == bytes[i - at] }

  start = page_offset(object.address) + at
  proof slot_is_a_piece(self, object, at, bytes.size)
  @storage.write(object.entry.block, start, bytes)
  proof edit_is_confined(
    old self,
    self,
    object.address,
    at,
    bytes.size,
    page_number(object.address),
    start,
  )
}

// Replaces all of a small object's bytes with these, followed by zeros.
pub inline fn Memory.replace_slot(edit self, object: Object, bytes: [u8]) {
  proved require @is_valid() and @is_current(object) and object.entry.role != :large
  claim @is_valid() and @differs_only_in(old self, object.address, 0, object.entry.slot_size)
  claim every i in 0..object.entry.slot_size { @byte(object.address, i) == (bytes.get(i) else 0) }

  Entry { block, slot_size, .. } = object.entry
  start = page_offset(object.address)
  proof slot_is_a_piece(self, object, 0, slot_size)
  @storage.write_padded(block, start, slot_size, bytes)
  proof edit_is_confined(
    old self,
    self,
    object.address,
    0,
    slot_size,
    page_number(object.address),
    start,
  )
}

// Sets all of a small object's bytes to zero.
pub inline fn Memory.clear_slot(edit self, object: Object) {
  proved require @is_valid() and @is_current(object) and object.entry.role != :large
  claim @is_valid() and @differs_only_in(old self, object.address, 0, object.entry.slot_size)
  claim every i in 0..object.entry.slot_size { @byte(object.address, i) == 0 }

  Entry { block, slot_size, .. } = object.entry
  start = page_offset(object.address)
  proof slot_is_a_piece(self, object, 0, slot_size)
  @storage.clear(block, start, slot_size)
  proof edit_is_confined(
    old self,
    self,
    object.address,
    0,
    slot_size,
    page_number(object.address),
    start,
  )
}

// Copies bytes into an object, starting `at` bytes into it.
pub fn Memory.store(edit self, object: Object, at: Size, bytes: [u8]) {
  proved require @is_valid() and @is_current(object) and @has_range(object.address, at, bytes.size)
  claim @is_valid() and @differs_only_in(old self, object.address, at, at + bytes.size)
  claim every i in at..at + bytes.size { @byte(object.address, i) == bytes[i - at] }

  var done = 0
  while done < bytes.size {
    invariant @is_valid() and @differs_only_in(old self, object.address, at, at + done)
    invariant every i in at..at + done { @byte(object.address, i) == bytes[i - at] }
    decreases bytes.size - done

    Piece { block, start, size } = @piece(object, at + done, bytes.size - done)
    spec before = self
    @storage.write(block, start, bytes[done..done + size])
    proof edit_is_confined(
      before,
      self,
      object.address,
      at + done,
      size,
      page_for(object.address, at + done),
      start,
    )
    done += size
  }
}

// Sets an object's bytes to zero, from `start` up to `end`.
pub fn Memory.clear(edit self, object: Object, start: Size, end: Size) {
  proved require @is_valid() and @is_current(object) and end <= @size_at(object.address)
  claim @is_valid() and @differs_only_in(old self, object.address, start, end)
  claim every i in start..end { @byte(object.address, i) == 0 }

  var at = start
  while at < end {
    invariant start <= at
    invariant @is_valid() and @differs_only_in(old self, object.address, start, end)
    invariant every i in start..min(at, end) { @byte(object.address, i) == 0 }
    decreases end - at

    piece = @piece(object, at, end - at)
    spec before = self
    @storage.clear(piece.block, piece.start, piece.size)
    proof edit_is_confined(
      before,
      self,
      object.address,
      at,
      piece.size,
      page_for(object.address, at),
      piece.start,
    )
    at += piece.size
  }
}

// Fills `out` from an object, starting `at` bytes into it.
pub fn Memory.load(self, object: Object, at: Size, edit out: [u8]) {
  proved require @is_valid() and @is_current(object) and @has_range(object.address, at, out.size)
  claim every i in 0..out.size { out[i] == @byte(object.address, at + i) }

  var done = 0
  while done < out.size {
    invariant every i in 0..done { out[i] == @byte(object.address, at + i) }
    decreases out.size - done

    Piece { block, start, size } = @piece(object, at + done, out.size - done)
    out[done..done + size].copy_from(@storage.bytes(block, start, size))
    done += size
  }
}

// Looks up a range of an object's bytes in the page table, as far as the end of its first page.
inline fn Memory.piece(self, object: Object, at: Size, size: Size) -> Piece {
  spec page = page_for(object.address, at)

  proved require @is_valid() and size >= 1 and @has_range(object.address, at, size)
  claim 1 <= result.size <= size and result.block == @entry_at(page).block
  claim @is_piece(object.address, at, result.size, page, result.start)

  proof bytes_are_placed(self)
  address = object.address + Address(at)
  start = page_offset(address)
  Piece { block: @entries[page_number(address)].block, start, size: min(size, page_size - start) }
}

// Starts to fetch all of some bytes. Most objects are short, and skip the loop, at the risk of
// missing one line.
inline fn prefetch(bytes: [u8]) {
  bytes.prefetch(0)
  bytes.prefetch(bytes.size >> 1)
  bytes.prefetch(bytes.size - 1)
  if bytes.size > 3 * cache_line_size {
    for at in cache_line_size..bytes.size by cache_line_size { bytes.prefetch(at) }
  }
}

fn page_number(address: Address) -> Int { Int(u64(address) / page_size) }

fn page_offset(address: Address) -> Int { Int(u64(address) % page_size) }

fn granule_of(address: Address) -> Granule { page_offset(address) / granule_size }

// Drops just the blocks that are over the limit. A release adds a spare block and lowers the limit
// by one, so it pays for two moves at most.
pub fn Memory.limit_spare(edit self) {
  proved require @is_valid()
  claim @is_valid() and @has_tables_of(old self) and @keeps_all(old self)
  claim @stays_open(old self) and @empties_no_page(old self)
  claim @frames_held() == (old self).frames_held()
  claim @is_trimmed(@frames_held() + spare_allowance) and @over_limit() <= 0
  claim 0
    <= @bytes_moved() - (old self).bytes_moved()
    <= max((old self).over_limit(), 0) * page_size

  while @spare_count() > @frame_count() + spare_allowance {
    invariant 0
      <= @bytes_moved() - (old self).bytes_moved()
      <= ((old self).over_limit() - @over_limit()) * page_size
    decreases @spare_count()

    @drop_block()
  }

  proof spare_is_counted(self)
}
