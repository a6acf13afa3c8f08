// The simulated machine: physical frames, a page table that maps virtual pages to them, and a
// record of where the objects are. The caller chooses the slots.
//
// One of a frame's pages is its home, and any others are guests. New objects get addresses in the
// home unless the caller asks for a guest, so that the guests empty over time. The home also keeps
// what's known about the frame's slots, so the usual call looks at one page and nothing else.
part memory_pages, memory_large, memory_slots, memory_rules, memory_contents

import ./bitmap { Bitmap, Granule }
import ./room
import ./runs { PageLimit, Runs, max_pages }
import ./size_class { SizeClass, granule_size, max_small_size, page_size }
import ./storage { Block, Storage }

// A virtual address, which is a page's number times the page size, plus an offset. It's never 0.
pub type Address = distinct u64

pub type FrameId = index of Memory.homes
pub type PageId = index of Memory.entries

// Freeing may leave this many more spare blocks than frames, so that a small heap that fills and
// empties isn't trimmed each time.
const spare_allowance = 1024

const cache_line_size = 64

// The bytes that a page takes in `entries`, `slots` and `links`.
const page_row_size = 8 + 64 + 24

// The bytes that a frame takes in `homes`, in `spare_frames` and in the storage's two tables. Those
// keep room for the most frames that there have been, which is as many as `homes` has.
const frame_row_size = 8 + 4 + 4 + 4

pub type Role =
  | open_home  // Its frame has a vacant slot.
  | full_home
  | guest
  | large  // It's a part of a large object.
  | unmapped

// An entry of the page table. Every read has to wait for one before it can fetch any bytes, so it's
// kept to 8 bytes, and the table mostly stays in the cache.
pub data Entry {
  block: Block,    // This is where the frame's bytes are.
  slot_size: u16,  // A large object's pages each have one slot, which is the whole page.
  class: SizeClass,
  role: Role,
}

// This is one cache line. A call only tests it, so it can be fetched at the same time as the bytes.
type Slots {
  // The objects whose addresses are in this page. Without this, an object in a shared frame could
  // also be reached through the frame's other pages. A large object is only in its first page.
  objects: Bitmap = Bitmap.empty(),
  // A home has the slots that none of its guests is using. Any other page has none.
  usable: Bitmap = Bitmap.empty(),
}

// What's needed about a page less often.
type Link {
  frame: FrameId,
  next: PageId? = none,   // This is the next page that maps to the same frame.
  page_count: u32 = 1,    // This is more than 1 only in the first page of a large object.
  first: ProofOnly<Int>,  // This is the first page of its run.
  rank: ProofOnly<Rank> = proof_only(Rank { value: 0 }),
}

const unmapped_entry = Entry { block: Block(0), slot_size: 0, class: 0, role: :unmapped }

pub type Memory {
  // These three have an item for each page up to the highest ever mapped. Page 0 is never mapped.
  entries: List<Entry> = [unmapped_entry],
  slots: List<Slots> = [Slots {}],
  links: List<Link?> = [none],
  // Each frame's home, which starts the list of its pages. A released frame has none.
  homes: List<PageId?> = [],
  storage: Storage = Storage.new(),
  runs: Runs,
  spare_frames: List<FrameId> = [],
  pub readonly mapped_pages: Size = 0,
}

// A live object, as it was found in the page table. Any edit can make `entry` out of date.
pub type Object { pub readonly address: Address, pub readonly entry: Entry }

// Some consecutive bytes of one frame.
data Piece { block: Block, start: Int, size: Int }

pub inline fn Object.page(self) -> PageId { PageId(page_number(@address)) }

// Says whether a range is all inside the object, and all in its first page.
pub inline fn Object.slot_has(self, at: Int, size: Int) -> Bool {
  at >= 0 and size >= 0 and size <= Int(@entry.slot_size) - at
}

// Says whether the object is small, and one of this size would be in its size class.
pub inline fn Object.has_class_for(self, size: Size) -> Bool {
  @entry.role != :large and size <= max_small_size and size_class.of(size) == @entry.class
}

// Only tests pass a limit, since a page table for the whole address space wouldn't fit in memory.
pub fn Memory.new(page_limit: PageLimit = max_pages) -> Memory {
  claim result.is_valid()
  claim every address: Address { not result.is_live(address) }
  claim every page: Int { not result.is_mapped(page) }
  claim result.pages_left() == page_limit - 1

  Memory { runs: Runs.new(page_limit) }
}

pub fn Memory.frame_count(self) -> Size {
  claim if @is_valid() { result == @frames_held() }

  @homes.size - @spare_frames.size
}

// Counts the blocks that are kept from released frames.
pub fn Memory.spare_count(self) -> Size { @storage.spare_count() }

// Counts all the bytes that have ever been moved to give memory back.
pub fn Memory.bytes_moved(self) -> Int { @storage.bytes_moved }

pub fn Memory.table_bytes(self) -> Int {
  room.rows_for(@entries.size) * page_row_size
    + room.rows_for(@homes.size) * frame_row_size
    + @runs.table_bytes()
}

pub inline fn Memory.prefetch_page(self, page: PageId) {
  @entries.prefetch(Int(page))
  @slots.prefetch(Int(page))
}

// Starts to fetch all that a pass reads about a home.
pub inline fn Memory.prefetch_home(self, home: PageId) {
  @prefetch_page(home)
  @links.prefetch(Int(home))
}

pub inline fn Memory.prefetch_frame(self, frame: FrameId) {
  if @homes[frame] is some(home) { @prefetch_home(home) }
}

pub inline fn Memory.prefetch_vacant(self, home: PageId) { @prefetch_slots(home, @vacant(home)) }

// Starts to fetch the bytes in some of a home's slots.
pub inline fn Memory.prefetch_slots(self, home: PageId, slots: Bitmap) {
  entry = @entries[home]
  slots.each(granule => {
    prefetch(@storage.bytes(entry.block, granule * granule_size, entry.slot_size))
  })
}

// Returns the live object that starts at this address.
pub inline fn Memory.find(self, address: Address) -> Object? {
  proved require @is_valid()
  claim (result is not none) == @is_live(address)
  claim if result is some(object) { object.address == address and @is_current(object) }

  entry = try @entries.get(page_number(address))
  if u64(address) % granule_size != 0 { return none }
  if not @slots[page_number(address)].objects.has(granule_of(address)) { return none }
  Object { address, entry }
}

pub fn Memory.size_of(self, object: Object) -> Size {
  claim if @is_current(object) { result == @size_at(object.address) }

  if object.entry.role != :large { return object.entry.slot_size }
  Int(@link(object.page()).page_count) * page_size
}

// Copies one frame's objects into another at the same offsets, points its pages there, and releases
// it. The last of those pages becomes the target's home. Returns the number of bytes copied.
pub fn Memory.merge(edit self, source: FrameId, target: FrameId) -> Int {
  // These are tested on every merge, so a mistake in the search can't overwrite an object.
  require source != target, @home_entry(source).slot_size == @home_entry(target).slot_size
  require not @occupied(source).overlaps(@occupied(target))
  proved require @is_valid() and @can_merge(Int(source), Int(target))
  claim @is_valid() and @keeps_all(old self) and @empties_no_page(old self)
  claim @has_merged(old self, Int(source), Int(target)) and @has_only_released(old self)
  claim @home_at(Int(target)) == (old self).home_at(Int(source))
    or (old self).open_class(@home_at(Int(target))) < 0

  from = @home_entry(source)
  to = @home_entry(target)
  moved = @occupied(source)
  vacant = @vacant(@home(target)).without(moved)
  prove every granule: Granule { moved.has(granule) == @is_taken(Int(source), granule) }
  prove every granule: Granule { not (moved.has(granule) and @is_taken(Int(target), granule)) }
  @copy_slots(source, target, moved)
  spec copied = @storage

  @make_guest(@home(source))
  @make_guest(@home(target))
  @move_pages(source, target, to.block)
  @make_home(@home(target), vacant)
  @release(source, from.block)
  prove @frames_are_valid()
  prove @is_merge_of(old self, Int(source), Int(target))
  proof merge_is_valid(old self, self, Int(source), Int(target))
  proof merge_keeps_all(old self, copied, self, Int(source), Int(target), moved)
  moved.count() * from.slot_size
}

fn Memory.make_guest(edit self, page: PageId) {
  claim @has_new_role(old self, Int(page)) and @entry_at(Int(page)).role == :guest
  claim every granule: Granule { not @is_usable(Int(page), granule) }

  @entries[page].role = :guest
  @slots[Int(page)].usable = Bitmap.empty()
}

fn Memory.make_home(edit self, page: PageId, vacant: Bitmap) {
  claim @has_new_role(old self, Int(page)) and @is_home(Int(page))
  claim every granule: Granule {
    @is_usable(Int(page), granule) == (vacant.has(granule) or @has_object(Int(page), granule))
  }

  @entries[page].role = if vacant.is_empty() { :full_home } else { :open_home }
  @slots[Int(page)].usable = vacant.union(@slots[Int(page)].objects)
}

fn Memory.copy_slots(edit self, source: FrameId, target: FrameId, slots: Bitmap) {
  proved require @is_valid() and source != target
  proved require @frame_class(Int(source)) >= 0 and @frame_class(Int(target)) >= 0
  proved require every granule: Granule {
    if slots.has(granule) { @is_taken(Int(source), granule) }
  }

  claim identical(self, Memory { ..old self, storage: @storage })
  claim has_copied_slots(
    @storage,
    old @storage,
    Int(source),
    Int(target),
    @entry_at(@home_at(Int(source))).class,
    slots,
  )

  from = @home_entry(source)
  to = @home_entry(target)
  proof size_class.slots_are_apart(from.class)
  proof storage.blocks_are_apart(@storage, Int(source), Int(target))
  prove from == @entry_at(@home_at(Int(source)))
    and from.slot_size == size_class.slot_size(from.class)
  prove @storage.blocks.get(Int(source)) == from.block
    and @storage.blocks.get(Int(target)) == to.block
  prove every frame: Int {
    frame == Int(target) or @storage.blocks.get(frame) != to.block
  } by {
    storage.blocks_are_apart(@storage, Int(target), frame)
  }

  var uncopied = copy slots
  while uncopied.pop() is some(granule) {
    invariant identical(self, Memory { ..old self, storage: @storage })
    invariant has_copied_slots(
      @storage,
      old @storage,
      Int(source),
      Int(target),
      from.class,
      slots.without(uncopied),
    )
    invariant every granule: Granule {
      if uncopied.has(granule) { slots.has(granule) }
    }

    decreases uncopied.weight()

    @storage.copy_range(from.block, to.block, granule * granule_size, from.slot_size)
  }
}

// Moves each of one frame's pages to the front of another's list, and points it at that one's
// block.
fn Memory.move_pages(edit self, source: FrameId, target: FrameId, block: Block) {
  proved require lists_are_valid(@links, @homes) and @entries.size == @links.size
  proved require source != target and @home_at(Int(source)) >= 0 and @home_at(Int(target)) >= 0
  claim @has_moved_pages(old self, Int(source), Int(target), block)
  claim @home_at(Int(source)) < 0 and (old self).frame_at(@home_at(Int(target))) == Int(source)

  while @homes[source] is some(page) {
    invariant @has_moved_pages(old self, Int(source), Int(target), block)
    invariant @home_at(Int(source)) >= 0
      or (old self).frame_at(@home_at(Int(target))) == Int(source)

    spec before = self
    spec rank = rank_in(@links, @home_at(Int(target))) + 1
    edit link = @links[Int(page)] else panic("a frame lists only mapped pages")
    @homes[source] = link.next
    link.frame = target
    link.next = replace(edit @homes[target], page)
    link.rank = proof_only(Rank { value: rank })
    @entries[page].block = block
    prove every other: Int {
      if other == Int(page) {
        @frame_at(other) == Int(target)
          and rank_in(@links, other) == rank
          and next_in(@links, other) == before.home_at(Int(target))
      } else {
        @frame_at(other) == before.frame_at(other)
          and rank_in(@links, other) == rank_in(before.links, other)
          and next_in(@links, other) == next_in(before.links, other)
      }
    }

    prove every frame: Int {
      @home_at(frame)
        == if frame == Int(source) {
          next_in(before.links, Int(page))
        } else if frame == Int(target) {
          Int(page)
        } else {
          before.home_at(frame)
        }
    }

    prove lists_are_valid(@links, @homes)
  }
}

// Returns how many spare blocks are worth dropping, or 0 if that's no more than `allowed`.
pub fn Memory.excess(self, allowed: Size) -> Size { @storage.excess(allowed) }

// Gives back the room that dropped blocks have left, unless that would take a long copy.
pub fn Memory.shrink_to_fit(edit self) {
  proved require @is_valid()
  claim @is_valid() and @has_tables_of(old self) and @keeps_all(old self)
  claim @stays_open(old self) and @empties_no_page(old self)
  claim @frames_held() == (old self).frames_held()
  claim @spare_count() == (old self).spare_count()
  claim 0 <= @bytes_moved() - (old self).bytes_moved() <= 2 << 20

  @storage.shrink_to_fit()
}

// Leaves one spare block fewer, which may move one frame's bytes.
pub fn Memory.drop_block(edit self) {
  proved require @is_valid() and @spare_count() > 0
  claim @is_valid() and @has_tables_of(old self) and @keeps_all(old self)
  claim @stays_open(old self) and @empties_no_page(old self)
  claim @frames_held() == (old self).frames_held()
  claim @spare_count() == (old self).spare_count() - 1
  claim 0 <= @bytes_moved() - (old self).bytes_moved() <= page_size

  if @storage.drop_block() is some(move) { @point_pages(move.owner, move.block) }
  proof contents_are_kept(old self, self)
}

// Points all of a frame's pages at the block that its bytes have moved to.
fn Memory.point_pages(edit self, frame: Size, block: Block) {
  proved require lists_are_valid(@links, @homes) and @entries.size == @links.size
  claim identical(self, Memory { ..old self, entries: @entries })
    and @entries.size == old @entries.size
  claim every page: Int {
    was = (old self).entry_at(page)
    @entry_at(page) == if @frame_at(page) == frame { Entry { ..was, block } } else { was }
  }

  var next = @homes[frame]
  while next is some(page) {
    invariant if next is some(page) { @frame_at(Int(page)) == frame }
    invariant every other: Int {
      was = (old self).entry_at(other)
      is_left = next is some(page) and rank_in(@links, other) <= rank_in(@links, Int(page))
      @entry_at(other)
        == if @frame_at(other) == frame and not is_left { Entry { ..was, block } } else { was }
    }

    @entries[page].block = block
    next = (@links[Int(page)] else panic("a frame lists only mapped pages")).next
  }
}

// Returns a range of an object's bytes, which has to pass `slot_has`. It asks for all the bytes at
// once, where a copy would ask for a few at a time.
pub inline fn Memory.fetch(self, object: Object, at: Int, size: Int) -> [u8] {
  proved require @is_valid()
    and @is_current(object)
    and 0 <= at <= at + size <= object.entry.slot_size
  claim @has_range(object.address, at, size) and result.size == size
  claim every i in 0..size { result[i] == @byte(object.address, at + i) }

  start = page_offset(object.address) + at
  proof slot_is_a_piece(self, object, at, size)
  bytes = @storage.bytes(object.entry.block, start, size)
  prefetch(bytes)
  bytes
}

// Does what `store` does, for a range that passes `slot_has`.
pub inline fn Memory.write_slot(edit self, object: Object, at: Int, bytes: [u8]) {
  proved require @is_valid()
    and @is_current(object)
    and 0 <= at
    and at + bytes.size <= object.entry.slot_size
  claim @is_valid()
    and @has_range(object.address, at, bytes.size)
    and @differs_only_in(old self, object.address, at, at + bytes.size)
  claim every i in at..at + bytes.size { @byte(object.address, i) == bytes[i - at] }

  start = page_offset(object.address) + at
  proof slot_is_a_piece(self, object, at, bytes.size)
  @storage.write(object.entry.block, start, bytes)
  proof edit_is_confined(
    old self,
    self,
    object.address,
    at,
    bytes.size,
    page_number(object.address),
    start,
  )
}

// Replaces all of a small object's bytes with these, followed by zeros.
pub inline fn Memory.replace_slot(edit self, object: Object, bytes: [u8]) {
  proved require @is_valid() and @is_current(object) and object.entry.role != :large
  claim @is_valid() and @differs_only_in(old self, object.address, 0, object.entry.slot_size)
  claim every i in 0..object.entry.slot_size { @byte(object.address, i) == (bytes.get(i) else 0) }

  Entry { block, slot_size, .. } = object.entry
  start = page_offset(object.address)
  proof slot_is_a_piece(self, object, 0, slot_size)
  @storage.write_padded(block, start, slot_size, bytes)
  proof edit_is_confined(
    old self,
    self,
    object.address,
    0,
    slot_size,
    page_number(object.address),
    start,
  )
}

// Sets all of a small object's bytes to zero.
pub inline fn Memory.clear_slot(edit self, object: Object) {
  proved require @is_valid() and @is_current(object) and object.entry.role != :large
  claim @is_valid() and @differs_only_in(old self, object.address, 0, object.entry.slot_size)
  claim every i in 0..object.entry.slot_size { @byte(object.address, i) == 0 }

  Entry { block, slot_size, .. } = object.entry
  start = page_offset(object.address)
  proof slot_is_a_piece(self, object, 0, slot_size)
  @storage.clear(block, start, slot_size)
  proof edit_is_confined(
    old self,
    self,
    object.address,
    0,
    slot_size,
    page_number(object.address),
    start,
  )
}

// Copies bytes into an object, starting `at` bytes into it.
pub fn Memory.store(edit self, object: Object, at: Size, bytes: [u8]) {
  proved require @is_valid() and @is_current(object) and @has_range(object.address, at, bytes.size)
  claim @is_valid() and @differs_only_in(old self, object.address, at, at + bytes.size)
  claim every i in at..at + bytes.size { @byte(object.address, i) == bytes[i - at] }

  var done = 0
  while done < bytes.size {
    invariant @is_valid() and @differs_only_in(old self, object.address, at, at + done)
    invariant every i in at..at + done { @byte(object.address, i) == bytes[i - at] }
    decreases bytes.size - done

    Piece { block, start, size } = @piece(object, at + done, bytes.size - done)
    spec before = self
    @storage.write(block, start, bytes[done..done + size])
    proof edit_is_confined(
      before,
      self,
      object.address,
      at + done,
      size,
      page_for(object.address, at + done),
      start,
    )
    done += size
  }
}

// Sets an object's bytes to zero, from `start` up to `end`.
pub fn Memory.clear(edit self, object: Object, start: Size, end: Size) {
  proved require @is_valid() and @is_current(object) and end <= @size_at(object.address)
  claim @is_valid() and @differs_only_in(old self, object.address, start, end)
  claim every i in start..end { @byte(object.address, i) == 0 }

  var at = start
  while at < end {
    invariant start <= at
    invariant @is_valid() and @differs_only_in(old self, object.address, start, end)
    invariant every i in start..min(at, end) { @byte(object.address, i) == 0 }
    decreases end - at

    piece = @piece(object, at, end - at)
    spec before = self
    @storage.clear(piece.block, piece.start, piece.size)
    proof edit_is_confined(
      before,
      self,
      object.address,
      at,
      piece.size,
      page_for(object.address, at),
      piece.start,
    )
    at += piece.size
  }
}

// Fills `out` from an object, starting `at` bytes into it.
pub fn Memory.load(self, object: Object, at: Size, edit out: [u8]) {
  proved require @is_valid() and @is_current(object) and @has_range(object.address, at, out.size)
  claim every i in 0..out.size { out[i] == @byte(object.address, at + i) }

  var done = 0
  while done < out.size {
    invariant every i in 0..done { out[i] == @byte(object.address, at + i) }
    decreases out.size - done

    Piece { block, start, size } = @piece(object, at + done, out.size - done)
    out[done..done + size].copy_from(@storage.bytes(block, start, size))
    done += size
  }
}

// Looks up a range of an object's bytes in the page table, as far as the end of its first page.
inline fn Memory.piece(self, object: Object, at: Size, size: Size) -> Piece {
  spec page = page_for(object.address, at)

  proved require @is_valid() and size >= 1 and @has_range(object.address, at, size)
  claim 1 <= result.size <= size and result.block == @entry_at(page).block
  claim @is_piece(object.address, at, result.size, page, result.start)

  proof bytes_are_placed(self)
  address = object.address + Address(at)
  start = page_offset(address)
  Piece { block: @entries[page_number(address)].block, start, size: min(size, page_size - start) }
}

// Starts to fetch all of some bytes. Most objects are short, and skip the loop, at the risk of
// missing one line.
inline fn prefetch(bytes: [u8]) {
  bytes.prefetch(0)
  bytes.prefetch(bytes.size >> 1)
  bytes.prefetch(bytes.size - 1)
  if bytes.size > 3 * cache_line_size {
    for at in cache_line_size..bytes.size by cache_line_size { bytes.prefetch(at) }
  }
}

fn page_number(address: Address) -> Int { Int(u64(address) / page_size) }

fn page_offset(address: Address) -> Int { Int(u64(address) % page_size) }

fn granule_of(address: Address) -> Granule { page_offset(address) / granule_size }

// Drops just the blocks that are over the limit. A release adds a spare block and lowers the limit
// by one, so it pays for two moves at most.
pub fn Memory.limit_spare(edit self) {
  proved require @is_valid()
  claim @is_valid() and @has_tables_of(old self) and @keeps_all(old self)
  claim @stays_open(old self) and @empties_no_page(old self)
  claim @frames_held() == (old self).frames_held()
  claim @is_trimmed(@frames_held() + spare_allowance) and @over_limit() <= 0
  claim 0
    <= @bytes_moved() - (old self).bytes_moved()
    <= max((old self).over_limit(), 0) * page_size

  while @spare_count() > @frame_count() + spare_allowance {
    invariant 0
      <= @bytes_moved() - (old self).bytes_moved()
      <= ((old self).over_limit() - @over_limit()) * page_size
    decreases @spare_count()

    @drop_block()
  }

  proof spare_is_counted(self)
}
