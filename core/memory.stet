// The simulated machine: physical frames, a page table that maps virtual pages to them, and a
// record of where the objects are. The caller chooses the slots.
//
// One of a frame's pages is its home, and any others are guests. New objects get addresses in the
// home unless the caller asks for a guest, so that the guests empty over time. The home also keeps
// what's known about the frame's slots, so the usual call looks at one page and nothing else.
part memory_pages
part memory_large
part memory_slots
part memory_merging
part memory_spare
part memory_rules
part memory_contents

import ./bitmap { Bitmap, Granule }
import ./room
import ./runs { PageLimit, Runs, max_pages }
import ./size_class { SizeClass, granule_size, max_small_size, page_size }
import ./storage { Block, Storage }

// A virtual address, which is a page's number times the page size, plus an offset. It's never 0.
pub type Address = distinct u64

pub type FrameId = index of Memory.homes
pub type PageId = index of Memory.entries

const cache_line_size = 64

// The bytes that a page takes in `entries`, `slots` and `links`.
const page_row_size = 8 + 64 + 24

// The bytes that a frame takes in `homes`, in `spare_frames` and in the storage's two tables. Those
// keep room for the most frames that there have been, which is as many as `homes` has.
const frame_row_size = 8 + 4 + 4 + 4

pub type Role =
  | open_home  // Its frame has a vacant slot.
  | full_home
  | guest
  | large  // It's a part of a large object.
  | unmapped

// An entry of the page table. Every read has to wait for one before it can fetch any bytes, so it's
// kept to 8 bytes, and the table mostly stays in the cache.
pub data Entry {
  block: Block,    // This is where the frame's bytes are.
  slot_size: u16,  // A large object's pages each have one slot, which is the whole page.
  class: SizeClass,
  role: Role,
}

// This is one cache line. A call only tests it, so it can be fetched at the same time as the bytes.
type Slots {
  // The objects whose addresses are in this page. Without this, an object in a shared frame could
  // also be reached through the frame's other pages. A large object is only in its first page.
  objects: Bitmap = Bitmap.empty(),
  // A home has the slots that none of its guests is using. Any other page has none.
  usable: Bitmap = Bitmap.empty(),
}

// What's needed about a page less often.
type Link {
  frame: FrameId,
  next: PageId? = none,   // This is the next page that maps to the same frame.
  page_count: u32 = 1,    // This is more than 1 only in the first page of a large object.
  first: ProofOnly<Int>,  // This is the first page of its run.
  rank: ProofOnly<Rank> = proof_only(Rank { value: 0 }),
}

const unmapped_entry = Entry { block: Block(0), slot_size: 0, class: 0, role: :unmapped }

pub type Memory {
  // These three have an item for each page up to the highest ever mapped. Page 0 is never mapped.
  entries: List<Entry> = [unmapped_entry],
  slots: List<Slots> = [Slots {}],
  links: List<Link?> = [none],
  // Each frame's home, which starts the list of its pages. A released frame has none.
  homes: List<PageId?> = [],
  storage: Storage = Storage.new(),
  runs: Runs,
  spare_frames: List<FrameId> = [],
  pub readonly mapped_pages: Size = 0,
}

// A live object, as it was found in the page table. Any edit can make `entry` out of date.
pub type Object { pub readonly address: Address, pub readonly entry: Entry }

// Some consecutive bytes of one frame.
data Piece { block: Block, start: Int, size: Int }

pub inline fn Object.page(self) -> PageId { PageId(page_number(@address)) }

// Says whether a range is all inside the object, and all in its first page.
pub inline fn Object.slot_has(self, at: Int, size: Int) -> Bool {
  at >= 0 and size >= 0 and size <= Int(@entry.slot_size) - at
}

// Says whether the object is small, and one of this size would be in its size class.
pub inline fn Object.has_class_for(self, size: Size) -> Bool {
  @entry.role != :large and size <= max_small_size and size_class.of(size) == @entry.class
}

// Only tests pass a limit, since a page table for the whole address space wouldn't fit in memory.
pub fn Memory.new(page_limit: PageLimit = max_pages) -> Memory {
  claim result.is_valid()
  claim every address: Address { not result.is_live(address) }
  claim every page: Int { not result.is_mapped(page) }
  claim result.pages_left() == page_limit - 1

  Memory { runs: Runs.new(page_limit) }
}

pub fn Memory.frame_count(self) -> Size {
  claim if @is_valid() { result == @frames_held() }

  @homes.size - @spare_frames.size
}

pub fn Memory.table_bytes(self) -> Int {
  room.rows_for(@entries.size) * page_row_size
    + room.rows_for(@homes.size) * frame_row_size
    + @runs.table_bytes()
}

pub inline fn Memory.prefetch_page(self, page: PageId) {
  @entries.prefetch(Int(page))
  @slots.prefetch(Int(page))
}

// Starts to fetch all that a pass reads about a home.
pub inline fn Memory.prefetch_home(self, home: PageId) {
  @prefetch_page(home)
  @links.prefetch(Int(home))
}

pub inline fn Memory.prefetch_frame(self, frame: FrameId) {
  if @homes[frame] is some(home) { @prefetch_home(home) }
}

pub inline fn Memory.prefetch_vacant(self, home: PageId) { @prefetch_slots(home, @vacant(home)) }

// Starts to fetch the bytes in some of a home's slots.
pub inline fn Memory.prefetch_slots(self, home: PageId, slots: Bitmap) {
  entry = @entries[home]
  slots.each(granule => {
    prefetch(@storage.bytes(entry.block, granule * granule_size, entry.slot_size))
  })
}

// Returns the live object that starts at this address.
pub inline fn Memory.find(self, address: Address) -> Object? {
  proved require @is_valid()
  claim (result is not none) == @is_live(address)
  claim if result is some(object) { object.address == address and @is_current(object) }

  entry = try @entries.get(page_number(address))
  if u64(address) % granule_size != 0 { return none }
  if not @slots[page_number(address)].objects.has(granule_of(address)) { return none }
  Object { address, entry }
}

pub fn Memory.size_of(self, object: Object) -> Size {
  claim if @is_current(object) { result == @size_at(object.address) }

  if object.entry.role != :large { return object.entry.slot_size }
  Int(@link(object.page()).page_count) * page_size
}

// Returns a range of an object's bytes, which has to pass `slot_has`. It asks for all the bytes at
// once, where a copy would ask for a few at a time.
pub inline fn Memory.fetch(self, object: Object, at: Int, size: Int) -> [u8] {
  proved require @is_valid()
    and @is_current(object)
    and 0 <= at <= at + size <= object.entry.slot_size
  claim @has_range(object.address, at, size) and result.size == size
  claim every i in 0..size { result[i] == @byte(object.address, at + i) }

  start = page_offset(object.address) + at
  proof slot_is_a_piece(self, object, at, size)
  bytes = @storage.bytes(object.entry.block, start, size)
  prefetch(bytes)
  bytes
}

// Does what `store` does, for a range that passes `slot_has`.
pub inline fn Memory.write_slot(edit self, object: Object, at: Int, bytes: [u8]) {
  proved require @is_valid()
    and @is_current(object)
    and 0 <= at
    and at + bytes.size <= object.entry.slot_size
  claim @is_valid()
    and @has_range(object.address, at, bytes.size)
    and @differs_only_in(old self, object.address, at, at + bytes.size)
  claim every i in at..at + bytes.size { @byte(object.address, i) == bytes[i - at] }

  start = page_offset(object.address) + at
  proof slot_is_a_piece(self, object, at, bytes.size)
  @storage.write(object.entry.block, start, bytes)
  proof edit_is_confined(
    old self,
    self,
    object.address,
    at,
    bytes.size,
    page_number(object.address),
    start,
  )
}

// Replaces all of a small object's bytes with these, followed by zeros.
pub inline fn Memory.replace_slot(edit self, object: Object, bytes: [u8]) {
  proved require @is_valid() and @is_current(object) and object.entry.role != :large
  claim @is_valid() and @differs_only_in(old self, object.address, 0, object.entry.slot_size)
  claim every i in 0..object.entry.slot_size { @byte(object.address, i) == (bytes.get(i) else 0) }

  Entry { block, slot_size, .. } = object.entry
  start = page_offset(object.address)
  proof slot_is_a_piece(self, object, 0, slot_size)
  @storage.write_padded(block, start, slot_size, bytes)
  proof edit_is_confined(
    old self,
    self,
    object.address,
    0,
    slot_size,
    page_number(object.address),
    start,
  )
}

// Sets all of a small object's bytes to zero.
pub inline fn Memory.clear_slot(edit self, object: Object) {
  proved require @is_valid() and @is_current(object) and object.entry.role != :large
  claim @is_valid() and @differs_only_in(old self, object.address, 0, object.entry.slot_size)
  claim every i in 0..object.entry.slot_size { @byte(object.address, i) == 0 }

  Entry { block, slot_size, .. } = object.entry
  start = page_offset(object.address)
  proof slot_is_a_piece(self, object, 0, slot_size)
  @storage.clear(block, start, slot_size)
  proof edit_is_confined(
    old self,
    self,
    object.address,
    0,
    slot_size,
    page_number(object.address),
    start,
  )
}

// Copies bytes into an object, starting `at` bytes into it.
pub fn Memory.store(edit self, object: Object, at: Size, bytes: [u8]) {
  proved require @is_valid() and @is_current(object) and @has_range(object.address, at, bytes.size)
  claim @is_valid() and @differs_only_in(old self, object.address, at, at + bytes.size)
  claim every i in at..at + bytes.size { @byte(object.address, i) == bytes[i - at] }

  var done = 0
  while done < bytes.size {
    invariant @is_valid() and @differs_only_in(old self, object.address, at, at + done)
    invariant every i in at..at + done { @byte(object.address, i) == bytes[i - at] }
    decreases bytes.size - done

    Piece { block, start, size } = @piece(object, at + done, bytes.size - done)
    spec before = self
    @storage.write(block, start, bytes[done..done + size])
    proof edit_is_confined(
      before,
      self,
      object.address,
      at + done,
      size,
      page_for(object.address, at + done),
      start,
    )
    done += size
  }
}

// Sets an object's bytes to zero, from `start` up to `end`.
pub fn Memory.clear(edit self, object: Object, start: Size, end: Size) {
  proved require @is_valid() and @is_current(object) and end <= @size_at(object.address)
  claim @is_valid() and @differs_only_in(old self, object.address, start, end)
  claim every i in start..end { @byte(object.address, i) == 0 }

  var at = start
  while at < end {
    invariant start <= at
    invariant @is_valid() and @differs_only_in(old self, object.address, start, end)
    invariant every i in start..min(at, end) { @byte(object.address, i) == 0 }
    decreases end - at

    piece = @piece(object, at, end - at)
    spec before = self
    @storage.clear(piece.block, piece.start, piece.size)
    proof edit_is_confined(
      before,
      self,
      object.address,
      at,
      piece.size,
      page_for(object.address, at),
      piece.start,
    )
    at += piece.size
  }
}

// Fills `out` from an object, starting `at` bytes into it.
pub fn Memory.load(self, object: Object, at: Size, edit out: [u8]) {
  proved require @is_valid() and @is_current(object) and @has_range(object.address, at, out.size)
  claim every i in 0..out.size { out[i] == @byte(object.address, at + i) }

  var done = 0
  while done < out.size {
    invariant every i in 0..done { out[i] == @byte(object.address, at + i) }
    decreases out.size - done

    Piece { block, start, size } = @piece(object, at + done, out.size - done)
    out[done..done + size].copy_from(@storage.bytes(block, start, size))
    done += size
  }
}

// Looks up a range of an object's bytes in the page table, as far as the end of its first page.
inline fn Memory.piece(self, object: Object, at: Size, size: Size) -> Piece {
  spec page = page_for(object.address, at)

  proved require @is_valid() and size >= 1 and @has_range(object.address, at, size)
  claim 1 <= result.size <= size and result.block == @entry_at(page).block
  claim @is_piece(object.address, at, result.size, page, result.start)

  proof bytes_are_placed(self)
  address = object.address + Address(at)
  start = page_offset(address)
  Piece { block: @entries[page_number(address)].block, start, size: min(size, page_size - start) }
}

// Starts to fetch all of some bytes. Most objects are short, and skip the loop, at the risk of
// missing one line.
inline fn prefetch(bytes: [u8]) {
  bytes.prefetch(0)
  bytes.prefetch(bytes.size >> 1)
  bytes.prefetch(bytes.size - 1)
  if bytes.size > 3 * cache_line_size {
    for at in cache_line_size..bytes.size by cache_line_size { bytes.prefetch(at) }
  }
}

fn page_number(address: Address) -> Int { Int(u64(address) / page_size) }

fn page_offset(address: Address) -> Int { Int(u64(address) % page_size) }

fn granule_of(address: Address) -> Granule { page_offset(address) / granule_size }
