// The simulated machine: physical frames, a page table that maps virtual pages to them, and a
// record of where the objects are. This file has the types, and finds an object by its address.
//
// One of a frame's pages is its home, and any others are guests. New objects get addresses in the
// home unless the caller asks for a guest, so that the guests empty over time. The home also keeps
// what's known about the frame's slots, so the usual call looks at one page and nothing else.
part memory_pages     // The page table
part memory_slots     // Small objects
part memory_large     // Large objects
part memory_merging   // Merging two frames
part memory_spare     // Giving memory back
part memory_bytes     // Reading and writing an object's bytes
part memory_prefetch  // Prefetching
part memory_rules     // What's always true of the tables
part memory_contents  // What the objects hold, for the claims

import ./bitmap { Bitmap, Granule }
import ./room
import ./runs { PageLimit, Runs, max_pages }
import ./size_class { SizeClass, granule_size, max_small_size, page_size }
import ./storage { Block, Storage }

// A virtual address, which is a page's number times the page size, plus an offset. It's never 0.
pub type Address = distinct u64

pub type FrameId = index of Memory.homes
pub type PageId = index of Memory.entries

// These, and the like below, are what a row of each type takes in a table.
const frame_id_bytes = 4
const home_bytes = 8  // This is for a `PageId?`.

pub type Role =
  | open_home  // Its frame has a vacant slot.
  | full_home
  | guest
  | large  // It's a part of a large object.
  | unmapped

// An entry of the page table. Every read has to wait for one before it can fetch any bytes, so it's
// kept to 8 bytes, and the table mostly stays in the cache.
pub data Entry {
  block: Block,    // This is where the frame's bytes are.
  slot_size: u16,  // A large object's pages each have one slot, which is the whole page.
  class: SizeClass,
  role: Role,
}

const entry_bytes = 8

// This is one cache line. A call only tests it, so it can be fetched at the same time as the bytes.
type Slots {
  // The objects whose addresses are in this page. Without this, an object in a shared frame could
  // also be reached through the frame's other pages. A large object is only in its first page.
  objects: Bitmap = Bitmap.empty(),
  // A home has the slots that none of its guests is using. Any other page has none.
  usable: Bitmap = Bitmap.empty(),
}

const slots_bytes = 64

// What's needed about a page less often.
type Link {
  frame: FrameId,
  next: PageId? = none,   // This is the next page that maps to the same frame.
  page_count: u32 = 1,    // This is more than 1 only in the first page of a large object.
  first: ProofOnly<Int>,  // This is the first page of its run.
  rank: ProofOnly<Rank> = proof_only(Rank { value: 0 }),
}

const link_bytes = 24  // This is for a `Link?`.

const unmapped_entry = Entry { block: Block(0), slot_size: 0, class: 0, role: :unmapped }

pub type Memory {
  // These three have an item for each page up to the highest ever mapped. Page 0 is never mapped.
  entries: List<Entry> = [unmapped_entry],
  slots: List<Slots> = [Slots {}],
  links: List<Link?> = [none],
  // Each frame's home, which starts the list of its pages. A released frame has none.
  homes: List<PageId?> = [],
  storage: Storage = Storage.new(),
  runs: Runs,
  spare_frames: List<FrameId> = [],
  pub readonly mapped_pages: Size = 0,
}

// A live object, as it was found in the page table. Any edit can make `entry` out of date.
pub type Object { pub readonly address: Address, pub readonly entry: Entry }

pub inline fn Object.page(self) -> PageId { PageId(page_number(@address)) }

// Says whether a range is all inside the object, and all in its first page.
pub inline fn Object.slot_has(self, at: Int, size: Int) -> Bool {
  at >= 0 and size >= 0 and size <= Int(@entry.slot_size) - at
}

// Says whether the object is small, and one of this size would be in its size class.
pub inline fn Object.has_class_for(self, size: Size) -> Bool {
  @entry.role != :large and size <= max_small_size and size_class.of(size) == @entry.class
}

// Only tests pass a limit, since a page table for the whole address space wouldn't fit in memory.
pub fn Memory.new(page_limit: PageLimit = max_pages) -> Memory {
  claim result.is_valid()
  claim every address: Address { not result.is_live(address) }
  claim every page: Int { not result.is_mapped(page) }
  claim result.pages_left() == page_limit - 1

  Memory { runs: Runs.new(page_limit) }
}

pub fn Memory.frame_count(self) -> Size {
  claim if @is_valid() { result == @frames_held() }

  @homes.size - @spare_frames.size
}

pub fn Memory.table_bytes(self) -> Int {
  // `spare_frames` has room for every frame in `homes`.
  room.rows_for(@entries.size) * (entry_bytes + slots_bytes + link_bytes)
    + room.rows_for(@homes.size) * (home_bytes + frame_id_bytes)
    + @storage.table_bytes()
    + @runs.table_bytes()
}

// Returns the live object that starts at this address.
pub inline fn Memory.find(self, address: Address) -> Object? {
  proved require @is_valid()
  claim (result is not none) == @is_live(address)
  claim if result is some(object) { object.address == address and @is_current(object) }

  entry = try @entries.get(page_number(address))
  if u64(address) % granule_size != 0 { return none }
  if not @slots[page_number(address)].objects.has(granule_of(address)) { return none }
  Object { address, entry }
}

pub fn Memory.size_of(self, object: Object) -> Size {
  claim if @is_current(object) { result == @size_at(object.address) }

  if object.entry.role != :large { return object.entry.slot_size }
  Int(@link(object.page()).page_count) * page_size
}

fn page_number(address: Address) -> Int { Int(u64(address) / page_size) }

fn page_offset(address: Address) -> Int { Int(u64(address) % page_size) }

fn granule_of(address: Address) -> Granule { page_offset(address) / granule_size }
