// The simulated machine: physical frames, a page table that maps virtual pages to them, and a
// record of where the objects are. The caller chooses the slots.
//
// One of a frame's pages is its home, and any others are guests. New objects get addresses in the
// home, so that the guests empty over time. The home also keeps what's known about the frame's
// slots, so the usual call looks at one page and nothing else.
import ./bitmap { Bitmap, Granule }
import ./runs { PageLimit, Runs, max_pages }
import ./size_class { SizeClass, granule_size, page_size }
import ./storage { Block, Storage }

// A virtual address, which is a page's number times the page size, plus an offset. It's never 0.
pub type Address = distinct u64

pub type FrameId = index of Memory.homes
pub type PageId = index of Memory.entries

// Freeing may leave this many more spare blocks than frames, so that a small heap that fills and
// empties isn't trimmed each time.
const spare_allowance = 1024

const cache_line_size = 64

pub type Role =
  | open_home  // Its frame has a vacant slot.
  | full_home
  | guest
  | large  // It's a part of a large object.
  | unmapped

// An entry of the page table. Every read has to wait for one before it can fetch any bytes, so it's
// kept to 8 bytes, and the table mostly stays in the cache.
pub data Entry {
  block: Block,    // This is where the frame's bytes are.
  slot_size: u16,  // A large object's pages each have one slot, which is the whole page.
  class: SizeClass,
  role: Role,
}

// This is one cache line. A call only tests it, so it can be fetched at the same time as the bytes.
type Slots {
  // The objects whose addresses are in this page. Without this, an object in a shared frame could
  // also be reached through the frame's other pages. A large object is only in its first page.
  objects: Bitmap = Bitmap.empty(),
  // A home has the slots that none of its guests is using. Any other page has none.
  usable: Bitmap = Bitmap.empty(),
}

// What's needed about a page less often.
type Link {
  frame: FrameId,
  next: PageId? = none,  // This is the next page that maps to the same frame.
  page_count: u32 = 1,   // This is more than 1 only in the first page of a large object.
}

const unmapped_entry = Entry { block: Block(0), slot_size: 0, class: 0, role: :unmapped }

pub type Memory {
  // These three have an item for each page. Page 0 is never mapped.
  entries: List<Entry> = [unmapped_entry],
  slots: List<Slots> = [Slots {}],
  links: List<Link?> = [none],
  // Each frame's home, which starts the list of its pages. A released frame has none.
  homes: List<PageId?> = [],
  storage: Storage = Storage.new(),
  runs: Runs,
  spare_frames: List<FrameId> = [],
  pub readonly mapped_pages: Size = 0,
}

// A live object, as it was found in the page table. Any edit can make `entry` out of date.
pub type Object { pub readonly address: Address, pub readonly entry: Entry }

// Some consecutive bytes of one frame.
data Piece { block: Block, start: Int, size: Int }

pub inline fn Object.page(self) -> PageId { PageId(page_number(@address)) }

// Says whether a range is all inside the object, and all in its first page.
pub inline fn Object.slot_has(self, at: Int, size: Int) -> Bool {
  at >= 0 and size >= 0 and size <= Int(@entry.slot_size) - at
}

// Only tests pass a limit, since a page table for the whole address space wouldn't fit in memory.
pub fn Memory.new(page_limit: PageLimit = max_pages) -> Memory {
  Memory { runs: Runs.new(page_limit) }
}

pub fn Memory.frame_count(self) -> Size { @homes.size - @spare_frames.size }

pub fn Memory.frame_of(self, page: PageId) -> FrameId { @link(page).frame }

pub fn Memory.home(self, frame: FrameId) -> PageId {
  @homes[frame] else panic("a frame in use has a page")
}

pub fn Memory.role(self, page: PageId) -> Role { @entries[page].role }

// Returns the slots of a home's frame that no page is using.
pub inline fn Memory.vacant(self, home: PageId) -> Bitmap {
  slots = @slots[Int(home)]
  slots.usable.without(slots.objects)
}

// Returns the small objects of all the pages that map to a frame.
pub fn Memory.occupied(self, frame: FrameId) -> Bitmap {
  home = @home(frame)
  size_class.slot_starts(@entries[home].class).without(@vacant(home))
}

pub inline fn Memory.prefetch_page(self, page: PageId) {
  @entries.prefetch(Int(page))
  @slots.prefetch(Int(page))
}

pub inline fn Memory.prefetch_vacant(self, home: PageId) {
  entry = @entries[home]
  @vacant(home).each(granule => {
    prefetch(@storage.bytes(entry.block, granule * granule_size, entry.slot_size))
  })
}

// Returns the live object that starts at this address.
pub inline fn Memory.find(self, address: Address) -> Object? {
  entry = try @entries.get(page_number(address))
  if u64(address) % granule_size != 0 { return none }
  if not @slots[page_number(address)].objects.has(granule_of(address)) { return none }
  Object { address, entry }
}

pub fn Memory.size_of(self, object: Object) -> Size {
  if object.entry.role != :large { return object.entry.slot_size }
  Int(@link(object.page()).page_count) * page_size
}

// Maps a new page of empty slots to a new frame. Returns none if the page numbers are used up.
pub fn Memory.map_slots(edit self, class: SizeClass) -> PageId? {
  page = try @reserve_run(1)
  @map(page, u16(size_class.slot_size(class)), class, :open_home)
  @slots[Int(page)].usable = size_class.slot_starts(class)
  page
}

// Creates an object in a vacant slot, and leaves its bytes as they were. `is_last` says that it's
// the frame's only one.
pub inline fn Memory.occupy(edit self, home: PageId, granule: Granule, is_last: Bool) -> Address {
  edit slots = @slots[Int(home)]
  if not slots.usable.has(granule) or slots.objects.has(granule) {
    panic("a new object's slot is vacant")
  }

  slots.objects.add(granule)
  if is_last { @entries[home].role = :full_home }
  Address(Int(home) * page_size + granule * granule_size)
}

// Removes a small object from a home. Returns true if it was the page's last, and the caller then
// has to unmap the page.
pub inline fn Memory.vacate_home(edit self, object: Object) -> Bool {
  @entries[object.page()].role = :open_home
  edit objects = @slots[Int(object.page())].objects
  objects.remove(granule_of(object.address))
  objects.is_empty()
}

// Unmaps an empty home, and returns the guest that takes its place. If there's none, the frame is
// released.
pub fn Memory.unmap_home(edit self, home: PageId) -> PageId? {
  usable = @slots[Int(home)].usable
  successor = @link(home).next
  if successor is some(page) {
    @entries[page].role = :open_home
    edit slots = @slots[Int(page)]
    slots.usable = usable.union(slots.objects)
  }

  @unmap(home)
  @runs.release(u32(Int(home)), 1)
  @trim_after_free()
  successor
}

// Removes a small object from a guest, which is unmapped with its last one.
pub fn Memory.vacate_guest(edit self, object: Object) {
  page = object.page()
  home = @home(@frame_of(page))
  granule = granule_of(object.address)
  @entries[home].role = :open_home
  @slots[Int(home)].usable.add(granule)
  @slots[Int(page)].objects.remove(granule)
  if @slots[Int(page)].objects.is_empty() {
    @unmap(page)
    @runs.release(u32(Int(page)), 1)
  }
}

// Creates an object in consecutive pages, each with a frame to itself, whose bytes may be anything.
// Returns none if the page numbers are used up.
pub fn Memory.map_large(edit self, page_count: Size) -> Address? {
  first = try @reserve_run(page_count)
  for index in 0..page_count { @map(PageId(Int(first) + index), page_size, 0, :large) }
  @link(first).page_count = u32(page_count)
  @slots[Int(first)].objects.add(0)
  Address(Int(first) * page_size)
}

pub fn Memory.unmap_large(edit self, object: Object) {
  first = object.page()
  page_count = @link(first).page_count
  for index in 0..page_count { @unmap(PageId(Int(first) + index)) }
  @runs.release(u32(Int(first)), page_count)
  @trim_after_free()
}

// Copies one frame's objects into another at the same offsets, points its pages there, and releases
// it. The last of those pages becomes the target's home. Returns the number of bytes copied.
pub fn Memory.merge(edit self, source: FrameId, target: FrameId) -> Int {
  // These are tested on every merge, so a mistake in the search can't overwrite an object.
  require source != target, @home_entry(source).slot_size == @home_entry(target).slot_size
  require not @occupied(source).overlaps(@occupied(target))

  from = @home_entry(source)
  to = @home_entry(target)
  moved = @occupied(source)
  vacant = @vacant(@home(target)).without(moved)
  var uncopied = copy moved
  while uncopied.pop() is some(granule) {
    @storage.copy_range(from.block, to.block, granule * granule_size, from.slot_size)
  }

  for page in [@home(source), @home(target)] {
    @entries[page].role = :guest
    @slots[Int(page)].usable = Bitmap.empty()
  }

  while @homes[source] is some(page) {
    edit link = @links[Int(page)] else panic("a frame lists only mapped pages")
    @homes[source] = link.next
    link.frame = target
    link.next = replace(edit @homes[target], page)
    @entries[page].block = to.block
  }

  home = @home(target)
  @entries[home].role = if vacant.is_empty() { :full_home } else { :open_home }
  @slots[Int(home)].usable = vacant.union(@slots[Int(home)].objects)
  @release(source, from.block)
  moved.count() * from.slot_size
}

// Gives the bytes of released frames back to the program, if that would save over `allowed` frames.
pub fn Memory.trim(edit self, allowed: Size) {
  for move in @storage.trim(allowed) {
    var next = @homes[Int(move.owner)]
    while next is some(page) {
      @entries[page].block = move.block
      next = (@links[Int(page)] else panic("a frame lists only mapped pages")).next
    }
  }
}

// Returns the physical address of the byte that's `at` bytes into an object.
pub fn Memory.translate(self, object: Object, at: Size) -> Int {
  require at < @size_of(object)

  address = object.address + Address(at)
  Int(@frame_of(PageId(page_number(address)))) * page_size + page_offset(address)
}

// Returns a range of an object's bytes, which has to pass `slot_has`. It asks for all the bytes at
// once, where a copy would ask for a few at a time.
pub inline fn Memory.fetch(self, object: Object, at: Int, size: Int) -> [u8] {
  bytes = @storage.bytes(object.entry.block, page_offset(object.address) + at, size)
  prefetch(bytes)
  bytes
}

// Does what `store` does, for a range that passes `slot_has`.
pub inline fn Memory.write_slot(edit self, object: Object, at: Int, bytes: [u8]) {
  @storage.write(object.entry.block, page_offset(object.address) + at, bytes)
}

// Replaces all of a small object's bytes with these, followed by zeros.
pub inline fn Memory.replace_slot(edit self, object: Object, bytes: [u8]) {
  Entry { block, slot_size, .. } = object.entry
  @storage.write_padded(block, page_offset(object.address), slot_size, bytes)
}

// Sets all of a small object's bytes to zero.
pub inline fn Memory.clear_slot(edit self, object: Object) {
  @storage.clear(object.entry.block, page_offset(object.address), object.entry.slot_size)
}

// Copies bytes into an object, starting `at` bytes into it.
pub fn Memory.store(edit self, object: Object, at: Size, bytes: [u8]) {
  require bytes.size <= @size_of(object) - at

  var done = 0
  while done < bytes.size {
    decreases bytes.size - done

    Piece { block, start, size } = @piece(object, at + done, bytes.size - done)
    @storage.write(block, start, bytes[done..done + size])
    done += size
  }
}

// Sets an object's bytes to zero, from `start` up to `end`.
pub fn Memory.clear(edit self, object: Object, start: Size, end: Size) {
  require end <= @size_of(object)

  var at = start
  while at < end {
    decreases end - at

    piece = @piece(object, at, end - at)
    @storage.clear(piece.block, piece.start, piece.size)
    at += piece.size
  }
}

// Fills `out` from an object, starting `at` bytes into it.
pub fn Memory.load(self, object: Object, at: Size, edit out: [u8]) {
  require out.size <= @size_of(object) - at

  var done = 0
  while done < out.size {
    decreases out.size - done

    Piece { block, start, size } = @piece(object, at + done, out.size - done)
    out[done..done + size].copy_from(@storage.bytes(block, start, size))
    done += size
  }
}

// Looks up a range of an object's bytes in the page table, as far as the end of its first page.
inline fn Memory.piece(self, object: Object, at: Size, size: Size) -> Piece {
  address = object.address + Address(at)
  start = page_offset(address)
  Piece { block: @entries[page_number(address)].block, start, size: min(size, page_size - start) }
}

// Starts to fetch all of some bytes. Most objects are short, and skip the loop, at the risk of
// missing one line.
inline fn prefetch(bytes: [u8]) {
  bytes.prefetch(0)
  bytes.prefetch(bytes.size >> 1)
  bytes.prefetch(bytes.size - 1)
  if bytes.size > 3 * cache_line_size {
    for at in cache_line_size..bytes.size by cache_line_size { bytes.prefetch(at) }
  }
}

fn page_number(address: Address) -> Int { Int(u64(address) / page_size) }

fn page_offset(address: Address) -> Int { Int(u64(address) % page_size) }

fn granule_of(address: Address) -> Granule { page_offset(address) / granule_size }

fn Memory.link(self, page: PageId) -> edit Link {
  @links[Int(page)] else panic("the page is mapped")
}

fn Memory.home_entry(self, frame: FrameId) -> Entry { @entries[@home(frame)] }

// Returns the first of some consecutive pages that aren't in use.
fn Memory.reserve_run(edit self, count: Size) -> PageId? {
  first = try @runs.reserve(count)
  @entries.grow_to(@runs.end, unmapped_entry)
  @slots.grow_to(@runs.end, Slots {})
  @links.grow_to(@runs.end, none)
  PageId(first)
}

// Maps a reserved page to a new frame, whose bytes may be anything.
fn Memory.map(edit self, page: PageId, slot_size: u16, class: SizeClass, role: Role) {
  frame = @spare_frames.pop() else {
    @homes.push(none)
    FrameId(@homes.size - 1)
  }

  @homes[frame] = page
  @entries[page] = Entry { block: @storage.acquire(u32(Int(frame))), slot_size, class, role }
  @links[Int(page)] = Link { frame }
  @mapped_pages += 1
}

fn Memory.unmap(edit self, page: PageId) {
  link = @links[Int(page)].take() else panic("the page is mapped")
  entry = replace(edit @entries[page], unmapped_entry)
  @slots[Int(page)] = Slots {}
  @mapped_pages -= 1

  var previous = @home(link.frame)
  if previous == page {
    @homes[link.frame] = link.next
    if link.next is none { @release(link.frame, entry.block) }
    return
  }

  // Each of a frame's pages has an object, so this list has at most 256 of them.
  while @link(previous).next != page {
    previous = @link(previous).next else panic("a page is in its frame's list")
  }

  @link(previous).next = link.next
}

fn Memory.release(edit self, frame: FrameId, block: Block) {
  require @homes[frame] is none

  @spare_frames.push(frame)
  @storage.release(block)
}

// Waiting until half the blocks are spare means that each release pays for a move or two at most.
fn Memory.trim_after_free(edit self) { @trim(@frame_count() + spare_allowance) }
