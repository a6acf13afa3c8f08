// The simulated machine: physical frames, a page table that maps virtual pages to them, and a
// record of where the objects are. The caller chooses the slots.
import ./bitmap { Bitmap, Granule }
import ./size_class { granule_size, page_size }
import ./storage { Block, Storage }

// A virtual address, which is a page's number times the page size, plus an offset. It's never 0.
pub type Address = distinct u64

pub type FrameId = index of Memory.frames
type PageId = index of Memory.pages

// A page's number has to fit in a u32, so the address space has 16 TiB.
const order_count = 32
const max_pages = 1 << order_count

// Freeing may leave this many more spare blocks than frames, so that a small heap that fills and
// empties isn't compacted each time.
const spare_allowance = 256

// An entry of the page table.
type Page {
  frame: FrameId,
  block: Block,  // This is where the frame's bytes are.
  object_size: Size,
  // The objects whose addresses are in this page. Without this, an object in a shared frame could
  // also be reached through the frame's other pages. A large object is only in its first page.
  objects: Bitmap = Bitmap.empty(),
  // The next page that maps to the same frame.
  next: PageId? = none,
}

// A released frame keeps its number for reuse, but has no pages, so an access to it would panic.
type Frame {
  // The small objects of all the pages that map to this frame.
  occupied: Bitmap = Bitmap.empty(),
  first_page: PageId? = none,
}

pub type Memory {
  pages: List<Page?> = [none],  // Page 0 is never mapped.
  frames: List<Frame> = [],
  storage: Storage = Storage.new(),
  // The first page of each run that's no longer in use, by the run's order.
  spare_runs: List<List<PageId>> = List.filled(order_count, List<PageId>()),
  spare_frames: List<FrameId> = [],
  pub readonly mapped_pages: Size = 0,
}

// A live object, as it was found in the page table. A merge can make `frame` out of date.
pub type Object {
  pub readonly address: Address,
  pub readonly size: Size,
  pub readonly frame: FrameId,
}

// Some consecutive bytes of one frame.
data Piece { block: Block, start: Int, size: Int }

pub fn Memory.new() -> Memory { Memory {} }

pub fn Memory.frame_count(self) -> Size { @frames.size - @spare_frames.size }

pub fn Memory.occupied(self, frame: FrameId) -> Bitmap { @frames[frame].occupied }

// Returns the live object that starts at this address.
pub fn Memory.find(self, address: Address) -> Object? {
  page = try try @pages.get(page_number(address))
  offset = page_offset(address)
  if offset % granule_size != 0 or not page.objects.has(offset / granule_size) { return none }
  Object { address, size: page.object_size, frame: page.frame }
}

// Maps a new page of empty slots to a new frame. Returns none if the page numbers are used up.
pub fn Memory.map_slots(edit self, slot_size: Size) -> FrameId? {
  @map(try @reserve_run(1), slot_size)
}

// Creates an object of zeros in a vacant slot. In a shared frame, it gets an address in the first
// page, so that the others empty over time.
pub fn Memory.occupy(edit self, id: FrameId, granule: Granule) -> Address {
  page_id = @first_page(id)
  edit frame = @frames[id]
  edit page = @pages[page_id] else panic("a frame lists only mapped pages")
  if frame.occupied.has(granule) { panic("a new object's slot is vacant") }

  offset = granule * granule_size
  frame.occupied.add(granule)
  page.objects.add(granule)
  @storage.bytes(page.block, offset, page.object_size).fill(0)
  Address(Int(page_id) * page_size + offset)
}

// Removes a small object. Its page is unmapped with its last object, and its frame is released with
// its last page.
pub fn Memory.vacate(edit self, object: Object) {
  id = PageId(page_number(object.address))
  granule = page_offset(object.address) / granule_size
  @frames[object.frame].occupied.remove(granule)
  @page(id).objects.remove(granule)
  if @page(id).objects.is_empty() {
    @unmap(id)
    @spare_runs[0].push(id)
    @trim_after_free()
  }
}

// Creates an object of zeros in consecutive pages, each with a frame to itself. Returns none if the
// page numbers are used up.
pub fn Memory.map_large(edit self, page_count: Size) -> Address? {
  first = try @reserve_run(page_count)
  for index in 0..page_count {
    page = PageId(Int(first) + index)
    _ = @map(page, page_count * page_size)
    @storage.bytes(@page(page).block, 0, page_size).fill(0)
  }

  @page(first).objects.add(0)
  Address(Int(first) * page_size)
}

pub fn Memory.unmap_large(edit self, object: Object) {
  first = page_number(object.address)
  page_count = object.size / page_size
  for index in 0..page_count { @unmap(PageId(first + index)) }
  @spare_runs[run_order(page_count)].push(PageId(first))
  @trim_after_free()
}

// Copies one frame's objects into another at the same offsets, points its pages there, and releases
// it. Returns the number of bytes copied.
pub fn Memory.merge(edit self, source: FrameId, target: FrameId) -> Int {
  // These are tested on every merge, so a mistake in the search can't overwrite an object.
  require source != target, @slot_size(source) == @slot_size(target)
  require not @occupied(source).overlaps(@occupied(target))

  size = @slot_size(source)
  moved = @occupied(source)
  from = @page(@first_page(source)).block
  to = @page(@first_page(target)).block
  moved.each(granule => @storage.copy_range(from, to, granule * granule_size, size))
  @frames[target].occupied = @occupied(target).union(moved)

  while @frames[source].first_page is some(id) {
    edit page = @pages[id] else panic("a frame lists only mapped pages")
    @frames[source].first_page = page.next
    page.frame = target
    page.block = to
    page.next = replace(edit @frames[target].first_page, id)
  }

  @release(source, from)
  moved.count() * size
}

// Returns the physical address of the byte that's `at` bytes into an object.
pub fn Memory.translate(self, object: Object, at: Size) -> Int {
  require at < object.size

  address = object.address + Address(at)
  Int(@page(PageId(page_number(address))).frame) * page_size + page_offset(address)
}

// Copies bytes into an object, starting `at` bytes into it.
pub fn Memory.store(edit self, object: Object, at: Size, bytes: [u8]) {
  require bytes.size <= object.size - at

  var done = 0
  while done < bytes.size {
    decreases bytes.size - done

    Piece { block, start, size } = @piece(object, at + done, bytes.size - done)
    @storage.bytes(block, start, size).copy_from(bytes[done..done + size])
    done += size
  }
}

// Fills `out` from an object, starting `at` bytes into it.
pub fn Memory.load(self, object: Object, at: Size, edit out: [u8]) {
  require out.size <= object.size - at

  var done = 0
  while done < out.size {
    decreases out.size - done

    Piece { block, start, size } = @piece(object, at + done, out.size - done)
    out[done..done + size].copy_from(@storage.bytes(block, start, size))
    done += size
  }
}

// Looks up a range of an object's bytes in the page table, as far as the end of its first page.
inline fn Memory.piece(self, object: Object, at: Size, size: Size) -> Piece {
  address = object.address + Address(at)
  start = page_offset(address)
  Piece {
    block: @page(PageId(page_number(address))).block,
    start,
    size: min(size, page_size - start),
  }
}

fn page_number(address: Address) -> Int { Int(u64(address) / page_size) }

fn page_offset(address: Address) -> Int { Int(u64(address) % page_size) }

fn Memory.page(self, id: PageId) -> edit Page { @pages[id] else panic("the page is mapped") }

fn Memory.first_page(self, frame: FrameId) -> PageId {
  @frames[frame].first_page else panic("a frame in use has a page")
}

fn Memory.slot_size(self, frame: FrameId) -> Size { @page(@first_page(frame)).object_size }

// Returns the first of some consecutive pages that aren't in use.
fn Memory.reserve_run(edit self, count: Size) -> PageId? {
  order = run_order(count)
  if order >= order_count { return none }
  if @spare_runs[order].pop() is some(first) { return first }

  first = @pages.size
  end = first + (1 << order)
  if end > max_pages { return none }
  @pages.grow_to(end, none)
  PageId(first)
}

// A run's length is rounded up to 2 to this power, so that it can be reused without a search. The
// extra pages aren't mapped, and so take no frames.
fn run_order(count: Size) -> Int { u64(count - 1).bit_width() }

// Maps a reserved page to a new frame, whose bytes may be anything.
fn Memory.map(edit self, page: PageId, object_size: Size) -> FrameId {
  frame = @spare_frames.pop() else {
    @frames.push(Frame {})
    FrameId(@frames.size - 1)
  }

  @frames[frame] = Frame { first_page: page }
  @pages[page] = Page { frame, block: @storage.acquire(u32(Int(frame))), object_size }
  @mapped_pages += 1
  frame
}

fn Memory.unmap(edit self, id: PageId) {
  page = @pages[id].take() else panic("the page is mapped")
  @mapped_pages -= 1

  var previous = @first_page(page.frame)
  if previous == id {
    @frames[page.frame].first_page = page.next
    if page.next is none { @release(page.frame, page.block) }
    return
  }

  // Each of a frame's pages has an object, so this list has at most 256 of them.
  while @page(previous).next != id {
    previous = @page(previous).next else panic("a page is in its frame's list")
  }

  @page(previous).next = page.next
}

fn Memory.release(edit self, frame: FrameId, block: Block) {
  require @frames[frame].first_page is none

  @frames[frame] = Frame {}
  @spare_frames.push(frame)
  @storage.release(block)
}

// Waiting until half the blocks are spare means that each release pays for a move or two at most.
fn Memory.trim_after_free(edit self) { @trim(@frame_count() + spare_allowance) }

// Gives the bytes of released frames back to the program, if there are more than `allowed` of them.
pub fn Memory.trim(edit self, allowed: Size) {
  if @storage.spare_count() <= allowed { return }
  @storage.compact((frame, block) => {
    var next = @frames[Int(frame)].first_page
    while next is some(id) {
      edit page = @pages[id] else panic("a frame lists only mapped pages")
      page.block = block
      next = page.next
    }
  })
}
