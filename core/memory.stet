// The simulated machine: physical frames, a page table that maps virtual pages to them, and a
// record of where the objects are. The caller chooses the slots.
import ./bitmap { Bitmap, Granule }
import ./size_class { granule_size, page_size }

// A virtual address, which is a page's number times the page size, plus an offset. It's never 0.
pub type Address = distinct u64

pub type FrameId = index of Memory.frames
type PageId = index of Memory.pages

// An entry of the page table.
type Page {
  frame: FrameId,
  object_size: Size,
  // The objects whose addresses are in this page. Without this, an object in a shared frame could
  // also be reached through the frame's other pages.
  objects: Bitmap = Bitmap.empty(),
  // The next page that maps to the same frame.
  next: PageId? = none,
}

// A released frame keeps its number for reuse, but has no bytes, so an access to it would panic.
type Frame {
  bytes: List<u8> = [],
  // The objects of all the pages that map to this frame.
  occupied: Bitmap = Bitmap.empty(),
  first_page: PageId? = none,
}

pub type Memory {
  pages: List<Page?> = [none],  // Page 0 is never mapped.
  frames: List<Frame> = [],
  spare_pages: List<PageId> = [],
  spare_frames: List<FrameId> = [],
  pub readonly mapped_pages: Size = 0,
}

// A live object, as it was found in the page table. A merge can make `frame` out of date.
pub type Object {
  pub readonly address: Address,
  pub readonly size: Size,
  pub readonly frame: FrameId,
}

pub fn Memory.new() -> Memory { Memory {} }

pub fn Memory.frame_count(self) -> Size { @frames.size - @spare_frames.size }

pub fn Memory.occupied(self, frame: FrameId) -> Bitmap { @frames[frame].occupied }

// Returns the live object that starts at this address.
pub fn Memory.find(self, address: Address) -> Object? {
  page = try try @pages.get(page_number(address))
  offset = page_offset(address)
  if offset % granule_size != 0 or not page.objects.has(offset / granule_size) { return none }
  Object { address, size: page.object_size, frame: page.frame }
}

// Maps a new page of empty slots to a new frame. Returns none if the page numbers are used up.
pub fn Memory.map_slots(edit self, slot_size: Size) -> FrameId? {
  @map(try @reserve_page(), slot_size)
}

// Creates an object of zeros in a vacant slot.
pub fn Memory.occupy(edit self, id: FrameId, granule: Granule) -> Address {
  edit frame = @frames[id]
  page_id = frame.first_page else panic("a frame in use has a page")
  edit page = @pages[page_id] else panic("a frame lists only mapped pages")
  if frame.occupied.has(granule) { panic("a new object's slot is vacant") }

  offset = granule * granule_size
  frame.occupied.add(granule)
  page.objects.add(granule)
  frame.bytes[offset..offset + page.object_size].fill(0)
  Address(Int(page_id) * page_size + offset)
}

// Removes an object. Its page is unmapped with its last object, and its frame is released with its
// last page.
pub fn Memory.vacate(edit self, object: Object) {
  id = PageId(page_number(object.address))
  granule = page_offset(object.address) / granule_size
  @frames[object.frame].occupied.remove(granule)
  @page(id).objects.remove(granule)
  if @page(id).objects.is_empty() {
    @unmap(id)
    @spare_pages.push(id)
  }
}

// Returns the physical address of the byte that's `at` bytes into an object.
pub fn Memory.translate(self, object: Object, at: Size) -> Int {
  require at < object.size

  Int(@page(PageId(page_number(object.address))).frame) * page_size
    + page_offset(object.address)
    + at
}

// Copies bytes into an object, starting `at` bytes into it.
pub fn Memory.store(edit self, object: Object, at: Size, bytes: [u8]) {
  require bytes.size <= object.size - at

  start = page_offset(object.address) + at
  @frames[object.frame].bytes[start..start + bytes.size].copy_from(bytes)
}

// Fills `out` from an object, starting `at` bytes into it.
pub fn Memory.load(self, object: Object, at: Size, edit out: [u8]) {
  require out.size <= object.size - at

  start = page_offset(object.address) + at
  out.copy_from(@frames[object.frame].bytes[start..start + out.size])
}

fn page_number(address: Address) -> Int { Int(u64(address) / page_size) }

fn page_offset(address: Address) -> Int { Int(u64(address) % page_size) }

fn Memory.page(self, id: PageId) -> edit Page { @pages[id] else panic("the page is mapped") }

fn Memory.reserve_page(edit self) -> PageId? {
  if @spare_pages.pop() is some(id) { return id }
  id = PageId(try u32.of(@pages.size))
  @pages.push(none)
  id
}

// Maps a reserved page to a new frame of zeros.
fn Memory.map(edit self, page: PageId, object_size: Size) -> FrameId {
  frame = @spare_frames.pop() else {
    @frames.push(Frame {})
    FrameId(@frames.size - 1)
  }

  @frames[frame] = Frame { bytes: List.filled(page_size, u8(0)), first_page: page }
  @pages[page] = Page { frame, object_size }
  @mapped_pages += 1
  frame
}

fn Memory.unmap(edit self, id: PageId) {
  page = @pages[id].take() else panic("the page is mapped")
  @mapped_pages -= 1
  @frames[page.frame].first_page = page.next
  if page.next is none { @release(page.frame) }
}

// Gives a frame's bytes back to the program.
fn Memory.release(edit self, frame: FrameId) {
  require @frames[frame].first_page is none

  @frames[frame] = Frame {}
  @spare_frames.push(frame)
}
