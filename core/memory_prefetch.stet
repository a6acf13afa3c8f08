// Asking the processor for tables and bytes before they're needed. None of this changes an answer.
part of memory

const cache_line_size = 64

pub inline fn Memory.prefetch_page(self, page: PageId) {
  @entries.prefetch(Int(page))
  @slots.prefetch(Int(page))
}

// Starts to fetch all that a pass reads about a home.
pub inline fn Memory.prefetch_home(self, home: PageId) {
  @prefetch_page(home)
  @links.prefetch(Int(home))
}

pub inline fn Memory.prefetch_frame(self, frame: FrameId) {
  if @homes[frame] is some(home) { @prefetch_home(home) }
}

pub inline fn Memory.prefetch_vacant(self, home: PageId) { @prefetch_slots(home, @vacant(home)) }

// Starts to fetch the bytes in some of a home's slots.
pub inline fn Memory.prefetch_slots(self, home: PageId, slots: Bitmap) {
  entry = @entries[home]
  slots.each(granule => {
    prefetch(@storage.bytes(entry.block, granule * granule_size, entry.slot_size))
  })
}

// Starts to fetch all of some bytes. Most objects are short, and skip the loop, at the risk of
// missing one line.
inline fn prefetch(bytes: [u8]) {
  bytes.prefetch(0)
  bytes.prefetch(bytes.size >> 1)
  bytes.prefetch(bytes.size - 1)
  if bytes.size > 3 * cache_line_size {
    for at in cache_line_size..bytes.size by cache_line_size { bytes.prefetch(at) }
  }
}
