// Reading and writing an object's bytes. The inline calls take a range that's all in one slot, and
// `store`, `clear` and `load` take any range, a page at a time.
part of memory

// Some consecutive bytes of one frame.
data Piece { block: Block, start: Int, size: Int }

// Returns a range of an object's bytes, which has to pass `slot_has`. It asks for all the bytes at
// once, where a copy would ask for a few at a time.
pub inline fn Memory.fetch(self, object: Object, at: Int, size: Int) -> [u8] {
  proved require @is_valid()
    and @is_current(object)
    and 0 <= at <= at + size <= object.entry.slot_size
  claim @has_range(object.address, at, size) and result.size == size
  claim every i in 0..size { result[i] == @byte(object.address, at + i) }

  start = page_offset(object.address) + at
  proof slot_is_a_piece(self, object, at, size)
  bytes = @storage.bytes(object.entry.block, start, size)
  prefetch(bytes)
  bytes
}

// Does what `store` does, for a range that passes `slot_has`.
pub inline fn Memory.write_slot(edit self, object: Object, at: Int, bytes: [u8]) {
  proved require @is_valid()
    and @is_current(object)
    and 0 <= at
    and at + bytes.size <= object.entry.slot_size
  claim @is_valid()
    and @has_range(object.address, at, bytes.size)
    and @differs_only_in(old self, object.address, at, at + bytes.size)
  claim every i in at..at + bytes.size { @byte(object.address, i) == bytes[i - at] }

  start = page_offset(object.address) + at
  proof slot_is_a_piece(self, object, at, bytes.size)
  @storage.write(object.entry.block, start, bytes)
  proof edit_is_confined(
    old self,
    self,
    object.address,
    at,
    bytes.size,
    page_number(object.address),
    start,
  )
}

// Replaces all of a small object's bytes with these, followed by zeros.
pub inline fn Memory.replace_slot(edit self, object: Object, bytes: [u8]) {
  proved require @is_valid() and @is_current(object) and object.entry.role != :large
  claim @is_valid() and @differs_only_in(old self, object.address, 0, object.entry.slot_size)
  claim every i in 0..object.entry.slot_size { @byte(object.address, i) == (bytes.get(i) else 0) }

  Entry { block, slot_size, .. } = object.entry
  start = page_offset(object.address)
  proof slot_is_a_piece(self, object, 0, slot_size)
  @storage.write_padded(block, start, slot_size, bytes)
  proof edit_is_confined(
    old self,
    self,
    object.address,
    0,
    slot_size,
    page_number(object.address),
    start,
  )
}

// Sets all of a small object's bytes to zero.
pub inline fn Memory.clear_slot(edit self, object: Object) {
  proved require @is_valid() and @is_current(object) and object.entry.role != :large
  claim @is_valid() and @differs_only_in(old self, object.address, 0, object.entry.slot_size)
  claim every i in 0..object.entry.slot_size { @byte(object.address, i) == 0 }

  Entry { block, slot_size, .. } = object.entry
  start = page_offset(object.address)
  proof slot_is_a_piece(self, object, 0, slot_size)
  @storage.clear(block, start, slot_size)
  proof edit_is_confined(
    old self,
    self,
    object.address,
    0,
    slot_size,
    page_number(object.address),
    start,
  )
}

// Copies bytes into an object, starting `at` bytes into it.
pub fn Memory.store(edit self, object: Object, at: Size, bytes: [u8]) {
  proved require @is_valid() and @is_current(object) and @has_range(object.address, at, bytes.size)
  claim @is_valid() and @differs_only_in(old self, object.address, at, at + bytes.size)
  claim every i in at..at + bytes.size { @byte(object.address, i) == bytes[i - at] }

  var done = 0
  while done < bytes.size {
    invariant @is_valid() and @differs_only_in(old self, object.address, at, at + done)
    invariant every i in at..at + done { @byte(object.address, i) == bytes[i - at] }
    decreases bytes.size - done

    Piece { block, start, size } = @piece(object, at + done, bytes.size - done)
    spec before = self
    @storage.write(block, start, bytes[done..done + size])
    proof edit_is_confined(
      before,
      self,
      object.address,
      at + done,
      size,
      page_for(object.address, at + done),
      start,
    )
    done += size
  }
}

// Sets an object's bytes to zero, from `start` up to `end`.
pub fn Memory.clear(edit self, object: Object, start: Size, end: Size) {
  proved require @is_valid() and @is_current(object) and end <= @size_at(object.address)
  claim @is_valid() and @differs_only_in(old self, object.address, start, end)
  claim every i in start..end { @byte(object.address, i) == 0 }

  var at = start
  while at < end {
    invariant start <= at
    invariant @is_valid() and @differs_only_in(old self, object.address, start, end)
    invariant every i in start..min(at, end) { @byte(object.address, i) == 0 }
    decreases end - at

    piece = @piece(object, at, end - at)
    spec before = self
    @storage.clear(piece.block, piece.start, piece.size)
    proof edit_is_confined(
      before,
      self,
      object.address,
      at,
      piece.size,
      page_for(object.address, at),
      piece.start,
    )
    at += piece.size
  }
}

// Fills `out` from an object, starting `at` bytes into it.
pub fn Memory.load(self, object: Object, at: Size, edit out: [u8]) {
  proved require @is_valid() and @is_current(object) and @has_range(object.address, at, out.size)
  claim every i in 0..out.size { out[i] == @byte(object.address, at + i) }

  var done = 0
  while done < out.size {
    invariant every i in 0..done { out[i] == @byte(object.address, at + i) }
    decreases out.size - done

    Piece { block, start, size } = @piece(object, at + done, out.size - done)
    out[done..done + size].copy_from(@storage.bytes(block, start, size))
    done += size
  }
}

// Looks up a range of an object's bytes in the page table, as far as the end of its first page.
inline fn Memory.piece(self, object: Object, at: Size, size: Size) -> Piece {
  spec page = page_for(object.address, at)

  proved require @is_valid() and size >= 1 and @has_range(object.address, at, size)
  claim 1 <= result.size <= size and result.block == @entry_at(page).block
  claim @is_piece(object.address, at, result.size, page, result.start)

  proof bytes_are_placed(self)
  address = object.address + Address(at)
  start = page_offset(address)
  Piece { block: @entries[page_number(address)].block, start, size: min(size, page_size - start) }
}
