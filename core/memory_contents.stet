// What a Memory's objects hold, and why an edit of one can't reach another.
part of memory

pub spec fn Memory.size_at(self, address: Address) -> Int {
  page = page_number(address)
  if @is_large(page) { @count_at(page) * page_size } else { @entry_at(page).slot_size }
}

// Says whether a range is all inside a live object.
pub spec fn Memory.has_range(self, address: Address, at: Int, size: Int) -> Bool {
  @is_live(address) and 0 <= at <= at + size <= @size_at(address)
}

// Returns the page that has one byte of an object.
spec fn page_for(address: Address, at: Int) -> Int { (Int(address) + at) / page_size }

spec fn offset_for(address: Address, at: Int) -> Int { (Int(address) + at) % page_size }

// Returns one byte of an object, as the page table leads to it.
pub spec fn Memory.byte(self, address: Address, at: Int) -> u8 {
  @page_byte(page_for(address, at), offset_for(address, at))
}

spec fn Memory.page_byte(self, page: Int, offset: Int) -> u8 {
  @storage.byte(@frame_at(page), offset)
}

// Returns where one byte of an object is in physical memory.
pub spec fn Memory.physical(self, address: Address, at: Int) -> Int {
  @frame_at(page_for(address, at)) * page_size + offset_for(address, at)
}

// Returns where one byte of an object really is, among the storage's blocks.
pub spec fn Memory.stored_at(self, address: Address, at: Int) -> Int {
  Int(@entry_at(page_for(address, at)).block) * page_size + offset_for(address, at)
}

// Says whether nothing has changed but one object's bytes, from `start` up to `end`.
pub spec fn Memory.differs_only_in(
  self,
  before: Memory,
  address: Address,
  start: Int,
  end: Int,
) -> Bool {
  identical(self, Memory { ..before, storage: @storage })
    and @storage.has_blocks_of(before.storage)
    and every other: Address {
      every at in 0..before.size_at(other) {
        if before.is_live(other) and not (other == address and start <= at < end) {
          @byte(other, at) == before.byte(other, at)
        }
      }
    }
}

// Each byte of a small object is in its slot, and each byte of a large one is in its run.
proof fn bytes_are_placed(memory: Memory) {
  require memory.is_valid()
  claim every address: Address {
    every at in 0..memory.size_at(address) {
      first = page_number(address)
      page = page_for(address, at)
      if memory.is_live(address) {
        memory.is_mapped(page)
          and if memory.is_large(first) {
            page_offset(address) == 0 and memory.is_large(page) and memory.first_at(page) == first
          } else {
            page == first and offset_for(address, at) == granule_of(address) * granule_size + at
          }
      }
    }
  }

  slots_fit(memory)
}

proof fn slots_fit(memory: Memory) {
  require memory.is_valid()
  claim every page: Int {
    every granule: Granule {
      if memory.has_object(page, granule) {
        granule * granule_size + memory.entry_at(page).slot_size <= page_size
      }
    }
  } by {
    size_class.slots_are_apart(memory.entry_at(page).class)
  }
}

// Two different bytes of live objects are never in the same place.
pub proof fn bytes_are_apart(memory: Memory, a: Address, i: Int, b: Address, j: Int) {
  require memory.is_valid(), memory.has_range(a, i, 1), memory.has_range(b, j, 1), a != b or i != j
  claim memory.physical(a, i) != memory.physical(b, j)
  claim memory.stored_at(a, i) != memory.stored_at(b, j)

  bytes_are_placed(memory)
  page = page_for(a, i)
  other = page_for(b, j)
  prove memory.is_mapped(page) and memory.is_mapped(other)
  if memory.frame_at(page) != memory.frame_at(other) {
    storage.blocks_are_apart(memory.storage, memory.frame_at(page), memory.frame_at(other))
  } else if memory.is_large(page) {
    // A large object's page has its frame to itself.
    prove page == other
  } else {
    class = memory.entry_at(page).class
    prove not memory.is_large(other) and memory.entry_at(other).class == class
    prove size_class.slot_starts(class).has(granule_of(a))
      and size_class.slot_starts(class).has(granule_of(b))

    // Two small objects in one frame are in different slots, whichever pages they're in.
    prove a == b or granule_of(a) != granule_of(b)
    size_class.slots_are_apart(class)
  }
}

// Says whether some of an object's bytes are the range of a page from `start` on.
spec fn Memory.is_piece(self, address: Address, at: Int, size: Int, page: Int, start: Int) -> Bool {
  @has_range(address, at, size)
    and @is_mapped(page)
    and storage.is_in_block(start, size)
    and page * page_size + start == Int(address) + at
}

// A piece's bytes are the ones at the same offsets in its page's frame.
proof fn piece_is_in_frame(
  memory: Memory,
  address: Address,
  at: Int,
  size: Int,
  page: Int,
  start: Int,
) {
  require memory.is_valid(), memory.is_piece(address, at, size, page, start)
  claim memory.storage.blocks.get(memory.frame_at(page)) == memory.entry_at(page).block
  claim every i in at..at + size {
    memory.byte(address, i) == memory.storage.byte(memory.frame_at(page), start + i - at)
  }
}

// Editing a piece's range of its block changes no other byte of any object.
proof fn edit_is_confined(
  before: Memory,
  edited: Memory,
  address: Address,
  at: Int,
  size: Int,
  page: Int,
  start: Int,
) {
  require before.is_valid(), before.is_piece(address, at, size, page, start)
  require identical(edited, Memory { ..before, storage: edited.storage })
  require edited.storage.differs_only_in(before.storage, before.entry_at(page).block, start, size)
  claim edited.is_valid() and edited.differs_only_in(before, address, at, at + size)
  claim edited.storage.blocks.get(before.frame_at(page)) == before.entry_at(page).block
  claim every i in at..at + size {
    edited.byte(address, i) == edited.storage.byte(before.frame_at(page), start + i - at)
  }

  prove edited.is_valid()

  piece_is_in_frame(edited, address, at, size, page, start)
  prove every other: Address {
    every i in 0..before.size_at(other) {
      if before.is_live(other) and not (other == address and at <= i < at + size) {
        edited.byte(other, i) == before.byte(other, i)
      }
    }
  } by {
    byte_is_outside(before, address, at, size, page, start, other, i)
  }
}

proof fn byte_is_outside(
  memory: Memory,
  address: Address,
  at: Int,
  size: Int,
  page: Int,
  start: Int,
  other: Address,
  i: Int,
) {
  require memory.is_valid(), memory.is_piece(address, at, size, page, start)
  claim if memory.has_range(other, i, 1) and not (other == address and at <= i < at + size) {
    memory.storage.blocks.get(memory.frame_at(page_for(other, i))) != memory.entry_at(page).block
      or not start <= offset_for(other, i) < start + size
  }

  if memory.has_range(other, i, 1)
      and not (other == address and at <= i < at + size)
      and start <= offset_for(other, i) < start + size {
    same_offset = at + offset_for(other, i) - start
    bytes_are_placed(memory)
    bytes_are_apart(memory, address, same_offset, other, i)
  }
}

// A range that passes `slot_has` is one piece.
proof fn slot_is_a_piece(memory: Memory, object: Object, at: Int, size: Int) {
  require memory.is_valid(),
    memory.is_current(object),
    0 <= at <= at + size <= object.entry.slot_size
  claim memory.is_piece(
    object.address,
    at,
    size,
    page_number(object.address),
    page_offset(object.address) + at,
  )

  slots_fit(memory)
}

// Says whether every object that was live, and still is, has the same size and bytes.
pub spec fn Memory.keeps_contents(self, before: Memory) -> Bool {
  every address: Address {
    if before.is_live(address) and @is_live(address) {
      @size_at(address) == before.size_at(address) and every at in 0..before.size_at(address) {
        @byte(address, at) == before.byte(address, at)
      }
    }
  }
}

// Says whether the same objects are live, with the same contents.
pub spec fn Memory.keeps_all(self, before: Memory) -> Bool {
  @keeps_contents(before)
    and every address: Address { @is_live(address) == before.is_live(address) }
}

// Says whether the only change to the objects is that there's a new one at this address.
pub spec fn Memory.has_added(self, before: Memory, address: Address) -> Bool {
  @is_live(address)
    and not before.is_live(address)
    and @keeps_contents(before)
    and every other: Address { other == address or @is_live(other) == before.is_live(other) }
}

// Says whether the only change to the objects is that the one at this address has gone.
pub spec fn Memory.has_removed(self, before: Memory, address: Address) -> Bool {
  @keeps_contents(before) and every other: Address {
    @is_live(other) == (other != address and before.is_live(other))
  }
}

// Says whether every page that was mapped, and still is, leads to the same bytes.
spec fn Memory.keeps_bytes(self, before: Memory) -> Bool {
  every page: Int {
    every offset in 0..page_size {
      if before.is_mapped(page) and @is_mapped(page) {
        @page_byte(page, offset) == before.page_byte(page, offset)
      }
    }
  }
}

// Says whether every page that was mapped, and still is, has objects of the same size.
spec fn Memory.keeps_sizes(self, before: Memory) -> Bool {
  every page: Int {
    if before.is_mapped(page) and @is_mapped(page) {
      @is_large(page) == before.is_large(page)
        and @count_at(page) == before.count_at(page)
        and @entry_at(page).slot_size == before.entry_at(page).slot_size
    }
  }
}

proof fn contents_are_kept(before: Memory, edited: Memory) {
  require before.is_valid(),
    edited.is_valid(),
    edited.keeps_bytes(before),
    edited.keeps_sizes(before)
  claim edited.keeps_contents(before)

  bytes_are_placed(before)
}

// Says whether one frame has been given another's bytes in some slots, and kept its other slots'.
spec fn has_copied_slots(
  storage: Storage,
  before: Storage,
  source: Int,
  target: Int,
  class: SizeClass,
  slots: Bitmap,
) -> Bool {
  storage.has_blocks_of(before)
    and (every frame: Int {
      every offset in 0..page_size {
        frame == target or storage.byte(frame, offset) == before.byte(frame, offset)
      }
    })
    and every granule: Granule {
      start = granule * granule_size
      every offset in start..start + size_class.slot_size(class) {
        if size_class.slot_starts(class).has(granule) {
          storage.byte(target, offset)
            == before.byte(if slots.has(granule) { source } else { target }, offset)
        }
      }
    }
}

proof fn merge_keeps_all(
  before: Memory,
  copied: Storage,
  merged: Memory,
  source: Int,
  target: Int,
  moved: Bitmap,
) {
  require before.is_valid(),
    merged.is_valid(),
    source != target,
    merged.is_merge_of(before, source, target)
  require before.frame_class(source) >= 0, before.frame_class(source) == before.frame_class(target)
  require every granule: Granule { moved.has(granule) == before.is_taken(source, granule) }
  require every granule: Granule {
    not (moved.has(granule) and before.is_taken(target, granule))
  }

  require has_copied_slots(
    copied,
    before.storage,
    source,
    target,
    before.entry_at(before.home_at(source)).class,
    moved,
  )
  require merged.storage.keeps_bytes(copied)
  claim merged.keeps_all(before)

  prove every page: Int { merged.is_large(page) == before.is_large(page) }
  prove every address: Address {
    every at in 0..before.size_at(address) {
      if before.is_live(address) { merged.byte(address, at) == before.byte(address, at) }
    }
  } by {
    bytes_are_placed(before)
    objects_are_taken(before)
    page = page_for(address, at)
    offset = offset_for(address, at)
    frame = before.frame_at(page)
    prove before.is_mapped(page) and merged.is_mapped(page)
    prove merged.byte(address, at) == copied.byte(merged.frame_at(page), offset)
    if frame == source or frame == target {
      class = before.entry_at(before.home_at(source)).class
      prove not before.is_large(page) and before.entry_at(page).class == class
      prove page == page_number(address) and before.size_at(address) == size_class.slot_size(class)
    }
  }
}
