// Giving memory back. A released frame leaves a spare block in the storage. Dropping one may move
// another frame's bytes, and then that frame's pages have to follow them.
part of memory

// Freeing may leave this many more spare blocks than frames, so that a small heap that fills and
// empties isn't trimmed each time. The public claims don't follow this, and have a limit of their
// own.
const spare_allowance = 1024

// Counts the blocks that are kept from released frames.
pub fn Memory.spare_count(self) -> Size { @storage.spare_count() }

// Counts all the bytes that have ever been moved to give memory back.
pub fn Memory.bytes_moved(self) -> Int { @storage.bytes_moved }

// Returns how many spare blocks are worth dropping, or 0 if that's no more than `allowed`.
pub fn Memory.excess(self, allowed: Size) -> Size { @storage.excess(allowed) }

// Drops just the blocks that are over the limit. A release adds a spare block and lowers the limit
// by one, so it pays for two moves at most.
pub fn Memory.limit_spare(edit self) {
  proved require @is_valid()
  claim @is_valid() and @has_tables_of(old self) and @keeps_all(old self)
  claim @stays_open(old self) and @empties_no_page(old self)
  claim @frames_held() == (old self).frames_held()
  claim @is_trimmed(@frames_held() + spare_allowance) and @over_limit() <= 0
  claim 0
    <= @bytes_moved() - (old self).bytes_moved()
    <= max((old self).over_limit(), 0) * page_size

  while @spare_count() > @frame_count() + spare_allowance {
    invariant 0
      <= @bytes_moved() - (old self).bytes_moved()
      <= ((old self).over_limit() - @over_limit()) * page_size
    decreases @spare_count()

    @drop_block()
  }

  proof spare_is_counted(self)
}

// Leaves one spare block fewer, which may move one frame's bytes.
pub fn Memory.drop_block(edit self) {
  proved require @is_valid() and @spare_count() > 0
  claim @is_valid() and @has_tables_of(old self) and @keeps_all(old self)
  claim @stays_open(old self) and @empties_no_page(old self)
  claim @frames_held() == (old self).frames_held()
  claim @spare_count() == (old self).spare_count() - 1
  claim 0 <= @bytes_moved() - (old self).bytes_moved() <= page_size

  if @storage.drop_block() is some(move) { @point_pages(move.owner, move.block) }
  proof contents_are_kept(old self, self)
}

// Points all of a frame's pages at the block that its bytes have moved to.
fn Memory.point_pages(edit self, frame: Size, block: Block) {
  proved require lists_are_valid(@links, @homes) and @entries.size == @links.size
  claim identical(self, Memory { ..old self, entries: @entries })
    and @entries.size == old @entries.size
  claim every page: Int {
    was = (old self).entry_at(page)
    @entry_at(page) == if @frame_at(page) == frame { Entry { ..was, block } } else { was }
  }

  var next = @homes[frame]
  while next is some(page) {
    invariant if next is some(page) { @frame_at(Int(page)) == frame }
    invariant every other: Int {
      was = (old self).entry_at(other)
      is_left = next is some(page) and rank_in(@links, other) <= rank_in(@links, Int(page))
      @entry_at(other)
        == if @frame_at(other) == frame and not is_left { Entry { ..was, block } } else { was }
    }

    @entries[page].block = block
    next = (@links[Int(page)] else panic("a frame lists only mapped pages")).next
  }
}

// Gives back the room that dropped blocks have left, unless that would take a long copy.
pub fn Memory.shrink_to_fit(edit self) {
  proved require @is_valid()
  claim @is_valid() and @has_tables_of(old self) and @keeps_all(old self)
  claim @stays_open(old self) and @empties_no_page(old self)
  claim @frames_held() == (old self).frames_held()
  claim @spare_count() == (old self).spare_count()
  claim 0 <= @bytes_moved() - (old self).bytes_moved() <= max_shrink_bytes

  @storage.shrink_to_fit()
}
