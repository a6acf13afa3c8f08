// The page table: which frame each page maps to, and how pages are mapped and unmapped.
part of memory

pub fn Memory.frame_of(self, page: PageId) -> FrameId { @link(page).frame }

pub fn Memory.home(self, frame: FrameId) -> PageId {
  @homes[frame] else panic("a frame in use has a page")
}

pub fn Memory.role(self, page: PageId) -> Role { @entries[page].role }

fn Memory.link(self, page: PageId) -> edit Link {
  @links[Int(page)] else panic("the page is mapped")
}

fn Memory.home_entry(self, frame: FrameId) -> Entry { @entries[@home(frame)] }

// Returns the physical address of the byte that's `at` bytes into an object.
pub fn Memory.translate(self, object: Object, at: Size) -> Int {
  require at < @size_of(object)
  proved require @is_valid() and @is_current(object)
  claim result == @physical(object.address, at)

  address = object.address + Address(at)
  Int(@frame_of(PageId(page_number(address)))) * page_size + page_offset(address)
}

// Returns the first of some consecutive pages that aren't in use.
fn Memory.reserve_run(edit self, count: Size) -> PageId? {
  proved require @is_valid() and count >= 1
  claim @is_valid() and identical(@storage, old @storage) and identical(@homes, old @homes)
  claim every page: Int {
    @keeps_page(old self, page)
      and @entry_at(page) == (old self).entry_at(page)
      and every granule: Granule {
        @has_object(page, granule) == (old self).has_object(page, granule)
          and @is_usable(page, granule) == (old self).is_usable(page, granule)
      }
  }

  claim @keeps_all(old self)

  claim if result is some(first) {
    @runs.reserved(Int(first)) == count
      and Int(first) + count <= @entries.size
      and Int(first) >= 1
      and every page in Int(first)..Int(first) + count { not @is_mapped(page) }
  }

  claim @pages_left() > (old self).pages_left() - 2 * count
  claim if (old self).can_reuse(count) {
    result is not none and @pages_left() == (old self).pages_left()
  }

  claim if result is none {
    (old self).pages_left() < 2 * count and identical(self, old self)
  }

  first = try @runs.reserve(count)
  proof runs.runs_are_apart(@runs)
  end = Int(first) + count
  room.grow_to(edit @entries, end, unmapped_entry)
  room.grow_to(edit @slots, end, Slots {})
  room.grow_to(edit @links, end, none)
  proof contents_are_kept(old self, self)
  PageId(first)
}

// Maps a reserved page to a new frame, whose bytes may be anything.
fn Memory.map(
  edit self,
  page: PageId,
  slot_size: u16,
  class: SizeClass,
  role: Role,
  first: ProofOnly<Int>,
) {
  proved require @frames_are_valid() and not @is_mapped(Int(page))
  claim @frames_are_valid() and @keeps_bytes(old self)
  claim identical(@slots, old @slots) and identical(@runs, old @runs)
  claim @over_limit() <= (old self).over_limit()
  claim @is_mapped(Int(page)) and @first_at(Int(page)) == first and @count_at(Int(page)) == 1
  claim @entry_at(Int(page)) == Entry { block: @entry_at(Int(page)).block, slot_size, class, role }
  claim every other: Int {
    if other != Int(page) {
      @keeps_page(old self, other)
        and @entry_at(other) == (old self).entry_at(other)
        and @frame_at(other) != @frame_at(Int(page))
    }
  }

  claim every frame: Int {
    @home_at(frame)
      == if frame == @frame_at(Int(page)) { Int(page) } else { (old self).home_at(frame) }
  }

  frame = @spare_frames.pop() else {
    room.grow_to(edit @homes, @homes.size + 1, none)
    room.reserve(edit @spare_frames, @homes.size)  // A release then never has to grow the list.
    FrameId(@homes.size - 1)
  }

  @homes[frame] = page
  @entries[page] = Entry { block: @storage.acquire(u32(Int(frame))), slot_size, class, role }
  @links[Int(page)] = Link { frame, first }
  @mapped_pages += 1
}

fn Memory.unmap(edit self, page: PageId) {
  proved require @frames_are_valid()
  claim @frames_are_valid() and @keeps_bytes(old self) and identical(@runs, old @runs)
  claim @has_only_released(old self)
  claim @entries == (old @entries).with_item_at(Int(page), unmapped_entry)
  claim @slots == (old @slots).with_item_at(Int(page), Slots {})
  claim not @is_mapped(Int(page))
    and every other: Int { other == Int(page) or @keeps_page(old self, other) }
  claim every frame: Int {
    was = (old self).home_at(frame)
    @home_at(frame) == if was == Int(page) { next_in(old @links, Int(page)) } else { was }
  }

  claim @frames_held() == (old self).frames_held()
    or (old self).home_at((old self).frame_at(Int(page))) == Int(page)

  link = @links[Int(page)].take() else panic("the page is mapped")
  entry = replace(edit @entries[page], unmapped_entry)
  @slots[Int(page)] = Slots {}
  @mapped_pages -= 1

  var previous = @home(link.frame)
  if previous == page {
    @homes[link.frame] = link.next
    if link.next is none { @release(link.frame, entry.block) }
    return
  }

  // Each of a frame's pages has an object, so this list has at most 256 of them.
  while @link(previous).next != page {
    invariant @frame_at(Int(previous)) == Int(link.frame)

    previous = @link(previous).next else panic("a page is in its frame's list")
  }

  @link(previous).next = link.next
}

fn Memory.release(edit self, frame: FrameId, block: Block) {
  require @homes[frame] is none

  // A frame is released only when nothing maps to it.
  proved require every page: Int { @frame_at(page) != Int(frame) }
  proved require @storage.blocks.get(Int(frame)) == block
  claim identical(self, Memory { ..old self, spare_frames: @spare_frames, storage: @storage })
  claim @spare_frames == old @spare_frames + [frame] and @storage.keeps_bytes(old @storage)
  claim identical(@storage.blocks, (old @storage.blocks).without(Int(frame)))
  claim @has_only_released(old self)

  @spare_frames.push(frame)
  @storage.release(block)
}
