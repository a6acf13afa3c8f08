// What's always true of a Memory, between the calls of its public methods.
part of memory

// Puts a frame's pages in order, so that its list can be described without following it.
spec data Rank { value: Int }

// These read the tables at any number. A page that's outside them is unmapped, and -1 means none.
spec fn link_in(links: [Link?], page: Int) -> Link? {
  if 0 <= page < links.size { links[page] } else { none }
}

spec fn frame_in(links: [Link?], page: Int) -> Int {
  if link_in(links, page) is some(link) { Int(link.frame) } else { -1 }
}

spec fn next_in(links: [Link?], page: Int) -> Int {
  if link_in(links, page) is some(link) and link.next is some(next) { Int(next) } else { -1 }
}

spec fn rank_in(links: [Link?], page: Int) -> Int {
  if link_in(links, page) is some(link) { link.rank.value } else { 0 }
}

spec fn home_in(homes: [PageId?], frame: Int) -> Int {
  if 0 <= frame < homes.size and homes[frame] is some(home) { Int(home) } else { -1 }
}

pub spec fn Memory.frame_at(self, page: Int) -> Int { frame_in(@links, page) }

pub spec fn Memory.is_mapped(self, page: Int) -> Bool { @frame_at(page) >= 0 }

pub spec fn Memory.home_at(self, frame: Int) -> Int { home_in(@homes, frame) }

pub spec fn Memory.entry_at(self, page: Int) -> Entry { @entries.get(page) else unmapped_entry }

spec fn Memory.first_at(self, page: Int) -> Int {
  if link_in(@links, page) is some(link) { link.first } else { -1 }
}

spec fn Memory.count_at(self, page: Int) -> Int {
  if link_in(@links, page) is some(link) { link.page_count } else { 0 }
}

pub spec fn Memory.has_object(self, page: Int, granule: Granule) -> Bool {
  0 <= page < @slots.size and @slots[page].objects.has(granule)
}

spec fn Memory.is_usable(self, page: Int, granule: Granule) -> Bool {
  0 <= page < @slots.size and @slots[page].usable.has(granule)
}

pub spec fn Memory.is_home(self, page: Int) -> Bool {
  @entry_at(page).role is :open_home | :full_home
}

pub spec fn Memory.is_large(self, page: Int) -> Bool { @entry_at(page).role == :large }

// Returns the size class of a home whose frame has a vacant slot, or -1 for any other page.
pub spec fn Memory.open_class(self, page: Int) -> Int {
  if @entry_at(page).role == :open_home { @entry_at(page).class } else { -1 }
}

// Returns the size class of a frame of small objects, or -1 for any other frame.
pub spec fn Memory.frame_class(self, frame: Int) -> Int {
  if @is_home(@home_at(frame)) { @entry_at(@home_at(frame)).class } else { -1 }
}

// Says whether each home that was open still is.
pub spec fn Memory.stays_open(self, before: Memory) -> Bool { @others_stay_open(before, -1) }

pub spec fn Memory.others_stay_open(self, before: Memory, closed: Int) -> Bool {
  every page: Int {
    page == closed or before.open_class(page) < 0 or @open_class(page) == before.open_class(page)
  }
}

// Says whether a frame has a slot here that a new object may not take.
pub spec fn Memory.is_taken(self, frame: Int, granule: Granule) -> Bool {
  home = @home_at(frame)
  size_class.slot_starts(@entry_at(home).class).has(granule)
    and (@has_object(home, granule) or not @is_usable(home, granule))
}

// Says whether a page has a slot here that a new object may take.
pub spec fn Memory.is_vacant(self, page: Int, granule: Granule) -> Bool {
  size_class.slot_starts(@entry_at(page).class).has(granule)
    and not @is_taken(@frame_at(page), granule)
}

// Says whether a page of small objects is mapped, and yet has none.
pub spec fn Memory.is_empty_page(self, page: Int) -> Bool {
  @is_mapped(page)
    and not @is_large(page)
    and every granule: Granule { not @has_object(page, granule) }
}

// Says whether each empty page was already empty.
pub spec fn Memory.empties_no_page(self, before: Memory) -> Bool { @empties_only(before, -1) }

pub spec fn Memory.empties_only(self, before: Memory, emptied: Int) -> Bool {
  every page: Int {
    if @is_empty_page(page) { page == emptied or before.is_empty_page(page) }
  }
}

pub spec fn Memory.is_held(self, frame: Int) -> Bool { @storage.blocks.has(frame) }

// Counts the page numbers that have never been used.
pub spec fn Memory.pages_left(self) -> Int { @runs.limit - @runs.end }

// Says whether this many pages can be given numbers that have been used before.
pub spec fn Memory.can_reuse(self, page_count: Int) -> Bool { @runs.can_reuse(page_count) }

// Counts the frames that have a block.
pub spec fn Memory.frames_held(self) -> Int { @storage.blocks.size() }

// The spare bytes that trimming may leave. The storage shrinks its last segment only if that halves
// it, so this is half of a 4 MiB segment. The rest of README.md's 8 MiB is left for the segment's
// unused room, which no claim can see. The public claims rest on this, so it's written out, and a
// larger segment breaks them.
pub const max_untrimmed_bytes = 2 << 20

// The bytes that `shrink_to_fit` may move. It copies the last segment only if that's at most half
// full, so this is half of a segment too.
pub const max_shrink_bytes = 2 << 20

// Says whether the storage is smaller than the frames, this many spare ones, and what trimming may
// leave.
pub spec fn Memory.is_trimmed(self, allowed: Int) -> Bool {
  @storage.total_size() < (@frames_held() + allowed) * page_size + max_untrimmed_bytes
}

// Counts the spare blocks beyond those that a free or a step may leave.
pub spec fn Memory.over_limit(self) -> Int { @spare_count() - @frames_held() - spare_allowance }

// Says whether at most two frames' bytes have been moved for each frame that has been released.
pub spec fn Memory.has_paid_for_moves(self, before: Memory) -> Bool {
  @bytes_moved() - before.bytes_moved() <= 2 * page_size * (before.frames_held() - @frames_held())
}

// Says whether the blocks have stayed where they were, though some may have become spare.
pub spec fn Memory.has_only_released(self, before: Memory) -> Bool {
  @bytes_moved() == before.bytes_moved()
    and @spare_count() - before.spare_count() == before.frames_held() - @frames_held()
    and @frames_held() <= before.frames_held()
}

pub proof fn spare_is_counted(memory: Memory) {
  claim memory.storage.total_size() == (memory.frames_held() + memory.spare_count()) * page_size

  storage.blocks_are_counted(memory.storage)
}

pub spec fn Memory.is_valid(self) -> Bool {
  @frames_are_valid() and @roles_are_valid() and @slots_are_valid() and @runs_are_valid()
}

spec fn Memory.frames_are_valid(self) -> Bool {
  1 <= @entries.size <= @runs.end
    and @slots.size == @entries.size
    and @links.size == @entries.size
    and lists_are_valid(@links, @homes)
    and @blocks_are_valid()
    and frames_are_counted(@homes, @spare_frames, @storage.blocks)
}

// A frame's list starts at its home, and has just the pages that map to it, by falling rank.
spec fn lists_are_valid(links: [Link?], homes: [PageId?]) -> Bool {
  opaque

  (every frame: Int {
    home_in(homes, frame) < 0 or frame_in(links, home_in(homes, frame)) == frame
  })
    and (every page: Int {
      frame = frame_in(links, page)
      if frame >= 0 {
        home_in(homes, frame) >= 0 and rank_in(links, page) <= rank_in(links, home_in(homes, frame))
      }
    })
    and (every page: Int {
      next = next_in(links, page)
      if next >= 0 {
        frame_in(links, next) == frame_in(links, page)
          and rank_in(links, next) < rank_in(links, page)
      }
    })
    and every page: Int {
      every other: Int {
        if page != other
            and frame_in(links, page) >= 0
            and frame_in(links, page) == frame_in(links, other)
            and rank_in(links, other) <= rank_in(links, page) {
          next_in(links, page) >= 0
            and rank_in(links, other) <= rank_in(links, next_in(links, page))
        }
      }
    }
}

// A page's entry leads to the bytes of the frame that it maps to.
spec fn Memory.blocks_are_valid(self) -> Bool {
  opaque

  every page: Int {
    if @is_mapped(page) {
      @storage.blocks.get(@frame_at(page)) == @entry_at(page).block
    }
  }
}

// A frame has a block exactly while it has a page, and only a frame with neither is spare.
spec fn frames_are_counted(
  homes: [PageId?],
  spare: [FrameId],
  blocks: SpecMap<Int, Block>,
) -> Bool {
  opaque

  blocks.size() == homes.size - spare.size
    and (every frame: Int { blocks.has(frame) == (home_in(homes, frame) >= 0) })
    and (every frame in spare { Int(frame) < homes.size and home_in(homes, Int(frame)) < 0 })
    and spare.all_distinct(frame => frame)
}

// A guest has its home's size class, and a large object's page shares its frame with no other.
spec fn Memory.roles_are_valid(self) -> Bool {
  opaque

  every page: Int {
    entry = @entry_at(page)
    home = @home_at(@frame_at(page))
    match entry.role {
      :unmapped => not @is_mapped(page)
      :large => @is_mapped(page) and home == page and entry.slot_size == page_size
      :open_home | :full_home =>
        @is_mapped(page) and home == page and entry.slot_size == size_class.slot_size(entry.class)
      :guest => @is_mapped(page)
        and @is_home(home)
        and entry.class == @entry_at(home).class
        and entry.slot_size == size_class.slot_size(entry.class)
    }
  }
}

// Objects are in their class's slots, and no other page of the frame has, or may use, the same one.
spec fn Memory.slots_are_valid(self) -> Bool {
  opaque

  (every page: Int {
    every granule: Granule {
      is_slot = size_class.slot_starts(@entry_at(page).class).has(granule)
      (if @is_usable(page, granule) { @is_home(page) and is_slot })
        and if @has_object(page, granule) {
          @is_mapped(page) and if @is_large(page) { granule == 0 } else { is_slot }
        }
    }
  })
    and every page: Int {
      every other: Int {
        every granule: Granule {
          if @has_object(page, granule) and other != page and @frame_at(other) == @frame_at(page) {
            not @has_object(other, granule) and not @is_usable(other, granule)
          }
        }
      }
    }
}

// A mapped page is in a reserved run, which is either that page or all of one large object's.
spec fn Memory.runs_are_valid(self) -> Bool {
  opaque

  (every page: Int {
    first = @first_at(page)
    if @is_large(page) {
      first <= page < first + @runs.reserved(first) and @is_large(first) and @has_object(first, 0)
    } else {
      not @is_mapped(page) or @runs.reserved(page) == 1
    }
  })
    and every first: Int {
      if @is_large(first) and @has_object(first, 0) {
        @count_at(first) == @runs.reserved(first)
          and @count_at(first) >= 1
          and every page in first..first + @count_at(first) {
            @is_large(page) and @first_at(page) == first
          }
      }
    }
}

// Says whether an object was found since the last edit of its page.
pub spec fn Memory.is_current(self, object: Object) -> Bool {
  @is_live(object.address) and object.entry == @entry_at(page_number(object.address))
}

// Says whether a live object starts at this address.
pub spec fn Memory.is_live(self, address: Address) -> Bool {
  Int(address) % granule_size == 0 and @has_object(page_number(address), granule_of(address))
}

// Says whether a page has the frame, the run and the slots that it had before.
spec fn Memory.keeps_page(self, before: Memory, page: Int) -> Bool {
  @frame_at(page) == before.frame_at(page)
    and @first_at(page) == before.first_at(page)
    and @count_at(page) == before.count_at(page)
}

// Says whether nothing has changed but the storage, and where the entries say its blocks are.
spec fn Memory.has_tables_of(self, before: Memory) -> Bool {
  identical(self, Memory { ..before, entries: @entries, storage: @storage })
    and @entries.size == before.entries.size
    and every page: Int {
      @entry_at(page) == Entry { ..before.entry_at(page), block: @entry_at(page).block }
    }
}

// Says whether nothing has changed but that some of one frame's pages are now another's.
spec fn Memory.has_moved_pages(
  self,
  before: Memory,
  source: Int,
  target: Int,
  block: Block,
) -> Bool {
  identical(self, Memory { ..before, entries: @entries, links: @links, homes: @homes })
    and @entries.size == before.entries.size
    and @links.size == before.links.size
    and @homes.size == before.homes.size
    and lists_are_valid(@links, @homes)
    and @home_at(target) >= 0
    and (every frame: Int {
      frame == source or frame == target or @home_at(frame) == before.home_at(frame)
    })
    and every page: Int {
      @first_at(page) == before.first_at(page)
        and @count_at(page) == before.count_at(page)
        and if @frame_at(page) == before.frame_at(page) {
          @entry_at(page) == before.entry_at(page)
        } else {
          before.frame_at(page) == source
            and @frame_at(page) == target
            and @entry_at(page) == Entry { ..before.entry_at(page), block }
        }
    }
}

// Says whether nothing has changed but one page's role, and the slots that it may use.
spec fn Memory.has_new_role(self, before: Memory, page: Int) -> Bool {
  identical(self, Memory { ..before, entries: @entries, slots: @slots })
    and @entries.size == before.entries.size
    and @slots.size == before.slots.size
    and @entry_at(page) == Entry { ..before.entry_at(page), role: @entry_at(page).role }
    and (every other: Int { other == page or @entry_at(other) == before.entry_at(other) })
    and every other: Int {
      every granule: Granule {
        @has_object(other, granule) == before.has_object(other, granule)
          and (other == page or @is_usable(other, granule) == before.is_usable(other, granule))
      }
    }
}

// Says whether two frames are of one size class, and don't overlap.
pub spec fn Memory.can_merge(self, source: Int, target: Int) -> Bool {
  source != target
    and @frame_class(source) >= 0
    and @frame_class(source) == @frame_class(target)
    and every granule: Granule {
      not (@is_taken(source, granule) and @is_taken(target, granule))
    }
}

// Says whether one frame has gone, another has taken only its slots, and the rest are as they were.
pub spec fn Memory.has_merged(self, before: Memory, source: Int, target: Int) -> Bool {
  @frames_held() == before.frames_held() - 1
    and @keeps_other_frames(before, source, target)
    and @frame_class(target) == before.frame_class(target)
    and every granule: Granule {
      if @is_taken(target, granule) {
        before.is_taken(target, granule) or before.is_taken(source, granule)
      }
    }
}

spec fn Memory.keeps_other_frames(self, before: Memory, source: Int, target: Int) -> Bool {
  (every page: Int {
    page == before.home_at(source)
      or page == before.home_at(target)
      or before.open_class(page) < 0
      or @open_class(page) == before.open_class(page)
  })
    and every frame: Int {
      if frame != source and frame != target {
        @frame_class(frame) == before.frame_class(frame) and every granule: Granule {
          @is_taken(frame, granule) == before.is_taken(frame, granule)
        }
      }
    }
}

// Says whether the tables are what merging two frames should make of them.
spec fn Memory.is_merge_of(self, before: Memory, source: Int, target: Int) -> Bool {
  home = @home_at(target)
  identical(@runs, before.runs)
    and before.frame_at(home) == source
    and @is_home(home)
    and @home_at(source) < 0
    and (every frame: Int {
      frame == source or frame == target or @home_at(frame) == before.home_at(frame)
    })
    and (every page: Int {
      was = before.frame_at(page)
      @frame_at(page) == (if was == source { target } else { was })
        and @first_at(page) == before.first_at(page)
        and @count_at(page) == before.count_at(page)
        and @entry_at(page).class == before.entry_at(page).class
        and @entry_at(page).slot_size == before.entry_at(page).slot_size
        and (page == home
          or @entry_at(page).role
            == if @frame_at(page) == target { :guest } else { before.entry_at(page).role })
    })
    and every page: Int {
      every granule: Granule {
        was_vacant = before.is_usable(before.home_at(target), granule)
          and not before.is_taken(target, granule)
          and not before.is_taken(source, granule)
        @has_object(page, granule) == before.has_object(page, granule)
          and @is_usable(page, granule)
            == if page == home {
              was_vacant or @has_object(page, granule)
            } else {
              @frame_at(page) != target and before.is_usable(page, granule)
            }
      }
    }
}

// There are no more open homes than frames.
pub proof fn open_homes_have_frames(memory: Memory, homes: [PageId]) {
  require memory.is_valid(), homes.all_distinct(home => home)
  require every home in homes { memory.open_class(Int(home)) >= 0 }
  claim homes.size <= memory.frames_held()

  pigeonhole(homes, home => memory.frame_at(Int(home)), memory.storage.blocks.keys())
}

// A frame keeps its block, and isn't given out again, while any page maps to it. Any other has
// none.
pub proof fn frames_are_held_while_mapped(memory: Memory) {
  require memory.is_valid()
  claim every frame: Size {
    memory.is_held(frame) == any page: Int { memory.frame_at(page) == frame }
  }

  claim every frame in memory.spare_frames { not memory.is_held(Int(frame)) }
}

pub proof fn zero_is_not_live(memory: Memory) {
  require memory.is_valid()
  claim not memory.is_live(Address(0))
}

proof fn objects_are_taken(memory: Memory) {
  require memory.is_valid()
  claim every page: Int {
    every granule: Granule {
      if memory.has_object(page, granule) and not memory.is_large(page) {
        memory.is_taken(memory.frame_at(page), granule)
      }
    }
  }
}

proof fn merge_is_valid(before: Memory, merged: Memory, source: Int, target: Int) {
  require before.is_valid(), before.can_merge(source, target)
  require merged.is_merge_of(before, source, target)
  claim merged.roles_are_valid()
  claim merged.slots_are_valid()
  claim merged.runs_are_valid()
  claim merged.frame_class(target) == before.frame_class(target)
  claim every granule: Granule {
    if merged.is_taken(target, granule) {
      before.is_taken(target, granule) or before.is_taken(source, granule)
    }
  }

  claim merged.keeps_other_frames(before, source, target)

  objects_are_taken(before)
  prove every page: Int { merged.is_large(page) == before.is_large(page) }
}
