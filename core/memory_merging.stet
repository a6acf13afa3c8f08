// Merging two frames, once a pass has found that they fit each other.
part of memory

// Copies one frame's objects into another at the same offsets, points its pages there, and releases
// it. The last of those pages becomes the target's home. Returns the number of bytes copied.
pub fn Memory.merge(edit self, source: FrameId, target: FrameId) -> Int {
  // These are tested on every merge, so a mistake in the search can't overwrite an object.
  require source != target, @home_entry(source).slot_size == @home_entry(target).slot_size
  require not @occupied(source).overlaps(@occupied(target))
  proved require @is_valid() and @can_merge(Int(source), Int(target))
  claim @is_valid() and @keeps_all(old self) and @empties_no_page(old self)
  claim @has_merged(old self, Int(source), Int(target)) and @has_only_released(old self)
  claim @home_at(Int(target)) == (old self).home_at(Int(source))
    or (old self).open_class(@home_at(Int(target))) < 0

  from = @home_entry(source)
  to = @home_entry(target)
  moved = @occupied(source)
  vacant = @vacant(@home(target)).without(moved)
  prove every granule: Granule { moved.has(granule) == @is_taken(Int(source), granule) }
  prove every granule: Granule { not (moved.has(granule) and @is_taken(Int(target), granule)) }
  @copy_slots(source, target, moved)
  spec copied = @storage

  @make_guest(@home(source))
  @make_guest(@home(target))
  @move_pages(source, target, to.block)
  @make_home(@home(target), vacant)
  @release(source, from.block)
  prove @frames_are_valid()
  prove @is_merge_of(old self, Int(source), Int(target))
  proof merge_is_valid(old self, self, Int(source), Int(target))
  proof merge_keeps_all(old self, copied, self, Int(source), Int(target), moved)
  moved.count() * from.slot_size
}

fn Memory.make_guest(edit self, page: PageId) {
  claim @has_new_role(old self, Int(page)) and @entry_at(Int(page)).role == :guest
  claim every granule: Granule { not @is_usable(Int(page), granule) }

  @entries[page].role = :guest
  @slots[Int(page)].usable = Bitmap.empty()
}

fn Memory.make_home(edit self, page: PageId, vacant: Bitmap) {
  claim @has_new_role(old self, Int(page)) and @is_home(Int(page))
  claim every granule: Granule {
    @is_usable(Int(page), granule) == (vacant.has(granule) or @has_object(Int(page), granule))
  }

  @entries[page].role = if vacant.is_empty() { :full_home } else { :open_home }
  @slots[Int(page)].usable = vacant.union(@slots[Int(page)].objects)
}

fn Memory.copy_slots(edit self, source: FrameId, target: FrameId, slots: Bitmap) {
  proved require @is_valid() and source != target
  proved require @frame_class(Int(source)) >= 0 and @frame_class(Int(target)) >= 0
  proved require every granule: Granule {
    if slots.has(granule) { @is_taken(Int(source), granule) }
  }

  claim identical(self, Memory { ..old self, storage: @storage })
  claim has_copied_slots(
    @storage,
    old @storage,
    Int(source),
    Int(target),
    @entry_at(@home_at(Int(source))).class,
    slots,
  )

  from = @home_entry(source)
  to = @home_entry(target)
  proof size_class.slots_are_apart(from.class)
  proof storage.blocks_are_apart(@storage, Int(source), Int(target))
  prove from == @entry_at(@home_at(Int(source)))
    and from.slot_size == size_class.slot_size(from.class)
  prove @storage.blocks.get(Int(source)) == from.block
    and @storage.blocks.get(Int(target)) == to.block
  prove every frame: Int {
    frame == Int(target) or @storage.blocks.get(frame) != to.block
  } by {
    storage.blocks_are_apart(@storage, Int(target), frame)
  }

  var uncopied = copy slots
  while uncopied.pop() is some(granule) {
    invariant identical(self, Memory { ..old self, storage: @storage })
    invariant has_copied_slots(
      @storage,
      old @storage,
      Int(source),
      Int(target),
      from.class,
      slots.without(uncopied),
    )
    invariant every granule: Granule {
      if uncopied.has(granule) { slots.has(granule) }
    }

    decreases uncopied.weight()

    @storage.copy_range(from.block, to.block, granule * granule_size, from.slot_size)
  }
}

// Moves each of one frame's pages to the front of another's list, and points it at that one's
// block.
fn Memory.move_pages(edit self, source: FrameId, target: FrameId, block: Block) {
  proved require lists_are_valid(@links, @homes) and @entries.size == @links.size
  proved require source != target and @home_at(Int(source)) >= 0 and @home_at(Int(target)) >= 0
  claim @has_moved_pages(old self, Int(source), Int(target), block)
  claim @home_at(Int(source)) < 0 and (old self).frame_at(@home_at(Int(target))) == Int(source)

  while @homes[source] is some(page) {
    invariant @has_moved_pages(old self, Int(source), Int(target), block)
    invariant @home_at(Int(source)) >= 0
      or (old self).frame_at(@home_at(Int(target))) == Int(source)

    spec before = self
    spec rank = rank_in(@links, @home_at(Int(target))) + 1
    edit link = @links[Int(page)] else panic("a frame lists only mapped pages")
    @homes[source] = link.next
    link.frame = target
    link.next = replace(edit @homes[target], page)
    link.rank = proof_only(Rank { value: rank })
    @entries[page].block = block
    prove every other: Int {
      if other == Int(page) {
        @frame_at(other) == Int(target)
          and rank_in(@links, other) == rank
          and next_in(@links, other) == before.home_at(Int(target))
      } else {
        @frame_at(other) == before.frame_at(other)
          and rank_in(@links, other) == rank_in(before.links, other)
          and next_in(@links, other) == next_in(before.links, other)
      }
    }

    prove every frame: Int {
      @home_at(frame)
        == if frame == Int(source) {
          next_in(before.links, Int(page))
        } else if frame == Int(target) {
          Int(page)
        } else {
          before.home_at(frame)
        }
    }

    prove lists_are_valid(@links, @homes)
  }
}
