// The slots of small objects: which are vacant, and how objects come and go in them. The caller
// chooses the slots.
part of memory

// Returns the slots of a home's frame that no page is using.
pub inline fn Memory.vacant(self, home: PageId) -> Bitmap {
  claim every granule: Granule {
    result.has(granule) == (@is_usable(Int(home), granule) and not @has_object(Int(home), granule))
  }

  slots = @slots[Int(home)]
  slots.usable.without(slots.objects)
}

// Returns the small objects of all the pages that map to a frame.
pub fn Memory.occupied(self, frame: FrameId) -> Bitmap {
  claim every granule: Granule { result.has(granule) == @is_taken(Int(frame), granule) }

  home = @home(frame)
  size_class.slot_starts(@entries[home].class).without(@vacant(home))
}

// Does what `occupied` does, if the frame is held for this size class and has a vacant slot.
pub fn Memory.occupied_if_open(self, frame: FrameId, class: SizeClass) -> Bitmap? {
  claim (result is not none) == (@open_class(@home_at(Int(frame))) == class)
  claim if result is some(occupied) {
    every granule: Granule { occupied.has(granule) == @is_taken(Int(frame), granule) }
  }

  entry = @entries[try @homes[frame]]
  if entry.role == :open_home and entry.class == class { @occupied(frame) } else { none }
}

// Maps a new page of empty slots to a new frame. Returns none if the page numbers are used up.
pub fn Memory.map_slots(edit self, class: SizeClass) -> PageId? {
  proved require @is_valid()
  claim @is_valid() and @stays_open(old self)
  claim if result is some(page) {
    (old self).open_class(Int(page)) < 0 and @open_class(Int(page)) == class
  }

  claim @keeps_all(old self)
  claim @empties_only(old self, if result is some(page) { Int(page) } else { -1 })
  claim @pages_left() >= (old self).pages_left() - 1
  claim @over_limit() <= (old self).over_limit()
  claim if (old self).can_reuse(1) {
    result is not none and @pages_left() == (old self).pages_left()
  }

  claim if result is none { (old self).pages_left() < 2 and identical(self, old self) }

  page = try @reserve_run(1)
  @map(page, u16(size_class.slot_size(class)), class, :open_home, proof_only(Int(page)))
  @slots[Int(page)].usable = size_class.slot_starts(class)
  proof contents_are_kept(old self, self)
  page
}

// Creates an object in a vacant slot of a home's frame, and leaves its bytes as they were. Its
// address is in `page`, which is that home or one of its guests. `is_last` says that the frame has
// no other vacant slot.
pub inline fn Memory.occupy(
  edit self,
  home: PageId,
  page: PageId,
  granule: Granule,
  is_last: Bool,
) -> Address {
  proved require @is_valid() and @home_at(@frame_at(Int(page))) == Int(home)
  claim @is_valid() and @others_stay_open(old self, if is_last { Int(home) } else { -1 })
  claim @has_added(old self, result) and page_number(result) == Int(page)
  claim @size_at(result) == size_class.slot_size((old self).entry_at(Int(page)).class)
  claim @empties_no_page(old self) and not @is_empty_page(Int(page))

  edit slots = @slots[Int(home)]
  if not slots.usable.has(granule) or slots.objects.has(granule) {
    panic("a new object's slot is vacant")
  }

  if page != home { slots.usable.remove(granule) }  // A home gives up the slot that a guest takes.
  @slots[Int(page)].objects.add(granule)
  if is_last { @entries[home].role = :full_home }
  proof contents_are_kept(old self, self)
  Address(Int(page) * page_size + granule * granule_size)
}

// Removes a small object from a home. Returns true if it was the page's last, and the caller then
// has to unmap the page.
pub inline fn Memory.vacate_home(edit self, object: Object) -> Bool {
  proved require @is_valid() and @is_current(object) and @is_home(page_number(object.address))
  claim @is_valid()
  claim @stays_open(old self) and @open_class(page_number(object.address)) == object.entry.class
  claim result == every granule: Granule { not @has_object(page_number(object.address), granule) }
  claim @has_removed(old self, object.address)
  claim @empties_only(old self, if result { page_number(object.address) } else { -1 })
  claim @frames_held() == (old self).frames_held() and @has_only_released(old self)

  @entries[object.page()].role = :open_home
  edit objects = @slots[Int(object.page())].objects
  objects.remove(granule_of(object.address))
  is_empty = objects.is_empty()
  proof contents_are_kept(old self, self)
  is_empty
}

// Unmaps an empty home, and returns the guest that takes its place. If there's none, the frame is
// released.
pub fn Memory.unmap_home(edit self, home: PageId) -> PageId? {
  proved require @is_valid() and @is_home(Int(home))
  proved require every granule: Granule { not @has_object(Int(home), granule) }
  claim @is_valid() and @others_stay_open(old self, Int(home))
  claim if result is some(page) {
    (old self).open_class(Int(page)) < 0
      and @open_class(Int(page)) == (old self).entry_at(Int(home)).class
  }

  claim @keeps_all(old self)
  claim @empties_no_page(old self) and not @is_mapped(Int(home)) and @can_reuse(1)
  claim @is_trimmed(@frames_held() + spare_allowance)
  claim @over_limit() <= 0 and ((old self).over_limit() > 0 or @has_paid_for_moves(old self))

  usable = @slots[Int(home)].usable
  successor = @link(home).next
  if successor is some(page) {
    @entries[page].role = :open_home
    edit slots = @slots[Int(page)]
    slots.usable = usable.union(slots.objects)
  }

  @unmap(home)
  @runs.release(u32(Int(home)), 1)

  // Taking the rules one at a time keeps this proof short.
  proof {
    prove every page: Int { @is_large(page) == (old self).is_large(page) }
    prove @frames_are_valid()
    prove @roles_are_valid()
    prove @slots_are_valid()
    prove @runs_are_valid()
    prove @keeps_bytes(old self)
    prove @keeps_sizes(old self)
  }

  proof contents_are_kept(old self, self)
  @limit_spare()
  successor
}

// Removes a small object from a guest, which is unmapped with its last one.
pub fn Memory.vacate_guest(edit self, object: Object) {
  proved require @is_valid() and @is_current(object) and object.entry.role == :guest
  claim @is_valid() and @stays_open(old self)
  claim @open_class((old self).home_at((old self).frame_at(page_number(object.address))))
    == object.entry.class
  claim @has_removed(old self, object.address)
  claim @empties_no_page(old self)
  claim @frames_held() == (old self).frames_held() and @has_only_released(old self)
  claim @is_mapped(page_number(object.address)) or @can_reuse(1)

  page = object.page()
  home = @home(@frame_of(page))
  granule = granule_of(object.address)
  @entries[home].role = :open_home
  @slots[Int(home)].usable.add(granule)
  @slots[Int(page)].objects.remove(granule)

  // Taking the rules one at a time keeps this proof short.
  proof {
    prove @is_home(Int(home)) and (old self).is_home(Int(home))
    prove every other: Int { @is_large(other) == (old self).is_large(other) }
    prove @frames_are_valid()
    prove @roles_are_valid()
    prove @slots_are_valid()
    prove @runs_are_valid()
  }

  proof contents_are_kept(old self, self)
  if @slots[Int(page)].objects.is_empty() { @unmap_guest(page) }
}

fn Memory.unmap_guest(edit self, page: PageId) {
  proved require @is_valid() and @entry_at(Int(page)).role == :guest
  proved require every granule: Granule { not @has_object(Int(page), granule) }
  claim @is_valid() and @stays_open(old self) and @keeps_all(old self)
  claim @empties_no_page(old self) and not @is_mapped(Int(page)) and @can_reuse(1)
  claim @frames_held() == (old self).frames_held() and @has_only_released(old self)

  @unmap(page)
  @runs.release(u32(Int(page)), 1)
  proof contents_are_kept(old self, self)
}
