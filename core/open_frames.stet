// The frames of each size class that have a vacant slot, each known by its home page. The tables
// grow only for a new page, and all else takes constant time, so that a free can't stall here.
import ./memory { PageId }
import ./room
import ./size_class { SizeClass, class_count }

const row_size = 4  // The bytes of an item of `homes` or `positions`.

type OpenList {
  homes: List<PageId> = [],
  frame_count: Size = 0,  // This counts all the class's frames, full ones too.
  reserved: Int = 0,      // `homes` has room for this many, which is at least that count.
}

pub type OpenFrames {
  by_class: [OpenList; class_count],
  // Where each home is in its class's list, by the page's number.
  positions: List<u32>,
}
  claim every list in @by_class { list.homes.all_distinct(home => home) }

pub spec fn OpenFrames.has(self, class: SizeClass, home: PageId) -> Bool {
  @by_class[class].homes.has(home)
}

// Returns the homes of all the classes before this one.
pub spec fn OpenFrames.below(self, class: Int) -> [PageId] {
  if 0 < class <= class_count { @below(class - 1) + @by_class[class - 1].homes } else { [] }
}

pub spec fn OpenFrames.differs_only_in(self, before: OpenFrames, class: SizeClass) -> Bool {
  every other: SizeClass { other == class or @of_class(other) == before.of_class(other) }
}

pub fn OpenFrames.new() -> OpenFrames {
  claim every class: SizeClass { result.of_class(class).is_empty() }

  OpenFrames { by_class: [OpenList {}; class_count], positions: [] }
}

pub inline fn OpenFrames.of_class(self, class: SizeClass) -> [PageId] { @by_class[class].homes }

pub fn OpenFrames.table_bytes(self) -> Int {
  (@by_class.sum(list => list.reserved) + room.rows_for(@positions.size)) * row_size
}

// Adds a frame that has just been mapped.
pub fn OpenFrames.add_new(edit self, class: SizeClass, home: PageId) {
  proved require not @has(class, home)
  claim @of_class(class) == (old self).of_class(class) + [home]
    and @differs_only_in(old self, class)

  @by_class[class].frame_count += 1
  if @by_class[class].frame_count > @by_class[class].reserved { @fit_lists() }
  room.grow_to(edit @positions, Int(home) + 1, 0)
  @add(class, home)
}

// Gives each list room for its class's frames, and takes back room that's far more than that.
// Otherwise every class would keep the room for its own peak, though they use the same pages in
// turn. A free can't do this, since it copies the list.
fn OpenFrames.fit_lists(edit self) {
  claim every class: SizeClass { @of_class(class) == (old self).of_class(class) }

  for edit list in @by_class {
    needed = room.rows_for(list.frame_count)
    if needed <= list.reserved <= 2 * needed { continue }
    if needed < list.reserved { list.homes.shrink_to_fit() }
    room.reserve(edit list.homes, list.frame_count)
    list.reserved = needed
  }
}

// Adds a frame that was full.
pub inline fn OpenFrames.add(edit self, class: SizeClass, home: PageId) {
  proved require not @has(class, home)
  claim @of_class(class) == (old self).of_class(class) + [home]
    and @differs_only_in(old self, class)

  edit homes = @by_class[class].homes
  @positions[Int(home)] = u32(homes.size)
  homes.push(home)
}

pub inline fn OpenFrames.remove_last(edit self, class: SizeClass) {
  spec was = (old self).of_class(class)

  claim was.size > 0
    and @of_class(class) == was[..was.size - 1]
    and @differs_only_in(old self, class)

  edit homes = @by_class[class].homes
  homes.truncate(homes.size - 1)
}

// The last frame takes the place of the one that's removed.
pub fn OpenFrames.remove(edit self, class: SizeClass, home: PageId) {
  claim every page: PageId {
    @has(class, page) == (page != home and (old self).has(class, page))
  }

  claim @differs_only_in(old self, class)

  last = @of_class(class).last() else panic("only an open frame is removed")
  @remove_last(class)
  if home != last { @rename(class, home, last) }
}

// Removes a frame that has been released.
pub fn OpenFrames.remove_released(edit self, class: SizeClass, home: PageId) {
  claim every page: PageId {
    @has(class, page) == (page != home and (old self).has(class, page))
  }

  claim @differs_only_in(old self, class)

  @by_class[class].frame_count -= 1
  @remove(class, home)
}

// Keeps a frame's place in its list when it gets a new home. Every page of small objects was once
// given to `add_new`, so `positions` already has a row for it.
pub fn OpenFrames.rename(edit self, class: SizeClass, home: PageId, new_home: PageId) {
  proved require not @has(class, new_home)
  claim (old self).has(class, home) and @differs_only_in(old self, class)
  claim every page: PageId {
    @has(class, page) == (page == new_home or (page != home and (old self).has(class, page)))
  }

  edit homes = @by_class[class].homes
  position = @positions[Int(home)]
  if homes[position] != home { panic("only an open frame is looked for") }
  homes[position] = new_home
  @positions[Int(new_home)] = position
}
