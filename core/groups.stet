// What a pass remembers about some frames, grouped by how many objects each has.
//
// A group is kept in short chunks. One long list would sometimes be copied as it grew, and would be
// freed all at once, and either would make a step's time follow the size of the heap.
import ./bitmap { granule_count }

const chunk_size = 128

// Every chunk but the last is full, and none is empty.
pub type Group<Item: Plain> { chunks: List<List<Item>> = [], pub readonly size: Size = 0 }

pub type Groups<Item: Plain> {
  by_objects: List<Group<Item>>,
  most_objects: Size = 0,  // The groups after this one are empty.
  pub readonly size: Size = 0,
}

pub inline fn Group.at(self, position: Size) -> edit Item {
  @chunks[position / chunk_size][position % chunk_size]
}

pub fn Groups.new() -> Groups<Item> {
  claim result.size == 0

  Groups { by_objects: List.filled(granule_count + 1, Group<Item> {}) }
}

pub inline fn Groups.with_objects(self, objects: Size) -> read Group<Item> { @by_objects[objects] }

// Puts an item at the end of its group.
pub fn Groups.add(edit self, objects: Size, item: Item) {
  claim @size == old @size + 1

  edit group = @by_objects[objects]
  if group.size % chunk_size == 0 { group.chunks.push([]) }
  group.chunks[group.size / chunk_size].push(item)
  group.size += 1
  @most_objects = max(@most_objects, objects)
  @size += 1
}

// The group's last item takes the place of the one that's removed.
pub fn Groups.swap_remove(edit self, objects: Size, position: Size) -> Item {
  claim @size == old @size - 1
  claim identical(result, (old self).with_objects(objects).at(position))

  edit group = @by_objects[objects]
  item = group.at(position)
  group.size -= 1
  group.at(position) = group.at(group.size)
  group.chunks[group.size / chunk_size].pop()
  if group.size % chunk_size == 0 { group.chunks.pop() }
  @size -= 1
  item
}

// Returns the item that would be popped after this many others, if it's in the latest one's group.
pub inline fn Groups.upcoming(self, ahead: Size) -> Item? {
  group = @by_objects[@most_objects]
  if ahead < group.size { group.at(group.size - 1 - ahead) } else { none }
}

// Removes the last of the items that have the most objects.
pub fn Groups.pop_fullest(edit self) -> Item? {
  claim (result is none) == (old @size == 0) and @size == max(old @size - 1, 0)

  if @size == 0 { return none }
  while @by_objects[@most_objects].size == 0 { @most_objects -= 1 }
  @swap_remove(@most_objects, @by_objects[@most_objects].size - 1)
}
