// A storage in which each block begins and ends with its owner's number.
type Marked {
  storage: Storage = Storage.new(),
  blocks: Map<u32, Block> = Map(),
  next_owner: u32 = 0,
}

fn Marked.acquire(edit self, count: Size) {
  for _ in 0..count {
    block = @storage.acquire(@next_owner)
    for at in [0, 4092] { @storage.write(block, at, @next_owner.le_bytes()) }
    @blocks[@next_owner] = block
    @next_owner += 1
  }
}

fn Marked.release(edit self, is_released: fn(u32) -> Bool) {
  for owner in @blocks.keys().filter(is_released) {
    @storage.release(@blocks.swap_remove(owner) else panic("it has a block"))
  }
}

fn Marked.trim(edit self) {
  for _ in 0..@storage.excess(0) {
    if @storage.drop_block() is some(move) { @blocks[move.owner] = move.block }
  }

  @storage.shrink_to_fit()
  spare = @storage.spare_count()
  expect @storage.segments.sum(segment => segment.size) == 4096 * (@blocks.size + spare)

  // Spare blocks are left only if they're fewer than those in use in the last segment.
  expect spare == 0 or spare < @blocks.size % blocks_per_segment
  for owner, block in @blocks {
    for at in [0, 4092] { expect @storage.bytes(block, at, 4).load_le32(0) == owner }
  }
}

test "trimming keeps each block's bytes, and few spare blocks" (rounds: [(u8, u64); 3]) {
  var marked = Marked {}
  for (count, released) in rounds {
    marked.acquire(count % 32)
    marked.release(owner => (released >> (owner % 64)) & 1 == 1)
    marked.acquire(count / 64)
    marked.trim()
  }
}

test "blocks move between segments, and the storage grows again afterward" {
  var marked = Marked {}
  marked.acquire(2 * blocks_per_segment + 10)
  kept = each(0, 1, blocks_per_segment - 1, blocks_per_segment, blocks_per_segment + 1)
  marked.release(owner => owner % 2 == 1 or owner / 2 >= kept)
  marked.trim()
  expect marked.blocks.size == kept

  marked.acquire(3)
  marked.trim()
}

test "a spare block is used before the storage grows" {
  var storage = Storage.new()
  block = storage.acquire(0)
  storage.release(block)
  expect storage.spare_count() == 1
  expect storage.acquire(1) == block and storage.spare_count() == 0
}

test "a segment isn't copied to save less than half of it, or no more than is allowed" {
  var marked = Marked {}
  marked.acquire(100)
  marked.release(owner => owner < 49)
  marked.trim()
  expect marked.storage.spare_count() == 49

  marked.release(owner => owner == 49)
  expect marked.storage.excess(50) == 0
  expect marked.storage.spare_count() == 50
  marked.trim()
  expect marked.storage.spare_count() == 0
}

test "trimming a thinned storage moves no block twice" {
  var marked = Marked {}
  marked.acquire(8 * blocks_per_segment)
  marked.release(owner => owner % 8 != 0)
  marked.trim()
  expect marked.storage.bytes_moved == 4096 * (blocks_per_segment - blocks_per_segment / 8)
}

test "a block is moved even if no gap is near where the search is" {
  var marked = Marked {}
  marked.acquire(blocks_per_segment + 1)
  marked.release(owner => owner == 1000)
  marked.trim()
  expect marked.blocks.get(blocks_per_segment) == Block(1000)
}

test "shrinking a segment counts the bytes that it copies" {
  var marked = Marked {}
  marked.acquire(100)
  marked.release(owner => owner >= 10)
  marked.trim()
  expect marked.storage.bytes_moved == 10 * 4096
}

test "the tables' figure counts the room that dropped blocks leave behind" {
  var marked = Marked {}
  marked.acquire(96)
  expect marked.storage.table_bytes() == 96 * 8
  marked.release(_ => true)
  marked.trim()
  marked.acquire(1)
  expect marked.storage.table_bytes() == 96 * 8
}
