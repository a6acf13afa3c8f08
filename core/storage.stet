// The program's own memory, in blocks that each hold the bytes of one frame.
//
// Blocks lie side by side in a few long segments, which the runtime puts in huge pages. A block's
// number then says where its bytes are, with no pointer to fetch, and fetching one would often cost
// a cache miss. The price is that blocks have to be moved together before memory can be given back.
import ./size_class { page_size }

const blocks_per_segment = 4096
const small_block_count = 256

pub type Block = distinct u32

pub type Storage {
  // Every segment but the last is full.
  segments: List<List<u8>> = [],
  // The number of the frame that each block was last taken for.
  owners: List<u32> = [],
  spare: List<Block> = [],
}

pub fn Storage.new() -> Storage { Storage {} }

pub fn Storage.spare_count(self) -> Size { @spare.size }

// Returns a block for a frame. It may still have the bytes of an earlier one.
pub fn Storage.acquire(edit self, owner: u32) -> Block {
  if @spare.pop() is some(block) {
    @owners[Int(block)] = owner
    return block
  }

  @grow()
  @owners.push(owner)
  Block(@owners.size - 1)
}

pub fn Storage.release(edit self, block: Block) { @spare.push(block) }

// Returns some bytes of a block. The caller keeps the range inside it.
pub inline fn Storage.bytes(self, block: Block, start: Int, size: Int) -> edit [u8] {
  at = block_start(block) + start
  @segments[segment_of(block)][at..at + size]
}

// Copies some bytes to the same place in another block.
pub fn Storage.copy_range(edit self, source: Block, target: Block, start: Int, size: Int) {
  from = block_start(source) + start
  to = block_start(target) + start
  if segment_of(source) == segment_of(target) {
    return @segments[segment_of(source)].copy_items(from, to, size)
  }

  @segments.edit_two(segment_of(source), segment_of(target), (edit giver, edit taker) => {
    taker[to..to + size].copy_from(giver[from..from + size])
  })
}

// Gives spare blocks' memory back to the program, unless that would save no more than `allowed` of
// them. The last blocks move into the gaps, and `moved` gets the owner and the new place of each.
pub fn Storage.trim(edit self, allowed: Size, moved: fn(u32, Block)) {
  if @spare_count() <= allowed { return }
  kept = @size_when_trimmed()
  if @owners.size - kept <= allowed { return }

  dropped = @spare.filter(block => Int(block) >= kept)
  @spare.retain(block => Int(block) < kept)
  var is_used = List.filled(@owners.size - kept, true)
  for block in dropped { is_used[Int(block) - kept] = false }
  for number in kept..@owners.size {
    if not is_used[number - kept] { continue }
    gap = @spare.pop() else panic("the blocks that are kept have room for every frame")
    @copy_range(Block(number), gap, 0, page_size)
    @owners[Int(gap)] = @owners[number]
    moved(@owners[number], gap)
  }

  @owners.truncate(kept)
  @segments.truncate(kept.ceil_div(blocks_per_segment))

  // Shrinking copies the segment, so it comes after the others have been dropped.
  if kept % blocks_per_segment != 0 {
    edit last = @segments[kept / blocks_per_segment]
    last.truncate(kept % blocks_per_segment * page_size)
    last.shrink_to_fit()
  }
}

// Returns how many blocks a trim would keep. A segment has to be copied to be shrunk, which is only
// worth it if that halves it.
fn Storage.size_when_trimmed(self) -> Size {
  used = @owners.size - @spare.size
  start = used - used % blocks_per_segment
  end = min(start + blocks_per_segment, @owners.size)
  if 2 * (used - start) <= end - start { used } else { end }
}

fn Storage.grow(edit self) {
  if @owners.size % blocks_per_segment == 0 { @segments.push([]) }
  edit last = @segments[@segments.size - 1]

  // A small heap grows by doubling. Any other gets a whole segment's room, which takes no memory
  // until it's used, and saves copying it.
  if @owners.size >= small_block_count {
    last.reserve_exact(blocks_per_segment * page_size - last.size)
  }

  last.grow_by(page_size, 0)
}

fn segment_of(block: Block) -> Int { Int(block) / blocks_per_segment }

fn block_start(block: Block) -> Int { Int(block) % blocks_per_segment * page_size }
