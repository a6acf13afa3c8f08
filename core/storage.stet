// The program's own memory, in blocks that each hold the bytes of one frame.
//
// Blocks lie side by side in a few long segments, which the runtime puts in huge pages. A block's
// number then says where its bytes are, with no pointer to fetch, and fetching one would often cost
// a cache miss. The price is that blocks have to be moved together before memory can be given back.
import ./size_class { page_size }

const blocks_per_segment = 4096
const small_block_count = 256

// Clearing this many bytes takes two stores and no branch. It covers what's left over in a slot of
// up to 288 bytes, when the size that was asked for is written.
const short_tail = 32

// Every segment but the last is full.
type Segments = List<List<u8>>

pub type Block = distinct u32

// The number of a frame that has a block.
pub type Owner = u32

// A trim has put an owner's bytes in another block.
pub data Move { owner: Owner, block: Block }

pub type Storage {
  segments: Segments = [],
  // Who each block was last taken for.
  owners: List<Owner> = [],
  spare: List<Block> = [],
}

pub fn Storage.new() -> Storage { Storage {} }

pub fn Storage.spare_count(self) -> Size { @spare.size }

// Returns a block for a frame. It may still have the bytes of an earlier one.
pub fn Storage.acquire(edit self, owner: Owner) -> Block {
  if @spare.pop() is some(block) {
    @owners[Int(block)] = owner
    return block
  }

  grow(edit @segments, @owners.size)
  @owners.push(owner)
  Block(@owners.size - 1)
}

pub fn Storage.release(edit self, block: Block) { @spare.push(block) }

// Returns some bytes of a block. Here and below, the caller keeps the range inside the block.
pub inline fn Storage.bytes(self, block: Block, start: Int, size: Int) -> [u8] {
  range_of(@segments, block, start, size)
}

pub inline fn Storage.write(edit self, block: Block, start: Int, bytes: [u8]) {
  range_of(edit @segments, block, start, bytes.size).copy_from(bytes)
}

// Replaces `size` bytes with these, followed by zeros.
pub inline fn Storage.write_padded(edit self, block: Block, start: Int, size: Int, bytes: [u8]) {
  edit range = range_of(edit @segments, block, start, size)
  if size >= short_tail and size - bytes.size <= short_tail {
    range[size - short_tail..][..short_tail].fill(0)
  } else {
    range[bytes.size..].fill(0)
  }

  range[..bytes.size].copy_from(bytes)
}

pub inline fn Storage.clear(edit self, block: Block, start: Int, size: Int) {
  range_of(edit @segments, block, start, size).fill(0)
}

// Copies some bytes to the same place in another block.
pub fn Storage.copy_range(edit self, source: Block, target: Block, start: Int, size: Int) {
  copy_between(edit @segments, source, target, start, size)
}

// Gives spare blocks' memory back to the program, unless that would save no more than `allowed` of
// them. The last blocks move into the gaps.
pub fn Storage.trim(edit self, allowed: Size) -> List<Move> {
  if @spare_count() <= allowed { return [] }
  kept = @size_when_trimmed()
  if @owners.size - kept <= allowed { return [] }

  var is_used = List.filled(@owners.size - kept, true), moves = List<Move>()
  for block in @spare {
    if Int(block) >= kept { is_used[Int(block) - kept] = false }
  }

  @spare.retain(block => Int(block) < kept)
  for number in kept..@owners.size {
    if not is_used[number - kept] { continue }
    gap = @spare.pop() else panic("the blocks that are kept have room for every frame")
    copy_between(edit @segments, Block(number), gap, 0, page_size)
    @owners[Int(gap)] = @owners[number]
    moves.push(Move { owner: @owners[number], block: gap })
  }

  @owners.truncate(kept)
  shrink(edit @segments, kept)
  moves
}

// Returns how many blocks a trim would keep. A segment has to be copied to be shrunk, which is only
// worth it if that halves it.
fn Storage.size_when_trimmed(self) -> Size {
  used = @owners.size - @spare.size
  start = used - used % blocks_per_segment
  end = min(start + blocks_per_segment, @owners.size)
  if 2 * (used - start) <= end - start { used } else { end }
}

// Adds a block to the `count` that the segments have.
fn grow(edit segments: Segments, count: Size) {
  if count % blocks_per_segment == 0 { segments.push([]) }
  edit last = segments[segments.size - 1]

  // A small heap grows by doubling. Any other gets a whole segment's room, which takes no memory
  // until it's used, and saves copying it.
  if count >= small_block_count {
    last.reserve_exact(blocks_per_segment * page_size - last.size)
  }

  last.grow_by(page_size, 0)
}

// Frees all but the first `count` blocks.
fn shrink(edit segments: Segments, count: Size) {
  segments.truncate(count.ceil_div(blocks_per_segment))

  // Shrinking copies the segment, so it comes after the others have been dropped.
  if count % blocks_per_segment != 0 {
    edit last = segments[count / blocks_per_segment]
    last.truncate(count % blocks_per_segment * page_size)
    last.shrink_to_fit()
  }
}

fn copy_between(edit segments: Segments, source: Block, target: Block, start: Int, size: Int) {
  from = block_start(source) + start
  to = block_start(target) + start
  if segment_of(source) == segment_of(target) {
    return segments[segment_of(source)].copy_items(from, to, size)
  }

  segments.edit_two(segment_of(source), segment_of(target), (edit giver, edit taker) => {
    taker[to..to + size].copy_from(giver[from..from + size])
  })
}

inline fn range_of(segments: Segments, block: Block, start: Int, size: Int) -> edit [u8] {
  at = block_start(block) + start
  segments[segment_of(block)][at..at + size]
}

fn segment_of(block: Block) -> Int { Int(block) / blocks_per_segment }

fn block_start(block: Block) -> Int { Int(block) % blocks_per_segment * page_size }
