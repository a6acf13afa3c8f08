// The program's own memory, in blocks that each hold the bytes of one frame.
//
// Blocks lie side by side in long segments, which the runtime can put in huge pages. A block's
// number then says where its bytes are, with no pointer to fetch, and fetching one would often cost
// a cache miss. The price is that blocks have to be moved together before memory can be given back.
part storage_rules

import ./room
import ./size_class { page_size }

// The last segment's unused room counts against the program's memory limit, and so has to fit in
// what README.md allows to be spare.
const blocks_per_segment = 1024

// Clearing this many bytes takes two stores and no branch. It covers what's left over in a slot of
// up to 288 bytes, when the size that was asked for is written.
const short_tail = 32

// The search for a gap looks at no more blocks than this for each move.
const max_gap_probes = 64

// Every segment but the last is full.
type Segments = List<List<u8>>

pub type Block = distinct u32

const block_number_bytes = 4

// The number of a frame that has a block.
pub type Owner = u32

const owner_bytes = 4

// An owner's bytes have been put in another block.
pub data Move { owner: Owner, block: Block }

pub type Storage {
  segments: Segments = [],
  // Each block's owner. A spare block has its position in `spare` instead, so that it can be taken
  // off that list without a search.
  owners: List<Owner> = [],
  spare: List<Block> = [],
  most_blocks: Size = 0,  // Those two tables keep room for the most blocks that there have been.
  last_probed: Size = 0,  // The search for a gap carries on from this block.
  // All the bytes that have ever been moved to give memory back.
  pub readonly bytes_moved: Int = 0,
  // The block that each owner has now.
  pub readonly blocks: ProofOnly<SpecMap<Int, Block>> = proof_only(SpecMap<Int, Block>()),
}
  claim has_room_for(@segments, @owners.size)
  claim accounts_for(@owners, @spare, @blocks)
  claim @blocks.size() + @spare.size == @owners.size

pub fn Storage.new() -> Storage {
  claim result.blocks.size() == 0 and every owner: Int { not result.blocks.has(owner) }

  Storage {}
}

pub fn Storage.spare_count(self) -> Size { @spare.size }

pub fn Storage.table_bytes(self) -> Int {
  room.rows_for(@most_blocks) * (owner_bytes + block_number_bytes)
}

// Returns a block for a frame. It may still have the bytes of an earlier one.
pub fn Storage.acquire(edit self, owner: Owner) -> Block {
  proved require not @blocks.has(owner)
  claim identical(@blocks, (old @blocks).with_entry(owner, result))
  claim @keeps_bytes(old self) and @spare_count() <= (old self).spare_count()

  if @spare.pop() is some(block) {
    @owners[Int(block)] = owner
    @blocks = proof_only(@blocks.with_entry(owner, block))
    return block
  }

  block = Block(@owners.size)
  grow(edit @segments, @owners.size)
  room.grow_to(edit @owners, @owners.size + 1, owner)
  room.reserve(edit @spare, @owners.size)  // A release then never has to grow the list.
  @most_blocks = max(@most_blocks, @owners.size)
  @blocks = proof_only(@blocks.with_entry(owner, block))
  block
}

pub fn Storage.release(edit self, block: Block) {
  proved require any owner: Int { @blocks.get(owner) == block }
  claim every owner: Int {
    if (old @blocks).get(owner) == block { identical(@blocks, (old @blocks).without(owner)) }
  }

  claim @keeps_bytes(old self) and @spare_count() == (old self).spare_count() + 1

  @blocks = proof_only(@blocks.without(@owners[Int(block)]))
  @owners[Int(block)] = u32(@spare.size)
  @spare.push(block)
}

// Returns some bytes of a block.
pub inline fn Storage.bytes(self, block: Block, start: Int, size: Int) -> [u8] {
  claim result.size == size
  claim every owner: Int {
    every i in 0..size {
      if @blocks.get(owner) == block and is_in_block(start, size) {
        result[i] == @byte(owner, start + i)
      }
    }
  }

  range_of(@segments, block, start, size)
}

pub inline fn Storage.write(edit self, block: Block, start: Int, bytes: [u8]) {
  proved require is_in_block(start, bytes.size)
  claim @differs_only_in(old self, block, start, bytes.size)
  claim every owner: Int {
    every offset in start..start + bytes.size {
      if @blocks.get(owner) == block { @byte(owner, offset) == bytes[offset - start] }
    }
  }

  range_of(edit @segments, block, start, bytes.size).copy_from(bytes)
}

// Replaces `size` bytes with these, followed by zeros.
pub inline fn Storage.write_padded(edit self, block: Block, start: Int, size: Int, bytes: [u8]) {
  proved require is_in_block(start, size)
  claim @differs_only_in(old self, block, start, size)
  claim every owner: Int {
    every offset in start..start + size {
      if @blocks.get(owner) == block { @byte(owner, offset) == (bytes.get(offset - start) else 0) }
    }
  }

  edit range = range_of(edit @segments, block, start, size)
  if size >= short_tail and size - bytes.size <= short_tail {
    range[size - short_tail..][..short_tail].fill(0)
  } else {
    range[bytes.size..].fill(0)
  }

  range[..bytes.size].copy_from(bytes)
}

pub inline fn Storage.clear(edit self, block: Block, start: Int, size: Int) {
  proved require is_in_block(start, size)
  claim @differs_only_in(old self, block, start, size)
  claim every owner: Int {
    every offset in start..start + size {
      if @blocks.get(owner) == block { @byte(owner, offset) == 0 }
    }
  }

  range_of(edit @segments, block, start, size).fill(0)
}

// Copies some bytes to the same place in another block.
pub fn Storage.copy_range(edit self, source: Block, target: Block, start: Int, size: Int) {
  proved require is_in_block(start, size)
  claim @differs_only_in(old self, target, start, size)
  claim every giver: Int {
    every taker: Int {
      every offset in start..start + size {
        if @blocks.get(giver) == source and @blocks.get(taker) == target {
          @byte(taker, offset) == (old self).byte(giver, offset)
        }
      }
    }
  }

  copy_between(edit @segments, source, target, start, size)
}

// Returns how many blocks are worth dropping, or 0 if that's no more than `allowed`. A segment has
// to be copied to be shrunk, which is only worth it if that halves it.
pub fn Storage.excess(self, allowed: Size) -> Size {
  claim result <= @spare_count() < result + allowed + blocks_per_segment / 2

  used = @owners.size - @spare.size
  start = used - used % blocks_per_segment
  end = min(start + blocks_per_segment, @owners.size)
  kept = if 2 * (used - start) <= end - start { used } else { end }
  if @owners.size - kept > allowed { @owners.size - kept } else { 0 }
}

// Removes the last block, and first moves its bytes into a gap if it's in use. A segment's memory
// goes back to the program with the last of its blocks.
pub fn Storage.drop_block(edit self) -> Move? {
  proved require @spare_count() > 0
  claim @keeps_bytes(old self) and @spare_count() == (old self).spare_count() - 1
  claim if result is some(move) {
    (old @blocks).has(move.owner)
      and identical(@blocks, (old @blocks).with_entry(move.owner, move.block))
      and @bytes_moved == old @bytes_moved + page_size
  } else {
    identical(@blocks, old @blocks) and @bytes_moved == old @bytes_moved
  }

  last = Block(@owners.size - 1)
  gap = if is_spare(@owners, @spare, Int(last)) { last } else { @find_gap() }
  owner = @owners[Int(last)]
  position = @owners[Int(gap)]
  @owners[Int(@spare[@spare.size - 1])] = position
  @spare.swap_remove(position)
  if gap != last {
    copy_between(edit @segments, last, gap, 0, page_size)
    @bytes_moved += page_size
    @owners[Int(gap)] = owner
    @blocks = proof_only(@blocks.with_entry(owner, gap))
  }

  @owners.pop()
  shrink(edit @segments, @owners.size)
  if gap != last { Move { owner, block: gap } } else { none }
}

// Gives back the room that dropped blocks have left in the last segment, if it's at most half full.
pub fn Storage.shrink_to_fit(edit self) {
  claim @keeps_bytes(old self) and identical(@blocks, old @blocks)
  claim @spare_count() == (old self).spare_count()
  claim 0 <= @bytes_moved - old @bytes_moved <= blocks_per_segment / 2 * page_size

  count = @owners.size % blocks_per_segment
  if count == 0 or count > blocks_per_segment / 2 { return }
  @segments[@segments.size - 1].shrink_to_fit()
  @bytes_moved += count * page_size
}

// Returns a spare block. It prefers one that would be left if all the spare ones were dropped, so
// that the same bytes needn't move again, but it doesn't look for long.
fn Storage.find_gap(edit self) -> Block {
  proved require @spare.size > 0
  claim identical(self, Storage { ..old self, last_probed: @last_probed })
  claim Int(result) < @owners.size and is_spare(@owners, @spare, Int(result))

  used = @owners.size - @spare.size
  for _ in 0..max_gap_probes {
    @last_probed = if @last_probed + 1 < used { @last_probed + 1 } else { 0 }
    if is_spare(@owners, @spare, @last_probed) { return Block(@last_probed) }
  }

  @spare[@spare.size - 1]
}

fn is_spare(owners: [Owner], spare: [Block], number: Int) -> Bool {
  spare.get(owners[number]) is some(block) and Int(block) == number
}

// Adds a block to the `count` that the segments have.
fn grow(edit segments: Segments, count: Size) {
  proved require has_room_for(segments, count)
  claim has_room_for(segments, count + 1) and has_same_blocks(segments, old segments, count)

  if count % blocks_per_segment == 0 { segments.push([]) }
  edit last = segments[segments.size - 1]

  // A small heap grows by doubling, until that could take it past a segment's size. Any other gets
  // a whole segment's room, which saves copying it.
  if count >= blocks_per_segment / 2 {
    last.reserve_exact(blocks_per_segment * page_size - last.size)
  }

  last.grow_by(page_size, 0)
}

// Removes the last block, which leaves `count` of them.
fn shrink(edit segments: Segments, count: Size) {
  proved require has_room_for(segments, count + 1)
  claim has_room_for(segments, count) and has_same_blocks(segments, old segments, count)

  if count % blocks_per_segment == 0 {
    segments.pop()
  } else {
    segments[count / blocks_per_segment].truncate(count % blocks_per_segment * page_size)
  }
}

fn copy_between(edit segments: Segments, source: Block, target: Block, start: Int, size: Int) {
  proved require is_in_block(start, size)
  claim has_same_sizes(segments, old segments)
  claim every block: Size {
    every offset in 0..page_size {
      is_copied = block == Int(target) and start <= offset < start + size
      byte_in(segments, block, offset)
        == byte_in(old segments, if is_copied { Int(source) } else { block }, offset)
    }
  }

  from = block_start(source) + start
  to = block_start(target) + start
  if segment_of(source) == segment_of(target) {
    return segments[segment_of(source)].copy_items(from, to, size)
  }

  segments.edit_two(segment_of(source), segment_of(target), (edit giver, edit taker) => {
    taker[to..to + size].copy_from(giver[from..from + size])
  })
}

inline fn range_of(segments: Segments, block: Block, start: Int, size: Int) -> edit [u8] {
  at = block_start(block) + start
  segments[segment_of(block)][at..at + size]
}

fn segment_of(block: Block) -> Int { Int(block) / blocks_per_segment }

fn block_start(block: Block) -> Int { Int(block) % blocks_per_segment * page_size }
