// The program's own memory, in blocks that each hold the bytes of one frame.
//
// Blocks lie side by side in long segments, which the runtime can put in huge pages. A block's
// number then says where its bytes are, with no pointer to fetch, and fetching one would often cost
// a cache miss. The price is that blocks have to be moved together before memory can be given back.
part storage_rules

import ./size_class { page_size }

// The last segment's unused room counts against the program's memory limit, and so has to fit in
// what README.md allows to be spare.
const blocks_per_segment = 1024

// Clearing this many bytes takes two stores and no branch. It covers what's left over in a slot of
// up to 288 bytes, when the size that was asked for is written.
const short_tail = 32

// Every segment but the last is full.
type Segments = List<List<u8>>

pub type Block = distinct u32

// The number of a frame that has a block.
pub type Owner = u32

// A trim has put an owner's bytes in another block.
pub data Move { owner: Owner, block: Block }

pub type Storage {
  segments: Segments = [],
  // Who each block was last taken for.
  owners: List<Owner> = [],
  spare: List<Block> = [],
  // The block that each owner has now.
  pub readonly blocks: ProofOnly<SpecMap<Int, Block>> = proof_only(SpecMap<Int, Block>()),
}
  claim has_room_for(@segments, @owners.size)
  claim accounts_for(@owners, @spare, @blocks)
  claim @blocks.size() + @spare.size == @owners.size

pub fn Storage.new() -> Storage {
  claim result.blocks.size() == 0 and every owner: Int { not result.blocks.has(owner) }

  Storage {}
}

pub fn Storage.spare_count(self) -> Size { @spare.size }

// Returns a block for a frame. It may still have the bytes of an earlier one.
pub fn Storage.acquire(edit self, owner: Owner) -> Block {
  proved require not @blocks.has(owner)
  claim identical(@blocks, (old @blocks).with_entry(owner, result))
  claim @keeps_bytes(old self)

  if @spare.pop() is some(block) {
    @owners[Int(block)] = owner
    @blocks = proof_only(@blocks.with_entry(owner, block))
    return block
  }

  block = Block(@owners.size)
  grow(edit @segments, @owners.size)
  @owners.push(owner)
  @spare.reserve(@owners.size)  // A release then never has to grow the list.
  @blocks = proof_only(@blocks.with_entry(owner, block))
  block
}

pub fn Storage.release(edit self, block: Block) {
  proved require any owner: Int { @blocks.get(owner) == block }
  claim every owner: Int {
    if (old @blocks).get(owner) == block { identical(@blocks, (old @blocks).without(owner)) }
  }

  claim @keeps_bytes(old self)

  @blocks = proof_only(@blocks.without(@owners[Int(block)]))
  @spare.push(block)
}

// Returns some bytes of a block.
pub inline fn Storage.bytes(self, block: Block, start: Int, size: Int) -> [u8] {
  claim result.size == size
  claim every owner: Int {
    every i in 0..size {
      if @blocks.get(owner) == block and is_in_block(start, size) {
        result[i] == @byte(owner, start + i)
      }
    }
  }

  range_of(@segments, block, start, size)
}

pub inline fn Storage.write(edit self, block: Block, start: Int, bytes: [u8]) {
  proved require is_in_block(start, bytes.size)
  claim @differs_only_in(old self, block, start, bytes.size)
  claim every owner: Int {
    every offset in start..start + bytes.size {
      if @blocks.get(owner) == block { @byte(owner, offset) == bytes[offset - start] }
    }
  }

  range_of(edit @segments, block, start, bytes.size).copy_from(bytes)
}

// Replaces `size` bytes with these, followed by zeros.
pub inline fn Storage.write_padded(edit self, block: Block, start: Int, size: Int, bytes: [u8]) {
  proved require is_in_block(start, size)
  claim @differs_only_in(old self, block, start, size)
  claim every owner: Int {
    every offset in start..start + size {
      if @blocks.get(owner) == block { @byte(owner, offset) == (bytes.get(offset - start) else 0) }
    }
  }

  edit range = range_of(edit @segments, block, start, size)
  if size >= short_tail and size - bytes.size <= short_tail {
    range[size - short_tail..][..short_tail].fill(0)
  } else {
    range[bytes.size..].fill(0)
  }

  range[..bytes.size].copy_from(bytes)
}

pub inline fn Storage.clear(edit self, block: Block, start: Int, size: Int) {
  proved require is_in_block(start, size)
  claim @differs_only_in(old self, block, start, size)
  claim every owner: Int {
    every offset in start..start + size {
      if @blocks.get(owner) == block { @byte(owner, offset) == 0 }
    }
  }

  range_of(edit @segments, block, start, size).fill(0)
}

// Copies some bytes to the same place in another block.
pub fn Storage.copy_range(edit self, source: Block, target: Block, start: Int, size: Int) {
  proved require is_in_block(start, size)
  claim @differs_only_in(old self, target, start, size)
  claim every giver: Int {
    every taker: Int {
      every offset in start..start + size {
        if @blocks.get(giver) == source and @blocks.get(taker) == target {
          @byte(taker, offset) == (old self).byte(giver, offset)
        }
      }
    }
  }

  copy_between(edit @segments, source, target, start, size)
}

// Gives spare blocks' memory back to the program, unless that would save no more than `allowed` of
// them. The last blocks move into the gaps.
pub fn Storage.trim(edit self, allowed: Size) -> List<Move> {
  claim @keeps_bytes(old self) and @blocks.size() == old @blocks.size()
  claim every owner: Int { @blocks.has(owner) == (old @blocks).has(owner) }
  claim every move in result { @blocks.get(move.owner) == move.block }
  claim every owner: Int {
    @blocks.get(owner) == (old @blocks).get(owner) or result.any(move => move.owner == owner)
  }

  claim @total_size() < (@blocks.size() + allowed + blocks_per_segment / 2) * page_size

  proof total_size_of(@segments, @owners.size)
  if @spare_count() <= allowed { return [] }
  kept = @size_when_trimmed()
  if @owners.size - kept <= allowed { return [] }

  var is_used = List.filled(@owners.size - kept, true), moves = List<Move>()
  for done, block in @spare {
    invariant is_used.size == @owners.size - kept
    invariant every number in kept..@owners.size {
      is_used[number - kept] == not @spare[..done].has(Block(number))
    }

    invariant is_used.count(each => not each) + @spare[..done].count(each => Int(each) < kept)
      == done

    if Int(block) >= kept { is_used[Int(block) - kept] = false }
  }

  spec before = self
  @spare.retain(block => Int(block) < kept)
  for number in kept..@owners.size {
    invariant @owners.size == before.owners.size and has_room_for(@segments, @owners.size)
    invariant @owners[number..] == before.owners[number..]
    invariant @blocks.size() == before.blocks.size()
    invariant @spare.size == kept - @blocks.size() + is_used[number - kept..].count(each => each)
    invariant @spare.all_distinct(block => block)
    invariant every block in @spare {
      Int(block) < kept and @blocks.get(@owners[Int(block)]) != block
    }

    invariant every low in 0..kept {
      @blocks.get(@owners[low]) == Block(low) or @spare.has(Block(low))
    }

    invariant every high in number..@owners.size {
      is_used[high - kept] == (@blocks.get(@owners[high]) == Block(high))
    }

    invariant every owner: Int { @blocks.has(owner) == before.blocks.has(owner) }
    invariant every owner: Int {
      if @blocks.get(owner) is some(block) {
        @owners.get(Int(block)) == owner and not kept <= Int(block) < number
      }
    }

    invariant every move in moves {
      @blocks.get(move.owner) == move.block and Int(move.block) < kept
    }

    invariant every owner: Int {
      @blocks.get(owner) == before.blocks.get(owner) or moves.any(move => move.owner == owner)
    }

    invariant every owner: Int {
      every offset in 0..page_size {
        if @blocks.get(owner) is some(block) {
          byte_in(@segments, Int(block), offset) == before.byte(owner, offset)
        }
      }
    }

    if not is_used[number - kept] { continue }
    gap = @spare.pop() else panic("the blocks that are kept have room for every frame")
    copy_between(edit @segments, Block(number), gap, 0, page_size)
    @owners[Int(gap)] = @owners[number]
    @blocks = proof_only(@blocks.with_entry(@owners[number], gap))
    moves.push(Move { owner: @owners[number], block: gap })
  }

  @owners.truncate(kept)
  shrink(edit @segments, kept)
  proof total_size_of(@segments, kept)
  moves
}

// Returns how many blocks a trim would keep. A segment has to be copied to be shrunk, which is only
// worth it if that halves it.
fn Storage.size_when_trimmed(self) -> Size {
  claim @blocks.size() <= result <= @owners.size
    and result < @blocks.size() + blocks_per_segment / 2

  used = @owners.size - @spare.size
  start = used - used % blocks_per_segment
  end = min(start + blocks_per_segment, @owners.size)
  if 2 * (used - start) <= end - start { used } else { end }
}

// Adds a block to the `count` that the segments have.
fn grow(edit segments: Segments, count: Size) {
  proved require has_room_for(segments, count)
  claim has_room_for(segments, count + 1) and has_same_blocks(segments, old segments, count)

  if count % blocks_per_segment == 0 { segments.push([]) }
  edit last = segments[segments.size - 1]

  // A small heap grows by doubling, until that could take it past a segment's size. Any other gets
  // a whole segment's room, which saves copying it.
  if count >= blocks_per_segment / 2 {
    last.reserve_exact(blocks_per_segment * page_size - last.size)
  }

  last.grow_by(page_size, 0)
}

// Frees all but the first `count` blocks.
fn shrink(edit segments: Segments, count: Size) {
  proved require any total: Size { total >= count and has_room_for(segments, total) }
  claim has_room_for(segments, count) and has_same_blocks(segments, old segments, count)

  segments.truncate(count.ceil_div(blocks_per_segment))

  // Shrinking copies the segment, so it comes after the others have been dropped.
  if count % blocks_per_segment != 0 {
    edit last = segments[count / blocks_per_segment]
    last.truncate(count % blocks_per_segment * page_size)
    last.shrink_to_fit()
  }
}

fn copy_between(edit segments: Segments, source: Block, target: Block, start: Int, size: Int) {
  proved require is_in_block(start, size)
  claim has_same_sizes(segments, old segments)
  claim every block: Size {
    every offset in 0..page_size {
      is_copied = block == Int(target) and start <= offset < start + size
      byte_in(segments, block, offset)
        == byte_in(old segments, if is_copied { Int(source) } else { block }, offset)
    }
  }

  from = block_start(source) + start
  to = block_start(target) + start
  if segment_of(source) == segment_of(target) {
    return segments[segment_of(source)].copy_items(from, to, size)
  }

  segments.edit_two(segment_of(source), segment_of(target), (edit giver, edit taker) => {
    taker[to..to + size].copy_from(giver[from..from + size])
  })
}

inline fn range_of(segments: Segments, block: Block, start: Int, size: Int) -> edit [u8] {
  at = block_start(block) + start
  segments[segment_of(block)][at..at + size]
}

fn segment_of(block: Block) -> Int { Int(block) / blocks_per_segment }

fn block_start(block: Block) -> Int { Int(block) % blocks_per_segment * page_size }
