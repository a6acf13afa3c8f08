// The terms that a Storage's claims use, and what follows from those claims.
part of storage

// Every block is either spare, and has its position recorded, or else belongs to the one owner
// that's recorded for it.
spec fn accounts_for(owners: [Owner], spare: [Block], blocks: SpecMap<Int, Block>) -> Bool {
  opaque

  (every position, block in spare {
    Int(block) < owners.size and owners[Int(block)] == position and blocks.get(position) != block
  })
    and (every owner: Int {
      if blocks.get(owner) is some(block) { owners.get(Int(block)) == owner }
    })
    and every number, owner in owners {
      number < 1 << 32 and (blocks.get(owner) == Block(number) or spare.get(owner) == Block(number))
    }
}

// The segments hold exactly this many blocks.
spec fn has_room_for(segments: Segments, count: Int) -> Bool {
  opaque

  segments.size == (count + blocks_per_segment - 1) / blocks_per_segment
    and every index, segment in segments {
      segment.size == page_size * min(blocks_per_segment, count - index * blocks_per_segment)
    }
}

spec fn byte_in(segments: Segments, block: Int, offset: Int) -> u8 {
  segment = segments.get(block / blocks_per_segment) else return 0
  segment.get(block % blocks_per_segment * page_size + offset) else 0
}

spec fn has_same_blocks(segments: Segments, before: Segments, count: Int) -> Bool {
  every block in 0..count {
    every offset in 0..page_size {
      byte_in(segments, block, offset) == byte_in(before, block, offset)
    }
  }
}

spec fn has_same_sizes(segments: Segments, before: Segments) -> Bool {
  segments.size == before.size
    and every index, segment in segments { segment.size == before[index].size }
}

// Returns one of an owner's bytes, wherever its block is now.
pub spec fn Storage.byte(self, owner: Int, offset: Int) -> u8 {
  if @blocks.get(owner) is some(block) { byte_in(@segments, Int(block), offset) } else { 0 }
}

pub spec fn is_in_block(start: Int, size: Int) -> Bool { 0 <= start <= start + size <= page_size }

// Says whether no block has been taken, released, moved or dropped.
pub spec fn Storage.has_blocks_of(self, before: Storage) -> Bool {
  identical(@blocks, before.blocks)
    and @spare_count() == before.spare_count()
    and @bytes_moved == before.bytes_moved
}

// Says whether every owner has the same block as before, and the same bytes outside one range.
pub spec fn Storage.differs_only_in(
  self,
  before: Storage,
  block: Block,
  start: Int,
  size: Int,
) -> Bool {
  @has_blocks_of(before) and every owner: Int {
    every offset in 0..page_size {
      (@blocks.get(owner) == block and start <= offset < start + size)
        or @byte(owner, offset) == before.byte(owner, offset)
    }
  }
}

// Says whether every owner that had a block, and still has one, has the same bytes as before.
pub spec fn Storage.keeps_bytes(self, before: Storage) -> Bool {
  every owner: Int {
    every offset in 0..page_size {
      if before.blocks.has(owner) and @blocks.has(owner) {
        @byte(owner, offset) == before.byte(owner, offset)
      }
    }
  }
}

// Returns the size of all the segments, spare blocks included.
pub spec fn Storage.total_size(self) -> Int { @segments.sum(segment => segment.size) }

// No two owners have the same block.
pub proof fn blocks_are_apart(storage: Storage, owner: Int, other: Int) {
  require owner != other, storage.blocks.has(owner)
  claim storage.blocks.get(owner) != storage.blocks.get(other)
}

pub proof fn blocks_are_counted(storage: Storage) {
  claim storage.total_size() == (storage.blocks.size() + storage.spare_count()) * page_size
}
