// A heap in which each object starts and ends with its own address, so that a merge can't lose or
// mix up any unseen.
import meshing { Address, Allocator }
import random
import ./helpers { allocate_and_thin }

pub data StampedHeap { allocator: Allocator, rng: random.Rng, live: List<Address> = [] }

pub fn StampedHeap.new(seed: Int = 0) -> StampedHeap {
  StampedHeap { allocator: Allocator.new(seed), rng: random.stream(seed, 1) }
}

// Allocates some objects, and keeps those that `is_kept` picks by their position.
pub fn StampedHeap.add_some(edit self, count: Size, size: Size, is_kept: fn(Int) -> Bool) {
  for address in allocate_and_thin(edit @allocator, count, size, is_kept) {
    end = @allocator.size_of(address)
    for at in [0, end - 8] { @allocator.write(address, u64(address).le_bytes(), at) }
    @live.push(address)
  }
}

// Allocates some objects, and keeps a random one in ten.
pub fn StampedHeap.add_thinned(edit self, count: Size, size: Size) {
  is_kept = List.filled_by(count, _ => @rng.below(10) == 0)
  @add_some(count, size, index => is_kept[index])
}

pub fn StampedHeap.frames(self) -> Int { @allocator.footprint().frames }

pub fn StampedHeap.check_contents(self) {
  var expected = List<u8>()
  for address in @live {
    size = @allocator.size_of(address)
    if size != expected.size { expected = List.filled(size, u8(0)) }
    for at in [0, size - 8] { expected[at..at + 8].copy_from(u64(address).le_bytes()) }
    expect @allocator.read(address, size) == expected
  }
}
