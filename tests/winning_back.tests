// Checks how much a pass wins back, which no claim says. The limits don't depend on which pairs a
// pass tries, so they still notice a weaker search once plain.tests and bench_report.txt follow it.
import meshing { Allocator, MeshReport }
import random
import ./helpers { allocate_and_thin }
import ./stamped_heap { StampedHeap }

// Some frames that each have the same number of objects.
data Frames { count: Size, objects: Size }

// Spreads the sparse frames evenly among the fuller ones. Each frame keeps its latest objects.
fn mixed_heap(seed: Int, size: Size, sparse: Frames, fuller: Frames) -> StampedHeap {
  slots = 4096 / size
  total = sparse.count + fuller.count
  var heap = StampedHeap.new(seed)
  heap.add_some(total * slots, size, index => {
    is_sparse = index / slots * sparse.count % total < sparse.count
    index % slots >= slots - if is_sparse { sparse.objects } else { fuller.objects }
  })

  heap
}

// Runs a pass, with the default tries unless they're given, and then checks every object.
fn StampedHeap.mesh(edit self, tries: Size? = none) -> ignorable MeshReport {
  report = if tries is some(given) { @allocator.mesh(given) } else { @allocator.mesh() }
  @check_contents()
  report
}

fn frames(count: Size, objects: Size) -> Frames { Frames { count, objects } }

test "sparse frames are merged among nearly full ones" {
  set_time_limit(120s)
  fuller = frames(each(0, 4000, 40_000), objects: 15)
  var heap = mixed_heap(each(0..3), 256, frames(4000, objects: 2), fuller)
  expect heap.mesh().frames_released >= 3200
}

test "sparse frames are merged among fuller ones, even those that have room for them" {
  set_time_limit(120s)
  fuller = frames(40_000, objects: each(63, 48, 32))
  var heap = mixed_heap(each(0..3), 64, frames(4000, objects: 8), fuller)
  expect heap.mesh().frames_released >= 2400
}

// A larger object has half a frame, so a frame that's fuller than a sparse one would be full.
type ObjectSize = Int where 0 <= it <= 1360

fn slot_size(size: ObjectSize) -> Size {
  var allocator = Allocator.new()
  address = allocator.allocate(size)
  allocator.size_of(address)
}

test "beside any fuller frames, a pass releases nine tenths of what the sparse ones give alone" (
  asked: ObjectSize,
  seed: Int,
) {
  set_time_limit(120s)
  var rng = random.stream(seed, asked)
  size = slot_size(asked)
  slots = 4096 / size

  // The fullest of these sparse frames need most of their tries to find a match.
  sparse = frames(3000, objects: rng.between(1, min((3 * slots).isqrt(), 2 * slots / 5)))
  var alone = mixed_heap(seed, size, sparse, frames(0, objects: 0))
  released = alone.mesh().frames_released
  expect released >= 1000

  fuller = frames(rng.between(1, 12_000), objects: rng.between(sparse.objects + 1, slots - 1))
  var beside = mixed_heap(seed, size, sparse, fuller)
  expect 10 * beside.mesh().frames_released >= 9 * released
}

// Returns what a pass releases from 16,300 half-empty frames, with some fuller ones after them.
fn released_beside(fuller: Size, seed: Int) -> Int {
  var allocator = Allocator.new(seed)
  allocate_and_thin(edit allocator, (16_300 + fuller) * 12, 336, index => {
    index % 12 >= if index / 12 < 16_300 { 6 } else { 1 }
  })

  allocator.mesh().frames_released
}

// These frames seldom fit each other, so one pass's count varies the most.
test "the nine tenths hold for the average over seeds, though one pass may fall short" {
  set_time_limit(300s)
  alone = List.filled_by(100, seed => released_beside(0, seed))
  beside = List.filled_by(100, seed => released_beside(1000, seed))
  expect alone.sum() == 108_236 and beside.sum() == 109_471
  expect alone[24] == 1177 and beside[24] == 1032
}

// The sparse frames alone could release only 3,000.
test "nearly full frames take in the sparse ones that fit them" {
  var heap = mixed_heap(each(0..3), 1024, frames(4000, objects: 1), frames(4000, objects: 3))
  expect heap.mesh().frames_released >= 3800
}

test "a pass wins back most of an evenly thinned heap" {
  set_time_limit(120s)
  var heap = StampedHeap.new(each(0..3))
  heap.add_thinned(1_562_500, 64)
  heap.mesh()
  expect heap.frames() <= 6000
}

test "a pass among many fuller frames keeps to the tries that it's given" {
  set_time_limit(120s)
  var heap = mixed_heap(each(0..3), 256, frames(4000, objects: 2), frames(40_000, objects: 15))
  expect heap.mesh(tries: 0) == MeshReport { pairs_tried: 0, frames_released: 0, bytes_copied: 0 }
  expect heap.mesh(tries: 1).pairs_tried <= 44_000
}

// Any two of these frames have room for each other's objects, but they all overlap.
test "a frame that fits no other uses all its tries, which are 64 by default" {
  var heap = StampedHeap.new()
  heap.add_some(300 * 64, 64, index => index % 64 < 30)
  tries = each(none, some(1), some(200))
  expected = List.filled_by(300, earlier => min(earlier, tries else 64)).sum()
  expect heap.mesh(tries)
    == MeshReport { pairs_tried: expected, frames_released: 0, bytes_copied: 0 }
}
