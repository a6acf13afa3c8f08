// Checks the tables against what the runtime charges the program, which includes the room that they
// have reserved. This sees only what a user of the package does.
import meshing { Allocator, Footprint }
import random
import ./charged_heap { ChargedHeap, memory_left, with_heap }
import ./helpers { steps_so_far }

const small_sizes: List<Size> = [
  16, 32, 48, 64, 80, 96, 112, 128, 160, 192, 224, 256,
  288, 336, 400, 448, 512, 576, 672, 816, 1024, 1360, 2048,
]

// Returns what the program is charged beyond the frames, once a pass has given back the spare ones.
fn ChargedHeap.charge(edit self) -> Int {
  _ = @allocator.mesh()
  @overhead()
}

fn is_close(figure: Int, charge: Int) -> Bool {
  figure <= 2 * charge + (64 << 10) and charge <= 2 * figure + (64 << 10)
}

// A copy has none of the room that the original reserved.
fn ChargedHeap.swap_for_copy(edit self) {
  duplicate = copy @allocator
  original = replace(edit @allocator, duplicate)
  expect original.footprint() == @allocator.footprint()
}

// Fills some frames with small objects, and frees all but the last few, oldest first.
fn ChargedHeap.fill_and_free(edit self, size: Size, frames: Size, kept: Size) {
  addresses = List.filled_by(frames * (4096 / size), _ => @allocate(size))
  for address in addresses[..addresses.size - kept] { @allocator.free(address) }
}

test "the tables keep to their limit after every size class has had the whole heap" {
  set_time_limit(120s)
  with_heap((edit heap) => {
    for size in small_sizes { heap.fill_and_free(size, frames: 16_400, kept: 0) }
    charge = heap.charge()
    expect charge <= 4_263_936 and is_close(heap.allocator.table_bytes(), charge)
    expect heap.allocator.footprint().frames == 0 and heap.highest_page == 16_400
  })
}

test "the tables keep to their limit while every size class still has an object" {
  set_time_limit(120s)
  with_heap((edit heap) => {
    for size in small_sizes { heap.fill_and_free(size, frames: 16_400, kept: 1) }
    expect heap.charge() <= 4_269_568
    footprint = heap.allocator.footprint()
    expect footprint.objects == 23 and footprint.frames == 23 and heap.highest_page == 16_422
  })
}

// Growing a table may copy it, which takes longer on a larger heap.
test "a free grows no table" {
  size = each(2048, 4096)
  with_heap((edit heap) => {
    for _ in 0..1000 { heap.add(size) }
    left = memory_left()
    for index in reverse 0..500 { heap.free(2 * index) }
    while not heap.live.is_empty() { heap.free(0) }
    expect memory_left() == left
  })
}

test "a free grows no table after another size class has taken back its class's room" {
  with_heap((edit heap) => {
    for _ in 0..2000 { heap.add(2048) }
    while heap.live.size > 400 { heap.free(heap.live.size - 1) }
    for _ in 0..100 { heap.add(1024) }

    // Each of these puts a full frame on its class's list.
    left = memory_left()
    for index in reverse 0..200 { heap.free(2 * index) }
    expect memory_left() == left
  })
}

// Fills some more frames with objects of one size, and then leaves a random few of all the objects.
fn ChargedHeap.churn(edit self, size: Size, frames: Size, kept: Size, edit rng: random.Rng) {
  count = if size <= 2048 { frames * (4096 / size) } else { frames.ceil_div(size.ceil_div(4096)) }
  for _ in 0..count { @add(size) }
  while @live.size > kept { @allocator.free(@live.swap_remove(rng.below(@live.size))) }
}

// Half of these only just need their run, and so leave the most page numbers unused.
fn large_size(edit rng: random.Rng) -> Size {
  half_run = 2048 << rng.below(14)
  half_run + if rng.below(2) == 0 { 1 } else { rng.between(1, half_run) }
}

// Returns a few large sizes, many small ones, or both, in any order.
fn draw_sizes(edit rng: random.Rng) -> List<Size> {
  (small, large) = [(0, 3), (23, 0), (23, 0), (rng.below(23), 2)][rng.below(4)]
  var sizes = rng.sample(small_sizes, small) + List.filled_by(large, _ => large_size(edit rng))
  rng.shuffle(edit sizes)
  sizes
}

// Rules 11 and 12. The heap is emptied to be measured, which leaves its tables as they were.
test "whichever sizes are used and kept, the tables keep to their limit and their figure" (
  seed: Int,
) {
  set_time_limit(120s)
  with_heap((edit heap) => {
    var rng = random.new(seed)
    frames = rng.between(1, 1400)
    kept = [0, 1, 30, 2000][rng.below(4)]
    for size in draw_sizes(edit rng) {
      heap.churn(size, frames, kept, edit rng)
      match rng.below(20) {
        0 | 1 => _ = heap.allocator.mesh()
        2 | 3 => _ = heap.allocator.mesh_step(100)
        4 => heap.swap_for_copy()
        else => {}
      }
    }

    figure = heap.allocator.table_bytes()
    for address in heap.live { heap.allocator.free(address) }
    charge = heap.charge()
    expect charge <= 256 * heap.highest_page + (64 << 10)
    expect is_close(figure, charge) and heap.allocator.table_bytes() == figure
  })
}

// The tables have just grown and no frame is open, so a copy lacks as much room as it can. The
// original's figure is held more closely than the rule asks, so that a row can't change size
// unseen.
test "the figure is close in a copy, and all but exact in the original" {
  size = each(2048, 4096)
  with_heap((edit heap) => {
    for _ in 0..16_385 * 4096 / size { _ = heap.allocate(size) }
    figure = heap.allocator.table_bytes()

    // The last segment of frames has reserved room for 1,023 more.
    expect (heap.charge() - 1023 * 4096 - figure).abs() <= 64 << 10
    heap.swap_for_copy()
    expect is_close(heap.allocator.table_bytes(), heap.charge())
  })
}

test "the figure stays at its peak when the frames' memory has been given back" {
  var allocator = Allocator.new()
  expect allocator.table_bytes() == 3968
  addresses = List.filled_by(2000, _ => allocator.allocate(2048))
  expect allocator.table_bytes() == 134_464

  for address in addresses { allocator.free(address) }
  _ = allocator.mesh()
  expect allocator.footprint() == Footprint { objects: 0, object_bytes: 0, pages: 0, frames: 0 }
  expect allocator.table_bytes() == 134_464
}

// Returns the steps that the runtime counts while the figure is worked out.
fn work_for_figure(allocator: Allocator) -> Int {
  start = steps_so_far()
  expect allocator.table_bytes() > 0
  steps_so_far() - start
}

test "the figure takes constant time, whatever the heap has" {
  var allocator = Allocator.new()
  expect work_for_figure(allocator) < 1000
  for size in small_sizes + [4096, 40_000] {
    for _ in 0..2000 { _ = allocator.allocate(size) }
  }

  expect work_for_figure(allocator) < 1000
}
