// Checks meshing in steps against the limits that README.md gives, whatever its search. Every step
// here is checked against all of them.
import meshing { Footprint, MeshReport, StepReport }
import ./stamped_heap { StampedHeap }

const mib = 1 << 20

const nothing_done = MeshReport { pairs_tried: 0, frames_released: 0, bytes_copied: 0 }

// What a pass's steps have done in all.
data Totals { steps: Int = 0, report: MeshReport = nothing_done }

fn StampedHeap.add(edit self, count: Size, size: Size) { @add_some(count, size, _ => true) }

fn StampedHeap.free_any(edit self, count: Size) {
  for _ in 0..count { @allocator.free(@live.swap_remove(@rng.below(@live.size))) }
}

// Takes a step, with the default tries unless they're given.
fn StampedHeap.step(edit self, budget: Size, tries: Size? = none) -> StepReport {
  before = @allocator.footprint()
  report = match tries {
    some(given) => @allocator.mesh_step(budget, given)
    none => @allocator.mesh_step(budget)
  }

  expect 0 <= report.pairs_tried <= i128(budget) * (tries else 64)
  expect 0 <= report.frames_released <= budget
  expect 0 <= report.bytes_moved <= i128(budget) * 4 * 4096 + 8 * mib
  expect @allocator.footprint()
    == Footprint { ..before, frames: before.frames - report.frames_released }
  report
}

// Steps through a pass, and calls `between` after each step but the last.
fn StampedHeap.run_pass(
  edit self,
  budget: Size,
  between: fn(edit StampedHeap, Totals),
  tries: Size? = none,
) -> ignorable Totals {
  frames = @frames()
  var totals = Totals {}
  loop {
    report = @step(budget, tries)
    totals.steps += 1
    totals.report.pairs_tried += report.pairs_tried
    totals.report.frames_released += report.frames_released
    totals.report.bytes_copied += report.bytes_copied
    expect totals.steps <= (8 * (frames + 2000)).ceil_div(budget)
    if report.is_finished { break }
    between(edit self, totals)
  }

  expect totals.report.pairs_tried <= frames * (tries else 64)
  @check_contents()
  totals
}

fn StampedHeap.run_quiet_pass(edit self, budget: Size, tries: Size? = none) -> ignorable Totals {
  @run_pass(budget, (edit _heap, _) => {}, tries)
}

test "on a new allocator, a step reports zeros, and finishes unless its budget is 0" {
  var heap = StampedHeap.new()
  zeros = StepReport {
    pairs_tried: 0,
    frames_released: 0,
    bytes_copied: 0,
    bytes_moved: 0,
    is_finished: false,
  }

  expect heap.step(0) == zeros
  expect heap.step(16_000) == StepReport { ..zeros, is_finished: true }
  expect heap.step(1 << 56, 1 << 56) == StepReport { ..zeros, is_finished: true }
}

// If the first step had started a pass, that pass would leave out all the frames.
test "a step with a budget of 0 doesn't start a pass, or disturb one" {
  var heap = StampedHeap.new(), plain = StampedHeap.new()
  _ = heap.step(0)
  heap.add_thinned(3000, 256)
  plain.add_thinned(3000, 256)
  totals = heap.run_pass(5, (edit paused, _) => { expect not paused.step(0).is_finished })
  expect totals == plain.run_quiet_pass(5) and totals.report.frames_released > 100
}

test "steps win back most of an evenly thinned heap" {
  set_time_limit(120s)
  var heap = StampedHeap.new()
  heap.add_thinned(1_562_500, 64)
  budget = each(256, 1)
  expect heap.run_quiet_pass(budget).steps <= 826 * 256 / budget
  expect heap.frames() <= 4300
}

test "steps with no tries finish their pass too" {
  set_time_limit(120s)
  var heap = StampedHeap.new()
  heap.add_thinned(1_562_500, 64)
  expect heap.run_quiet_pass(256, tries: 0).report == nothing_done
}

test "light traffic between the steps doesn't spoil a pass" {
  set_time_limit(120s)
  var heap = StampedHeap.new(each(0..3))
  heap.add_thinned(1_562_500, 64)
  totals = heap.run_pass(256, (edit paused, _) => {
    paused.free_any(10)
    paused.add(10, 64)
  })

  expect totals.steps <= 826 and heap.frames() <= 5000
}

test "steps merge sparse frames among nearly full ones" {
  set_time_limit(120s)
  var heap = StampedHeap.new(each(0..3))
  heap.add_some(44_000 * 16, 256, index => index % 16 >= if index / 16 % 11 == 0 { 14 } else { 1 })
  totals = heap.run_quiet_pass(16)
  expect totals.steps <= 23_000 and totals.report.frames_released >= 3200
}

type ObjectSize = Int where 0 <= it <= 5000

test "undisturbed steps do just what a whole pass does" (
  seed: Int,
  sizes: [ObjectSize; 3],
  extra_budget: u8,
  tries: u8?,
) {
  var heap = StampedHeap.new(seed)
  for size in sizes { heap.add_thinned(1000, size) }
  var whole = copy heap.allocator
  totals = heap.run_quiet_pass(1 + Int(extra_budget), tries.map(given => Size(given)))
  expect totals.report == whole.mesh(tries else 64)
  for address in heap.live {
    expect heap.allocator.physical_address(address) == whole.physical_address(address)
  }

  for size in sizes { expect heap.allocator.allocate(size) == whole.allocate(size) }
}

// Returns 200 frames that each have one object, in one of their two slots.
fn half_full_heap() -> StampedHeap {
  var heap = StampedHeap.new()
  heap.add_some(400, 2048, index => index % 2 == 1)
  heap
}

// Gives some work a copy of a heap after each step of its pass.
fn after_each_step(work: fn(edit StampedHeap)) {
  var heap = half_full_heap()
  heap.run_pass(1, (edit paused, _) => {
    var disturbed = copy paused
    work(edit disturbed)
  })

  work(edit heap)
}

test "frames that are filled in the middle of a pass aren't merged" {
  set_time_limit(120s)
  after_each_step((edit heap) => {
    heap.add(2 * heap.frames() - 200, 2048)
    expect heap.allocator.footprint().object_bytes == 4096 * heap.frames()
    expect heap.run_quiet_pass(1).report == nothing_done
  })
}

test "frames that are used for other sizes in the middle of a pass aren't merged" {
  set_time_limit(120s)
  after_each_step((edit heap) => {
    heap.free_any(200)
    expect heap.allocator.footprint()
      == Footprint { objects: 0, object_bytes: 0, pages: 0, frames: 0 }
    heap.add(50, 4096)
    heap.add(9600, 64)
    expect heap.frames() == 200
    expect heap.run_quiet_pass(1).report == nothing_done
  })
}

// memory_limits.tests checks what such a pass leaves spare.
test "a whole pass drops an unfinished one, and the next step starts another" {
  set_time_limit(120s)
  after_each_step((edit heap) => {
    partly_filled = 2 * heap.frames() - 200
    expect heap.allocator.mesh().pairs_tried <= 64 * partly_filled
    expect heap.frames() <= 110

    // Only a new pass would look at these.
    heap.add_thinned(640, 64)
    expect heap.run_quiet_pass(1).report.frames_released > 0
  })
}

test "a pass ends even if the heap grows faster than it's meshed" {
  var heap = StampedHeap.new()
  heap.add_thinned(10_000, 1024)
  expect heap.frames() < 1000
  expect heap.run_pass(16, (edit paused, _) => paused.add_thinned(400, 1024)).steps <= 1500
}

test "a pass isn't made longer by memory that's freed during it" {
  set_time_limit(120s)
  var heap = StampedHeap.new()
  heap.run_pass(1, (edit paused, totals) => {
    if totals.steps == 1 { paused.add_some(2, 70 * mib, index => index == 1) }
  })
}

test "a pass isn't made longer by how large the heap once was" {
  set_time_limit(120s)
  var heap = StampedHeap.new()
  heap.add_some(40_000, 2048, index => index == 39_999)
  expect heap.run_quiet_pass(1).steps < 2000
}

// Each release moves another frame to an earlier place in the list that the pass is going through.
test "a pass misses no frame when others are released around it" {
  var heap = half_full_heap()
  heap.run_pass(1, tries: 200, between: (edit paused, totals) => {
    if totals.steps <= 100 { paused.free_any(1) }
  })

  expect heap.allocator.mesh(200).frames_released == 0
}
