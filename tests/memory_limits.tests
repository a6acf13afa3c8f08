// Checks README.md's limits on spare memory against what the runtime charges the program. That
// includes the room that a List has reserved, which no claim can see.
import meshing { Address, Allocator }
import runtime
import tasks

const mib = 1 << 20

type Heap {
  allocator: Allocator = Allocator.new(),
  live: List<Address>,
  left_at_start: Int,
  last_page: Int = 0,
}

fn memory_left() -> Int {
  runtime.read(:memory_left) else panic("the work has a limit")
}

// Gives some work an empty heap, which is all that takes memory while it runs.
fn with_heap(work: fn(edit Heap)) {
  tasks.isolated(limits: tasks.Limits { memory: 1024 * mib }, () => {
    var live = List<Address>()
    live.reserve(1 << 17)
    var heap = Heap { live, left_at_start: memory_left() }
    work(edit heap)
  })
}

// Returns what the program is charged, beyond the frames and the most that the tables may take.
fn Heap.spare(self) -> Int {
  @left_at_start - memory_left() - @in_use() - 256 * @last_page
}

fn Heap.in_use(self) -> Int { @allocator.footprint().physical_bytes() }

fn Heap.allocate(edit self, size: Size) {
  address = @allocator.allocate(size)
  @live.push(address)
  @last_page = max(@last_page, (Int(address) + size) / 4096)
}

fn Heap.free(edit self, index: Size) {
  before = @in_use()
  @allocator.free(@live.swap_remove(index))
  if @in_use() < before { expect @spare() < @in_use() + 12 * mib }
}

fn Heap.mesh(edit self) {
  _ = @allocator.mesh(4)
  expect @spare() < @in_use() / 16 + 8 * mib
}

// Returns true if the step finished its pass.
fn Heap.step(edit self, budget: Size) -> ignorable Bool {
  report = @allocator.mesh_step(budget, 4)
  expect @spare() < @in_use() + 12 * mib
  report.is_finished
}

table Kind | size: Size {
  small    | 2048
  large    | 32_768
}

type FrameCount = Int where 0 <= it <= 6000
type Percent = Int where 0 <= it <= 100

// Some frames are filled, some of all the objects are freed, and a pass is run.
data Round { kind: Kind, frames: FrameCount, freed: Percent }

test "however a heap grows and shrinks, its spare memory is within the limits" (
  rounds: [Round; 4],
) {
  with_heap((edit heap) => {
    for round in rounds {
      for _ in 0..round.frames * 4096 / round.kind.size { heap.allocate(round.kind.size) }
      for done in 0..heap.live.size * round.freed / 100 { heap.free(3 * done % heap.live.size) }
      heap.mesh()
    }
  })
}

// Runs of different lengths don't reuse each other's page numbers, so these take the most tables.
test "once everything is freed, a pass leaves only the tables" {
  largest_order = each(0, 8)
  with_heap((edit heap) => {
    for order in 0..=largest_order {
      for _ in 0..1024 >> order { heap.allocate((2048 << order) + 1) }
      while not heap.live.is_empty() { heap.free(0) }
    }

    heap.mesh()
    expect heap.last_page <= 1024 * (largest_order + 1)
    expect heap.in_use() == 0 and heap.spare() <= 0
  })
}

// Growing a table may copy it, which takes longer on a larger heap.
test "a free grows no table" {
  size = each(2048, 4096)
  with_heap((edit heap) => {
    for _ in 0..1000 { heap.allocate(size) }
    left = memory_left()
    for index in reverse 0..500 { heap.free(2 * index) }
    while not heap.live.is_empty() { heap.free(0) }
    expect memory_left() == left
  })
}

test "a free grows no table after another size class has taken back its class's room" {
  with_heap((edit heap) => {
    for _ in 0..2000 { heap.allocate(2048) }
    while heap.live.size > 400 { heap.free(heap.live.size - 1) }
    for _ in 0..100 { heap.allocate(1024) }

    // Each of these puts a full frame on its class's list.
    left = memory_left()
    for index in reverse 0..200 { heap.free(2 * index) }
    expect memory_left() == left
  })
}

test "steps and the frees between them keep to the limits on spare memory" (
  rounds: [Round; 2],
  extra_budget: u8,
) {
  budget = 1 + Int(extra_budget)
  with_heap((edit heap) => {
    for round in rounds {
      for _ in 0..round.frames * 4096 / round.kind.size { heap.allocate(round.kind.size) }
      for done in 0..heap.live.size * round.freed / 100 {
        heap.free(3 * done % heap.live.size)
        if done % 100 == 0 { heap.step(budget) }
      }

      // The second pass has no other calls between its steps.
      for _ in 0..2 {
        while not heap.step(budget) {}
      }

      expect heap.spare() < heap.in_use() / 16 + 8 * mib
    }
  })
}

// Leaves 48 MiB of frames that each have one object, and room for eight.
fn Heap.fragment(edit self) {
  for _ in 0..48 * mib / 512 { @allocate(512) }
  for index in reverse 0..@live.size {
    if index % 8 != 0 { @free(index) }
  }
}

// These stop while the pass is listing frames, merging them and giving memory back.
test "steps that release most of a heap keep to the limits, and so does a pass that drops them" {
  set_time_limit(120s)
  steps = each(50, 230, 270)
  is_dropped = each(false, true)
  with_heap((edit heap) => {
    heap.fragment()
    for _ in 0..steps { expect not heap.step(100) }
    if is_dropped {
      heap.mesh()
    } else {
      while not heap.step(100) {}
    }

    expect heap.in_use() < 12 * mib and heap.spare() < heap.in_use() / 16 + 8 * mib
  })
}

test "an unfinished pass keeps little for itself, and gives it back however it ends" {
  set_time_limit(120s)
  is_dropped = each(false, true)
  with_heap((edit heap) => {
    heap.fragment()
    frames = heap.allocator.footprint().frames
    left = memory_left()

    // With no tries, every frame becomes a target, which takes the most.
    while not heap.allocator.mesh_step(100, 0).is_finished {
      kept = left - memory_left()
      expect kept < 45 * frames + 40_000
      if is_dropped and kept > 30 * frames {
        _ = heap.allocator.mesh(0)
        break
      }
    }

    expect memory_left() == left
  })
}
