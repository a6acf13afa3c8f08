// Checks README.md's limits on spare memory against what the runtime charges the program.
import ./charged_heap { ChargedHeap, memory_left, with_heap }
import ./helpers { fragment }

const mib = 1 << 20

fn ChargedHeap.mesh(edit self) {
  _ = @allocator.mesh(4)
  expect @spare() < @in_use() / 16 + 8 * mib
}

// Returns true if the step finished its pass.
fn ChargedHeap.step(edit self, budget: Size) -> ignorable Bool {
  report = @allocator.mesh_step(budget, 4)
  expect @spare() < @in_use() + 12 * mib
  report.is_finished
}

table Kind | size: Size {
  small    | 2048
  large    | 32_768
}

type FrameCount = Int where 0 <= it <= 6000
type Percent = Int where 0 <= it <= 100

// Some frames are filled, some of all the objects are freed, and a pass is run.
data Round { kind: Kind, frames: FrameCount, freed: Percent }

test "however a heap grows and shrinks, its spare memory is within the limits" (
  rounds: [Round; 4],
) {
  with_heap((edit heap) => {
    for round in rounds {
      for _ in 0..round.frames * 4096 / round.kind.size { heap.add(round.kind.size) }
      for done in 0..heap.live.size * round.freed / 100 { heap.free(3 * done % heap.live.size) }
      heap.mesh()
    }
  })
}

// Runs of different lengths don't reuse each other's page numbers, so these take the most tables.
test "once everything is freed, a pass leaves only the tables" {
  largest_order = each(0, 8)
  with_heap((edit heap) => {
    for order in 0..=largest_order {
      for _ in 0..1024 >> order { heap.add((2048 << order) + 1) }
      while not heap.live.is_empty() { heap.free(0) }
    }

    heap.mesh()
    expect heap.highest_page <= 1024 * (largest_order + 1)
    expect heap.in_use() == 0 and heap.spare() <= 0
  })
}

test "steps and the frees between them keep to the limits on spare memory" (
  rounds: [Round; 2],
  extra_budget: u8,
) {
  budget = 1 + Int(extra_budget)
  with_heap((edit heap) => {
    for round in rounds {
      for _ in 0..round.frames * 4096 / round.kind.size { heap.add(round.kind.size) }
      for done in 0..heap.live.size * round.freed / 100 {
        heap.free(3 * done % heap.live.size)
        if done % 100 == 0 { heap.step(budget) }
      }

      // The second pass has no other calls between its steps.
      for _ in 0..2 {
        while not heap.step(budget) {}
      }

      expect heap.spare() < heap.in_use() / 16 + 8 * mib
    }
  })
}

fn ChargedHeap.add_sparse_frames(edit self) {
  fragment(edit @allocator, 48 * mib)
  @highest_page = @allocator.footprint().pages  // The heap was new, so they're numbered from 1.
}

// These stop while the pass is listing frames, merging them and giving memory back.
test "steps that release most of a heap keep to the limits, and so does a pass that drops them" {
  set_time_limit(120s)
  steps = each(50, 230, 270)
  is_dropped = each(false, true)
  with_heap((edit heap) => {
    heap.add_sparse_frames()
    for _ in 0..steps { expect not heap.step(100) }
    if is_dropped {
      heap.mesh()
    } else {
      while not heap.step(100) {}
    }

    expect heap.in_use() < 12 * mib and heap.spare() < heap.in_use() / 16 + 8 * mib
  })
}

test "an unfinished pass keeps little for itself, and gives it back however it ends" {
  set_time_limit(120s)
  is_dropped = each(false, true)
  with_heap((edit heap) => {
    heap.add_sparse_frames()
    frames = heap.allocator.footprint().frames
    left = memory_left()

    // With no tries, every frame becomes a target, which takes the most.
    while not heap.allocator.mesh_step(100, 0).is_finished {
      kept = left - memory_left()
      expect kept < 45 * frames + 40_000
      if is_dropped and kept > 30 * frames {
        _ = heap.allocator.mesh(0)
        break
      }
    }

    expect memory_left() == left
  })
}
