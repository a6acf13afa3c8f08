// Measures the longest step and the longest free on large heaps, for README.md.
import cli
import meshing { Address, Allocator }
import random

const budget = 256

type RunCount = Int where it >= 1

// Times a pass, its steps and frees on large heaps, and reports the best run of each.
data Options {
  megabytes: Size = 1000,  // how large each heap is
  runs: RunCount = 3,      // how many times each is measured
}

Options is cli.Cli

// The longest call of a pass, and the frames that the pass left.
data Measured { longest: Duration, frames: Size }

fn main() -> u8 {
  options = cli.read<Options>("pauses") catch e { return cli.report(e) }
  bytes = options.megabytes * 1_000_000
  whole = best_of(options.runs, () => time_pass(bytes, (edit heap) => {
    _ = heap.mesh()
    true
  }))

  steps = best_of(options.runs, () => time_pass(bytes, (edit heap) => {
    heap.mesh_step(budget).is_finished
  }))

  frees = best_of(options.runs, () => time_frees(bytes))
  Console.print("whole pass: {whole.frames} frames left, in {whole.longest}")
  Console.print("steps: {steps.frames} frames left, and the longest took {steps.longest}")
  Console.print("frees: {frees.frames} frames left, and the longest took {frees.longest}")
  0
}

fn best_of<E>(runs: RunCount, measure: fn() -> Measured fails E) -> Measured fails E {
  var best = measure()
  for _ in 1..runs {
    measured = measure()
    if measured.longest < best.longest { best = measured }
  }

  best
}

// Thins a heap of 200-byte objects to a tenth, and calls `advance` until it returns true.
fn time_pass(bytes: Size, advance: fn(edit Allocator) -> Bool) -> Measured {
  var heap = Allocator.new(), rng = random.stream(0, 1), live = List<Address>()
  for address in fill(edit heap, bytes / 200, 200) {
    if rng.below(10) == 0 { live.push(address) } else { heap.free(address) }
  }

  var longest = 0s, is_finished = false
  while not is_finished {
    start = Clock.monotonic()
    is_finished = advance(edit heap)
    longest = max(longest, Clock.monotonic() - start)
  }

  for address in live { check(heap, address) }
  Measured { longest, frames: heap.footprint().frames }
}

// Frees a heap of 1,000-byte objects, oldest first.
fn time_frees(bytes: Size) -> Measured {
  var heap = Allocator.new(), longest = 0s
  for address in fill(edit heap, bytes / 1000, 1000) {
    check(heap, address)
    start = Clock.monotonic()
    heap.free(address)
    longest = max(longest, Clock.monotonic() - start)
  }

  Measured { longest, frames: heap.footprint().frames }
}

// Each object starts with its own address.
fn fill(edit heap: Allocator, count: Size, size: Size) -> List<Address> {
  List.filled_by(count, _ => {
    address = heap.allocate(size)
    heap.write(address, u64(address).le_bytes())
    address
  })
}

fn check(heap: Allocator, address: Address) {
  if heap.read(address, 8).le64(0) != u64(address) { panic("an object keeps its contents") }
}
