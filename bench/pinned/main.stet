// Measures what meshing costs a program that keeps a few of its objects for good, for README.md's
// table.
import cli
import meshing { Address, Allocator }
import random
import runtime
import tasks

const objects_per_round = 100_000
const object_size = 64
const one_kept_in = 100
const calls_per_step = 100
const budget = 256

// Runs one load with each way of meshing, and reports the memory that it ends with.
data Options {
  rounds: Size = 1000,   // how many times 100,000 objects are allocated, and most of them freed
  only: Policy? = none,  // run just this way of meshing
}

Options is cli.Cli { only as "--only" }

type Policy = no_meshing | passes | steps | steps_while_sparse

type Load { policy: Policy, heap: Allocator = Allocator.new(), rng: random.Rng, calls: Int = 0 }

fn main() -> u8 {
  options = cli.read<Options>("pinned") catch e { return cli.report(e) }
  for policy in Policy.all {
    if options.only is some(only) and only != policy { continue }

    // The runtime counts memory only under a limit.
    line = tasks.isolated(limits: tasks.Limits { memory: 1 << 40 }, () => {
      measure(policy, options.rounds)
    })

    Console.print(line)
  }

  0
}

fn measure(policy: Policy, rounds: Size) -> Text {
  left_at_start = memory_left()
  var load = Load { policy, rng: random.stream(0, 1) }
  for _ in 0..rounds { load.run_round() }
  charged = left_at_start - memory_left()
  footprint = load.heap.footprint()
  "{policy.name}: {footprint.objects} objects, {footprint.pages} pages, {footprint.frames} frames, "
    + "{mib(footprint.physical_bytes())} MiB in frames, {mib(load.heap.table_bytes())} MiB in "
    + "tables, {mib(charged)} MiB charged"
}

fn Load.run_round(edit self) {
  var addresses: List<Address> = List.filled_by(objects_per_round, _ => {
    address = @heap.allocate(object_size)
    @count_call()
    address
  })

  @rng.shuffle(edit addresses)
  for address in addresses {
    if @rng.below(one_kept_in) == 0 { continue }
    @heap.free(address)
    @count_call()
  }

  if @policy == :passes { _ = @heap.mesh() }
}

fn Load.count_call(edit self) {
  @calls += 1
  if @calls % calls_per_step == 0 and @wants_step() { _ = @heap.mesh_step(budget) }
}

fn Load.wants_step(self) -> Bool {
  footprint = @heap.footprint()
  match @policy {
    :no_meshing | :passes => false
    :steps => true
    :steps_while_sparse => footprint.physical_bytes() >= 2 * footprint.object_bytes
  }
}

fn memory_left() -> Int {
  runtime.read(:memory_left) else panic("the work has a limit")
}

fn mib(bytes: Int) -> Text { (F64(bytes) / F64(1 << 20)).to_fixed(1) }
