// Compares the allocator with a plain version, in which each object is a list of its own, and
// plain.tests says where it belongs. This sees only what a user of the package does.
import meshing { Address, Allocator }
import random
import ./plain { Placement }

type Pair {
  heap: Allocator,
  plain: Map<Address, List<u8>> = Map(),
  placement: Placement,
  freed: List<Address> = [],
  rng: random.Rng,
  merges: Int = 0,
}

fn Pair.new(seed: Int) -> Pair {
  Pair { heap: Allocator.new(seed), placement: Placement.new(seed), rng: random.new(seed) }
}

// With only a few sizes, the steps often meet in one size class.
table Kind | size: Size {
  tiny     | 1
  short    | 100
  medium   | 330
  quarter  | 1024
  half     | 2048
  page     | 2049
  pages    | 9000
}

type Count = u8 where it <= 40

type Step =
  | allocate(Kind, Count)
  | allocate_unwritten(Kind)
  | reply(Kind, Count)
  | free_about(one_in: Count)
  | keep_about(one_in: Count)
  | overwrite
  | mesh(tries_per_frame: Count)
  | mesh_step(budget: Count, tries_per_frame: Count)

type Steps = List<Step> where it.size <= 24

fn Pair.apply(edit self, step: Step) {
  match step {
    :allocate(kind, count) => for _ in 0..count { @allocate(kind.size) }
    :allocate_unwritten(kind) => @allocate_unwritten(kind.size)
    :reply(kind, count) => for _ in 0..count { @reply(kind.size) }
    :free_about(one_in) => for address in @plain.keys() {
      if @rng.below(one_in + 1) == 0 { @free(address) }
    }
    :keep_about(one_in) => for address in @plain.keys() {
      if @rng.below(one_in + 1) != 0 { @free(address) }
    }
    :overwrite => for address in @plain.keys() { @overwrite_part(address) }
    :mesh(tries_per_frame) => @mesh(tries_per_frame)
    :mesh_step(budget, tries_per_frame) => @mesh_step(budget, tries_per_frame)
  }

  @check_contents()
  @check_physical_memory()
  @check_bad_addresses()
}

fn Pair.allocate_unwritten(edit self, size: Size) -> ignorable Address {
  address = @heap.allocate(size)
  expect Int(address) == @placement.allocate(size)
  @record_new(address, size)
  address
}

fn Pair.record_new(edit self, address: Address, size: Size) {
  usable = @heap.size_of(address)
  expect usable == @placement.size_of(Int(address))
  expect not @plain.has(address) and usable >= size
  expect address != 0 and u64(address) % 16 == 0
  expect @heap.read(address, usable) == List.filled(usable, u8(0))
  @plain[address] = List.filled(usable, u8(0))
}

fn Pair.allocate(edit self, size: Size) -> ignorable Address {
  address = @allocate_unwritten(size)
  @fill(address)
  address
}

// Allocates beside any live object, and sometimes leaves the new one unwritten.
fn Pair.reply(edit self, size: Size) {
  live = @plain.keys()
  neighbor = @rng.choice(live) else return
  address = @heap.allocate_beside(size, neighbor)
  expect Int(address) == @placement.allocate_beside(size, Int(neighbor))
  @record_new(address, size)
  if @rng.below(4) != 0 { @fill(address) }
}

fn Pair.fill(edit self, address: Address) {
  contents = @rng.bytes(@heap.size_of(address))
  @heap.write(address, contents)
  @plain[address] = contents
}

fn Pair.free(edit self, address: Address) {
  @heap.free(address)
  @placement.free(Int(address))
  _ = @plain.swap_remove(address)
  @freed.push(address)
}

fn Pair.overwrite_part(edit self, address: Address) {
  edit contents = @plain.get(address) else panic("the object is live")
  at = @rng.between(0, contents.size)
  bytes = @rng.bytes(@rng.between(0, contents.size - at))
  @heap.write(address, bytes, at)
  contents[at..at + bytes.size].copy_from(bytes)
  expect @heap.read(address, bytes.size, at) == bytes
}

// Rule 4: a pass keeps to its bound, and changes the footprint only by the frames that it reports.
fn Pair.mesh(edit self, tries_per_frame: Size) {
  before = @heap.footprint()
  report = @heap.mesh(tries_per_frame)
  expect report == @placement.mesh(tries_per_frame)
  expect 0 <= report.frames_released <= report.pairs_tried <= tries_per_frame * before.frames
  expect @heap.footprint()
    == meshing.Footprint { ..before, frames: before.frames - report.frames_released }
  @merges += report.frames_released
}

// Rule 4: so does a step, within its budget.
fn Pair.mesh_step(edit self, budget: Size, tries_per_frame: Size) {
  before = @heap.footprint()
  meshing.StepReport { pairs_tried, frames_released, bytes_copied, bytes_moved, is_finished } =
    @heap.mesh_step(budget, tries_per_frame)
  expect @placement.mesh_step(budget, tries_per_frame)
    == meshing.MeshReport { pairs_tried, frames_released, bytes_copied }
  expect pairs_tried <= budget * tries_per_frame and frames_released <= budget
  expect bytes_moved <= 4 * 4096 * budget + (8 << 20)
  expect @heap.footprint()
    == meshing.Footprint { ..before, frames: before.frames - frames_released }
  @merges += frames_released
  if is_finished {
    expect not @placement.is_searching()
    @placement.end_pass()
  }
}

// Rule 1: every object is at its address, with its contents.
fn Pair.check_contents(self) {
  for address, contents in @plain {
    expect @heap.size_of(address) == contents.size
    expect @heap.read(address, contents.size) == contents
  }
}

// Rules 2 and 3: no physical byte is shared, and the frames held are exactly those with an object.
fn Pair.check_physical_memory(self) {
  var ranges = List<(Int, Int)>(), pages = Set<Int>(), frames = Set<Int>()
  for address, contents in @plain {
    for at in 0..contents.size by 4096 {
      size = min(4096, contents.size - at)
      start = @heap.physical_address(address, at)
      expect start == @placement.physical_address(Int(address) + at)
      expect start % 4096 == Int(address) % 4096 and start % 4096 + size <= 4096
      expect @heap.physical_address(address, at + size - 1) == start + size - 1
      ranges.push((start, start + size))
      pages.add((Int(address) + at) / 4096)
      frames.add(start / 4096)
    }
  }

  ranges.sort()
  for i in 1..ranges.size { expect ranges[i - 1].1 <= ranges[i].0 }

  expect @heap.footprint() == meshing.Footprint {
    objects: @plain.size,
    object_bytes: ranges.sum(((start, end)) => end - start),
    pages: pages.size,
    frames: frames.size,
  }
}

// Rule 5: an address works only if a live object has it. This tries those that were freed, and each
// live object's offset in the page of some other object.
fn Pair.check_bad_addresses(edit self) {
  live = @plain.keys()
  var candidates = replace(edit @freed, [])
  for address in live {
    other = live[@rng.below(live.size)]
    candidates.push(Address(u64(other) / 4096 * 4096 + u64(address) % 4096))
  }

  for address in candidates {
    if @plain.has(address) { continue }
    expect @heap.write(address, "x") fails :not_allocated
    expect @heap.free(address) fails :not_allocated
    expect @heap.allocate_beside(1024, address) fails :not_allocated
  }
}

test "the allocator agrees with the plain version" (seed: Int, steps: Steps) {
  var pair = Pair.new(seed)
  for step in steps { pair.apply(step) }
  pair.apply(:free_about(0))
  expect pair.heap.footprint().frames == 0
}

test "in any heap, a turnover of one size stays in one page" (seed: Int, steps: Steps, kind: Kind) {
  var pair = Pair.new(seed), pages = Set<Int>()
  for step in steps { pair.apply(step) }
  for _ in 0..5 {
    address = pair.heap.allocate(kind.size)
    pair.heap.free(address)
    pages.add(Int(address) / 4096)
  }

  expect pages.size == 1
}

// Generated steps seldom mesh a frame that was meshed before, so this does it round after round.
test "objects survive many merges, with allocations and frees between them" {
  var pair = Pair.new(1)
  kind = each(Kind.tiny, :short, :medium, :quarter, :half)
  for _ in 0..12 {
    for _ in 0..400 { pair.allocate(kind.size) }
    for step in [
      Step.keep_about(20),
      :mesh(8),
      :allocate(kind, 5),
      :overwrite,
      :allocate_unwritten(kind),
      :mesh(8),
    ] {
      pair.apply(step)
    }
  }

  expect pair.merges > 0
  pair.apply(:free_about(0))
}

// The heap fills and nearly empties again and again in the middle of each pass, so the frames that
// the pass remembers change, go, and come back in their own size class or another.
test "steps agree with the plain version in heavy traffic" (seed: Int, kinds: [Kind; 2]) {
  var pair = Pair.new(seed)
  for round in 0..150 {
    for _ in 0..pair.rng.below(8) { pair.allocate(kinds[pair.rng.below(2)].size) }
    for _ in 0..4 { pair.allocate(1024) }
    if pair.rng.below(8) == 0 { pair.apply(:keep_about(u8(pair.rng.below(6)))) }
    if round % 10 == 0 { pair.allocate_unwritten(1024) }
    pair.mesh_step(pair.rng.below(10), pair.rng.below(6))
  }

  pair.apply(:overwrite)
  pair.apply(:free_about(0))
}

// Replies fill pages that share a frame, and frames that a pass has listed or kept as targets.
test "replies agree with the plain version, in meshed pages and between steps" (
  seed: Int,
  kind: Kind,
) {
  var pair = Pair.new(seed)
  for _ in 0..4 {
    for _ in 0..60 { pair.allocate(kind.size) }
    pair.apply(:keep_about(5))
    for _ in 0..20 {
      pair.mesh_step(pair.rng.below(20), 8)
      if pair.rng.below(2) == 0 { pair.reply(kind.size) }
    }

    for step in [Step.mesh(8), :reply(kind, 20), :free_about(3), :reply(kind, 10)] {
      pair.apply(step)
    }
  }

  pair.apply(:free_about(0))
}

test "objects of every size class survive merges" {
  var pair = Pair.new(2)
  for size in 16..=2048 by 16 {
    if size > 256 and size % 64 != 0 { continue }
    for _ in 0..(3 * 4096).ceil_div(size) { pair.allocate(size) }
  }

  pair.apply(:keep_about(12))
  pair.apply(:mesh(40))
  expect pair.merges > 0
}

// This is the benchmark's load in small, where frames are filled and emptied at the same time.
test "a chat server's days agree with the plain version" {
  var pair = Pair.new(3), expiring = Map<Int, List<Address>>()
  for day in 0..6 {
    for hour in 24 * day..24 * (day + 1) {
      for address in expiring.swap_remove(hour) else [] { pair.free(address) }
      for _ in 0..if day == 2 { 200 } else { 40 } {
        largest = [160, 160, 160, 160, 160, 500, 500, 2200][pair.rng.below(8)]
        size = if pair.rng.below(200) == 0 { 20_000 } else { pair.rng.between(24, largest) }
        hours = if pair.rng.below(20) == 0 { 100 } else { pair.rng.between(1, 24) }
        expiring.get_or_insert(hour + hours, []).push(pair.allocate(size))
      }
    }

    pair.apply(:mesh(40))
  }

  expect pair.merges > 20
}

// A long run of allocations with no free takes another path, which looks ahead in the open frames.
test "thousands of open frames are refilled as the plain version does it" {
  var pair = Pair.new(4)
  for index, address in List.filled_by(6000, _ => pair.allocate(1024)) {
    if index % 4 == 0 or index % 12 == 1 { pair.free(address) }
  }

  for _ in 0..2001 { pair.allocate(1024) }
  pair.apply(:overwrite)
  expect pair.heap.footprint().frames == 1501
}

// Giving memory back moves frames' bytes, which no physical address shows. If two frames were left
// with the same bytes, one's contents would overwrite the other's here.
test "frames that have been moved share no bytes with later ones" {
  var pair = Pair.new(5)
  for _ in 0..2500 {
    for size in [1024, 1024, 1024, 1024, 4096] { pair.allocate(size) }
  }

  // These take several segments. Some frames are moved by the frees, and more by the pass.
  for step in [
    Step.keep_about(8),
    :mesh(8),
    :allocate(:pages, 40),
    :allocate(:half, 40),
    :overwrite,
  ] {
    pair.apply(step)
  }

  expect pair.merges > 0
}

test "frames that steps have moved share no bytes with those that are added between them" {
  set_time_limit(120s)
  var pair = Pair.new(6)
  for _ in 0..2500 {
    for size in [1024, 1024, 1024, 1024, 4096] { pair.allocate(size) }
  }

  pair.apply(:keep_about(8))
  for _ in 0..100 {
    pair.mesh_step(50, 8)
    for size in [1024, 40_000] { pair.allocate(size) }
  }

  pair.apply(:overwrite)
  expect pair.merges > 300
}
