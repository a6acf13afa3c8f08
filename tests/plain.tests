// Where the allocator puts things, written plainly and with none of its code. Given the same seed
// and calls, it has to agree on every address, physical address and meshing report.
import meshing { MeshReport }
import random

const slot_sizes: List<Int> = [
  16, 32, 48, 64, 80, 96, 112, 128, 160, 192, 224, 256,
  288, 336, 400, 448, 512, 576, 672, 816, 1024, 1360, 2048,
]

type Page { frame: Int, object_size: Int, offsets: List<Int> = [] }

// A pass that's taken in steps. It's at the first of the slot sizes that are left.
type Pass {
  // Each size, and how many places at the front of its open list are still to be looked at.
  sizes: List<(Int, Int)>,
  // The frames that wait for their tries, each with how many objects it had.
  sources: List<(Int, Int)> = [],
  targets: List<List<Target>> = [],
}

// A frame that has been kept, and its objects when the pass last looked.
data Target { frame: Int, offsets: Set<Int> }

pub type Placement {
  rng: random.Rng,
  pages: Map<Int, Page> = Map(),
  // The pages that map to each frame. Plain allocations go in the first.
  frames: List<List<Int>> = [],
  // The frames that have a vacant slot, by slot size.
  open: Map<Int, List<Int>> = Map(),
  spare_frames: List<Int> = [],
  // The first pages of the runs that are no longer used, by their length.
  spare_runs: Map<Int, List<Int>> = Map(),
  next_page: Int = 1,
  unfinished: Pass? = none,
}

pub fn Placement.new(seed: Int) -> Placement { Placement { rng: random.new(seed) } }

pub fn Placement.allocate(edit self, size: Int) -> Int {
  slot_size =
    slot_sizes.first_where(slot => slot >= size) else return 4096 * @map_run(size.round_up(4096))

  if @open.get_or_insert(slot_size, []).is_empty() {
    added = @page(@map_run(slot_size)).frame
    @open.get_or_insert(slot_size, []).push(added)
  }

  frame = @open.get_or_insert(slot_size, []).last() else panic("a frame is open")
  @add_object(@frames[frame][0])
}

pub fn Placement.allocate_beside(edit self, size: Int, neighbor: Int) -> Int {
  number = neighbor / 4096
  Page { frame, object_size, .. } = @page(number)
  is_same_class = slot_sizes.first_where(slot => slot >= size) == object_size
  has_room = @occupied(frame).size < 4096 / object_size
  if is_same_class and has_room { @add_object(number) } else { @allocate(size) }
}

// Gives a page a new object, in a random slot where its frame has none.
fn Placement.add_object(edit self, number: Int) -> Int {
  Page { frame, object_size: slot_size, .. } = @page(number)
  occupied = @occupied(frame)
  vacant =
    List.filled_by(4096 / slot_size, slot => slot * slot_size).filter(at => not occupied.has(at))
  if vacant.size == 1 { @close(slot_size, frame) }
  offset = if vacant is [only] { only } else { vacant[@rng.below(vacant.size)] }
  @page(number).offsets.push(offset)
  4096 * number + offset
}

pub fn Placement.free(edit self, address: Int) {
  number = address / 4096
  Page { frame, object_size, .. } = @page(number)
  if object_size > 2048 { return @unmap_run(number) }

  if @occupied(frame).size == 4096 / object_size {
    @open.get_or_insert(object_size, []).push(frame)
  }

  @page(number).offsets.retain(offset => offset != address % 4096)
  if @page(number).offsets.is_empty() { @unmap_run(number) }
  if @frames[frame].is_empty() { @close(object_size, frame) }
}

pub fn Placement.size_of(self, address: Int) -> Int { @page(address / 4096).object_size }

pub fn Placement.physical_address(self, address: Int) -> Int {
  4096 * @page(address / 4096).frame + address % 4096
}

pub fn Placement.mesh(edit self, tries_per_frame: Int) -> MeshReport {
  @end_pass()
  var report = MeshReport { pairs_tried: 0, frames_released: 0, bytes_copied: 0 }
  for size in slot_sizes {
    // These are the frames that have been kept so far, by how many objects they have.
    var targets = List.filled(4096 / size + 1, List<Target>())
    sources = copy @open.get_or_insert(size, [])
    for source in sources.sorted_by(frame => -@occupied(frame).size) {
      target = @take_target(edit targets, @occupied(source), tries_per_frame, edit report)
      if target is some(found) { @merge(size, source, found.frame, edit report) }
      @keep_target(edit targets, target?.frame else source)
    }
  }

  report
}

// Each unit of a budget looks at a frame, tries one, forgets a target or ends a size. What's left
// then goes to giving memory back, which isn't modeled, so the caller says when the pass has ended.
pub fn Placement.mesh_step(edit self, budget: Int, tries_per_frame: Int) -> MeshReport {
  var report = MeshReport { pairs_tried: 0, frames_released: 0, bytes_copied: 0 }
  if budget == 0 { return report }
  var pass = @unfinished.take() else {
    Pass { sizes: slot_sizes.map(size => (size, @open.get(size)?.size else 0)) }
  }

  for _ in 0..budget {
    (size, unseen) = pass.sizes.first() else break
    pass.targets.grow_to(4096 / size + 1, [])
    if unseen > 0 {
      pass.sizes[0].1 -= 1
      frame = @open.get_or_insert(size, []).get(unseen - 1) else continue
      pass.sources.insert(0, (frame, @occupied(frame).size))
    } else if pass.sources.find_min_by(((_, objects)) => -objects) is some(fullest) {
      (source, _) = pass.sources.remove(fullest)
      @try_source(edit pass.targets, size, source, tries_per_frame, edit report)
    } else if pass.targets.find_last_where(group => not group.is_empty()) is some(objects) {
      pass.targets[objects].pop()
    } else {
      pass.sizes.remove(0)
      pass.targets.clear()
    }
  }

  @unfinished = pass
  report
}

pub fn Placement.is_searching(self) -> Bool {
  @unfinished is some(pass) and not pass.sizes.is_empty()
}

pub fn Placement.end_pass(edit self) { @unfinished = none }

// Merges a frame or keeps it, where it and the targets may have changed since they were seen.
fn Placement.try_source(
  edit self,
  edit targets: List<List<Target>>,
  size: Int,
  source: Int,
  tries: Int,
  edit report: MeshReport,
) {
  open = copy @open.get_or_insert(size, [])
  if not open.has(source) { return }
  moved = @occupied(source)
  limit = report.pairs_tried + tries
  while @take_target(edit targets, moved, limit - report.pairs_tried, edit report) is some(target) {
    if target.frame == source or not open.has(target.frame) { continue }
    fits = not @occupied(target.frame).has_any(moved)
    if fits { @merge(size, source, target.frame, edit report) }
    @keep_target(edit targets, target.frame)
    if fits { return }
  }

  @keep_target(edit targets, source)
}

fn Placement.keep_target(self, edit targets: List<List<Target>>, frame: Int) {
  offsets = @occupied(frame)
  targets[offsets.size].push(Target { frame, offsets })
}

// Tries the targets that have room for some objects, emptiest first, and removes one that they fit.
fn Placement.take_target(
  edit self,
  edit targets: List<List<Target>>,
  moved: Set<Int>,
  tries: Int,
  edit report: MeshReport,
) -> Target? {
  slots = targets.size - 1
  var counts =
    List.filled_by(slots, count => count).filter(count => moved.size <= count <= slots - moved.size)
  if counts.is_empty() { return none }
  if targets[moved.size].size <= tries and @rng.below(tries + 1) == 0 { counts = @rotated(counts) }

  limit = report.pairs_tried + tries
  for count in counts {
    if targets[count].is_empty() or report.pairs_tried == limit { continue }
    in_turn = @rotated(List.filled_by(targets[count].size, at => at))
    for at in in_turn.first_items(limit - report.pairs_tried) {
      report.pairs_tried += 1
      if not targets[count][at].offsets.has_any(moved) { return targets[count].swap_remove(at) }
    }
  }

  none
}

fn Placement.rotated(edit self, items: [Int]) -> List<Int> {
  start = @rng.below(items.size)
  items[start..] + items[..start]
}

fn Placement.merge(edit self, size: Int, source: Int, target: Int, edit report: MeshReport) {
  report.frames_released += 1
  report.bytes_copied += size * @occupied(source).size
  for number in replace(edit @frames[source], []) {
    @page(number).frame = target
    @frames[target].insert(0, number)
  }

  @spare_frames.push(source)
  @close(size, source)
  if @occupied(target).size == 4096 / size { @close(size, target) }
}

fn Placement.page(self, number: Int) -> edit Page { @pages.get(number) else panic("it's mapped") }

fn Placement.occupied(self, frame: Int) -> Set<Int> {
  Set.of(@frames[frame].flat_map(number => @page(number).offsets))
}

fn Placement.close(edit self, slot_size: Int, frame: Int) {
  edit open = @open.get_or_insert(slot_size, [])
  _ = open.swap_remove(open.find(frame) else panic("the frame is open"))
}

// Maps enough pages for one object, and returns the first.
fn Placement.map_run(edit self, object_size: Int) -> Int {
  length = run_length(object_size)
  first = @spare_runs.get_or_insert(length, []).pop() else {
    @next_page += length
    @next_page - length
  }

  for number in first..first + object_size.ceil_div(4096) {
    frame = @spare_frames.pop() else @frames.size
    @frames.grow_to(frame + 1, [])
    @frames[frame].push(number)
    @pages[number] = Page { frame, object_size }
  }

  first
}

fn Placement.unmap_run(edit self, first: Int) {
  object_size = @page(first).object_size
  for number in first..first + object_size.ceil_div(4096) {
    page = @pages.swap_remove(number) else panic("it's mapped")
    @frames[page.frame].retain(other => other != number)
    if @frames[page.frame].is_empty() { @spare_frames.push(page.frame) }
  }

  @spare_runs.get_or_insert(run_length(object_size), []).push(first)
}

fn run_length(object_size: Int) -> Int {
  var length = 1
  while 4096 * length < object_size { length *= 2 }
  length
}
