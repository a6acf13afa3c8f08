// These tests use pages of eight slots, and write a page as a byte with one bit for each slot.
type Page = u8 where 0 < it < 255

const eight_slots = size_class.of(512)

data Merge { source: FrameId, target: FrameId }

// The merges that a pass made, in order.
data Plan { merges: List<Merge>, pairs_tried: Int }

// Each page has a frame, whose number is the page's index.
type Heap { memory: Memory = Memory.new(), open: OpenFrames = OpenFrames.new(), rng: random.Rng }

fn Heap.new(pages: [Page], seed: Int = 0) -> Heap {
  var heap = Heap { rng: random.new(seed) }
  for page in pages {
    home = heap.memory.map_slots(eight_slots) else panic("there are page numbers left")
    heap.open.add_new(eight_slots, home)
    for slot in 0..8 {
      if (page >> slot) & 1 == 1 {
        _ = heap.memory.occupy(home, home, 32 * slot, is_last: false)
      }
    }
  }

  heap
}

fn Heap.run(edit self, edit pass: Pass, budget: Size, tries: Size = 64) -> MeshReport {
  pass.run(edit @memory, edit @open, edit @rng, budget, tries)
}

// Runs a pass one unit at a time, and finds each merge by the frame that has gone.
fn plan_for(pages: [Page], tries_per_frame: Size, seed: Int = 0) -> Plan {
  var heap = Heap.new(pages, seed), plan = Plan { merges: [], pairs_tried: 0 }
  var pass = Pass.new(heap.memory, heap.open)
  var homes = heap.open.of_class(eight_slots).map(home => (home, heap.memory.frame_of(home)))
  while not pass.is_finished() {
    report = heap.run(edit pass, 1, tries_per_frame)
    plan.pairs_tried += report.pairs_tried
    if report.frames_released == 0 { continue }
    gone = homes.find_where(((home, frame)) => heap.memory.frame_of(home) != frame)
    (home, source) = homes.remove(gone else panic("a page has changed frames"))
    plan.merges.push(Merge { source, target: heap.memory.frame_of(home) })
  }

  plan
}

// Returns the pages that are left after a plan's merges, each of which has to be safe.
fn carry_out(pages: [Page], merges: [Merge]) -> List<u8> {
  var frames = pages.map(page => u8(page))
  for merge in merges {
    source = replace(edit frames[Int(merge.source)], 0)
    edit target = frames[Int(merge.target)]
    expect source != 0 and target != 0 and source & target == 0
    expect source.count_ones() <= target.count_ones()
    target |= source
  }

  frames.filter(frame => frame != 0)
}

test "one frame can take in several sparser ones" {
  pages: List<Page> = [0b0001, 0b1100, 0b0010]
  expect carry_out(pages, plan_for(pages, 1).merges) == [0b1111]
}

test "frames that all overlap use up their tries, and no more" {
  pages = List<Page>.filled(100, 1)
  expect plan_for(pages, 0) == Plan { merges: [], pairs_tried: 0 }
  expect plan_for(pages, 1) == Plan { merges: [], pairs_tried: 99 }
  expect plan_for(pages, 3) == Plan { merges: [], pairs_tried: 0 + 1 + 2 + 97 * 3 }
}

test "no tries are spent on a frame that has become full" {
  expect plan_for([0b1111_1100, 0b0000_0011, 0b0000_0001], 64).pairs_tried == 1
}

test "no tries are spent on a frame that has too few vacant slots" {
  expect plan_for([0b1111_1110, 0b0111_1111, 0b0000_0011], 64).pairs_tried == 0
}

// The last page fits only the first, and the emptier ones between them would take all its tries.
test "some pass reaches a fuller frame that fits, past emptier ones that don't" {
  pages: List<Page> = [0b1111_1110, 0b0000_0111, 0b0000_0011, 0b0000_0001]
  tries = each(1, 2)
  merged = List.filled_by(200, seed => plan_for(pages, tries, seed).merges)
  expect merged.has([Merge { source: FrameId(3), target: FrameId(0) }])
}

test "a plan is safe, and keeps to its bound" (pages: List<Page>, tries: u8, seed: Int) {
  found = plan_for(pages, tries, seed)
  _ = carry_out(pages, found.merges)
  expect found.merges.size <= found.pairs_tried <= Int(tries) * pages.size
}

test "with enough tries, no two frames that could merge are left" (pages: List<Page>, seed: Int) {
  left = carry_out(pages, plan_for(pages, pages.size, seed).merges)
  for index, page in left { expect left[..index].all(other => other & page != 0) }
}

// Returns a pass that has kept the first page's frame as a target, and hasn't matched the others.
fn Heap.pass_with_target(edit self) -> Pass {
  var pass = Pass.new(@memory, @open)
  while pass.targets.size == 0 { _ = @run(edit pass, 1) }
  pass
}

fn Heap.occupy(edit self, frame: Int, slot: Int) {
  home = @memory.home(FrameId(frame))
  _ = @memory.occupy(home, home, 32 * slot, is_last: false)
}

test "a target with a new object in a source's way is passed over, and still takes in another" {
  var heap = Heap.new([0b0000_0111, 0b0001_1000, 0b1000_0000])
  var pass = heap.pass_with_target()
  heap.occupy(frame: 0, slot: 3)
  heap.occupy(frame: 1, slot: 7)
  expect heap.run(edit pass, 100).frames_released == 1
  expect heap.memory.occupied(FrameId(0)).count() == 5
}

test "a source goes on to another target when the first has changed, if it has a try left" {
  var heap = Heap.new([0b0000_0111, 0b0000_0011, 0b1000_0000], seed: 1)
  var pass = heap.pass_with_target()
  _ = heap.run(edit pass, 1)
  heap.occupy(frame: 1, slot: 7)
  tries = each(1, 2)
  expect heap.run(edit pass, 100, tries) == MeshReport {
    pairs_tried: tries,
    frames_released: tries - 1,
    bytes_copied: 512 * (tries - 1),
  }
}

test "a frame that's listed twice isn't merged with what it used to be" {
  var heap = Heap.new([0b0000_0001])
  var pass = heap.pass_with_target()
  pass.sources.add(1, FrameId(0))
  heap.occupy(frame: 0, slot: 1)
  _ = heap.memory.vacate_home(heap.memory.find(memory.Address(4096)) else panic("it's live"))
  expect heap.run(edit pass, 1)
    == MeshReport { pairs_tried: 1, frames_released: 0, bytes_copied: 0 }
  expect pass.targets.size == 1
}
