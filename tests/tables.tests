// Checks the tables against what the runtime charges the program, which includes the room that they
// have reserved. This sees only what a user of the package does.
import meshing { Address, Allocator }
import runtime
import tasks

const small_sizes: List<Size> = [
  16, 32, 48, 64, 80, 96, 112, 128, 160, 192, 224, 256,
  288, 336, 400, 448, 512, 576, 672, 816, 1024, 1360, 2048,
]

type Heap { allocator: Allocator = Allocator.new(), left_at_start: Int, highest_page: Int = 0 }

fn memory_left() -> Int {
  runtime.read(:memory_left) else panic("the work has a limit")
}

// Gives some work an empty heap. The work has to drop its own lists before it asks for the charge.
fn with_heap(work: fn(edit Heap)) {
  tasks.isolated(limits: tasks.Limits { memory: 1 << 30 }, () => {
    var heap = Heap { left_at_start: memory_left() }
    work(edit heap)
  })
}

// Returns what the program is charged beyond the frames, once a pass has given back the spare ones.
fn Heap.charge(edit self) -> Int {
  _ = @allocator.mesh()
  @left_at_start - memory_left() - @allocator.footprint().physical_bytes()
}

fn Heap.allocate(edit self, size: Size) -> Address {
  address = @allocator.allocate(size)
  @highest_page = max(@highest_page, (Int(address) + size - 1) / 4096)
  address
}

// Fills some frames with small objects, and frees all but the last few, oldest first.
fn Heap.fill_and_free(edit self, size: Size, frames: Size, kept: Size) {
  addresses = List.filled_by(frames * (4096 / size), _ => @allocate(size))
  for address in addresses[..addresses.size - kept] { @allocator.free(address) }
}

test "the tables keep to their limit after every size class has had the whole heap" {
  set_time_limit(120s)
  with_heap((edit heap) => {
    for size in small_sizes { heap.fill_and_free(size, frames: 16_400, kept: 0) }
    expect heap.charge() <= 4_263_936
    expect heap.allocator.footprint().frames == 0 and heap.highest_page == 16_400
  })
}

test "the tables keep to their limit while every size class still has an object" {
  set_time_limit(120s)
  with_heap((edit heap) => {
    for size in small_sizes { heap.fill_and_free(size, frames: 16_400, kept: 1) }
    expect heap.charge() <= 4_269_568
    footprint = heap.allocator.footprint()
    expect footprint.objects == 23 and footprint.frames == 23 and heap.highest_page == 16_422
  })
}
