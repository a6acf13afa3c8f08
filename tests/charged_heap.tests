// A heap whose memory is measured by what the runtime charges the program. That includes the room
// that a List has reserved, which no claim can see.
import meshing { Address, Allocator }
import runtime
import tasks

const mib = 1 << 20

// `live` has room for more than any test keeps, so that it isn't charged to the allocator.
const live_room = 1 << 19

pub data ChargedHeap {
  allocator: Allocator = Allocator.new(),
  live: List<Address>,
  left_at_start: Int,
  highest_page: Int = 0,  // This is the highest that any object has had a byte in.
}

pub fn memory_left() -> Int {
  runtime.read(:memory_left) else panic("the work has a limit")
}

// Gives some work an empty heap. The work has to drop its own lists before it measures the heap.
pub fn with_heap(work: fn(edit ChargedHeap)) {
  tasks.isolated(limits: tasks.Limits { memory: 1024 * mib }, () => {
    var live = List<Address>()
    live.reserve(live_room)
    var heap = ChargedHeap { live, left_at_start: memory_left() }
    work(edit heap)
  })
}

pub fn ChargedHeap.in_use(self) -> Int { @allocator.footprint().physical_bytes() }

// Returns what the program is charged beyond the frames.
pub fn ChargedHeap.overhead(self) -> Int { @left_at_start - memory_left() - @in_use() }

// Returns what the program is charged beyond the frames and the most that the tables may take.
pub fn ChargedHeap.spare(self) -> Int { @overhead() - 256 * @highest_page }

// Allocates an object that the caller keeps track of.
pub fn ChargedHeap.allocate(edit self, size: Size) -> Address {
  address = @allocator.allocate(size)
  @highest_page = max(@highest_page, (Int(address) + size - 1) / 4096)
  address
}

// Allocates an object, and adds it to `live`.
pub fn ChargedHeap.add(edit self, size: Size) { @live.push(@allocate(size)) }

// Frees one of `live`, and checks what that leaves spare.
pub fn ChargedHeap.free(edit self, index: Size) {
  before = @in_use()
  @allocator.free(@live.swap_remove(index))
  if @in_use() < before { expect @spare() < @in_use() + 12 * mib }
}
