// Hands out the virtual page numbers, in runs of consecutive ones. Page 0 is never given.

// A page's number has to fit in a u32, so the address space has 16 TiB.
const order_count = 32
pub const max_pages = 1 << order_count

pub type PageLimit = Int where 1 <= it <= max_pages

pub type Runs {
  pub readonly limit: PageLimit,
  // No run has had this page, or any after it.
  pub readonly end: PageLimit = 1,
  // The first page of each run that's no longer in use, by the run's order.
  spare: List<List<u32>> = List.filled(order_count, List<u32>()),
}

// Every page's number will be less than `limit`.
pub fn Runs.new(limit: PageLimit) -> Runs { Runs { limit } }

// Returns the first of some consecutive pages that aren't in use.
pub fn Runs.reserve(edit self, count: Size) -> u32? {
  order = run_order(count)
  if order >= order_count { return none }
  if @spare[order].pop() is some(first) { return first }

  first = @end
  end = first + (1 << order)
  if end > @limit { return none }
  @end = end
  u32(first)
}

// Takes back a run, given the count that it was reserved with.
pub fn Runs.release(edit self, first: u32, count: Size) { @spare[run_order(count)].push(first) }

// A run's length is rounded up to 2 to this power, so that it can be reused without a search. The
// extra pages aren't mapped, and so take no frames.
fn run_order(count: Size) -> Int { u64(count - 1).bit_width() }
