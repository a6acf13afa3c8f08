// Hands out the virtual page numbers, in runs of consecutive ones. Page 0 is never given.
import ./room

// A page's number has to fit in a u32, so the address space has 16 TiB.
const order_count = 32
pub const max_pages = 1 << order_count

const row_size = 4  // The bytes of an item of a list in `spare`.

type Order = Int where 0 <= it < order_count
pub type PageLimit = Int where 1 <= it <= max_pages

pub type Runs {
  pub readonly limit: PageLimit,
  // No run has had this page, or any after it.
  pub readonly end: PageLimit = 1,
  // The first page of each run that's no longer in use, by the run's order.
  spare: List<List<u32>> = List.filled(order_count, List<u32>()),
  // How many runs there are of each order, whether or not they're in use.
  totals: [Size; order_count] = [0; order_count],
  // Every run's order, and the count that was asked for if it's in use, by its first page.
  orders: ProofOnly<SpecMap<Int, Order>> = proof_only(SpecMap<Int, Order>()),
  counts: ProofOnly<SpecMap<Int, Size>> = proof_only(SpecMap<Int, Size>()),
}
  claim @end <= @limit and @spare.size == order_count
  // The runs don't overlap, whether or not they're in use.
  claim every first: Int {
    if @orders.get(first) is some(order) { 1 <= first and first + (1 << order) <= @end }
  }
  claim every first: Int {
    every later: Int {
      if @orders.get(first) is some(order) and @orders.has(later) and first < later {
        first + (1 << order) <= later
      }
    }
  }
  claim every first: Int {
    if @counts.get(first) is some(count) {
      count >= 1 and @orders.get(first) is some(order) and is_order_for(order, count)
    }
  }
  // A spare run isn't in use, and is listed once.
  claim every order, firsts in @spare {
    every first in firsts {
      @orders.get(Int(first)) == order and not @counts.has(Int(first))
    }
  }
  claim every firsts in @spare { firsts.all_distinct(first => first) }
  // No run is lost: each is in use, or is spare.
  claim every first: Int {
    if @orders.get(first) is some(order) { @counts.has(first) or @spare[order].has(u32(first)) }
  }

// Returns how many pages are reserved from `first` on, or 0 if no run in use starts there.
pub spec fn Runs.reserved(self, first: Int) -> Int { @counts.get(first) else 0 }

// Says whether there's a spare run of the length that this many pages get.
pub spec fn Runs.can_reuse(self, count: Int) -> Bool {
  opaque

  any order: Order { is_order_for(order, count) and not @spare[order].is_empty() }
}

// No page is reserved twice.
pub spec fn Runs.are_apart(self) -> Bool {
  (every first: Int {
    @reserved(first) == 0 or (1 <= first and first + @reserved(first) <= @end)
  })
    and every first: Int {
      every later: Int {
        if @reserved(later) > 0 and first < later { first + @reserved(first) <= later }
      }
    }
}

pub proof fn runs_are_apart(runs: Runs) { claim runs.are_apart() }

spec fn is_order_for(order: Order, count: Int) -> Bool { count <= 1 << order < 2 * count }

// Every page's number will be less than `limit`.
pub fn Runs.new(limit: PageLimit) -> Runs {
  claim result.limit == limit
    and result.end == 1
    and every first: Int { result.reserved(first) == 0 }

  Runs { limit }
}

// Returns the first of some consecutive pages that aren't in use.
pub fn Runs.reserve(edit self, count: Size) -> u32? {
  proved require count >= 1
  claim if result is some(first) {
    (old self).reserved(first) == 0 and @reserved(first) == count
  }

  claim every other: Int {
    result == other or @reserved(other) == (old self).reserved(other)
  }

  claim old @end <= @end < old @end + 2 * count
  claim if (old self).can_reuse(count) { result is not none and @end == old @end }

  // It refuses only when the page numbers really are running out, and then changes nothing.
  claim if result is none { identical(self, old self) and @end + 2 * count > @limit }

  order = run_order(count)
  if order >= order_count { return none }
  if @spare[order].pop() is some(first) {
    @counts = proof_only(@counts.with_entry(first, count))
    return first
  }

  first = @end
  end = first + (1 << order)
  if end > @limit { return none }
  @end = end

  // This is room for every run of this length, so that `release` never has to grow the list.
  @totals[order] += 1
  room.reserve(edit @spare[order], @totals[order])
  @orders = proof_only(@orders.with_entry(first, order))
  @counts = proof_only(@counts.with_entry(first, count))
  u32(first)
}

// Takes back a run, given the count that it was reserved with.
pub fn Runs.release(edit self, first: u32, count: Size) {
  proved require count >= 1 and @reserved(first) == count
  claim @reserved(first) == 0 and @end == old @end and @can_reuse(count)
  claim every other: Int {
    other == first or @reserved(other) == (old self).reserved(other)
  }

  @spare[run_order(count)].push(first)
  @counts = proof_only(@counts.without(first))
}

pub fn Runs.table_bytes(self) -> Int { @totals.sum(total => room.rows_for(total) * row_size) }

// A run's length is rounded up to 2 to this power, so that it can be reused without a search. The
// extra pages aren't mapped, and so take no frames.
fn run_order(count: Size) -> Int {
  claim if count >= 1 { 0 <= result <= 56 and count <= 1 << result < 2 * count }

  u64(count - 1).bit_width()
}
