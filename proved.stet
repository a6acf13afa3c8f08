// Laws about several calls. This is only here for its proofs, and users can't import it.
import ./core/size_class { max_small_size }
import ./meshing { Allocator }

// Allocating and freeing one large size over and over uses no more page numbers than doing it once,
// and is never refused after the first time.
pub fn turnover_is_steady(edit heap: Allocator, size: Size, rounds: Size) -> ProofOnly<Bool> {
  require size > max_small_size
  claim succeeds and result

  first = heap.allocate(size) catch :out_of_addresses { return proof_only(true) }
  heap.free(first)
  spec left = heap.pages_left()
  for _ in 0..rounds {
    invariant heap.can_reuse(size) and heap.pages_left() == left

    address = heap.allocate(size)
    heap.free(address)
  }

  proof_only(heap.pages_left() == left)
}
