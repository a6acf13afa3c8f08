// Laws about several calls. This is only here for its proofs, and users can't import it.
import ./core/size_class { max_small_size }
import ./meshing { Address, Allocator }

// Allocating and freeing one large size over and over uses no more page numbers than doing it once,
// and is never refused after the first time.
pub fn turnover_is_steady(edit heap: Allocator, size: Size, rounds: Size) -> ProofOnly<Bool> {
  require size > max_small_size
  claim succeeds and result

  first = heap.allocate(size) catch :out_of_addresses { return proof_only(true) }
  heap.free(first)
  spec left = heap.pages_left()
  for _ in 0..rounds {
    invariant heap.can_reuse(size) and heap.pages_left() == left

    address = heap.allocate(size)
    heap.free(address)
  }

  proof_only(heap.pages_left() == left)
}

// With no room beside a live neighbor, the call is just a plain allocation.
pub fn no_room_is_plain(heap: Allocator, size: Size, neighbor: Address) -> ProofOnly<Bool> {
  proved require heap.is_live(neighbor) and not heap.has_room_beside(size, neighbor)
  claim result

  proof meshing.room_is_found(heap, size, neighbor)
  var plain = copy heap, beside = copy heap
  expected: Address? = plain.allocate(size) catch _ { none }
  address: Address? = beside.allocate_beside(size, neighbor) catch _ { none }
  proof_only(address == expected and identical(beside, plain))
}

// Naming a neighbor never takes a new frame when a plain allocation wouldn't.
pub fn neighbor_costs_no_frame(heap: Allocator, size: Size, neighbor: Address) -> ProofOnly<Bool> {
  claim result

  var plain = copy heap, beside = copy heap
  _ = plain.allocate(size) catch _ {}
  _ = beside.allocate_beside(size, neighbor) catch _ {}
  proof_only(beside.frames_held() <= max(heap.frames_held(), plain.frames_held()))
}

// A pass that starts with F frames finishes within 8 × (F + 2,000) ÷ N steps of budget N, rounded
// up, and tries at most F times the tries. Between steps this allocates and frees any objects.
pub fn steps_finish_their_pass(
  edit heap: Allocator,
  budget: Size,
  tries: Size,
  traffic: [List<Call>],
) -> ProofOnly<Bool> {
  require budget > 0
  proved require not heap.is_in_pass()
  claim result

  spec frames = heap.frames_held()
  spec var budget_spent = 0, pairs_tried = 0
  for steps, calls in traffic {
    invariant budget_spent == steps * budget
    invariant 0 < heap.budget_left() <= 8 * (frames + 2000) - budget_spent
    invariant pairs_tried <= tries * (frames - heap.turns_left())

    report = heap.mesh_step(budget, tries)
    spec pairs_tried += report.pairs_tried
    if report.is_finished { return proof_only(pairs_tried <= tries * frames) }
    spec budget_spent += budget

    // No call between steps ends the pass, or changes what it has left to do.
    spec paused = heap
    for call in calls {
      invariant heap.is_in_pass()
      invariant heap.budget_left() == paused.budget_left()
      invariant heap.turns_left() == paused.turns_left()

      match call {
        :allocate(size) => _ = heap.allocate(size) catch _ {}
        :allocate_beside(size, neighbor) => _ = heap.allocate_beside(size, neighbor) catch _ {}
        :free(address) => heap.free(address) catch _ {}
      }
    }
  }

  // The pass can only be unfinished if there were fewer steps than that.
  proof_only(traffic.size * budget < 8 * (frames + 2000))
}

pub type Call = allocate(Size) | allocate_beside(Size, Address) | free(Address)
