// Small helpers that several files of tests use.
import meshing { Address, Allocator }
import runtime

// Returns the steps that the runtime has counted in this test, which don't depend on the machine.
pub fn steps_so_far() -> Int { runtime.read(:test_steps) else panic("this is a test") }

// Allocates some objects, and then frees those that aren't kept, which it asks by their position.
// Returns the rest.
pub fn allocate_and_thin(
  edit allocator: Allocator,
  count: Size,
  size: Size,
  is_kept: fn(Int) -> Bool,
) -> ignorable List<Address> {
  var kept = List<Address>()
  for index, address in List.filled_by(count, _ => allocator.allocate(size)) {
    if is_kept(index) { kept.push(address) } else { allocator.free(address) }
  }

  kept
}

// Leaves this many bytes of frames that each have one object, and room for eight.
pub fn fragment(edit allocator: Allocator, bytes: Size) {
  allocate_and_thin(edit allocator, bytes / 512, 512, index => index % 8 == 0)
}
