// Small helpers that several files of tests use.
import meshing { Address, Allocator }

// Allocates some objects, and then frees those that aren't kept, which it asks by their position.
// Returns the rest.
pub fn allocate_and_thin(
  edit allocator: Allocator,
  count: Size,
  size: Size,
  is_kept: fn(Int) -> Bool,
) -> ignorable List<Address> {
  var kept = List<Address>()
  for index, address in List.filled_by(count, _ => allocator.allocate(size)) {
    if is_kept(index) { kept.push(address) } else { allocator.free(address) }
  }

  kept
}
