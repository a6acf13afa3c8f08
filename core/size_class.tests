test "every small size gets the smallest slot that holds it" {
  for size in 0..=2048 {
    slot = slot_size(of(size))
    expect slot >= size
    expect not slot_sizes.any(other => size <= other < slot)
  }
}

test "a class's slots are side by side, and fill its page as far as they fit" {
  class = u8(each(0..class_count))
  var offsets = List<Int>()
  slot_starts(class).each(granule => offsets.push(16 * granule))
  size = slot_size(class)
  expect offsets == List.filled_by(4096 / size, slot => slot * size)
}
