fn bitmap_of(granules: [Granule]) -> Bitmap {
  var bitmap = Bitmap.empty()
  for granule in granules { bitmap.add(granule) }
  bitmap
}

fn members(bitmap: Bitmap) -> List<Int> {
  var found = List<Int>()
  bitmap.each(granule => found.push(granule))
  found
}

fn granules_where(is_wanted: fn(Granule) -> Bool) -> List<Int> {
  var found = List<Int>()
  for granule in 0..256 {
    if is_wanted(granule) { found.push(granule) }
  }

  found
}

test "a bitmap agrees with a plain list" (added: List<Granule>, removed: List<Granule>) {
  var bitmap = bitmap_of(added)
  for granule in removed { bitmap.remove(granule) }
  expected = granules_where(granule => added.has(granule) and not removed.has(granule))
  expect members(bitmap) == expected
  expect bitmap.count() == expected.size and bitmap.is_empty() == expected.is_empty()
}

test "two bitmaps combine as sets do" (left: List<Granule>, right: List<Granule>) {
  a = bitmap_of(left)
  b = bitmap_of(right)
  expect a.overlaps(b) == left.any(granule => right.has(granule))
  expect members(a.union(b)) == granules_where(each => left.has(each) or right.has(each))
  expect members(a.without(b)) == granules_where(each => left.has(each) and not right.has(each))
}

test "nth counts the members in order" (words: [u64; 4]) {
  for bitmap in [Bitmap { words }, Bitmap { words: [u64.max_value(); 4] }] {
    for rank, granule in granules_where(each => bitmap.has(each)) {
      expect bitmap.nth(rank) == granule
    }
  }
}

test "pop takes the members in order" (granules: List<Granule>) {
  var bitmap = bitmap_of(granules)
  for granule in granules_where(each => granules.has(each)) { expect bitmap.pop() == granule }
  expect bitmap.pop() is none
}

test "only finds a lone member" {
  for granule in 0..256 { expect bitmap_of([granule]).only() == granule }
}
