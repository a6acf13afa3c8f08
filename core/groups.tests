table Fill | objects: Size {
  empty    | 0
  sparse   | 3
  full     | 256
}

// A step adds or pops up to 255 items, so that a few of them cross the ends of chunks.
type Step = add(Fill, count: u8) | swap_remove(Fill, pick: u16) | pop_fullest(count: u8)
type Steps = List<Step> where it.size <= 24

test "the groups agree with plain lists, and keep no empty chunk" (steps: Steps) {
  var groups = Groups<Int>.new(), plain = List.filled(257, List<Int>()), next = 0
  for step in steps {
    match step {
      :add(fill, count) => for _ in 0..count {
        groups.add(fill.objects, next)
        plain[fill.objects].push(next)
        next += 1
      }
      :swap_remove(fill, pick) => if not plain[fill.objects].is_empty() {
        at = pick % plain[fill.objects].size
        expect groups.swap_remove(fill.objects, at) == plain[fill.objects].swap_remove(at)
      }
      :pop_fullest(count) => for _ in 0..count {
        fullest = plain.find_last_where(items => not items.is_empty()) else 0
        expect groups.pop_fullest() == plain[fullest].pop()
      }
    }

    expect groups.size == plain.sum(items => items.size)
    for fill in Fill.all {
      group = groups.with_objects(fill.objects)
      expect List.filled_by(group.size, at => group.at(at)) == plain[fill.objects]
      expect group.chunks.size == group.size.ceil_div(chunk_size)
    }
  }
}
