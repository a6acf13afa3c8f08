// A set of positions in a page. A page is divided into 256 granules of 16 bytes, and an object is
// recorded by the granule where it starts. Counting granules and not slots means that an address
// finds its bit by a shift, with no division by the slot's size.

pub const granule_count = 256

pub type Granule = Int where 0 <= it < granule_count

pub type Bitmap { words: [u64; 4] }

pub fn Bitmap.empty() -> Bitmap {
  claim every granule: Granule { not result.has(granule) }

  Bitmap { words: [0; 4] }
}

pub inline fn Bitmap.has(self, granule: Granule) -> Bool {
  (@words[granule / 64] >> (granule % 64)) & 1 == 1
}

pub inline fn Bitmap.add(edit self, granule: Granule) {
  claim every other: Granule { @has(other) == (other == granule or (old self).has(other)) }

  @words[granule / 64] |= u64(1) << (granule % 64)
}

pub inline fn Bitmap.remove(edit self, granule: Granule) {
  claim every other: Granule { @has(other) == (other != granule and (old self).has(other)) }

  @words[granule / 64] &= ~(u64(1) << (granule % 64))
}

pub inline fn Bitmap.is_empty(self) -> Bool { (@words[0] | @words[1] | @words[2] | @words[3]) == 0 }

pub inline fn Bitmap.count(self) -> Int {
  @words[0].count_ones() + @words[1].count_ones() + @words[2].count_ones() + @words[3].count_ones()
}

pub inline fn Bitmap.overlaps(self, other: Bitmap) -> Bool {
  claim every granule: Granule {
    if @has(granule) and other.has(granule) { result }
  }

  not @combine(other, (a, b) => a & b).is_empty()
}

pub fn Bitmap.union(self, other: Bitmap) -> Bitmap {
  claim every granule: Granule { result.has(granule) == (@has(granule) or other.has(granule)) }

  @combine(other, (a, b) => a | b)
}

pub inline fn Bitmap.without(self, other: Bitmap) -> Bitmap {
  claim every granule: Granule {
    result.has(granule) == (@has(granule) and not other.has(granule))
  }

  @combine(other, (a, b) => a & ~b)
}

inline fn Bitmap.combine(self, other: Bitmap, merge: fn(u64, u64) -> u64) -> Bitmap {
  a = @words
  b = other.words
  Bitmap { words: [merge(a[0], b[0]), merge(a[1], b[1]), merge(a[2], b[2]), merge(a[3], b[3])] }
}

// Returns the member of a bitmap that has just one. It's `nth(0)`, in far fewer instructions.
pub inline fn Bitmap.only(self) -> Granule {
  require @count() == 1

  index = Int((@words[1] | @words[3]) != 0) + 2 * Int((@words[2] | @words[3]) != 0)
  64 * index + (@words[0] | @words[1] | @words[2] | @words[3]).trailing_zeros()
}

// Returns the member that has `rank` members below it. The rank is random in practice, so this
// does arithmetic where a branch would be mispredicted.
pub inline fn Bitmap.nth(self, rank: Size) -> Granule {
  require rank < @count()

  one = @words[0].count_ones()
  two = one + @words[1].count_ones()
  three = two + @words[2].count_ones()
  index = Int(rank >= one) + Int(rank >= two) + Int(rank >= three)
  64 * index + nth_bit(@words[index], rank - [0, one, two, three][index])
}

// A binary search for the set bit that has `rank` set bits below it.
inline fn nth_bit(word: u64, rank: Int) -> Int {
  var position = 0
  for width in [32, 16, 8, 4, 2, 1] {
    below = (word & ((u64(1) << (position + width)) - 1)).count_ones()
    position += width * Int(below <= rank)
  }

  position
}

// Visits the members in rising order.
pub inline fn Bitmap.each(self, visit: fn(Granule)) {
  for index, word in @words {
    var remaining = word
    while remaining != 0 {
      visit(64 * index + remaining.trailing_zeros())
      remaining &= remaining - 1  // This clears the lowest bit that's set.
    }
  }
}
