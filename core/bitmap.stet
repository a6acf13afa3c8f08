// A set of positions in a page. A page is divided into 256 granules of 16 bytes, and an object is
// recorded by the granule where it starts. Counting granules and not slots means that an address
// finds its bit by a shift, with no division by the slot's size.

pub const granule_count = 256

pub type Granule = Int where 0 <= it < granule_count

pub type Bitmap { words: [u64; 4] }

pub fn Bitmap.empty() -> Bitmap {
  claim every granule: Granule { not result.has(granule) }

  Bitmap { words: [0; 4] }
}

pub inline fn Bitmap.has(self, granule: Granule) -> Bool {
  (@words[granule / 64] >> (granule % 64)) & 1 == 1
}

pub inline fn Bitmap.add(edit self, granule: Granule) {
  claim every other: Granule { @has(other) == (other == granule or (old self).has(other)) }

  @words[granule / 64] |= u64(1) << (granule % 64)
}

pub inline fn Bitmap.remove(edit self, granule: Granule) {
  claim every other: Granule { @has(other) == (other != granule and (old self).has(other)) }

  @words[granule / 64] &= ~(u64(1) << (granule % 64))
}

pub inline fn Bitmap.is_empty(self) -> Bool {
  claim result == every granule: Granule { not @has(granule) }

  (@words[0] | @words[1] | @words[2] | @words[3]) == 0
}

// This falls whenever a member is removed, which shows that a loop of pops ends.
pub spec fn Bitmap.weight(self) -> Int { Int(@words[0]) + @words[1] + @words[2] + @words[3] }

// Removes the lowest member, and returns it.
pub inline fn Bitmap.pop(edit self) -> Granule? {
  claim if result is some(granule) { (old self).has(granule) } else { (old self).is_empty() }
  claim every other: Granule { @has(other) == (result != other and (old self).has(other)) }
  claim result is none or 0 <= @weight() < (old self).weight()

  if @is_empty() { return none }
  granule = lowest(@words)
  @remove(granule)
  granule
}

fn lowest(words: [u64; 4]) -> Granule {
  for index, word in words {
    if word != 0 { return 64 * index + word.trailing_zeros() }
  }

  0
}

pub inline fn Bitmap.count(self) -> Int {
  @words[0].count_ones() + @words[1].count_ones() + @words[2].count_ones() + @words[3].count_ones()
}

pub inline fn Bitmap.overlaps(self, other: Bitmap) -> Bool {
  claim result == any granule: Granule { @has(granule) and other.has(granule) }

  not @combine(other, (a, b) => a & b).is_empty()
}

pub fn Bitmap.union(self, other: Bitmap) -> Bitmap {
  claim every granule: Granule { result.has(granule) == (@has(granule) or other.has(granule)) }

  @combine(other, (a, b) => a | b)
}

pub inline fn Bitmap.without(self, other: Bitmap) -> Bitmap {
  claim every granule: Granule {
    result.has(granule) == (@has(granule) and not other.has(granule))
  }

  @combine(other, (a, b) => a & ~b)
}

inline fn Bitmap.combine(self, other: Bitmap, merge: fn(u64, u64) -> u64) -> Bitmap {
  a = @words
  b = other.words
  Bitmap { words: [merge(a[0], b[0]), merge(a[1], b[1]), merge(a[2], b[2]), merge(a[3], b[3])] }
}

// Returns the member of a bitmap that has just one. It's `nth(0)`, in far fewer instructions.
pub inline fn Bitmap.only(self) -> Granule {
  require @count() == 1

  index = Int((@words[1] | @words[3]) != 0) + 2 * Int((@words[2] | @words[3]) != 0)
  64 * index + (@words[0] | @words[1] | @words[2] | @words[3]).trailing_zeros()
}

// Returns the member that has `rank` members below it. The rank is random in practice, so this
// does arithmetic where a branch would be mispredicted.
pub inline fn Bitmap.nth(self, rank: Size) -> Granule {
  require rank < @count()

  // Indexing the words would load them as one vector, which stalls if one has just been stored.
  low_count = @words[0].count_ones() + @words[1].count_ones()
  half = Int(rank >= low_count)
  first = pick(half, @words[0], @words[2])
  second = pick(half, @words[1], @words[3])
  rest = rank - half * low_count
  quarter = Int(rest >= first.count_ones())
  word = pick(quarter, first, second)
  128 * half + 64 * quarter + nth_bit(word, rest - quarter * first.count_ones())
}

// Returns `a` if `which` is 0, and `b` if it's 1.
inline fn pick(which: Int, a: u64, b: u64) -> u64 { a ^ ((a ^ b) & u64.wrap(-which)) }

// Returns the set bit that has `rank` set bits below it. It counts the bits of all eight bytes at
// once, to find the byte that has it, and looks up the rest.
inline fn nth_bit(word: u64, rank: Int) -> Int {
  pairs = word - ((word >> 1) & (0x55 * each_byte))
  nibbles = (pairs & (0x33 * each_byte)) + ((pairs >> 2) & (0x33 * each_byte))
  counts = (nibbles + (nibbles >> 4)) & (0x0f * each_byte)

  // Each byte of this has the count up to that byte's end. What's carried past the last is dropped.
  totals = counts *% each_byte

  // A byte keeps its top bit if its total is at most the rank.
  passed = (((u64(rank) * each_byte) | top_bits) - totals) & top_bits
  start = 8 * passed.count_ones()
  below = Int(((totals <<% 8) >> start) & 0xff)
  start + bits_by_byte[(word >> start) & 0xff][rank - below]
}

const each_byte: u64 = 0x0101_0101_0101_0101
const top_bits = 0x80 * each_byte

// The positions of each byte's set bits, in rising order.
const bits_by_byte: List<[u8; 8]> = List.filled_by(256, byte => {
  var positions = [u8(0); 8], count = 0
  for bit in 0..8 {
    positions[count] = u8(bit)
    count += (byte >> bit) & 1
  }

  positions
})

// Visits the members in rising order.
pub inline fn Bitmap.each(self, visit: fn(Granule)) {
  for index, word in @words {
    var remaining = word
    while remaining != 0 {
      visit(64 * index + remaining.trailing_zeros())
      remaining &= remaining - 1  // This clears the lowest bit that's set.
    }
  }
}
