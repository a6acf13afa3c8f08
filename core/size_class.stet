// The sizes that small objects are rounded up to. All the slots in a page are of one size.
import ./bitmap { Bitmap, Granule, granule_count }

pub const page_size = 4096
pub const granule_size = page_size / granule_count

// A larger object would have a page to itself, and so could never be meshed.
pub const max_small_size = page_size / 2
pub const class_count = 23

pub type SmallSize = Int where 0 <= it <= max_small_size
pub type SizeClass = u8 where it < class_count

// Past 256, each is the largest multiple of a granule that fits in a page some number of times.
const slot_sizes: [SmallSize; class_count] = [
  16, 32, 48, 64, 80, 96, 112, 128, 160, 192, 224, 256,
  288, 336, 400, 448, 512, 576, 672, 816, 1024, 1360, 2048,
]

const class_by_granules: List<SizeClass> =
  List.filled_by(max_small_size / granule_size + 1, count => find_class(count * granule_size))

const starts_by_class: List<Bitmap> = List.filled_by(class_count, class => find_starts(u8(class)))

// Returns the class with the smallest slots that hold this many bytes.
pub fn of(size: SmallSize) -> SizeClass {
  claim slot_size(result) >= size

  class_by_granules[size.ceil_div(granule_size)]
}

pub fn slot_size(class: SizeClass) -> SmallSize {
  claim result >= granule_size

  slot_sizes[class]
}

// Returns the granules where a page's slots start.
pub fn slot_starts(class: SizeClass) -> Bitmap { starts_by_class[class] }

// A class's slots are all inside the page, and no two of them overlap.
pub proof fn slots_are_apart(class: SizeClass) {
  claim every granule: Granule {
    if slot_starts(class).has(granule) { granule * granule_size + slot_size(class) <= page_size }
  }

  claim every granule: Granule {
    every later: Granule {
      if slot_starts(class).has(granule) and slot_starts(class).has(later) and granule < later {
        granule * granule_size + slot_size(class) <= later * granule_size
      }
    }
  }

  prove every granule: Granule {
    if slot_starts(class).has(granule) { granule * granule_size % slot_size(class) == 0 }
  } by {
    cases class
  }
}

fn find_class(size: Int) -> SizeClass {
  u8(slot_sizes.find_where(slot => slot >= size) else panic("the last class holds any small size"))
}

fn find_starts(class: SizeClass) -> Bitmap {
  size = slot_size(class)
  var starts = Bitmap.empty()
  for slot in 0..page_size / size { starts.add(slot * size / granule_size) }
  starts
}
