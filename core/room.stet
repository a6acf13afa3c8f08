// The room that a table reserves. A List's own doubling could take the tables past their limit, so
// they grow by half at most.

const least_rows = 16

// Returns how many rows a table of `count` has room for, which is one of 16, 24, 32, 48, 64, 96 and
// so on.
pub fn rows_for(count: Size) -> Int {
  if count <= least_rows { return least_rows }
  count.round_up(1 << (u64(count - 1).bit_width() - 2))
}

// Makes room for `count` rows in all. It does nothing if the table has that room already.
pub fn reserve<Row: Plain>(edit table: List<Row>, count: Size) {
  claim identical(table, old table)

  table.reserve_exact(rows_for(count) - table.size)
}

// Adds copies of a row until the table has `count` of them.
pub fn grow_to<Row: Plain>(edit table: List<Row>, count: Size, row: Row) {
  claim table.size == max(count, old table.size)
  claim every i in 0..table.size {
    identical(table[i], if i < old table.size { (old table)[i] } else { row })
  }

  if count <= table.size { return }
  reserve(edit table, count)
  table.grow_to(count, row)
}
