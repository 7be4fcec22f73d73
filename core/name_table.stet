// Every region's filter of names, side by side. Each filter is a column, and each row has the same
// word of them all, so a search for a name reads two rows, and not a little of every filter.
import masks
import ./bloom { Key, NameFilter, mask_of, name_words }

// Columns are tested this many at a time, and a row is always a whole number of such groups.
const group_size = 16

pub type Column = u32

// It has no rows until a filter is stored.
pub type NameTable { rows: List<List<u32>> = [] }

pub fn NameTable.new() -> NameTable { NameTable {} }

// Makes room for at least this many columns.
pub fn NameTable.widen(edit self, columns: Size) {
  @rows.grow_to(name_words, [])
  width = @rows[0].size
  if columns <= width { return }

  wider = (columns + columns / 8).round_up(group_size)
  for edit row in @rows {
    row.reserve_exact(wider - width)
    row.grow_to(wider, 0)
  }
}

pub fn NameTable.filter_at(self, column: Column) -> NameFilter {
  var filter = NameFilter {}
  for at, row in @rows { filter.words[at] = row[column] }
  filter
}

pub fn NameTable.put(edit self, column: Column, filter: NameFilter) {
  @widen(Int(column) + 1)
  for at, edit row in @rows { row[column] = filter.words[at] }
}

pub fn NameTable.add(edit self, column: Column, key: Key) {
  for bit in key.bits { @rows[bit / 32][column] |= mask_of(bit) }
}

pub inline fn NameTable.may_have(self, column: Column, key: Key) -> Bool {
  key.bits.all(bit => (@rows[bit / 32][column] & mask_of(bit)) != 0)
}

// Returns every column that may have the key. There has to be a filter in the table.
pub simd fn NameTable.columns_with(self, key: Key) -> List<Column> {
  [first_bit, second_bit, third_bit, ..] = key.bits
  (first_row, second_row) = (@rows[first_bit / 32][..], @rows[second_bit / 32][..])
  (first_mask, second_mask) = (mask_of(first_bit), mask_of(second_bit))
  third_row = @rows[third_bit / 32][..]
  var columns = List<Column>()
  for start in 0..first_row.size by group_size {
    (firsts, seconds) = (first_row[start..][..group_size], second_row[start..][..group_size])
    var passed = u64(
      masks.bitmask_x16(k => ((firsts[k] & first_mask) != 0) & ((seconds[k] & second_mask) != 0))
    )
    while passed != 0 {
      column = start + masks.first_set_bit(passed)
      third_row.prefetch(column)
      columns.push(u32(column))
      passed = masks.clear_first_set_bit(passed)
    }
  }

  // Few are left, so the other rows are read only where it matters.
  for bit in key.bits[2..] {
    var kept = 0
    for at in 0..columns.size {
      columns[kept] = columns[at]
      kept += Int((@rows[bit / 32][columns[at]] & mask_of(bit)) != 0)
    }

    columns.truncate(kept)
  }

  columns
}
