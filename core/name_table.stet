// Every region's filter of names, side by side. Each filter is a column, and each row has the same
// word of them all, so a search for a name reads three rows, and not a little of every filter.
import masks
import ./bloom { Bit, NameKey, NameFilter, mask_of, name_words }

// Columns are tested this many at a time, and a row is always a whole number of such groups.
const group_size = 16

pub type Column = u32

inline fn has(word: u32, bit: Bit) -> Bool { (word & mask_of(bit)) != 0 }

// It has no rows until a filter is stored.
pub type NameTable { rows: List<List<u32>> = [] }

pub fn NameTable.new() -> NameTable { NameTable {} }

// Makes room for at least this many columns.
pub fn NameTable.widen(edit self, columns: Size) {
  @rows.grow_to(name_words, [])
  width = @rows[0].size
  if columns <= width { return }

  wider = (columns + columns / 8).round_up(group_size)
  for edit row in @rows {
    row.reserve_exact(wider - width)
    row.grow_to(wider, 0)
  }
}

pub fn NameTable.filter_at(self, column: Column) -> NameFilter {
  var filter = NameFilter {}
  for at, row in @rows { filter.words[at] = row[column] }
  filter
}

pub fn NameTable.put(edit self, column: Column, filter: NameFilter) {
  @widen(Int(column) + 1)
  for at, edit row in @rows { row[column] = filter.words[at] }
}

pub fn NameTable.add(edit self, column: Column, key: NameKey) {
  for bit in key.bits { @rows[bit / 32][column] |= mask_of(bit) }
}

pub inline fn NameTable.may_have(self, column: Column, key: NameKey) -> Bool {
  key.bits.all(bit => has(@rows[bit / 32][column], bit))
}

// Returns every column that may have the key. There has to be a filter in the table.
pub simd fn NameTable.columns_with(self, key: NameKey) -> List<Column> {
  [a, b, c, d, e] = key.bits
  (row_a, row_b, row_c) = (@rows[a / 32][..], @rows[b / 32][..], @rows[c / 32][..])
  (row_d, row_e) = (@rows[d / 32][..], @rows[e / 32][..])
  var columns = List<Column>()
  for start in 0..row_a.size by 4 * group_size {
    var passed: u64 = 0
    for offset in 0..min(row_a.size - start, 4 * group_size) by group_size {
      at = start + offset
      (in_a, in_b, in_c) =
        (row_a[at..][..group_size], row_b[at..][..group_size], row_c[at..][..group_size])
      passed |= u64(masks.bitmask_x16(k => has(in_a[k], a) & has(in_b[k], b) & has(in_c[k], c)))
        <<% offset
    }

    while passed != 0 {
      column = start + masks.first_set_bit(passed)
      row_d.prefetch(column)
      row_e.prefetch(column)
      columns.push(u32(column))
      passed = masks.clear_first_set_bit(passed)
    }
  }

  // Few are left, so the other rows are read only where it matters.
  columns.retain(column => has(row_d[column], d) & has(row_e[column], e))
  columns
}
