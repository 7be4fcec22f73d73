// Every region's filter of names, side by side. Each filter is a column, and each row has the same
// word of them all, so a search for a name reads three rows, and not a little of every filter.
import masks
import ./bloom { Bit, NameKey, NameFilter, mask_of, name_words }

// Columns are tested this many at a time, and a row is always a whole number of such groups.
const group_size = 16

pub type Column = u32

inline fn has(word: u32, bit: Bit) -> Bool { (word & mask_of(bit)) != 0 }

// The rows come one after another, and have no columns until a filter is stored.
pub type NameTable { words: List<u32> = [], width: Size = 0 }

pub fn NameTable.new() -> NameTable { NameTable {} }

inline fn NameTable.row_of(self, bit: Bit) -> edit [u32] { @words[bit / 32 * @width..][..@width] }

// Makes room for at least this many columns.
pub fn NameTable.widen(edit self, columns: Size) {
  if columns <= @width { return }

  // With an odd number of groups, a column's words don't compete for the same places in a cache.
  width = ((columns + columns / 16).ceil_div(group_size) | 1) * group_size
  @words.reserve_exact(name_words * (width - @width))
  @words.grow_to(name_words * width, 0)
  if @width > 0 {
    for row in reverse 0..name_words {
      @words.copy_items(row * @width, row * width, @width)
      @words[row * width..][@width..width].fill(0)
    }
  }

  @width = width
}

pub fn NameTable.filter_at(self, column: Column) -> NameFilter {
  var filter = NameFilter {}
  for row in 0..name_words { filter.words[row] = @words[row * @width + column] }
  filter
}

pub fn NameTable.put(edit self, column: Column, filter: NameFilter) {
  @widen(Int(column) + 1)
  for row in 0..name_words { @words[row * @width + column] = filter.words[row] }
}

pub fn NameTable.add(edit self, column: Column, key: NameKey) {
  for bit in key.bits { @row_of(bit)[column] |= mask_of(bit) }
}

pub inline fn NameTable.may_have(self, column: Column, key: NameKey) -> Bool {
  key.bits.all(bit => has(@row_of(bit)[column], bit))
}

// Returns every column that may have the key.
pub simd fn NameTable.columns_with(self, key: NameKey) -> List<Column> {
  [a, b, c, d, e] = key.bits
  (row_a, row_b, row_c) = (@row_of(a), @row_of(b), @row_of(c))
  (row_d, row_e) = (@row_of(d), @row_of(e))
  var columns = List<Column>()
  for start in 0..row_a.size by 4 * group_size {
    var passed: u64 = 0
    for offset in 0..min(row_a.size - start, 4 * group_size) by group_size {
      at = start + offset
      (in_a, in_b, in_c) =
        (row_a[at..][..group_size], row_b[at..][..group_size], row_c[at..][..group_size])
      passed |= u64(masks.bitmask_x16(k => has(in_a[k], a) & has(in_b[k], b) & has(in_c[k], c)))
        <<% offset
    }

    while passed != 0 {
      column = start + masks.first_set_bit(passed)
      row_d.prefetch(column)
      row_e.prefetch(column)
      columns.push(u32(column))
      passed = masks.clear_first_set_bit(passed)
    }
  }

  // Few are left, so the other rows are read only where it matters.
  columns.retain(column => has(row_d[column], d) & has(row_e[column], e))
  columns
}
