// Every region's filter of names, side by side. Each filter is a column, and each row has the same
// word of them all, so a search for a name reads three rows, and not a little of every filter.
import masks
import ./bloom { Bit, NameKey, NameFilter, mask_of, name_words }
import ./entries { with_group }

// Columns are tested this many at a time, and a row is always a whole number of such groups.
const group_size = 16

pub type Column = u32

inline fn has(word: u32, bit: Bit) -> Bool { (word & mask_of(bit)) != 0 }

// The rows come one after another, and have no columns until a filter is stored.
pub type NameTable { words: List<u32> = [], width: Size = 0 }
  claim @words.size == name_words * @width

// The word that a column's filter has in a row, or 0 if there's no such column.
spec fn NameTable.word_at(self, row: Int, column: Int) -> u32 {
  if 0 <= row < name_words and 0 <= column < @width {
    @words.get(row * @width + column) else 0
  } else {
    0
  }
}

// Whether a column's filter may have a key.
pub spec fn NameTable.allows(self, column: Column, key: NameKey) -> Bool {
  opaque
  every bit in key.bits { has(@word_at(bit / 32, column), bit) }
}

// Whether every column but one allows all that it did in an earlier table.
pub spec fn NameTable.keeps_all_but(self, earlier: NameTable, changed: Int) -> Bool {
  every column: Column {
    every key: NameKey {
      if column != changed and earlier.allows(column, key) { @allows(column, key) }
    }
  }
}

pub spec fn NameTable.keeps_all(self, earlier: NameTable) -> Bool { @keeps_all_but(earlier, -1) }

pub fn NameTable.new() -> NameTable { NameTable {} }

inline fn NameTable.row_of(self, bit: Bit) -> [u32] {
  claim result.size == @width
    and every column, word in result { word == @word_at(bit / 32, column) }

  @words[bit / 32 * @width..][..@width]
}

// Makes room for at least this many columns.
pub fn NameTable.widen(edit self, columns: Size) {
  claim @width >= columns and @keeps_all(old self)

  if columns <= @width { return }

  // With an odd number of groups, a column's words don't compete for the same places in a cache.
  width = ((columns + columns / 16).ceil_div(group_size) | 1) * group_size
  @words.reserve_exact(name_words * (width - @width))
  @words.grow_to(name_words * width, 0)
  if @width > 0 { spread_rows(edit @words, @width, width) }
  @width = width
  prove every row in 0..name_words {
    every column in 0..old @width { @word_at(row, column) == (old self).word_at(row, column) }
  }
}

// Moves rows of `narrow` words apart, so that each has `wide`.
fn spread_rows(edit words: [u32], narrow: Size, wide: Size) {
  require narrow <= wide, words.size == name_words * wide

  claim every row in 0..name_words {
    every column in 0..narrow {
      words[row * wide + column] == (old words)[row * narrow + column]
    }
  }

  for row in reverse 0..name_words {
    // The last row moves first, so none is overwritten before its turn.
    invariant every at in 0..row * narrow { words[at] == (old words)[at] }

    words.copy_items(row * narrow, row * wide, narrow)
    words[row * wide..][narrow..wide].fill(0)
  }
}

pub fn NameTable.filter_at(self, column: Column) -> NameFilter {
  claim every key: NameKey {
    if @allows(column, key) { result.may_have(key) }
  }

  var filter = NameFilter {}
  for row in 0..name_words { filter.words[row] = @words[row * @width + column] }

  filter
}

pub fn NameTable.put(edit self, column: Column, filter: NameFilter) {
  claim every key: NameKey { @allows(column, key) == filter.may_have(key) }
  claim @keeps_all_but(old self, column)

  @widen(Int(column) + 1)
  spec before = self
  for row in 0..name_words {
    invariant every any_row in 0..name_words {
      every other in 0..@width {
        @word_at(any_row, other)
          == if other == column and any_row < row {
            filter.words[any_row]
          } else {
            before.word_at(any_row, other)
          }
      }
    }

    @set_word(row, column, filter.words[row])
  }
}

inline fn NameTable.set_word(edit self, row: Int, column: Column, word: u32) {
  require 0 <= row < name_words, column < @width

  claim every any_row in 0..name_words {
    every other in 0..@width {
      @word_at(any_row, other)
        == if other == column and any_row == row {
          word
        } else {
          (old self).word_at(any_row, other)
        }
    }
  }

  @words[row * @width + column] = word
}

pub fn NameTable.add(edit self, column: Column, key: NameKey) {
  claim @allows(column, key) and @keeps_all(old self)

  for at, bit in key.bits {
    invariant @has_bits_of(old self)
    invariant every i in 0..at { has(@word_at(key.bits[i] / 32, column), key.bits[i]) }

    @set_bit(column, bit)
  }
}

spec fn NameTable.has_bits_of(self, earlier: NameTable) -> Bool {
  every column: Column {
    every bit: Bit {
      if has(earlier.word_at(bit / 32, column), bit) { has(@word_at(bit / 32, column), bit) }
    }
  }
}

inline fn NameTable.set_bit(edit self, column: Column, bit: Bit) {
  claim has(@word_at(bit / 32, column), bit) and @has_bits_of(old self)

  @set_word(bit / 32, column, @row_of(bit)[column] | mask_of(bit))
}

pub inline fn NameTable.may_have(self, column: Column, key: NameKey) -> Bool {
  claim result == @allows(column, key)

  key.bits.all(bit => has(@row_of(bit)[column], bit))
}

// Returns every column that may have the key.
pub simd fn NameTable.columns_with(self, key: NameKey) -> List<Column> {
  claim every column: Column {
    if @allows(column, key) { result.has(column) }
  }

  [a, b, c, d, e] = key.bits
  (row_a, row_b, row_c) = (@row_of(a), @row_of(b), @row_of(c))
  (row_d, row_e) = (@row_of(d), @row_of(e))
  prove every column: Column {
    if @allows(column, key) {
      column < @width
        and has(row_a[column], a)
        and has(row_b[column], b)
        and has(row_c[column], c)
        and has(row_d[column], d)
        and has(row_e[column], e)
    }
  }

  var columns = List<Column>()
  for start in 0..row_a.size by 4 * group_size {
    invariant every column: Column {
      if column < start and @allows(column, key) { columns.has(column) }
    }

    var passed: u64 = 0
    for offset in 0..min(row_a.size - start, 4 * group_size) by group_size {
      invariant every column: Column {
        if start <= column < start + offset and @allows(column, key) {
          has_bit(passed, column - start)
        }
      }

      at = start + offset
      (in_a, in_b, in_c) =
        (row_a[at..][..group_size], row_b[at..][..group_size], row_c[at..][..group_size])
      group = masks.bitmask_x16(k => has(in_a[k], a) & has(in_b[k], b) & has(in_c[k], c))
      passed = with_group(passed, group, offset)
    }

    while passed != 0 {
      invariant every column: Column {
        if column < start + 64 and @allows(column, key) {
          columns.has(column) or has_bit(passed, column - start)
        }
      }

      column = start + masks.first_set_bit(passed)
      row_d.prefetch(column)
      row_e.prefetch(column)
      columns.push(u32(column))
      passed = masks.clear_first_set_bit(passed)
    }
  }

  // Few are left, so the other rows are read only where it matters.
  columns.retain(column => has(row_d[column], d) & has(row_e[column], e))
  columns
}
