// Roughly when a region's files of each extension were changed, and how large the largest were.
import ./bloom { Key }

const cell_count = 512

pub const detail_size = 2 * cell_count

// Each round cuts time into periods of so many microseconds, and scatters them by a multiplier.
const rounds: List<(Int, u64)> = [
  (1 << 53, 0x9e37_79b9_7f4a_7c15),
  (1 << 46, 0xbf58_476d_1ce4_e5b9),
  (1 << 41, 0x94d0_49bb_1331_11eb),
  (1 << 41, 0xc2b2_ae3d_27d4_eb4f),
  (1 << 41, 0x85eb_ca77_c2b2_ae63),
]

// The package keeps this size in a byte, as a grade.
data Cell { bits: u8 = 0, largest: Int = 0 }

// Rounds a size down to its first three bits.
fn rounded(size: Int) -> Int {
  var unit = 1
  while size / unit >= 8 { unit *= 2 }
  size / unit * unit
}

pub type Detail { cells: List<Cell> }

pub fn Detail.new() -> Detail { Detail { cells: List.filled(cell_count, Cell {}) } }

// Returns a period's cells, for any file and for those with an extension, and its bit in them.
fn marks(round: Int, period: Int, extension: Key?) -> (List<Int>, u8) {
  hash = u64.wrap(period + (1 << 32)) *% rounds[round].1
  var cells: List<Int> = [Int(hash >> 55)]
  if extension is some(key) { cells.push(cells[0] ^ key.bits[round]) }
  (cells, u8(1) << Int((hash >> 52) % 8))
}

pub fn Detail.add(edit self, extension: Key?, size: Int, micros: Int) {
  for round, (length, _) in rounds {
    (cells, bit) = marks(round, micros.floor_div(length), extension)
    for at in cells { @cells[at].add(Cell { bits: bit, largest: rounded(size) }) }
  }
}

fn Cell.add(edit self, other: Cell) {
  @bits |= other.bits
  @largest = max(@largest, other.largest)
}

pub fn Detail.add_all(edit self, other: Detail) {
  for at, cell in other.cells { @cells[at].add(cell) }
}

// Whether some date from `first` to `last` gets through this round and all the later ones.
pub fn Detail.may_have(
  self,
  extension: Key?,
  min_size: Int,
  first: Int,
  last: Int,
  round: Int = 0,
) -> Bool {
  (length, _) = rounds.get(round) else return true
  for period in first.floor_div(length)..=last.floor_div(length) {
    (cells, bit) = marks(round, period, extension)
    (from, to) = (max(first, period * length), min(last, (period + 1) * length - 1))
    is_marked =
      cells.all(at => (@cells[at].bits & bit) != 0 and @cells[at].largest >= rounded(min_size))

    // allow(may-not-terminate): Each call goes on to the next of the five rounds.
    if is_marked and @may_have(extension, min_size, from, to, round + 1) { return true }
  }

  false
}
