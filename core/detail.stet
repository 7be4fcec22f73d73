// The second half of a detailed summary: roughly when a region's files of each extension were
// changed, and how large the largest were.
//
// It's a Bloom filter of extensions paired with periods, in which each byte also has the grade of
// the largest file that set one of its bits. A file is entered under its own extension and under
// `any_extension`. What it holds doesn't depend on the order of the files, so two can be joined
// without reading any.
import ./bloom { ExtensionKey, any_extension, bits_per_key, extension_words }
import ./bounds { Range }

// A cell has a byte of bits and a grade. There's one for each bit that an extension's key can name.
const cell_count = 32 * extension_words

// The bytes that the detail takes on the disk.
pub const detail_size = 2 * cell_count

// A file sets one bit in each round, for the period of 2^n microseconds that it was changed in.
// Those are about 285 years, 2 years and 25 days. The long ones let a search cross thousands of
// years in a few steps, and the short one has three rounds, since it has the last word.
const period_shifts: [u8; bits_per_key] = [53, 46, 41, 41, 41]

// These are random and odd. They scatter each round's periods over the cells in a different way.
const multipliers: [u64; bits_per_key] = [
  0x9e37_79b9_7f4a_7c15,
  0xbf58_476d_1ce4_e5b9,
  0x94d0_49bb_1331_11eb,
  0xc2b2_ae3d_27d4_eb4f,
  0x85eb_ca77_c2b2_ae63,
]

type Round = Int where 0 <= it < bits_per_key
type Bit = Int where 0 <= it < 8
type Cell = Int where 0 <= it < cell_count

// A size, rounded down to its first three bits. A larger size never has a lower grade.
pub type Grade = u8

pub inline fn grade_of(size: Int) -> Grade {
  require size >= 0

  dropped = (size >> 3).bit_width()
  u8(4 * dropped + (size >> dropped))
}

pub proof fn grades_rise_with_sizes(smaller: Int, larger: Int) {
  require 0 <= smaller <= larger
  claim grade_of(smaller) <= grade_of(larger) by bits
}

inline fn period_of(micros: Int, round: Round) -> Int { micros >> period_shifts[round] }

// Returns the last microsecond of the period that has this one.
inline fn end_of_period(micros: Int, round: Round) -> Int {
  claim result >= micros
  claim every date in micros..=result { period_of(date, round) == period_of(micros, round) }

  micros | ((1 << period_shifts[round]) - 1)
}

// Where a period is entered under `any_extension`. Each extension's key moves it to another cell.
data Place { cell: Cell, bit: Bit }

inline fn place_of(micros: Int, round: Round) -> Place {
  // Without the offset, the periods that begin in 1970 would all have the same place.
  hash = (u64.wrap(period_of(micros, round)) +% (1 << 32)) *% multipliers[round]
  Place { cell: Int(hash >> 55), bit: Int((hash >> 52) & 7) }
}

inline fn Place.under(self, key: ExtensionKey, round: Round) -> Place {
  Place { cell: @cell ^ key.bits[round], bit: @bit }
}

pub data Detail {
  bits: [u8; cell_count] = [0; cell_count],
  grades: [Grade; cell_count] = [0; cell_count],
}

inline fn Detail.has(self, place: Place, grade: Grade) -> Bool {
  ((@bits[place.cell] & (u8(1) << place.bit)) != 0) & (@grades[place.cell] >= grade)
}

inline fn Detail.passes(self, round: Round, key: ExtensionKey, grade: Grade, micros: Int) -> Bool {
  place = place_of(micros, round)
  @has(place, grade) & @has(place.under(key, round), grade)
}

// Whether it allows for a file with this key and date, and at least this grade.
pub spec fn Detail.allows(self, key: ExtensionKey, grade: Grade, micros: Int) -> Bool {
  every round in 0..bits_per_key { @passes(round, key, grade, micros) }
}

// A file is allowed for under any extension too, and at any lower grade.
pub proof fn allows_looser(
  detail: Detail,
  key: ExtensionKey,
  grade: Grade,
  micros: Int,
  lower: Grade,
) {
  require detail.allows(key, grade, micros), lower <= grade
  claim detail.allows(key, lower, micros) and detail.allows(any_extension, lower, micros)
}

// Whether it has all the marks that another does.
pub spec fn Detail.includes(self, other: Detail) -> Bool {
  every place: Place {
    every grade: Grade {
      if other.has(place, grade) { @has(place, grade) }
    }
  }
}

inline fn Detail.set(edit self, place: Place, grade: Grade) {
  claim @has(place, grade) and @includes(old self)

  @bits[place.cell] |= u8(1) << place.bit
  @grades[place.cell] = max(@grades[place.cell], grade)
}

// Adds a file. One that has no extension takes `any_extension` as its key.
pub inline fn Detail.add(edit self, key: ExtensionKey, grade: Grade, micros: Int) {
  claim @allows(key, grade, micros) and @includes(old self)

  for round in 0..bits_per_key {
    invariant @includes(old self) and every done in 0..round { @passes(done, key, grade, micros) }

    place = place_of(micros, round)
    @set(place, grade)
    @set(place.under(key, round), grade)
  }
}

pub fn Detail.add_all(edit self, other: Detail) {
  claim @includes(old self) and @includes(other)

  for cell in 0..cell_count {
    @bits[cell] |= other.bits[cell]
    @grades[cell] = max(@grades[cell], other.grades[cell])
  }
}

pub inline fn Detail.prefetch(self) {
  for cell in 0..cell_count by 64 {
    @bits.prefetch(cell)
    @grades.prefetch(cell)
  }
}

// Returns the first round that rules out such a file, which has the longest period that does.
inline fn Detail.round_against(self, key: ExtensionKey, grade: Grade, micros: Int) -> Round? {
  for round in 0..bits_per_key {
    if not @passes(round, key, grade, micros) { return round }
  }

  none
}

// Whether a file with this key and at least this grade may have been changed on one of the dates.
pub fn Detail.may_have(self, key: ExtensionKey, grade: Grade, dates: Range) -> Bool {
  claim result == any date in dates.low..=dates.high { @allows(key, grade, date) }

  var micros = dates.low
  while micros <= dates.high {
    invariant dates.low <= micros
      and every date in dates.low..micros { not @allows(key, grade, date) }

    round = @round_against(key, grade, micros) else return true
    end = end_of_period(micros, round)
    prove every date in micros..=end { not @passes(round, key, grade, date) }
    if end >= dates.high { return false }
    micros = end + 1
  }

  false
}
