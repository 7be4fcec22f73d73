// The sizes, dates and kinds that some files have, or that a search asks for.
import ./kinds { Kind, bit_of }

// It has both of its ends, and is empty if `low` is above `high`.
pub data Range { low: Int = Int.max_value(), high: Int = Int.min_value() }

pub inline fn Range.has(self, value: Int) -> Bool { (@low <= value) & (value <= @high) }

pub inline fn Range.ends_at(self, value: Int) -> Bool { (value == @low) | (value == @high) }

inline fn Range.widen(edit self, low: Int, high: Int) {
  @low = min(@low, low)
  @high = max(@high, high)
}

pub inline fn Range.overlaps(self, other: Range) -> Bool {
  max(@low, other.low) <= min(@high, other.high)
}

// Time is cut into periods of about 50 days, which share 64 bits between them. One rewritten file
// stretches a range of dates over years, but adds only one period.
inline fn period_of(micros: Int) -> Int { micros >> 42 }

pub fn periods_in(dates: Range) -> u64 {
  (first, last) = (period_of(dates.low), period_of(dates.high))
  if last < first { return 0 }
  (u64.max_value() >> (63 - min(last - first, 63))).rotate_left(first & 63)
}

// Dates are in microseconds since 1970.
pub data Bounds {
  sizes: Range = Range {},
  dates: Range = Range {},
  kinds: u64 = 0,
  periods: u64 = 0,
}

pub inline fn Bounds.add(edit self, size: Int, modified: Moment, kind: Kind) {
  @sizes.widen(size, size)
  @dates.widen(modified.micros(), modified.micros())
  @kinds |= bit_of(kind)
  @periods |= u64(1) << (period_of(modified.micros()) & 63)
}

pub inline fn Bounds.add_all(edit self, other: Bounds) {
  @sizes.widen(other.sizes.low, other.sizes.high)
  @dates.widen(other.dates.low, other.dates.high)
  @kinds |= other.kinds
  @periods |= other.periods
}

pub inline fn Bounds.ranges_overlap(self, other: Bounds) -> Bool {
  @sizes.overlaps(other.sizes) & @dates.overlaps(other.dates)
}

// Whether a file could be within both.
pub inline fn Bounds.overlaps(self, other: Bounds) -> Bool {
  @ranges_overlap(other) & ((@kinds & other.kinds) != 0) & ((@periods & other.periods) != 0)
}
