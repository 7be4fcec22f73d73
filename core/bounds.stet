// The sizes, dates and kinds that some files have, or that a search asks for.
import ./kinds { Kind, bit_of }

// It has both of its ends, and is empty if `low` is above `high`.
pub data Range { low: Int = Int.max_value(), high: Int = Int.min_value() }

pub inline fn Range.has(self, value: Int) -> Bool { (@low <= value) & (value <= @high) }

pub inline fn Range.ends_at(self, value: Int) -> Bool { (value == @low) | (value == @high) }

inline fn Range.widen(edit self, low: Int, high: Int) {
  @low = min(@low, low)
  @high = max(@high, high)
}

pub inline fn Range.overlaps(self, other: Range) -> Bool {
  max(@low, other.low) <= min(@high, other.high)
}

pub inline fn Range.shared_with(self, other: Range) -> Range {
  Range { low: max(@low, other.low), high: min(@high, other.high) }
}

// Time is cut into buckets of about 50 days, which share 64 bits between them. One rewritten file
// stretches a range of dates over years, but adds only one bucket.
inline fn bucket_of(micros: Int) -> Int { micros >> 42 }

pub spec fn has_bucket(buckets: u64, date: Moment) -> Bool {
  has_bit(buckets, bucket_of(date.micros()) & 63)
}

pub inline fn have_a_common_bucket(a: u64, b: u64) -> Bool {
  claim every date: Moment {
    if has_bucket(a, date) and has_bucket(b, date) { result }
  }

  (a & b) != 0
}

pub fn buckets_in(dates: Range) -> u64 {
  claim every date: Moment {
    if dates.has(date.micros()) { has_bucket(result, date) }
  }

  (first, last) = (bucket_of(dates.low), bucket_of(dates.high))
  if last < first { return 0 }
  run_of_bits(first & 63, min(last - first, 63))
}

// Sets the bit at `start` and the `more` after it, going round at the end.
inline fn run_of_bits(start: Int, more: Int) -> u64 {
  require 0 <= start < 64, 0 <= more < 64

  claim every bit in 0..64 { has_bit(result, bit) == ((bit - start + 64) % 64 <= more) } by bits

  (u64.max_value() >> (63 - more)).rotate_left(start)
}

// Dates are in microseconds since 1970.
pub data Bounds {
  sizes: Range = Range {},
  dates: Range = Range {},
  kinds: u64 = 0,
  buckets: u64 = 0,
}

// Whether a file with this size, date and kind is within the bounds.
pub spec fn Bounds.has(self, size: Int, modified: Moment, kind: Kind) -> Bool {
  @sizes.has(size)
    and @dates.has(modified.micros())
    and has_bit(@kinds, kind)
    and has_bucket(@buckets, modified)
}

pub spec fn Bounds.includes(self, other: Bounds) -> Bool {
  every size: Int {
    every modified: Moment {
      every kind: Kind {
        if other.has(size, modified, kind) { @has(size, modified, kind) }
      }
    }
  }
}

pub inline fn Bounds.add(edit self, size: Int, modified: Moment, kind: Kind) {
  claim @has(size, modified, kind) and @includes(old self)
  claim every other: Kind {
    has_bit(@kinds, other) == (other == kind or has_bit(old @kinds, other))
  }

  @sizes.widen(size, size)
  @dates.widen(modified.micros(), modified.micros())
  @kinds |= bit_of(kind)
  @buckets |= u64(1) << (bucket_of(modified.micros()) & 63)
}

pub inline fn Bounds.add_all(edit self, other: Bounds) {
  claim @includes(old self) and @includes(other)
  claim every kind: Kind {
    has_bit(@kinds, kind) == (has_bit(old @kinds, kind) or has_bit(other.kinds, kind))
  }

  @sizes.widen(other.sizes.low, other.sizes.high)
  @dates.widen(other.dates.low, other.dates.high)
  @kinds |= other.kinds
  @buckets |= other.buckets
}

pub inline fn Bounds.ranges_overlap(self, other: Bounds) -> Bool {
  @sizes.overlaps(other.sizes) & @dates.overlaps(other.dates)
}

// Whether a file could be within both.
pub inline fn Bounds.overlaps(self, other: Bounds) -> Bool {
  claim every size: Int {
    every modified: Moment {
      every kind: Kind {
        if @has(size, modified, kind) and other.has(size, modified, kind) { result }
      }
    }
  }

  @ranges_overlap(other)
    & ((@kinds & other.kinds) != 0)
    & have_a_common_bucket(@buckets, other.buckets)
}
