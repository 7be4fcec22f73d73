// What's known about a region's files without reading them.
import skipfs { Query }
import ./bloom { Filter, Key, extension_key, name_key }
import ./entries { Entry }
import ./query { without_dot }

// The bytes that one summary takes: two ranges of two numbers each, and the filter.
pub const summary_size = 32 + bloom.filter_size

// It has both of its ends, and is empty if `low` is above `high`.
data Range { low: Int, high: Int }

const empty_range = Range { low: Int.max_value(), high: Int.min_value() }

fn Range.widen(edit self, low: Int, high: Int) {
  @low = min(@low, low)
  @high = max(@high, high)
}

fn Range.overlaps(self, other: Range) -> Bool { max(@low, other.low) <= min(@high, other.high) }

pub type Summary { sizes: Range, dates: Range, filter: Filter }

// Returns the summary of no files.
pub fn Summary.new() -> Summary {
  Summary { sizes: empty_range, dates: empty_range, filter: Filter.new() }
}

pub fn Summary.add(edit self, file: Entry) {
  @sizes.widen(file.details.size, file.details.size)
  @dates.widen(file.details.modified.micros(), file.details.modified.micros())
  @filter.add(name_key(file.name))
  if file.name.has('.') { @filter.add(extension_key(file.name)) }
}

pub fn Summary.add_all(edit self, other: Summary) {
  @sizes.widen(other.sizes.low, other.sizes.high)
  @dates.widen(other.dates.low, other.dates.high)
  @filter.add_all(other.filter)
}

// A query with its hashing done, so that it's quick to try on many summaries.
pub type Probe { sizes: Range, dates: Range, name: Key?, extensions: List<Key>? }

pub fn Probe.of(query: Query) -> Probe {
  dates = Range {
    low: if query.changed_since is some(since) { since.micros() } else { Int.min_value() },
    high: if query.changed_before is some(before) { before.micros() - 1 } else { Int.max_value() },
  }

  Probe {
    sizes: Range { low: query.min_size, high: query.max_size },
    dates,
    name: query.name.map(name => name_key(name)),
    extensions: query.extensions.map(all => all.map(each => extension_key(without_dot(each)))),
  }
}

pub fn Summary.rules_out(self, probe: Probe) -> Bool {
  if not @sizes.overlaps(probe.sizes) or not @dates.overlaps(probe.dates) { return true }
  if probe.name is some(key) and not @filter.may_have(key) { return true }
  probe.extensions is some(keys) and not keys.any(key => @filter.may_have(key))
}
