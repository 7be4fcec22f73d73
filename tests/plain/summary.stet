// What's known about a region's files without reading them.
import skipfs { Query }
import ./bloom { Filter, Key, extension_key, name_key }
import ./detail { Detail, detail_size }
import ./entries { Entry }
import ./query { without_dot }

// The bytes that one summary takes: two ranges of two numbers each, the filter, and any detail.
pub fn summary_size(is_detailed: Bool) -> Int {
  32 + bloom.filter_size + if is_detailed { detail_size } else { 0 }
}

// It has both of its ends, and is empty if `low` is above `high`.
data Range { low: Int, high: Int }

const empty_range = Range { low: Int.max_value(), high: Int.min_value() }

fn Range.widen(edit self, low: Int, high: Int) {
  @low = min(@low, low)
  @high = max(@high, high)
}

fn Range.overlaps(self, other: Range) -> Bool { max(@low, other.low) <= min(@high, other.high) }

pub type Summary { sizes: Range, dates: Range, filter: Filter, detail: Detail? }

// Returns the summary of no files.
pub fn Summary.new(is_detailed: Bool) -> Summary {
  detail = if is_detailed { Detail.new() } else { none }
  Summary { sizes: empty_range, dates: empty_range, filter: Filter.new(), detail }
}

pub fn Summary.add(edit self, file: Entry) {
  @sizes.widen(file.metadata.size, file.metadata.size)
  @dates.widen(file.metadata.modified.micros(), file.metadata.modified.micros())
  @filter.add(name_key(file.name))
  extension = if file.name.has('.') { extension_key(file.name) } else { none }
  if extension is some(key) { @filter.add(key) }
  if edit @detail is some(detail) {
    detail.add(extension, file.metadata.size, file.metadata.modified.micros())
  }
}

pub fn Summary.add_all(edit self, other: Summary) {
  @sizes.widen(other.sizes.low, other.sizes.high)
  @dates.widen(other.dates.low, other.dates.high)
  @filter.add_all(other.filter)
  if edit @detail is some(detail) {
    detail.add_all(other.detail else panic("all or none have one"))
  }
}

// A query with its hashing done, so that it's quick to try on many summaries.
pub type Probe { sizes: Range, dates: Range, name: Key?, extensions: List<Key>? }

pub fn Probe.of(query: Query) -> Probe {
  dates = Range {
    low: if query.changed_since is some(since) { since.micros() } else { Int.min_value() },
    high: if query.changed_before is some(before) { before.micros() - 1 } else { Int.max_value() },
  }

  Probe {
    sizes: Range { low: query.min_size, high: query.max_size },
    dates,
    name: query.name.map(name => name_key(name)),
    extensions: query.extensions.map(all => all.map(each => extension_key(without_dot(each)))),
  }
}

pub fn Summary.rules_out(self, probe: Probe) -> Bool {
  if not @sizes.overlaps(probe.sizes) or not @dates.overlaps(probe.dates) { return true }
  if probe.name is some(key) and not @filter.may_have(key) { return true }
  if probe.extensions is some(keys) and not keys.any(key => @filter.may_have(key)) { return true }

  detail = @detail else return false
  (first, last) = (max(@dates.low, probe.dates.low), min(@dates.high, probe.dates.high))
  keys = probe.extensions else return not detail.may_have(none, probe.sizes.low, first, last)
  not keys.any(key => detail.may_have(key, probe.sizes.low, first, last))
}
