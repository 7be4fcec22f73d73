// What's known about a region's files without reading them, apart from its filter of names.
import ./bloom { ExtensionFilter, ExtensionKey, extension_key }
import ./bounds { Bounds }
import ./entries { Block, Entry }
import ./kinds { Kind, Kinds, bit_of, no_extension, other_kind }
import ./query { Query, has_extension, matches, without_dot }
import ./records { kind_in }

// The bytes that one summary takes on the disk: two ranges of two numbers each, and the filters.
pub const summary_size = 32 + bloom.filter_size

// The ranges and the filter decide which regions are skipped. The bounds' kinds and periods only
// save work, and the filter has the key of each of those kinds.
pub type Summary {
  pub readonly bounds: Bounds = Bounds {},

  // It's in a box because most searches never look at it.
  pub readonly extensions: Box<ExtensionFilter> = Box.of(ExtensionFilter {}),
}

// Returns the summary of no files.
pub fn Summary.new() -> Summary { Summary {} }

// The kinds that stand for just one key.
const numbered_kinds = ~(bit_of(no_extension) | bit_of(other_kind))

// Whether the summary allows for this file.
pub spec fn Summary.covers(self, file: Entry) -> Bool {
  @bounds.sizes.has(file.details.size)
    and @bounds.dates.has(file.details.modified.micros())
    and (not file.name.has('.') or @extensions.may_have(extension_key(file.name)))
}

inline fn Summary.has_key_of(self, kind: Kind) -> Bool {
  (@bounds.kinds & numbered_kinds & bit_of(kind)) != 0
}

pub inline fn Summary.add(edit self, file: Entry, kind: Kind) {
  // It trusts that a kind which it has seen stands for a key that it has.
  claim if not (old self).has_key_of(kind)
      or (old self).extensions.may_have(extension_key(file.name)) {
    @covers(file)
  }

  claim every other: Entry {
    if (old self).covers(other) { @covers(other) }
  }

  if not @has_key_of(kind) { @add_extension(file.name) }
  @bounds.add(file.details.size, file.details.modified, kind)
}

inline fn Summary.add_extension(edit self, name: [u8]) {
  if name.has('.') { @extensions.add(extension_key(name)) }
}

// Adds all of a block's files, and looks at only those whose extensions have no number.
pub inline fn Summary.add_block(edit self, block: Block, kinds: Kinds) {
  var added = block.bounds.kinds & numbered_kinds & ~@bounds.kinds
  while added != 0 {
    @extensions.add(kinds.key_of(added.trailing_zeros()))
    added &= added - 1
  }

  @bounds.add_all(block.bounds)
  if (block.bounds.kinds & bit_of(other_kind)) == 0 { return }
  for index in 0..block.count {
    slot = block.slot_at(index)
    if kind_in(slot) == other_kind { @add_extension(block.name_in(slot)) }
  }
}

pub fn Summary.add_all(edit self, other: Summary) {
  claim every file: Entry {
    if (old self).covers(file) or other.covers(file) { @covers(file) }
  }

  @bounds.add_all(other.bounds)
  @extensions.add_all(other.extensions.value)
}

// A query with its hashing done, so that it's quick to try on many summaries.
pub type Probe { bounds: Bounds, extensions: List<ExtensionKey>? }

// A summary that has one of `kinds` is let through without a look at its filter.
pub fn Probe.of(query: Query, kinds: u64) -> Probe {
  Probe {
    bounds: Bounds { sizes: query.sizes(), dates: query.dates(), kinds: kinds & numbered_kinds },
    extensions: query.extensions.map(all => all.map(each => extension_key(without_dot(each)))),
  }
}

pub inline fn Summary.rules_out(self, probe: Probe) -> Bool {
  (not @bounds.ranges_overlap(probe.bounds)) | @lacks_extensions(probe)
}

inline fn Summary.lacks_extensions(self, probe: Probe) -> Bool {
  (@bounds.kinds & probe.bounds.kinds) == 0
    and probe.extensions is some(keys)
    and not keys.any(key => @extensions.may_have(key))
}

// No summary rules out a query that one of its files matches.
pub proof fn match_is_never_ruled_out(summary: Summary, file: Entry, query: Query, kinds: u64) {
  require summary.covers(file), matches(query, file)

  claim not summary.rules_out(Probe.of(query, kinds))

  if query.extensions is some(extensions) {
    prove every extension in extensions {
      if has_extension(file.name, without_dot(extension)) {
        file.name.has('.') and extension_key(file.name) == extension_key(without_dot(extension))
      }
    } by {
      bloom.extension_has_same_key(file.name, without_dot(extension))
    }
  }
}
