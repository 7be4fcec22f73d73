// What's known about a region's files without reading them, apart from its filter of names.
import masks
import ./bloom { ExtensionFilter, ExtensionKey, NameFilter, any_extension, extension_key }
import ./bounds { Bounds }
import ./detail { Detail, allows_looser, detail_size, grade_of, grades_rise_with_sizes }
import ./entries { Block, Entry, Listed }
import ./matching { Matcher }
import ./kinds {
  Kind, Kinds, bit_of, has_kind, is_numbered, kind_stands_for_key, no_extension, other_kind,
}
import ./query { Query, has_extension, matches, without_dot }
import ./records { kind_in }

// The bytes that one summary takes on the disk: two ranges of two numbers each, the filters, and
// any detail.
pub inline fn summary_size(is_detailed: Bool) -> Int {
  32 + bloom.filter_size + if is_detailed { detail_size } else { 0 }
}

// The ranges, the filter and the detail decide which regions are skipped. The bounds' kinds and
// buckets only save work, and the filter has the key of each of those kinds.
pub type Summary {
  pub readonly bounds: Bounds = Bounds {},

  // It's in a box because most searches never look at it.
  pub readonly extensions: Box<ExtensionFilter> = Box.of(ExtensionFilter {}),

  pub readonly detail: Box<Detail>? = none,
}

pub inline fn Summary.is_detailed(self) -> Bool { @detail is not none }

// What the disk keeps of a summary. A number takes eight bytes, and a word four.
pub spec data Stored { numbers: [Int], words: [u32], bytes: [u8] }

pub spec fn Stored.size(self) -> Int { 8 * @numbers.size + 4 * @words.size + @bytes.size }

pub spec fn Summary.stored(self, names: NameFilter) -> Stored {
  claim result.size() == summary_size(@is_detailed())

  Stored {
    numbers: [@bounds.sizes.low, @bounds.sizes.high, @bounds.dates.low, @bounds.dates.high],
    words: @extensions.words[..] + names.words[..],
    bytes: if @detail is some(detail) { detail.bits[..] + detail.grades[..] } else { [] },
  }
}

// Returns the summary of no files.
pub fn Summary.new(is_detailed: Bool = false) -> Summary {
  claim result.is_detailed() == is_detailed
  claim every keys: [ExtensionKey] { result.has_keys(keys) }

  Summary { detail: if is_detailed { Box.of(Detail {}) } else { none } }
}

// The kinds that stand for just one key.
const numbered_kinds = ~(bit_of(no_extension) | bit_of(other_kind))

// Whether the summary allows for this file, whatever its name is before the extension.
pub spec fn Summary.covers(self, each: Listed) -> Bool {
  each.is_within(@bounds) and @allows_extension_of(each.file.name) and @allows_in_detail(each.file)
}

spec fn Summary.allows_in_detail(self, file: Entry) -> Bool {
  detail = @detail else return true
  is_in_detail(detail.value, file)
}

spec fn is_in_detail(detail: Detail, file: Entry) -> Bool {
  detail.allows(key_for(file.name), grade_of(file.metadata.size), file.metadata.modified.micros())
}

spec fn key_for(name: [u8]) -> ExtensionKey {
  if name.has('.') { extension_key(name) } else { any_extension }
}

spec fn Summary.allows_extension_of(self, name: [u8]) -> Bool {
  not name.has('.') or @extensions.may_have(extension_key(name))
}

// Whether it covers all that another summary does.
pub spec fn Summary.includes(self, other: Summary) -> Bool {
  every each: Listed {
    if other.covers(each) { @covers(each) }
  }
}

// Whether the filter has the key of each kind that the summary has seen. `keys` are a tree's.
pub spec fn Summary.has_keys(self, keys: [ExtensionKey]) -> Bool {
  every kind in 1..other_kind {
    if has_bit(@bounds.kinds, kind) { kind <= keys.size and @extensions.may_have(keys[kind - 1]) }
  }
}

inline fn numbered_in(kinds: u64) -> u64 {
  claim every kind: Kind {
    has_bit(result, kind) == (is_numbered(kind) and has_bit(kinds, kind))
  }

  kinds & numbered_kinds
}

pub inline fn Summary.add(edit self, file: Entry, kind: Kind, kinds: Kinds) {
  proved require @has_keys(kinds.keys) and kinds.gives(file.name, kind)
  claim @covers(Listed { file, kind }) and @includes(old self) and @has_keys(kinds.keys)
  claim @is_detailed() == (old self).is_detailed()

  proof kind_stands_for_key(kinds, file.name, kind)
  if not has_kind(numbered_in(@bounds.kinds), kind) { @add_extension(file.name) }
  @bounds.add(file.metadata.size, file.metadata.modified, kind)
  if edit @detail is some(detail) { add_to_detail(edit detail.value, file, kind, kinds) }
}

inline fn key_in_detail(name: [u8], kind: Kind, kinds: Kinds) -> ExtensionKey {
  proved require kinds.gives(name, kind)
  claim result == key_for(name)

  proof kind_stands_for_key(kinds, name, kind)
  if kind == no_extension { return any_extension }
  if kind == other_kind { extension_key(name) } else { kinds.key_of(kind) }
}

fn add_to_detail(edit detail: Detail, file: Entry, kind: Kind, kinds: Kinds) {
  proved require kinds.gives(file.name, kind)
  claim is_in_detail(detail, file) and detail.includes(old detail)

  key = key_in_detail(file.name, kind, kinds)
  detail.add(key, grade_of(file.metadata.size), file.metadata.modified.micros())
}

fn add_block_to_detail(edit detail: Detail, block: Block, kinds: Kinds) {
  proved require every each in block.listed { kinds.gives(each.file.name, each.kind) }
  claim detail.includes(old detail)
    and every each in block.listed { is_in_detail(detail, each.file) }

  for index in 0..block.count {
    invariant every i in 0..index { is_in_detail(detail, block.listed[i].file) }

    slot = block.slot_at(index)
    add_to_detail(edit detail, block.entry_in(slot), kind_in(slot), kinds)
  }
}

inline fn Summary.add_extension(edit self, name: [u8]) {
  claim @allows_extension_of(name)
  claim every key: ExtensionKey {
    if (old @extensions).may_have(key) { @extensions.may_have(key) }
  }

  if name.has('.') { @extensions.add(extension_key(name)) }
}

// Adds all of a block's files. Unless it's detailed, it looks at only those whose extensions have
// no number.
pub inline fn Summary.add_block(edit self, block: Block, kinds: Kinds) {
  proved require @has_keys(kinds.keys)
  proved require every each in block.listed { kinds.gives(each.file.name, each.kind) }
  claim every each in block.listed { @covers(each) }
  claim @includes(old self) and @has_keys(kinds.keys)
  claim @is_detailed() == (old self).is_detailed()

  if edit @detail is some(detail) { add_block_to_detail(edit detail.value, block, kinds) }
  @add_bounds(block.bounds, kinds)
  prove every each in block.listed { each.kind == other_kind or @covers(each) } by {
    kind_stands_for_key(kinds, each.file.name, each.kind)
  }

  if not has_kind(block.bounds.kinds, other_kind) { return }
  spec before = self
  for index in 0..block.count {
    invariant every i in 0..index { @allows_extension_of(block.listed[i].file.name) }
    invariant every key: ExtensionKey {
      if before.extensions.may_have(key) { @extensions.may_have(key) }
    }

    slot = block.slot_at(index)
    if kind_in(slot) == other_kind { @add_extension(block.name_in(slot)) }
  }
}

// Takes in some bounds, and the key of each of their kinds.
inline fn Summary.add_bounds(edit self, bounds: Bounds, kinds: Kinds) {
  proved require @has_keys(kinds.keys)
  claim @bounds.includes(bounds) and @includes(old self) and @has_keys(kinds.keys)

  var added = numbered_in(bounds.kinds) & ~@bounds.kinds
  while added != 0 {
    invariant every kind in 1..other_kind {
      if has_bit(bounds.kinds, kind)
          and not has_bit(@bounds.kinds, kind)
          and not has_bit(added, kind) {
        kind <= kinds.keys.size and @extensions.may_have(kinds.keys[kind - 1])
      }
    }

    @extensions.add(kinds.key_of(masks.first_set_bit(added)))
    added = masks.clear_first_set_bit(added)
  }

  @bounds.add_all(bounds)
}

pub fn Summary.add_all(edit self, other: Summary) {
  proved require @is_detailed() == other.is_detailed()
  claim @includes(old self) and @includes(other) and @is_detailed() == other.is_detailed()
  claim every keys: [ExtensionKey] {
    if (old self).has_keys(keys) and other.has_keys(keys) { @has_keys(keys) }
  }

  @bounds.add_all(other.bounds)
  @extensions.add_all(other.extensions.value)
  if edit @detail is some(detail) and other.detail is some(more) { detail.add_all(more.value) }
}

// A query with its hashing done, so that it's quick to try on many summaries.
pub type Probe { bounds: Bounds, extensions: List<ExtensionKey>? }

// A summary that has one of `kinds` is let through without a look at its filter.
pub fn Probe.of(query: Query, kinds: u64) -> Probe {
  Probe {
    bounds: Bounds { sizes: query.sizes(), dates: query.dates(), kinds: numbered_in(kinds) },
    extensions: query.extensions.map(all => all.map(each => extension_key(without_dot(each)))),
  }
}

// Whether the ranges or the filter rule out a match. The detail has its turn after them.
pub inline fn Summary.rules_out(self, probe: Probe) -> Bool {
  (not @bounds.ranges_overlap(probe.bounds)) | @lacks_extensions(probe)
}

pub fn Summary.detail_rules_out(self, probe: Probe) -> Bool {
  detail = @detail else return false
  dates = @bounds.dates.shared_with(probe.bounds.dates)
  grade = grade_of(max(probe.bounds.sizes.low, 0))
  keys = probe.extensions else return not detail.may_have(any_extension, grade, dates)
  not keys.any(key => detail.may_have(key, grade, dates))
}

pub inline fn Summary.prefetch_detail(self) {
  if @detail is some(detail) { detail.prefetch() }
}

inline fn Summary.lacks_extensions(self, probe: Probe) -> Bool {
  (@bounds.kinds & probe.bounds.kinds) == 0
    and probe.extensions is some(keys)
    and not keys.any(key => @extensions.may_have(key))
}

// No summary rules out a query that one of its files matches.
pub proof fn match_is_never_ruled_out(summary: Summary, each: Listed, query: Query, kinds: u64) {
  spec file = each.file

  require summary.covers(each), matches(query, file)

  claim not summary.rules_out(Probe.of(query, kinds))
  claim not summary.detail_rules_out(Probe.of(query, kinds))

  if summary.detail is some(detail) {
    spec (size, min_size) = (file.metadata.size, max(query.min_size, 0))
    spec micros = file.metadata.modified.micros()
    grades_rise_with_sizes(min_size, size)
    allows_looser(detail.value, key_for(file.name), grade_of(size), micros, grade_of(min_size))
  }

  if query.extensions is some(extensions) {
    prove every extension in extensions {
      if has_extension(file.name, without_dot(extension)) {
        file.name.has('.') and extension_key(file.name) == extension_key(without_dot(extension))
      }
    } by {
      bloom.extension_has_same_key(file.name, without_dot(extension))
    }
  }
}

// What's stored is all that decides a skip, so nothing that's kept beside it needs a share of the
// disk.
pub proof fn stored_decides(
  a: Summary,
  b: Summary,
  names: NameFilter,
  query: Query,
  matcher: Matcher,
  kinds: Kinds,
) {
  require a.stored(names) == b.stored(names), a.has_keys(kinds.keys), b.has_keys(kinds.keys)
  require matcher.has_only_kinds_for(query, kinds)

  spec probe = Probe.of(query, matcher.bounds.kinds)
  claim a.rules_out(probe) == b.rules_out(probe)
  claim a.detail_rules_out(probe) == b.detail_rules_out(probe)

  prove a.extensions.value == b.extensions.value

  // The kinds that `a` has seen aren't stored, and only save it a look at its filter.
  kinds_decide_nothing(a, query, matcher, kinds)

  // The same goes for `b`.
  kinds_decide_nothing(b, query, matcher, kinds)
}

proof fn kinds_decide_nothing(summary: Summary, query: Query, matcher: Matcher, kinds: Kinds) {
  require summary.has_keys(kinds.keys), matcher.has_only_kinds_for(query, kinds)

  spec probe = Probe.of(query, matcher.bounds.kinds)
  claim summary.lacks_extensions(probe)
    == (probe.extensions is some(keys) and not keys.any(key => summary.extensions.may_have(key)))
}
