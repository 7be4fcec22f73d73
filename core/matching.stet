// A query in the form that's quickest to try on blocks and their entries.
import ./bloom { extension_has_same_key, extension_key }
import ./bounds { Bounds, Range, buckets_in }
import ./entries { Entry, Listed, Sieve }
import ./kinds {
  Kind, Kinds, bit_of, is_numbered, kind_stands_for_key, other_kind, same_extension_same_kind,
  same_kind_same_extension,
}
import ./query { Query, has_extension, matches, without_dot }
import ./records { Slot, tag_of }

pub type Matcher {
  pub readonly bounds: Bounds,
  pub readonly sieve: Sieve,
  needs_name: Bool,  // Whether an entry's kind is too little to tell if its name matches.
}

// Whether a file that matches the query is within the bounds, and a file gets past both the sieve
// and `confirms` exactly if it matches.
pub spec fn Matcher.is_right_about(self, query: Query, each: Listed) -> Bool {
  is_match = matches(query, each.file)
  (not is_match or each.is_within(@bounds)) and every slot: Slot {
    if each.has_slot(slot) {
      (@sieve.passes(slot) and @confirms(query, each.file)) == is_match
    }
  }
}

// Whether that holds for every file that has one of these kinds.
pub spec fn Matcher.stands_for(self, query: Query, kinds: Kinds) -> Bool {
  opaque
  every each: Listed {
    if kinds.gives(each.file.name, each.kind) { @is_right_about(query, each) }
  }
}

// Whether each numbered kind that it asks for has the key of one of the query's extensions.
pub spec fn Matcher.has_only_kinds_for(self, query: Query, kinds: Kinds) -> Bool {
  extensions = query.extensions else return true
  are_kinds_for(@bounds.kinds, extensions, kinds)
}

spec fn are_kinds_for(bits: u64, extensions: [Text], kinds: Kinds) -> Bool {
  every kind in 1..other_kind {
    if has_bit(bits, kind) {
      any extension in extensions {
        kinds.keys.get(kind - 1) == extension_key(without_dot(extension))
      }
    }
  }
}

pub fn Matcher.of(query: Query, kinds: Kinds) -> Matcher {
  claim result.stands_for(query, kinds) and result.has_only_kinds_for(query, kinds)

  var wanted = WantedKinds { bits: u64.max_value(), is_exact: true }
  if query.extensions is some(extensions) { wanted = kinds_with(extensions, kinds) }

  dates = query.dates()
  bounds = Bounds { sizes: query.sizes(), dates, kinds: wanted.bits, buckets: buckets_in(dates) }
  tag = query.name.map(name => tag_of(name, kinds.kind_of(name)))
  needs_name = query.name is not none or not wanted.is_exact
  Matcher { bounds, sieve: Sieve.new(bounds, tag), needs_name }
}

// It's exact if every name of these kinds is wanted.
data WantedKinds { bits: u64, is_exact: Bool }

spec fn has_any(name: [u8], extensions: [Text]) -> Bool {
  any extension in extensions { has_extension(name, without_dot(extension)) }
}

spec fn WantedKinds.stands_for(self, extensions: [Text], kinds: Kinds) -> Bool {
  every name: [u8] {
    every kind: Kind {
      if kinds.gives(name, kind) {
        if has_any(name, extensions) {
          has_bit(@bits, kind)
        } else {
          not (@is_exact and has_bit(@bits, kind))
        }
      }
    }
  }
}

// Returns the kinds that a name with one of these extensions could have.
fn kinds_with(extensions: [Text], kinds: Kinds) -> WantedKinds {
  claim result.stands_for(extensions, kinds) and are_kinds_for(result.bits, extensions, kinds)

  var wanted = WantedKinds { bits: 0, is_exact: true }
  for extension in extensions {
    kind = kind_with(extension, kinds)
    wanted.bits |= bit_of(kind)
    if kind == other_kind or without_dot(extension).has('.') { wanted.is_exact = false }
  }

  wanted
}

fn kind_with(extension: [u8], kinds: Kinds) -> Kind {
  spec bare = without_dot(extension)
  claim if is_numbered(result) { kinds.keys.get(result - 1) == extension_key(bare) }
  claim every name: [u8] {
    every kind: Kind {
      if kinds.gives(name, kind) and has_extension(name, bare) { kind == result }
    }
  }

  claim if result != other_kind and not bare.has('.') {
    every name: [u8] {
      if kinds.gives(name, result) { has_extension(name, bare) }
    }
  }

  sample = concat([".", extension])
  found = kinds.kind_of(sample)
  prove has_extension(sample, bare)
  proof kind_stands_for_key(kinds, sample, found)
  proof extension_has_same_key(sample, bare)
  prove every name: [u8] {
    every kind: Kind {
      if kinds.gives(name, kind) and has_extension(name, bare) { kind == found }
    }
  } by {
    same_extension_same_kind(kinds, name, sample, bare, kind)
  }

  prove every name: [u8] {
    if found != other_kind and not bare.has('.') and kinds.gives(name, found) {
      has_extension(name, bare)
    }
  } by {
    same_kind_same_extension(kinds, sample, name, bare, found)
  }

  found
}

// Whether an entry that has passed the sieve matches the query that this was made from.
pub inline fn Matcher.confirms(self, query: Query, file: Entry) -> Bool {
  @bounds.sizes.has(file.metadata.size) & @bounds.dates.has(file.metadata.modified.micros())
    and (not @needs_name or matches(query, file))
}
