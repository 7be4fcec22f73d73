// A query in the form that's quickest to try on blocks and their entries.
import ./bounds { Bounds, Range, periods_in }
import ./entries { Entry, Sieve }
import ./kinds { Kinds, bit_of, other_kind }
import ./query { Query, matches, without_dot }
import ./records { tag_of }

pub type Filter {
  pub readonly bounds: Bounds,
  pub readonly sieve: Sieve,
  needs_name: Bool,  // Whether an entry's kind is too little to tell if its name matches.
}

pub fn Filter.of(query: Query, kinds: Kinds) -> Filter {
  dates = query.dates()
  var bounds = Bounds {
    sizes: query.sizes(),
    dates,
    kinds: u64.max_value(),
    periods: periods_in(dates),
  }

  var needs_name = query.name is not none
  if query.extensions is some(extensions) {
    bounds.kinds = 0
    for extension in extensions {
      kind = kinds.kind_of(concat([".", extension]))
      bounds.kinds |= bit_of(kind)
      needs_name = needs_name or kind == other_kind or without_dot(extension).has('.')
    }
  }

  tag = query.name.map(name => tag_of(name, kinds.kind_of(name)))
  Filter { bounds, sieve: Sieve.new(bounds, tag), needs_name }
}

// Whether an entry that has passed the sieve matches the query that this was made from.
pub inline fn Filter.confirms(self, query: Query, file: Entry) -> Bool {
  @bounds.sizes.has(file.details.size) & @bounds.dates.has(file.details.modified.micros())
    and (not @needs_name or matches(query, file))
}
