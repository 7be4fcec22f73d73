// Numbers the first few dozen extensions that files have, so that a set of them fits in a word.
import ./bloom { ExtensionKey, extension_key }
import ./endings { ending_of }
import ./query { has_extension }

// Two names have the same kind if their extensions differ only in ASCII case.
pub type Kind = Int where 0 <= it < 64

pub const no_extension: Kind = 0

// The exception: every extension of over seven bytes has this kind, and so do those that came
// after the numbers ran out.
pub const other_kind: Kind = 63

pub inline fn bit_of(kind: Kind) -> u64 { u64(1) << kind }

pub inline fn has_kind(kinds: u64, kind: Kind) -> Bool {
  claim result == has_bit(kinds, kind)

  (kinds & bit_of(kind)) != 0
}

pub spec fn is_numbered(kind: Kind) -> Bool { kind != no_extension and kind != other_kind }

pub type Kinds {
  count: Kind = 1,
  endings: [u64; 64] = [0; 64],
  pub readonly keys: List<ExtensionKey> = [],  // From kind 1 on.
  table: [u8; 256] = [0; 256],  // Kinds by the hash of their endings. A vacant place has 0.
}
  claim @keys.size == @count - 1 and every at in 0..256 { @table[at] < @count }
  claim every kind in 1..@count { is_in_table(@table, @endings, kind) }
  claim every kind in 1..@count { is_key_of(@keys[kind - 1], @endings[kind]) }

spec fn is_key_of(key: ExtensionKey, ending: u64) -> Bool {
  opaque
  ending != 0 and every name: [u8] {
    if ending_of(name) == ending { name.has('.') and extension_key(name) == key }
  }
}

inline fn first_place(ending: u64) -> u8 {
  u8(((ending ^ (ending >> 32)) *% 0x9e37_79b9_7f4a_7c15) >> 56)
}

// Whether a look for this ending gets as far as `place`.
spec fn reaches(table: [u8; 256], endings: [u64; 64], ending: u64, place: Int) -> Bool {
  first = first_place(ending)
  every at in 0..256 {
    if (if first <= place { first <= at < place } else { at >= first or at < place }) {
      0 < table[at] < 64 and endings[table[at]] != ending
    }
  }
}

spec fn is_in_table(table: [u8; 256], endings: [u64; 64], kind: Int) -> Bool {
  0 <= kind < 64 and any place in 0..256 {
    table[place] == kind and reaches(table, endings, endings[kind], place)
  }
}

pub fn Kinds.new() -> Kinds { Kinds {} }

// Whether this is the name's kind for now.
pub spec fn Kinds.gives(self, name: [u8], kind: Kind) -> Bool {
  opaque
  ending = ending_of(name)
  if ending == 0 {
    return kind == if name.has('.') { other_kind } else { no_extension }
  }

  if kind == other_kind {
    return every other in 1..@count { @endings[other] != ending }
  }

  1 <= kind < @count and @endings[kind] == ending
}

// Whether this is the name's kind for good.
pub spec fn Kinds.has_settled(self, name: [u8], kind: Kind) -> Bool {
  @gives(name, kind) and (kind != other_kind or ending_of(name) == 0 or @count == other_kind)
}

pub spec fn Kinds.follows(self, earlier: Kinds) -> Bool {
  earlier.keys.is_prefix_of(@keys) and every name: [u8] {
    every kind: Kind {
      if earlier.has_settled(name, kind) { @has_settled(name, kind) }
    }
  }
}

// Returns where an ending is or belongs in the table, which is never over a quarter full.
inline fn Kinds.place_of(self, ending: u64) -> u8 {
  claim @table[result] == 0 or @endings[@table[result]] == ending
  claim reaches(@table, @endings, ending, result)
  claim every kind in 1..@count {
    if @endings[kind] == ending { @table[result] == kind }
  }

  var at = first_place(ending)
  while @table[at] != 0 and @endings[@table[at]] != ending { at +%= 1 }

  at
}

pub inline fn Kinds.kind_of(self, name: [u8]) -> Kind {
  claim every kind: Kind { @gives(name, kind) == (kind == result) }

  ending = ending_of(name)
  if ending == 0 {
    return if name.has('.') { other_kind } else { no_extension }
  }

  kind = @table[@place_of(ending)]
  if kind == 0 { other_kind } else { kind }
}

// Like `kind_of`, but numbers a new extension if it can. A name's kind never changes after this.
pub fn Kinds.add(edit self, name: [u8]) -> Kind {
  claim @has_settled(name, result) and @follows(old self)

  ending = ending_of(name)
  if ending != 0 and @count < other_kind and @table[@place_of(ending)] == 0 {
    prove is_key_of(extension_key(name), ending) by {
      prove every other: [u8] {
        if ending_of(other) == ending {
          other.has('.') and extension_key(other) == extension_key(name)
        }
      } by {
        endings.same_ending_same_key(other, name)
      }
    }

    @table[@place_of(ending)] = u8(@count)
    @endings[@count] = ending
    @keys.push(extension_key(name))
    @count += 1
  }

  @kind_of(name)
}

// Returns the key that every name of this kind has. It has to be a kind that `add` numbered.
pub fn Kinds.key_of(self, kind: Kind) -> ExtensionKey { @keys[kind - 1] }

// A kind stands for the key of every name that has it.
pub proof fn kind_stands_for_key(kinds: Kinds, name: [u8], kind: Kind) {
  require kinds.gives(name, kind)
  claim (kind == no_extension) == (not name.has('.'))
  claim if is_numbered(kind) {
    name.has('.') and kind <= kinds.keys.size and kinds.keys[kind - 1] == extension_key(name)
  }
}

// Names that have the same extension have the same kind.
pub proof fn same_extension_same_kind(kinds: Kinds, a: [u8], b: [u8], extension: [u8], kind: Kind) {
  require kinds.gives(a, kind), has_extension(a, extension), has_extension(b, extension)
  claim kinds.gives(b, kind)

  endings.same_extension_same_ending(a, b, extension)
}

// Names of one kind have the same last extension, unless it's `other_kind`.
pub proof fn same_kind_same_extension(kinds: Kinds, a: [u8], b: [u8], extension: [u8], kind: Kind) {
  require kinds.gives(a, kind), kinds.gives(b, kind), kind != other_kind
  require has_extension(a, extension), not extension.has('.')
  claim has_extension(b, extension)

  endings.same_ending_same_extension(a, b, extension)
}
