// Numbers the first few dozen extensions that files have, so that a set of them fits in a word.
import ./bloom { ExtensionKey, extension_key }

// Two names have the same kind if their extensions differ only in ASCII case.
pub type Kind = Int where 0 <= it < 64

pub const no_extension: Kind = 0

// The exception: every extension of over seven bytes has this kind, and so do those that came
// after the numbers ran out.
pub const other_kind: Kind = 63

pub inline fn bit_of(kind: Kind) -> u64 { u64(1) << kind }

const each_byte: u64 = 0x0101_0101_0101_0101
const low_bits: u64 = 0x7f *% each_byte

// Returns a name's last dot and what follows it, in lower case and in the top bytes of a word. If
// there's no dot in its last eight bytes, this returns 0.
inline fn ending_of(name: [u8]) -> u64 {
  word = if name.size >= 8 {
    name.load_le64(name.size - 8)
  } else {
    name.load_le64_padded() <<% (8 * (8 - max(name.size, 1)))
  }

  // Each of these has the top bit of the bytes that it names.
  undotted = word ^ (u64('.') * each_byte)
  dots = ~(((undotted & low_bits) +% low_bits) | undotted | low_bits)
  from_a = (word & low_bits) +% (0x80 - u64('A')) * each_byte
  after_z = (word & low_bits) +% (0x7f - u64('Z')) * each_byte
  capitals = from_a & ~(after_z | word | low_bits)
  if dots == 0 { return 0 }
  (word | (capitals >> 2)) & (u64.max_value() <<% (dots.bit_width() - 8))
}

pub type Kinds {
  count: Kind = 1,
  endings: [u64; 64] = [0; 64],
  keys: List<ExtensionKey> = [],  // From kind 1 on.
  table: [u8; 256] = [0; 256],    // Kinds by the hash of their endings. A vacant place has 0.
}

pub fn Kinds.new() -> Kinds { Kinds {} }

// Returns where an ending is or belongs in the table, which is never over a quarter full.
inline fn Kinds.place_of(self, ending: u64) -> u8 {
  var at = u8(((ending ^ (ending >> 32)) *% 0x9e37_79b9_7f4a_7c15) >> 56)
  while @table[at] != 0 and @endings[@table[at]] != ending { at +%= 1 }
  at
}

pub inline fn Kinds.kind_of(self, name: [u8]) -> Kind {
  ending = ending_of(name)
  if ending == 0 {
    return if name.has('.') { other_kind } else { no_extension }
  }

  kind = @table[@place_of(ending)]
  if kind == 0 { other_kind } else { kind }
}

// Like `kind_of`, but numbers a new extension if it can. A name's kind never changes after this.
pub fn Kinds.add(edit self, name: [u8]) -> Kind {
  ending = ending_of(name)
  if ending != 0 and @count < other_kind and @table[@place_of(ending)] == 0 {
    @table[@place_of(ending)] = u8(@count)
    @endings[@count] = ending
    @keys.push(extension_key(name))
    @count += 1
  }

  @kind_of(name)
}

// Returns the key that every name of this kind has. It has to be a kind that `add` numbered.
pub fn Kinds.key_of(self, kind: Kind) -> ExtensionKey { @keys[kind - 1] }
