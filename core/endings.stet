// Packs a name's short extension into a word, so that extensions are compared in one step.
import ./bloom { extension_key }
import ./query { has_extension }

const each_byte: u64 = 0x0101_0101_0101_0101
const low_bits: u64 = 0x7f *% each_byte

// Bytes are counted back from the end of a name, and down from the top of a word.
spec fn from_end(name: [u8], back: Int) -> u8 {
  if 0 <= back < name.size { name[name.size - 1 - back] } else { 0 }
}

spec fn from_top(word: u64, back: Int) -> u8 {
  require 0 <= back < 8

  u8.wrap(word >> (56 - 8 * back))
}

// How many bytes follow the last dot, or 8 if there are that many or there's no dot.
spec fn short_extension_size(name: [u8]) -> Int {
  claim 0 <= result <= 8 and (result == 8 or from_end(name, result) == '.')
  claim every back in 0..result { from_end(name, back) != '.' }

  for back in 0..8 {
    if from_end(name, back) == '.' { return back }
  }

  8
}

spec fn is_ending_of(ending: u64, name: [u8]) -> Bool {
  size = short_extension_size(name)
  every back in 0..8 {
    from_top(ending, back) == if back <= size < 8 { from_end(name, back).lower_ascii() } else { 0 }
  }
}

// Returns a name's last dot and what follows it, in lower case and in the top bytes of a word. If
// there's no dot in its last eight bytes, this returns 0.
pub inline fn ending_of(name: [u8]) -> u64 {
  claim is_ending_of(result, name)
  claim (result == 0) == (short_extension_size(name) == 8)

  ending_in(last_word(name), proof_only(short_extension_size(name)))
}

// Returns a name's last eight bytes, with zeros before them if it's shorter.
pub inline fn last_word(name: [u8]) -> u64 {
  claim every back in 0..8 { from_top(result, back) == from_end(name, back) }

  if name.size >= 8 { return name.load_le64(name.size - 8) }
  name.load_le64_padded() <<% (8 * (8 - max(name.size, 1)))
}

inline fn ending_in(word: u64, size: ProofOnly<Int>) -> u64 {
  proved require 0 <= size <= 8 and (size == 8 or from_top(word, size) == '.')
  proved require every back in 0..8 { back >= size or from_top(word, back) != '.' }
  claim every back in 0..8 {
    from_top(result, back) == if back <= size < 8 { from_top(word, back).lower_ascii() } else { 0 }
  } by bits

  claim (result == 0) == (size == 8) by bits

  // Each of these has the top bit of the bytes that it names.
  undotted = word ^ (u64('.') * each_byte)
  dots = ~(((undotted & low_bits) +% low_bits) | undotted | low_bits)
  from_a = (word & low_bits) +% (0x80 - u64('A')) * each_byte
  after_z = (word & low_bits) +% (0x7f - u64('Z')) * each_byte
  capitals = from_a & ~(after_z | word | low_bits)
  if dots == 0 { return 0 }
  (word | (capitals >> 2)) & (u64.max_value() <<% (dots.bit_width() - 8))
}

proof fn same_bytes_same_word(a: u64, b: u64) {
  require every back in 0..8 { from_top(a, back) == from_top(b, back) }
  claim a == b by bits
}

// Two names that have the same extension have the same ending.
pub proof fn same_extension_same_ending(a: [u8], b: [u8], extension: [u8]) {
  require has_extension(a, extension), has_extension(b, extension)
  claim ending_of(a) == ending_of(b) and a.has('.') and b.has('.')

  prove every back in 0..=extension.size {
    from_end(a, back).lower_ascii() == from_end(b, back).lower_ascii()
  }

  same_bytes_same_word(ending_of(a), ending_of(b))
}

// A name has any extension without a dot that another of the same ending has.
pub proof fn same_ending_same_extension(a: [u8], b: [u8], extension: [u8]) {
  require ending_of(a) != 0, ending_of(a) == ending_of(b)
  require has_extension(a, extension), not extension.has('.')
  claim has_extension(b, extension)

  size = short_extension_size(a)
  prove size == extension.size

  // An ending is the last bytes in lower case, so the names share all of the extension's.
  prove every back in 0..size {
    from_end(a, back).lower_ascii() == from_end(b, back).lower_ascii()
  }

  prove every at in 0..size {
    b[b.size - size + at].lower_ascii() == extension[at].lower_ascii()
  }
}

pub proof fn same_ending_same_key(a: [u8], b: [u8]) {
  require ending_of(a) != 0, ending_of(a) == ending_of(b)
  claim extension_key(a) == extension_key(b) and a.has('.')

  size = short_extension_size(a)
  extension = a[a.size - size..]
  same_ending_same_extension(a, b, extension)
  bloom.extension_has_same_key(a, extension)
}
