// A Bloom filter of file names and extensions. It may say that it has a key that was never added,
// but it never forgets one that was.
import splitmix
import xxh

// With a summary's two ranges, this makes a quarter of a block.
const word_count = 124

pub const filter_size = 8 * word_count

const bit_count = 64 * word_count

// Extensions are few and names are many, so each kind has bits of its own. Otherwise the names in
// a large region would set so many bits that it would seem to have every extension.
const extension_bits = 512

// A full region of the default size has about 14 bits for each name. Setting five of them makes
// one false match in 500, and it gets worse slowly if regions have to grow.
const bits_per_key = 5

type Bit = Int where 0 <= it < bit_count

// Every filter has the same size, so a search works out a key's bits just once.
pub type Key { pub readonly bits: [Bit; bits_per_key] }

inline fn spread(hash: u64, first_bit: Bit, span: Int) -> Key {
  require 0 < span <= bit_count - first_bit

  var bits = [Bit(0); bits_per_key], state = hash
  for edit bit in bits { bit = first_bit + Int(splitmix.next(edit state) % u64(span)) }
  Key { bits }
}

pub fn name_key(name: [u8]) -> Key {
  spread(xxh.xxh64(name), extension_bits, bit_count - extension_bits)
}

// Returns the key for what follows the last dot, or for all of the bytes if there's no dot.
pub fn extension_key(bytes: [u8]) -> Key { spread(packed_extension(bytes), 0, extension_bits) }

// Keeps the extension's last eight bytes, in lower case.
fn packed_extension(bytes: [u8]) -> u64 {
  var packed: u64 = 0
  for byte in bytes { packed = pack(packed, byte) }

  packed
}

fn pack(packed: u64, byte: u8) -> u64 {
  if byte == '.' { 0 } else { (packed <<% 8) | byte.lower_ascii() }
}

pub type Filter { words: [u64; word_count] }

pub fn Filter.new() -> Filter { Filter { words: [0; word_count] } }

fn Filter.has_bit(self, bit: Bit) -> Bool { (@words[bit / 64] & (u64(1) << (bit % 64))) != 0 }

fn Filter.set_bit(edit self, bit: Bit) { @words[bit / 64] |= u64(1) << (bit % 64) }

pub fn Filter.may_have(self, key: Key) -> Bool { key.bits.all(bit => @has_bit(bit)) }

pub fn Filter.add(edit self, key: Key) {
  for bit in key.bits { @set_bit(bit) }
}

pub fn Filter.add_all(edit self, other: Filter) {
  for at in 0..word_count { @words[at] |= other.words[at] }
}
