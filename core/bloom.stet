// Bloom filters of file names and of extensions. One may say that it has a key that was never
// added, but it never forgets one that was.
import splitmix
import ./name_hashing { name_hash }
import ./query { has_extension }

// Extensions are few and names are many, so each kind has a filter of its own. Otherwise the names
// in a large region would set so many bits that it would seem to have every extension.
pub const extension_words = 16
pub const name_words = 232

// With a summary's two ranges, the two make a quarter of a block.
pub const filter_size = 4 * (extension_words + name_words)

// A full region of the default size has about 14 bits for each name. Setting five of them makes
// one false match in 500, and it gets worse slowly if regions have to grow.
pub const bits_per_key = 5

pub type Bit = Int where 0 <= it < 32 * name_words

// Every filter of a kind has the same size, so a search works out a key's bits just once.
// This is a key for filters of n words.
pub type Key<n> { pub readonly bits: [Bit; bits_per_key] } where every bit in bits { bit < 32 * n }

pub type ExtensionKey = Key<extension_words>
pub type NameKey = Key<name_words>

// A detailed summary has every file under this key, as well as under its extension's.
pub const any_extension = ExtensionKey { bits: [0; bits_per_key] }

pub inline fn Key.shares_a_bit(self, other: Key<n>) -> Bool {
  @bits.any(bit => other.bits.has(bit))
}

inline fn spread<n>(hash: u64) -> Key<n> {
  require 0 < n <= name_words

  var bits = [Bit(0); bits_per_key], state = hash
  for edit bit in bits { bit = Int(splitmix.next(edit state) % u64(32 * n)) }
  Key { bits }
}

pub inline fn key_of_hash(hash: u64) -> NameKey { spread<name_words>(hash) }

pub fn name_key(name: [u8]) -> NameKey { key_of_hash(name_hash(name)) }

// Returns the key for what follows the last dot, or for all of the bytes if there's no dot.
pub fn extension_key(bytes: [u8]) -> ExtensionKey {
  spread<extension_words>(packed_extension(bytes))
}

// Keeps the extension's last eight bytes, in lower case.
fn packed_extension(bytes: [u8]) -> u64 {
  claim result == packing_of(bytes)

  var packed: u64 = 0
  for byte in bytes { packed = pack(packed, byte) }

  packed
}

fn pack(packed: u64, byte: u8) -> u64 {
  if byte == '.' { 0 } else { (packed <<% 8) | byte.lower_ascii() }
}

spec fn packing_of(bytes: [u8]) -> u64 {
  last = bytes.last() else return 0
  pack(packing_of(bytes[..bytes.size - 1]), last)
}

// A search for an extension asks for the key that was added for each name that has it.
pub proof fn extension_has_same_key(name: [u8], extension: [u8]) {
  claim if has_extension(name, extension) { extension_key(name) == extension_key(extension) }

  if has_extension(name, extension) { same_packing(name, extension) }
}

proof fn same_packing(name: [u8], extension: [u8]) {
  require name.size > extension.size, name[name.size - extension.size - 1] == '.'
  require every i in 0..extension.size {
    name[name.size - extension.size + i].lower_ascii() == extension[i].lower_ascii()
  }

  claim packing_of(name) == packing_of(extension)

  if extension.size > 0 {
    same_packing(name[..name.size - 1], extension[..extension.size - 1])
  }
}

pub inline fn mask_of(bit: Bit) -> u32 { u32(1) << (bit % 32) }

pub data Filter<n> { words: [u32; n] = [0; n] }

pub type ExtensionFilter = Filter<extension_words>
pub type NameFilter = Filter<name_words>

pub fn Filter.has_bit(self, bit: Bit) -> Bool {
  require bit < 32 * n

  (@words[bit / 32] & mask_of(bit)) != 0
}

pub spec fn Filter.has_bits_of(self, other: Filter<n>) -> Bool {
  every bit in 0..32 * n {
    if other.has_bit(bit) { @has_bit(bit) }
  }
}

pub inline fn Filter.set_bit(edit self, bit: Bit) {
  require bit < 32 * n

  claim every other in 0..32 * n {
    @has_bit(other) == (other == bit or (old self).has_bit(other))
  }

  @words[bit / 32] |= mask_of(bit)
}

pub fn Filter.may_have(self, key: Key<n>) -> Bool { key.bits.all(bit => @has_bit(bit)) }

pub fn Filter.add(edit self, key: Key<n>) {
  claim @may_have(key)
  claim every other: Key<n> {
    if (old self).may_have(other) { @may_have(other) }
  }

  for bit in key.bits { @set_bit(bit) }
}

pub fn Filter.add_all(edit self, other: Filter<n>) {
  claim every key: Key<n> {
    if (old self).may_have(key) or other.may_have(key) { @may_have(key) }
  }

  for at in 0..n { @words[at] |= other.words[at] }
}
