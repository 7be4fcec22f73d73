// The hash of a name that its filters go by, which is XXH64. For a short name it's spelled out
// here without branches, so that one name and a vector of them go through the same code.
import xxh
import ./endings { last_word }

// XXH64 takes another route from this size on.
pub const long_name_size = 32

const prime_1: u64 = 0x9e37_79b1_85eb_ca87
const prime_2: u64 = 0xc2b2_ae3d_27d4_eb4f
const prime_3: u64 = 0x1656_67b1_9e37_79f9
const prime_4: u64 = 0x85eb_ca77_c2b2_ae63
const prime_5: u64 = 0x27d4_eb2f_1656_67c5

pub inline fn name_hash(name: [u8]) -> u64 {
  if name.size >= long_name_size { return xxh.xxh64(name) }
  short_hash(u64(name.size), word_of(name, 0), word_of(name, 1), word_of(name, 2), last_word(name))
}

// A word that the name is too short for is never used, so any bytes will do for that.
pub inline fn word_of(name: [u8], at: Int) -> u64 {
  require 0 <= at < 3

  if name.size < 8 { 0 } else { name.load_le64(min(8 * at, name.size - 8)) }
}

inline fn with_word(hash: u64, word: u64, is_used: Bool) -> u64 {
  next =
    (hash ^ ((word *% prime_2).rotate_left(31) *% prime_1)).rotate_left(27) *% prime_1 +% prime_4
  if is_used { next } else { hash }
}

inline fn with_byte(hash: u64, bytes: u64, is_used: Bool) -> u64 {
  next = (hash ^ ((bytes & 255) *% prime_5)).rotate_left(11) *% prime_1
  if is_used { next } else { hash }
}

// Hashes a short name by its size, its whole words, and its last eight bytes.
pub inline fn short_hash(size: u64, first: u64, second: u64, third: u64, end: u64) -> u64 {
  var hash = prime_5 +% size
  hash = with_word(hash, first, size >= 8)
  hash = with_word(hash, second, size >= 16)
  hash = with_word(hash, third, size >= 24)

  // These are the bytes after the last whole word, if there are any.
  var rest = end >> Int((0 -% (size <<% 3)) & 63)
  with_half = (hash ^ ((rest & 0xffff_ffff) *% prime_1)).rotate_left(23) *% prime_2 +% prime_3
  hash = if (size & 4) != 0 { with_half } else { hash }
  rest = if (size & 4) != 0 { rest >> 32 } else { rest }
  hash = with_byte(hash, rest, (size & 3) > 0)
  hash = with_byte(hash, rest >> 8, (size & 3) > 1)
  hash = with_byte(hash, rest >> 16, (size & 3) > 2)

  hash = (hash ^ (hash >> 33)) *% prime_2
  hash = (hash ^ (hash >> 29)) *% prime_3
  hash ^ (hash >> 32)
}
