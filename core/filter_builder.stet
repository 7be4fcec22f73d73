// Builds a filter of many names, with a vector lane for each. It sets the bits that bloom.stet's
// `name_key` would, so it spells out that function's XXH64 and SplitMix64.
import splitmix
import cpu/simd512
import ./bloom { NameFilter, bits_per_key, name_key, name_words }

const batch_size = 64

// XXH64 takes another route from this size on.
const long_name_size = 32

const prime_1: u64 = 0x9e37_79b1_85eb_ca87
const prime_2: u64 = 0xc2b2_ae3d_27d4_eb4f
const prime_3: u64 = 0x1656_67b1_9e37_79f9
const prime_4: u64 = 0x85eb_ca77_c2b2_ae63
const prime_5: u64 = 0x27d4_eb2f_1656_67c5

type Lanes = [u64; batch_size]
type Count = Int where 0 <= it <= batch_size

pub type FilterBuilder {
  filter: NameFilter,

  // The names that are waiting: their sizes, their whole words, and their last eight bytes.
  count: Count = 0,
  sizes: Lanes = [0; batch_size],
  words: [Lanes; 3] = [[0; batch_size]; 3],
  ends: Lanes = [0; batch_size],
}

pub fn FilterBuilder.new(filter: NameFilter) -> FilterBuilder { FilterBuilder { filter } }

pub inline fn FilterBuilder.add(edit self, name: [u8]) {
  if name.size >= long_name_size { return @filter.add(name_key(name)) }
  if @count == batch_size { @flush() }

  lane = @count
  @count += 1
  @sizes[lane] = u64(name.size)
  if name.size < 8 {
    @ends[lane] = name.load_le64_padded() <<% (8 * (8 - max(name.size, 1)))
    return
  }

  // A word that the name is too short for is never used, so any bytes will do.
  for at in 0..3 {
    @words[at][lane] = name.load_le64(min(8 * at, name.size - 8))
  }

  @ends[lane] = name.load_le64(name.size - 8)
}

pub fn FilterBuilder.finish(edit self) -> NameFilter {
  @flush()
  @filter
}

inline fn with_word(hash: u64, word: u64, is_used: Bool) -> u64 {
  next =
    (hash ^ ((word *% prime_2).rotate_left(31) *% prime_1)).rotate_left(27) *% prime_1 +% prime_4
  if is_used { next } else { hash }
}

inline fn with_byte(hash: u64, bytes: u64, is_used: Bool) -> u64 {
  next = (hash ^ ((bytes & 255) *% prime_5)).rotate_left(11) *% prime_1
  if is_used { next } else { hash }
}

inline fn FilterBuilder.hash_at(self, lane: Int) -> u64 {
  require 0 <= lane < batch_size

  size = @sizes[lane]
  var hash = prime_5 +% size
  hash = with_word(hash, @words[0][lane], size >= 8)
  hash = with_word(hash, @words[1][lane], size >= 16)
  hash = with_word(hash, @words[2][lane], size >= 24)

  // These are the bytes after the last whole word, if there are any.
  var rest = @ends[lane] >> Int((0 -% (size <<% 3)) & 63)
  with_half = (hash ^ ((rest & 0xffff_ffff) *% prime_1)).rotate_left(23) *% prime_2 +% prime_3
  hash = if (size & 4) != 0 { with_half } else { hash }
  rest = if (size & 4) != 0 { rest >> 32 } else { rest }
  hash = with_byte(hash, rest, (size & 3) > 0)
  hash = with_byte(hash, rest >> 8, (size & 3) > 1)
  hash = with_byte(hash, rest >> 16, (size & 3) > 2)

  hash = (hash ^ (hash >> 33)) *% prime_2
  hash = (hash ^ (hash >> 29)) *% prime_3
  hash ^ (hash >> 32)
}

// Vectors can't divide. A filter has 29 * 256 bits, and 2^28 leaves 1 when it's divided by 29, so
// adding two halves leaves a number that's small enough to divide by multiplying.
inline fn bit_for(random: u64) -> u64 {
  claim result == random % (32 * name_words)

  folded = ((random >> 8) & ((1 << 28) - 1)) + (random >> 36)
  ((folded -% 29 * ((folded * 592_409_283) >> 34)) <<% 8) | (random & 255)
}

simd fn FilterBuilder.flush(edit self) {
  simd512.enable()
  var hashes = [u64(0); batch_size], bits = [u64(0); batch_size]
  for lane in 0..batch_size { hashes[lane] = @hash_at(lane) }
  for _ in 0..bits_per_key {
    for lane in 0..batch_size {
      hashes[lane] +%= splitmix.increment
      bits[lane] = bit_for(splitmix.mix(hashes[lane]))
    }

    for bit in bits[..@count] { @filter.words[Int(bit >> 5)] |= u32(1) << Int(bit & 31) }
  }

  @count = 0
}
