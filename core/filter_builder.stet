// Builds a filter of many names, with a vector lane for each. It sets the bits that bloom.stet's
// `name_key` would, so it spells out that function's SplitMix64.
import splitmix
import cpu/simd512
import ./bloom { NameFilter, NameKey, bits_per_key, key_of_hash, name_key, name_words }
import ./endings { last_word }
import ./entries { Block }
import ./name_hashing { long_name_size, name_hash, short_hash, word_of }

const batch_size = 64

type Lanes = [u64; batch_size]
type Count = Int where 0 <= it <= batch_size

pub type FilterBuilder {
  filter: NameFilter,

  // The names that are waiting: their sizes, their whole words, and their last eight bytes.
  count: Count = 0,
  sizes: Lanes = [0; batch_size],
  words: [Lanes; 3] = [[0; batch_size]; 3],
  ends: Lanes = [0; batch_size],
}

// Whether the finished filter is sure to have a key.
pub spec fn FilterBuilder.will_have(self, key: NameKey) -> Bool {
  opaque
  @filter.may_have(key) or any lane in 0..@count { key_of_hash(@hash_at(lane)) == key }
}

pub fn FilterBuilder.new(filter: NameFilter) -> FilterBuilder { FilterBuilder { filter } }

pub inline fn FilterBuilder.add(edit self, name: [u8]) {
  claim @will_have(name_key(name))
  claim every key: NameKey {
    if (old self).will_have(key) { @will_have(key) }
  }

  if name.size >= long_name_size { return @filter.add(name_key(name)) }
  if @count == batch_size { @flush() }
  @add_lane(name)
}

pub inline fn FilterBuilder.add_block(edit self, block: Block) {
  claim every each in block.listed { @will_have(name_key(each.file.name)) }
  claim every key: NameKey {
    if (old self).will_have(key) { @will_have(key) }
  }

  for index in 0..block.count {
    invariant every i in 0..index { @will_have(name_key(block.listed[i].file.name)) }
    invariant every key: NameKey {
      if (old self).will_have(key) { @will_have(key) }
    }

    @add(block.name_in(block.slot_at(index)))
  }
}

inline fn FilterBuilder.add_lane(edit self, name: [u8]) {
  require name.size < long_name_size, @count < batch_size

  claim @count == old @count + 1 and @hash_at(old @count) == name_hash(name)
  claim every lane in 0..old @count { @hash_at(lane) == (old self).hash_at(lane) }

  lane = @count
  @count += 1
  @sizes[lane] = u64(name.size)
  @ends[lane] = last_word(name)

  @words[0][lane] = word_of(name, 0)
  @words[1][lane] = word_of(name, 1)
  @words[2][lane] = word_of(name, 2)
}

pub fn FilterBuilder.finish(edit self) -> NameFilter {
  claim every key: NameKey {
    if (old self).will_have(key) { result.may_have(key) }
  }

  @flush()
  @filter
}

inline fn FilterBuilder.hash_at(self, lane: Int) -> u64 {
  require 0 <= lane < batch_size

  short_hash(@sizes[lane], @words[0][lane], @words[1][lane], @words[2][lane], @ends[lane])
}

// Vectors can't divide. A filter has 29 * 256 bits, and 2^28 leaves 1 when it's divided by 29, so
// adding two halves leaves a number that's small enough to divide by multiplying.
inline fn bit_for(random: u64) -> u64 {
  claim result == random % (32 * name_words)

  folded = ((random >> 8) & ((1 << 28) - 1)) + (random >> 36)
  ((folded -% 29 * ((folded * 592_409_283) >> 34)) <<% 8) | (random & 255)
}

simd fn FilterBuilder.flush(edit self) {
  claim @count == 0
  claim every key: NameKey {
    if (old self).will_have(key) { @filter.may_have(key) }
  }

  simd512.enable()
  var hashes = [u64(0); batch_size], bits = [u64(0); batch_size]
  for lane in 0..batch_size { hashes[lane] = @hash_at(lane) }
  spec seeds = hashes
  for round in 0..bits_per_key {
    invariant @filter.has_bits_of(old @filter)
    invariant every lane in 0..@count {
      every done in 0..round { @filter.has_bit(key_of_hash(seeds[lane]).bits[done]) }
    }

    for lane in 0..batch_size {
      invariant every i in 0..batch_size {
        hashes[i] == state_after(seeds[i], round + Int(i < lane))
      }

      invariant every i in 0..lane { bits[i] == key_of_hash(seeds[i]).bits[round] }

      hashes[lane] +%= splitmix.increment
      bits[lane] = bit_for(splitmix.mix(hashes[lane]))
      proof bit_of_round(seeds[lane], round)
    }

    set_bits(edit @filter, bits[..@count])
  }

  @count = 0
}

// SplitMix64's state after some rounds.
spec fn state_after(seed: u64, rounds: Int) -> u64 {
  if rounds <= 0 { seed } else { state_after(seed, rounds - 1) +% splitmix.increment }
}

proof fn bit_of_round(seed: u64, round: Int) {
  require 0 <= round < bits_per_key
  claim key_of_hash(seed).bits[round]
    == splitmix.mix(state_after(seed, round + 1)) % (32 * name_words)
}

inline fn set_bits(edit filter: NameFilter, bits: [u64]) {
  claim filter.has_bits_of(old filter)
  claim every bit in bits { bit < 32 * name_words and filter.has_bit(Int(bit)) }

  for bit in bits { filter.set_bit(Int(bit)) }
}
