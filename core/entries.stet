// One block of a folder's entries.
//
// On the disk, an entry takes 22 bytes and its name, and that decides when a block is full. In
// memory it's smaller. A block's bytes begin with a 32-bit slot for each entry, in the order that
// they were added, and the slots alone turn most entries away. The entries' records grow down from
// the end, to meet them. records.stet has the layout of both.
part entries/layout

import masks
import ./bounds { Bounds }
import ./contents { ContentsId }
import ./disk { block_size }
import ./kinds { Kind, other_kind }
import ./records {
  Depth, Slot, Tag, depth_in, describes, kind_in, leads_to, record_of, record_size, record_start,
  slot_for, slots_for_sizes, tag_bits, tag_of, with_depth, write_record,
}

// An entry has to be well under half of a block, so that a full block can always be split in two.
pub const max_name_size = 1024

// A folder may take one block, and another for each time that its entries have this many bytes.
// That holds because a block that has fewer is the folder's last, or has twice this with the next
// one.
pub const min_fill = 1024

// All that a folder's block has about a file, apart from its name.
pub data Metadata { size: Size, modified: Moment, contents: ContentsId? = none }

pub data Entry { name: [u8], metadata: Metadata }

pub fn Entry.name_text(self) -> Str { @name.utf8() else panic("a name was written from a Str") }

pub fn size_on_disk(name: [u8]) -> Int { 22 + name.size }

// A file in a block, as proofs see it.
pub spec data Listed { file: Entry, kind: Kind }

pub spec fn Listed.is_within(self, bounds: Bounds) -> Bool {
  bounds.has(@file.metadata.size, @file.metadata.modified, @kind)
}

pub spec fn Listed.has_slot(self, slot: Slot) -> Bool { describes(slot, @file, @kind) }

// The bytes of the disk that these entries take.
pub spec fn bytes_on_disk(listed: [Listed]) -> Int { listed.sum(each => 22 + each.file.name.size) }

const slot_size = 4

// Slots are tested this many at a time. The bytes are always a whole number of such groups.
const group_size = 16
const group_bytes = slot_size * group_size

// A test of slots, which passes every entry that a query matches, and few others.
pub type Sieve { tag_bits: Slot, tag: Tag, kinds: u64, lowest: Slot, highest: Slot }

pub fn Sieve.new(wanted: Bounds, tag: Tag?) -> Sieve {
  claim every slot: Slot {
    if result.passes(slot) { has_bit(wanted.kinds, kind_in(slot)) }
  }

  claim every slot: Slot {
    every each: Listed {
      if each.has_slot(slot)
          and each.is_within(wanted)
          and (tag is none or tag == tag_of(each.file.name, each.kind)) {
        result.passes(slot)
      }
    }
  }

  (lowest, highest) = slots_for_sizes(wanted.sizes)
  Sieve {
    tag_bits: if tag is none { 0 } else { tag_bits },
    tag: tag else 0,
    kinds: wanted.kinds,
    lowest,
    highest,
  }
}

inline fn has_kind_of(kinds: u64, slot: Slot) -> Bool {
  claim result == has_bit(kinds, kind_in(slot))

  half = if (slot & (32 << 20)) == 0 { u32.wrap(kinds) } else { u32(kinds >> 32) }
  ((half >> Int((slot >> 20) & 31)) & 1) != 0
}

pub inline fn Sieve.passes(self, slot: Slot) -> Bool {
  has_kind_of(@kinds, slot) & ((slot & @tag_bits) == @tag) & (@lowest <= slot) & (slot <= @highest)
}

pub type Block {
  pub readonly bounds: Bounds = Bounds {},
  bytes: List<u8> = [],
  pub readonly count: u8 = 0,
  size_on_disk: u16 = 0,
  records_size: Depth = 0,  // This includes the gaps that removed records have left.
  has_gaps: Bool = false,
  has_slack: Bool = false,  // Whether the bounds' ranges or kinds may be wider than they need be.
  pub readonly listed: ProofOnly<List<Listed>> = proof_only([]),
}
  // What's in a block never takes more than a block of the disk.
  claim bytes_on_disk(@listed) <= block_size
  claim @size_on_disk == bytes_on_disk(@listed) and @count == @listed.size
  claim every each in @listed { each.is_within(@bounds) }
  claim is_laid_out(@bytes, @listed, @records_size)

pub fn Block.new() -> Block { Block {} }

// An empty block is known to be empty, and costs no read.
pub inline fn Block.reads(self) -> Size { Int(@count > 0) }

pub inline fn Block.has_room_for(self, name: [u8]) -> Bool {
  size_on_disk(name) <= block_size - Int(@size_on_disk)
}

// Whether a slot leads to this entry of the block.
pub spec fn Block.has_slot_for(self, slot: Slot, each: Listed) -> Bool {
  opaque

  claim if result { each.has_slot(slot) }

  stands_for(@bytes, slot, each)
}

pub spec fn Block.slot(self, index: Int) -> Slot {
  opaque

  claim if 0 <= index < @count { @has_slot_for(result, @listed[index]) }

  slot_in(@bytes, index)
}

// The bytes of the disk that a slot's entry takes.
spec fn Block.size_for(self, slot: Slot) -> Int {
  opaque

  claim result >= 0
  claim every each in @listed {
    if @has_slot_for(slot, each) { result == 22 + each.file.name.size <= 22 + max_name_size }
  }

  22 + records.name_size_in(@bytes, slot)
}

pub inline fn Block.slot_at(self, index: Int) -> Slot {
  claim result == @slot(index)
  claim if 0 <= index < @count { @has_slot_for(result, @listed[index]) }

  @bytes.load_le32(slot_size * index)
}

pub inline fn Block.name_in(self, slot: Slot) -> [u8] {
  claim every each in @listed {
    if @has_slot_for(slot, each) { result == each.file.name }
  }

  records.name_in(@bytes, slot)
}

pub inline fn Block.entry_in(self, slot: Slot) -> Entry {
  claim every each in @listed {
    if @has_slot_for(slot, each) { result == each.file }
  }

  records.entry_in(@bytes, slot)
}

pub inline fn Block.entry_at(self, index: Int) -> Entry {
  claim if 0 <= index < @count { result == @listed[index].file }

  @entry_in(@slot_at(index))
}

// Returns a bit for each slot that passes, in the group that begins at `first`.
inline fn Block.test_group(self, first: Int, passes: fn(Slot) -> Bool) -> u64 {
  claim every k in 0..64 {
    has_bit(result, k) == (k < group_size and first + k < @count and passes(@slot(first + k)))
  }

  group = @bytes[slot_size * first..][..group_bytes]
  prove every k in 0..group_size { group.load_le32(slot_size * k) == @slot(first + k) }
  passed = u64(masks.bitmask_x16(k => passes(group.load_le32(slot_size * k))))
  low_bits(passed, min(Int(@count) - first, group_size))
}

inline fn low_bits(mask: u64, count: Int) -> u64 {
  claim every k in 0..64 { has_bit(result, k) == (k < count and has_bit(mask, k)) }

  mask & ((u64(1) << count) - 1)
}

// Returns the index of the entry with this name.
pub simd fn Block.find(self, name: [u8], tag: Tag) -> Size? {
  claim if result is some(index) { index < @count and @listed[index].file.name == name }
  claim if result is none {
    every each in @listed { each.file.name != name or tag_of(name, each.kind) != tag }
  }

  @prefetch_slots()
  for first in 0..Int(@count) by group_size {
    var passed = @test_group(first, slot => (slot & tag_bits) == tag)
    while passed != 0 {
      invariant every k in 0..64 {
        if has_bit(passed, k) { first + k < @count }
      }

      invariant every i in first..min(first + group_size, @count) {
        has_bit(passed, i - first) or @listed[i].file.name != name or (@slot(i) & tag_bits) != tag
      }

      index = first + masks.first_set_bit(passed)
      if @name_in(@slot_at(index)) == name { return index }
      passed = masks.clear_first_set_bit(passed)
    }
  }

  none
}

// Whether these are the slots that pass, of the entries before `end`.
pub spec fn Block.has_sifted(self, sieve: Sieve, slots: [Slot], end: Int) -> Bool {
  (every i in 0..min(end, @count) {
    if sieve.passes(@slot(i)) { slots.has(@slot(i)) }
  })
    and every slot in slots {
      sieve.passes(slot) and any i in 0..Int(@count) { slot == @slot(i) }
    }
}

// Appends the slots that pass, and starts fetching their records.
pub inline fn Block.sift(self, sieve: Sieve, edit slots: List<Slot>) {
  claim (old slots).is_prefix_of(slots) and @has_sifted(sieve, slots[old slots.size..], @count)

  spec before = slots
  spec var added = slots[..0]
  for first in 0..Int(@count) by 64 {
    var passed = @test_groups(first, sieve)
    spec var from = 0
    while passed != 0 {
      invariant 0 <= from <= 64
        and slots == before + added
        and @has_sifted(sieve, added, first + from)
      invariant every k in 0..64 {
        has_bit(passed, k) == (k >= from and first + k < @count and sieve.passes(@slot(first + k)))
      }

      slot = @slot_at(first + masks.first_set_bit(passed))
      @bytes.prefetch(record_start(@bytes, slot))
      @bytes.prefetch(record_start(@bytes, slot) + 31)
      slots.push(slot)
      spec added = added + [slot]
      spec from = masks.first_set_bit(passed) + 1
      passed = masks.clear_first_set_bit(passed)
    }
  }
}

// Like `test_group`, for four groups.
inline fn Block.test_groups(self, first: Int, sieve: Sieve) -> u64 {
  claim every k in 0..64 {
    has_bit(result, k) == (first + k < @count and sieve.passes(@slot(first + k)))
  }

  var passed: u64 = 0
  for offset in 0..min(Int(@count) - first, 64) by group_size {
    invariant every k in 0..64 {
      has_bit(passed, k) == (k < offset and first + k < @count and sieve.passes(@slot(first + k)))
    }

    passed = with_group(passed, @test_group(first + offset, slot => sieve.passes(slot)), offset)
  }

  passed
}

// Puts one group's bits in their place in a mask of several groups.
pub inline fn with_group(mask: u64, group: u64, offset: Int) -> u64 {
  claim every k in 0..64 {
    has_bit(result, k) == (has_bit(mask, k) or has_bit(group, k - offset))
  }

  mask | (group <<% offset)
}

pub inline fn Block.prefetch_slots(self) {
  for line in 0..4 { @bytes.prefetch(64 * line) }
}

pub inline fn Block.prefetch_all(self) {
  for at in 0..@bytes.size by 64 { @bytes.prefetch(at) }
}

// Returns every slot, in the order of their names.
pub fn Block.sorted_slots(self) -> List<Slot> {
  claim result.sum(slot => @size_for(slot)) == bytes_on_disk(@listed)

  claim every each in @listed {
    any slot in result { @has_slot_for(slot, each) }
  }

  claim every slot in result {
    any each in @listed { @has_slot_for(slot, each) }
  }

  var slots = List.filled_by(@count, index => @slot_at(index))
  prove every i, each in @listed { @size_for(slots[i]) == 22 + each.file.name.size }
  @sort(edit slots)
  slots
}

pub fn Block.sort(self, edit slots: [Slot]) {
  claim is_permutation(slots, old slots)

  slots.sort_with((a, b) => @name_in(a).less(@name_in(b)))
}

// The name mustn't be here already, and there has to be room for it.
pub inline fn Block.add(edit self, entry: Entry, tag: Tag) {
  require entry.name.size <= max_name_size
  proved require @has_room_for(entry.name)
  proved require tag == tag_of(entry.name, kind_in(tag))
  claim @listed == old @listed + [Listed { file: entry, kind: kind_in(tag) }]

  slot = slot_for(entry, tag)
  size = record_size(slot, entry)
  slots_size = slot_size * Int(@count)
  if slots_size + slot_size + size + @records_size > @bytes.size { @make_room(slot_size + size) }

  spec before = @bytes
  spec added = Listed { file: entry, kind: kind_in(tag) }
  depth = Depth(@records_size + size)
  write_record(edit @bytes[@bytes.size - depth..][..size], slot, entry)
  @bytes.store_le32(slots_size, with_depth(slot, depth))
  proof adding_keeps_layout(before, @bytes, @listed, @records_size, added)

  @records_size = depth
  @count += 1
  @size_on_disk += u16(size_on_disk(entry.name))
  @bounds.add(entry.metadata.size, entry.metadata.modified, kind_in(tag))
  @listed = proof_only(@listed + [added])
}

// Small blocks double, so that they're seldom copied. Large ones take most of the memory, and grow
// in short steps.
fn capacity_for(needed: Int) -> Int {
  claim result >= needed

  if needed <= group_bytes { return group_bytes }
  if needed > 2048 { needed.round_up(256) } else { max(256, 1 << (needed - 1).bit_width()) }
}

// Moves the entries to new bytes with room for `more`, and closes their gaps.
fn Block.make_room(edit self, more: Size) {
  claim @listed == old @listed and @bounds == old @bounds
  claim slot_size * @count + @records_size + more <= @bytes.size

  slots_size = slot_size * Int(@count)
  if @has_gaps { @close_gaps() }
  needed = slots_size + @records_size + more
  if needed <= @bytes.size { return }

  size = capacity_for(needed)
  var bytes = List<u8>()
  bytes.reserve_exact(size)
  bytes.extend(@bytes[..slots_size])
  bytes.grow_to(size - @records_size, 0)
  bytes.extend(@bytes[@bytes.size - @records_size..])
  proof growing_keeps_layout(@bytes, bytes, @listed, @records_size)
  @bytes = bytes
}

// Slots are in the order of their records, so each record only moves toward the end.
fn Block.close_gaps(edit self) {
  claim @listed == old @listed and @bounds == old @bounds

  @prefetch_all()
  var depth: Depth = 0
  for index in 0..Int(@count) {
    invariant is_laid_out(@bytes, @listed, @records_size) and depth <= @records_size
    invariant depth == if index == 0 { 0 } else { depth_in(slot_in(@bytes, index - 1)) }

    spec before = @bytes
    slot = @bytes.load_le32(slot_size * index)
    prove stands_for(@bytes, slot, @listed[index]) and depth <= end_depth(slot, @listed[index])
    size = record_size(slot, records.entry_in(@bytes, slot))
    depth = Depth(depth + size)
    @bytes.copy_items(record_start(@bytes, slot), @bytes.size - depth, size)
    @bytes.store_le32(slot_size * index, with_depth(slot, depth))
    prove every i in 0..Int(@count) { i == index or slot_in(@bytes, i) == slot_in(before, i) }
    prove stands_for(@bytes, slot_in(@bytes, index), @listed[index])
    proof sliding_keeps_layout(before, @bytes, @listed, @records_size, index)
  }

  (@records_size, @has_gaps) = (depth, false)
}

// Returns whether exact bounds, or the set of extensions, may now be smaller.
pub fn Block.remove(edit self, index: Size) -> ignorable Bool {
  require index < @count
  claim @listed == (old @listed).without(index)

  slot = @slot_at(index)
  file = @entry_in(slot)
  (metadata, freed) = (file.metadata, size_on_disk(file.name))
  if @count == 1 {
    self = Block {}
    return true
  }

  spec before = @bytes
  @size_on_disk -= u16(freed)
  @count -= 1
  @bytes.copy_items(slot_size * (index + 1), slot_size * index, slot_size * (@count - index))
  proof removing_keeps_layout(before, @bytes, @listed, @records_size, index)
  @listed = proof_only(@listed.without(index))
  @has_gaps = true
  @has_slack = @has_slack
    or @bounds.sizes.ends_at(metadata.size)
    or @bounds.dates.ends_at(metadata.modified.micros())
    or not @has_kind(kind_in(slot))

  @has_slack or kind_in(slot) == other_kind
}

simd fn Block.has_kind(self, kind: Kind) -> Bool {
  for first in 0..Int(@count) by group_size {
    if @test_group(first, slot => (slot & (63 << 20)) == u32(kind) << 20) != 0 { return true }
  }

  false
}

// Makes the bounds' ranges and kinds exact.
pub inline fn Block.tighten(edit self) {
  claim @listed == old @listed

  if replace(edit @has_slack, false) { @measure() }
}

fn Block.measure(edit self) {
  @prefetch_all()
  var bounds = Bounds {}
  for index in 0..Int(@count) {
    slot = @slot_at(index)
    metadata = @entry_in(slot).metadata
    bounds.add(metadata.size, metadata.modified, kind_in(slot))
  }

  @bounds = bounds
}

// Adds an entry that there's no room for, and moves the later names to a new block. Returns that,
// with its lowest name first.
pub fn Block.split(edit self, entry: Entry, tag: Tag, is_last_block: Bool) -> Block {
  require entry.name.size <= max_name_size
  spec added = Listed { file: entry, kind: kind_in(tag) }
  proved require tag == tag_of(entry.name, kind_in(tag))
  claim every each in @listed { each == added or (old @listed).has(each) }
  claim every each in result.listed { each == added or (old @listed).has(each) }

  // No entry is lost.
  claim @listed.has(added) or result.listed.has(added)
  claim every each in old @listed { @listed.has(each) or result.listed.has(each) }

  // Neither half is too thin. The lower makes up for any thin block before it, which has an entry.
  claim if not (old self).has_room_for(entry.name) {
    22 + bytes_on_disk(@listed) >= 2 * min_fill
      and (is_last_block or bytes_on_disk(result.listed) >= min_fill)
  }

  var lower = Block {}, upper = Block {}
  slots = @sorted_slots()
  place = slots.partition_point(slot => @name_in(slot).less(entry.name))

  // Names often arrive in order, and halving each block would then leave them all half empty.
  if is_last_block and place == slots.size {
    upper.add(entry, tag)
    return upper
  }

  total = Int(@size_on_disk) + size_on_disk(entry.name)
  for at in 0..slots.size + 1 {
    // The lower half stops within one entry of the middle, and the upper has only what's left.
    invariant lower.size_on_disk + upper.size_on_disk
      == slots[..at - Int(at > place)].sum(slot => @size_for(slot))
        + Int(at > place) * (22 + entry.name.size)
    invariant total - lower.size_on_disk >= min(total, min_fill)
    invariant upper.count == 0
      or 2 * lower.size_on_disk >= total
      or total - lower.size_on_disk < min_fill + 22 + max_name_size
    invariant at <= place or lower.listed.has(added) or upper.listed.has(added)
    invariant every i in 0..at - Int(at > place) {
      every each in @listed {
        if @has_slot_for(slots[i], each) { lower.listed.has(each) or upper.listed.has(each) }
      }
    }

    slot = if at == place { tag } else { slots[at - Int(at > place)] }
    next = if at == place { entry } else { @entry_in(slot) }
    leaves_enough = total - lower.size_on_disk - size_on_disk(next.name) >= min_fill
    goes_low = upper.count == 0 and 2 * Int(lower.size_on_disk) < total and leaves_enough
    edit half = if goes_low { lower } else { upper }
    half.add(next, slot & tag_bits)
  }

  self = lower
  upper
}

// Whether two neighbors hold so little that they should be one block. That's at most half full, so
// the next few writes don't split it again.
pub inline fn Block.should_join(self, next: Block) -> Bool {
  Int(@size_on_disk) + next.size_on_disk <= 2 * min_fill
}

// Adds all of another block's entries.
pub fn Block.absorb(edit self, other: Block) {
  require @should_join(other)
  claim @listed == old @listed + other.listed

  for index in 0..Int(other.count) {
    invariant @listed == old @listed + other.listed[..index]

    slot = other.slot_at(index)
    @add(other.entry_in(slot), slot & tag_bits)
  }
}
