// One block of a folder's entries.
//
// On the disk, an entry takes 22 bytes and its name, and that decides when a block is full. In
// memory it's smaller. A block's bytes begin with a 32-bit slot for each entry, in the order that
// they were added:
//
//   bits  0..13  how far the entry's record is from the end of the bytes
//        13..20  a hash of its name
//        20..26  its kind
//        26..32  the number of bits in its size
//
// So the slots alone turn most entries away. The records grow down from the end, to meet them:
//
//   bytes  field, little-endian
//       2  the length of the name, with the top bit set if there are contents
//     0-8  the file's size, in as few bytes as its slot allows
//       8  when it was modified, in microseconds since 1970
//          the name
//     0/4  the id of its contents
import masks
import ./bounds { Bounds }
import ./contents { ContentsId }
import ./disk { block_size }
import ./hashing { quick_hash }
import ./kinds { Kind, other_kind }

// An entry has to be well under half of a block, so that a full block can always be split in two.
pub const max_name_size = 1024

pub data Details { size: Size, modified: Moment, contents: ContentsId? = none }

pub data Entry { name: [u8], details: Details }

pub fn Entry.name_text(self) -> Str { @name.utf8() else panic("a name was written from a Str") }

pub fn size_on_disk(name: [u8]) -> Int { 22 + name.size }

pub type Slot = u32

const slot_size = 4
const depth_bits: Slot = (1 << 13) - 1
const tag_bits: Slot = ((1 << 13) - 1) << 13
const has_contents: u16 = 1 << 15

// What a slot says about a name.
pub type Tag = u32

pub inline fn tag_of(name: [u8], kind: Kind) -> Tag { with_kind(quick_hash(name), kind) }

pub inline fn with_kind(tag: Tag, kind: Kind) -> Tag { (tag & (127 << 13)) | (u32(kind) << 20) }

pub inline fn kind_in(slot: Slot) -> Kind { Int((slot >> 20) & 63) }

inline fn size_width(slot: Slot) -> Int { (Int(slot >> 26) + 7) / 8 }

inline fn record_size(slot: Slot, entry: Entry) -> Int {
  10 + size_width(slot) + entry.name.size + 4 * Int(entry.details.contents is not none)
}

// Slots are tested this many at a time. The bytes are always a whole number of such groups.
const group_size = 16
const group_bytes = slot_size * group_size

// A test of slots, which passes every entry that a query matches, and few others.
pub type Sieve { tag_bits: Slot, tag: Tag, kinds: u64, lowest: Slot, highest: Slot }

pub fn Sieve.new(wanted: Bounds, tag: Tag?) -> Sieve {
  Sieve {
    tag_bits: if tag is none { 0 } else { tag_bits },
    tag: tag else 0,
    kinds: wanted.kinds,
    lowest: u32(u64(max(wanted.sizes.low, 0)).bit_width()) << 26,
    highest: (u32(u64(max(wanted.sizes.high, 0)).bit_width()) << 26) | ((1 << 26) - 1),
  }
}

inline fn Sieve.passes(self, slot: Slot) -> Bool {
  kinds = if (slot & (32 << 20)) == 0 { u32.wrap(@kinds) } else { u32(@kinds >> 32) }
  (((kinds >> Int((slot >> 20) & 31)) & 1) != 0)
    & ((slot & @tag_bits) == @tag)
    & (@lowest <= slot)
    & (slot <= @highest)
}

pub type Block {
  pub readonly bounds: Bounds = Bounds {},  // They cover every entry.
  bytes: List<u8> = [],
  pub readonly count: u16 = 0,
  size_on_disk: u16 = 0,
  records_size: u16 = 0,  // This includes the gaps that removed records have left.
  has_gaps: Bool = false,
  has_slack: Bool = false,  // Whether the bounds' ranges or kinds may be wider than they need be.
}

pub fn Block.new() -> Block { Block {} }

// An empty block is known to be empty, and costs no read.
pub inline fn Block.reads(self) -> Size { Int(@count > 0) }

pub inline fn Block.has_room_for(self, name: [u8]) -> Bool {
  size_on_disk(name) <= block_size - Int(@size_on_disk)
}

pub inline fn Block.slot_at(self, index: Int) -> Slot { @bytes.load_le32(slot_size * index) }

inline fn Block.record_start(self, slot: Slot) -> Int { @bytes.size - Int(slot & depth_bits) }

pub inline fn Block.name_in(self, slot: Slot) -> [u8] {
  at = @record_start(slot)
  @bytes[at + 10 + size_width(slot)..][..@bytes.load_le16(at) & ~has_contents]
}

pub inline fn Block.entry_in(self, slot: Slot) -> Entry {
  at = @record_start(slot)
  name = @name_in(slot)
  date_at = at + 2 + size_width(slot)
  size = Int(@bytes.load_le64(at + 2) & ((u64(1) << Int(slot >> 26)) - 1))
  modified = Moment.checked_from_micros(Int.wrap(@bytes.load_le64(date_at)))
    else panic("an entry's date was written from a Moment")

  contents = if @bytes.load_le16(at) >= has_contents {
    ContentsId { number: @bytes.load_le32(date_at + 8 + name.size) }
  } else {
    none
  }

  Entry { name, details: Details { size, modified, contents } }
}

pub inline fn Block.entry_at(self, index: Int) -> Entry { @entry_in(@slot_at(index)) }

// Returns a bit for each slot that passes, in the group that begins at `first`.
inline fn Block.test_group(self, first: Int, passes: fn(Slot) -> Bool) -> u64 {
  group = @bytes[slot_size * first..][..group_bytes]
  passed = u64(masks.bitmask_x16(k => passes(group.load_le32(slot_size * k))))
  passed & ((u64(1) << min(Int(@count) - first, group_size)) - 1)
}

// Returns the index of the entry with this name.
pub simd fn Block.find(self, name: [u8], tag: Tag) -> Size? {
  @prefetch_slots()
  for first in 0..Int(@count) by group_size {
    var passed = @test_group(first, slot => (slot & tag_bits) == tag)
    while passed != 0 {
      index = first + masks.first_set_bit(passed)
      if @name_in(@slot_at(index)) == name { return index }
      passed = masks.clear_first_set_bit(passed)
    }
  }

  none
}

// Appends the slots that pass, and starts fetching their records.
pub inline fn Block.sift(self, sieve: Sieve, edit slots: List<Slot>) {
  for first in 0..Int(@count) by 64 {
    var passed: u64 = 0
    for offset in 0..min(Int(@count) - first, 64) by group_size {
      passed |= @test_group(first + offset, slot => sieve.passes(slot)) <<% offset
    }

    while passed != 0 {
      slot = @slot_at(first + masks.first_set_bit(passed))
      @bytes.prefetch(@record_start(slot))
      @bytes.prefetch(@record_start(slot) + 31)
      slots.push(slot)
      passed = masks.clear_first_set_bit(passed)
    }
  }
}

pub inline fn Block.prefetch_slots(self) {
  for line in 0..4 { @bytes.prefetch(64 * line) }
}

pub inline fn Block.prefetch_all(self) {
  for at in 0..@bytes.size by 64 { @bytes.prefetch(at) }
}

// Returns every slot, in the order of their names.
pub fn Block.sorted_slots(self) -> List<Slot> {
  var slots = List.filled_by(@count, index => @slot_at(index))
  @sort(edit slots)
  slots
}

pub fn Block.sort(self, edit slots: [Slot]) {
  slots.sort_with((a, b) => @name_in(a).less(@name_in(b)))
}

// The name mustn't be here already, and there has to be room for it.
pub inline fn Block.add(edit self, entry: Entry, tag: Tag) {
  require @has_room_for(entry.name), entry.name.size <= max_name_size

  details = entry.details
  slot = tag | (u32(u64(details.size).bit_width()) << 26)
  size = record_size(slot, entry)
  slots_size = slot_size * Int(@count)
  if slots_size + slot_size + size + @records_size > @bytes.size { @make_room(slot_size + size) }

  @records_size += u16(size)
  at = @bytes.size - @records_size
  date_at = at + 2 + size_width(slot)
  flag = if details.contents is none { 0 } else { has_contents }
  @bytes.store_le16(at, u16(entry.name.size) | flag)
  @bytes.store_le64(at + 2, u64(details.size))  // The date overwrites the bytes that it can spare.
  @bytes.store_le64(date_at, u64.wrap(details.modified.micros()))
  @bytes[date_at + 8..][..entry.name.size].copy_from(entry.name)
  if details.contents is some(id) { @bytes.store_le32(date_at + 8 + entry.name.size, id.number) }

  @bytes.store_le32(slots_size, slot | @records_size)
  @count += 1
  @size_on_disk += u16(size_on_disk(entry.name))
  @bounds.add(details.size, details.modified, kind_in(slot))
}

// Small blocks double, so that they're seldom copied. Large ones take most of the memory, and grow
// in short steps.
fn capacity_for(needed: Int) -> Int {
  if needed <= group_bytes { return group_bytes }
  if needed > 2048 { needed.round_up(256) } else { max(256, 1 << (needed - 1).bit_width()) }
}

// Moves the entries to new bytes with room for `more`, and closes their gaps.
fn Block.make_room(edit self, more: Int) {
  slots_size = slot_size * Int(@count)
  if @has_gaps { @close_gaps() }
  needed = slots_size + @records_size + more
  if needed <= @bytes.size { return }

  size = capacity_for(needed)
  var bytes = List<u8>()
  bytes.reserve_exact(size)
  bytes.extend(@bytes[..slots_size])
  bytes.grow_to(size - @records_size, 0)
  bytes.extend(@bytes[@bytes.size - @records_size..])
  @bytes = bytes
}

// Slots are in the order of their records, so each record only moves toward the end.
fn Block.close_gaps(edit self) {
  @prefetch_all()
  var depth = 0
  for index in 0..Int(@count) {
    slot = @slot_at(index)
    size = record_size(slot, @entry_in(slot))
    depth += size
    @bytes.copy_items(@record_start(slot), @bytes.size - depth, size)
    @bytes.store_le32(slot_size * index, (slot & ~depth_bits) | u32(depth))
  }

  (@records_size, @has_gaps) = (u16(depth), false)
}

// Returns whether exact bounds, or the set of extensions, may now be smaller.
pub fn Block.remove(edit self, index: Size) -> ignorable Bool {
  slot = @slot_at(index)
  details = @entry_in(slot).details
  @size_on_disk -= u16(size_on_disk(@name_in(slot)))
  @count -= 1
  if @count == 0 {
    self = Block {}
    return true
  }

  @bytes.copy_items(slot_size * (index + 1), slot_size * index, slot_size * (@count - index))
  @has_gaps = true
  @has_slack = @has_slack
    or @bounds.sizes.ends_at(details.size)
    or @bounds.dates.ends_at(details.modified.micros())
    or not @has_kind(kind_in(slot))

  @has_slack or kind_in(slot) == other_kind
}

simd fn Block.has_kind(self, kind: Kind) -> Bool {
  for first in 0..Int(@count) by group_size {
    if @test_group(first, slot => (slot & (63 << 20)) == u32(kind) << 20) != 0 { return true }
  }

  false
}

// Makes the bounds' ranges and kinds exact.
pub inline fn Block.tighten(edit self) {
  if replace(edit @has_slack, false) { @measure() }
}

fn Block.measure(edit self) {
  @prefetch_all()
  var bounds = Bounds {}
  for index in 0..Int(@count) {
    slot = @slot_at(index)
    details = @entry_in(slot).details
    bounds.add(details.size, details.modified, kind_in(slot))
  }

  @bounds = bounds
}

// Adds an entry that there's no room for, and moves the later names to a new block. Returns that,
// with its lowest name first.
pub fn Block.split(edit self, entry: Entry, tag: Tag, is_last_block: Bool) -> Block {
  var lower = Block {}, upper = Block {}
  slots = @sorted_slots()
  place = slots.partition_point(slot => @name_in(slot).less(entry.name))

  // Names often arrive in order, and halving each block would then leave them all half empty.
  if is_last_block and place == slots.size {
    upper.add(entry, tag)
    return upper
  }

  total = Int(@size_on_disk) + size_on_disk(entry.name)
  for at in 0..=slots.size {
    slot = if at == place { tag } else { slots[at - Int(at > place)] }
    next = if at == place { entry } else { @entry_in(slot) }
    edit half = if 2 * Int(lower.size_on_disk) < total { lower } else { upper }
    half.add(next, slot & tag_bits)
  }

  self = lower
  upper
}
