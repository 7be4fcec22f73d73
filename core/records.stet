// How one entry is kept in memory, as a 32-bit slot and a record.
//
//   bits   of the slot
//    0..13  how far the record is from the end of its block's bytes
//   13..20  a hash of its name
//   20..26  its kind
//   26..32  the number of bits in its size
//
//   bytes  of the record, little-endian
//       2  the length of the name, with the top bit set if there are contents
//     0-8  the file's size, in as few bytes as its slot allows
//       8  when it was modified, in microseconds since 1970
//          the name
//     0/4  the id of its contents
import ./bounds { Range }
import ./contents { ContentsId }
import ./entries { Entry, Metadata, max_name_size }
import ./hashing { quick_hash }
import ./kinds { Kind }

pub type Slot = u32

pub const depth_bits: Slot = (1 << 13) - 1
pub const tag_bits: Slot = ((1 << 13) - 1) << 13
const has_contents: u16 = 1 << 15

pub type Depth = u16 where it <= depth_bits

// What a slot says about a name.
pub type Tag = u32

pub inline fn tag_of(name: [u8], kind: Kind) -> Tag { with_kind(quick_hash(name), kind) }

pub inline fn with_kind(tag: Tag, kind: Kind) -> Tag {
  claim kind_in(result) == kind and (result & tag_bits) == result

  (tag & (127 << 13)) | (u32(kind) << 20)
}

pub inline fn kind_in(slot: Slot) -> Kind { Int((slot >> 20) & 63) }

pub inline fn depth_in(slot: Slot) -> Int { Int(slot & depth_bits) }

inline fn size_bits(slot: Slot) -> Int { Int(slot >> 26) }

inline fn size_width(slot: Slot) -> Int { (size_bits(slot) + 7) / 8 }

// Whether a slot is this file's, wherever its record is.
pub spec fn describes(slot: Slot, file: Entry, kind: Kind) -> Bool {
  (slot & tag_bits) == tag_of(file.name, kind) and kind_in(slot) == kind and has_size_of(slot, file)
}

pub spec fn has_size_of(slot: Slot, file: Entry) -> Bool {
  size_bits(slot) == u64(file.metadata.size).bit_width()
}

// Returns a slot that has no depth yet.
pub inline fn slot_for(file: Entry, tag: Tag) -> Slot {
  proved require tag == tag_of(file.name, kind_in(tag))
  claim describes(result, file, kind_in(tag))

  tag | (u32(u64(file.metadata.size).bit_width()) << 26)
}

pub inline fn with_depth(slot: Slot, depth: Depth) -> Slot {
  claim depth_in(result) == depth
  claim (result & tag_bits) == (slot & tag_bits) and kind_in(result) == kind_in(slot)
  claim size_bits(result) == size_bits(slot)

  (slot & ~depth_bits) | u32(depth)
}

inline fn header_of(file: Entry) -> u16 {
  u16.wrap(file.name.size) | if file.metadata.contents is none { 0 } else { has_contents }
}

spec fn width_of(file: Entry) -> Int { (u64(file.metadata.size).bit_width() + 7) / 8 }

pub spec fn record_of(file: Entry) -> [u8] {
  opaque

  claim result.size
    == 10 + width_of(file) + file.name.size + 4 * Int(file.metadata.contents is not none)

  header_of(file).le_bytes()[..]
    + u64(file.metadata.size).le_bytes()[..width_of(file)]
    + u64.wrap(file.metadata.modified.micros()).le_bytes()[..]
    + file.name
    + if file.metadata.contents is some(id) { id.number.le_bytes()[..] } else { [] }
}

pub inline fn record_size(slot: Slot, file: Entry) -> Int {
  claim if has_size_of(slot, file) { result == record_of(file).size }

  10 + size_width(slot) + file.name.size + 4 * Int(file.metadata.contents is not none)
}

// Whether the bytes have this file's record where the slot says.
pub spec fn leads_to(bytes: [u8], slot: Slot, file: Entry) -> Bool {
  has_size_of(slot, file)
    and file.name.size <= max_name_size
    and appears_at(bytes, record_of(file), bytes.size - depth_in(slot))
}

pub inline fn write_record(edit record: [u8], slot: Slot, file: Entry) {
  proved require has_size_of(slot, file) and record.size == record_of(file).size
  claim record == record_of(file)

  metadata = file.metadata
  date_at = 2 + size_width(slot)
  record.store_le16(0, header_of(file))
  record.store_le64(2, u64(metadata.size))  // The date overwrites the bytes that it can spare.
  record.store_le64(date_at, u64.wrap(metadata.modified.micros()))
  record[date_at + 8..][..file.name.size].copy_from(file.name)
  if metadata.contents is some(id) { record.store_le32(date_at + 8 + file.name.size, id.number) }
}

pub inline fn record_start(bytes: [u8], slot: Slot) -> Int { bytes.size - depth_in(slot) }

pub spec fn name_size_in(bytes: [u8], slot: Slot) -> Int {
  opaque

  claim result >= 0
  claim every file: Entry {
    if leads_to(bytes, slot, file) { result == file.name.size }
  } by {
    record_has_fields(bytes, bytes.size - depth_in(slot), file)
  }

  at = bytes.size - depth_in(slot)
  if 0 <= at <= bytes.size - 2 { bytes.load_le16(at) & ~has_contents } else { 0 }
}

pub inline fn name_in(bytes: [u8], slot: Slot) -> [u8] {
  claim every file: Entry {
    if leads_to(bytes, slot, file) { result == file.name }
  }

  at = record_start(bytes, slot)
  bytes[at + 10 + size_width(slot)..][..bytes.load_le16(at) & ~has_contents]
}

pub inline fn entry_in(bytes: [u8], slot: Slot) -> Entry {
  claim every file: Entry {
    if leads_to(bytes, slot, file) { result == file }
  }

  at = record_start(bytes, slot)
  prove every file: Entry {
    if leads_to(bytes, slot, file) { has_fields(bytes, at, file) }
  } by {
    record_has_fields(bytes, at, file)
  }

  name = name_in(bytes, slot)
  date_at = at + 2 + size_width(slot)
  size = Int(bytes.load_le64(at + 2) & ((u64(1) << size_bits(slot)) - 1))
  modified = Moment.checked_from_micros(Int.wrap(bytes.load_le64(date_at)))
    else panic("an entry's date was written from a Moment")

  contents = if bytes.load_le16(at) >= has_contents {
    ContentsId { number: bytes.load_le32(date_at + 8 + name.size) }
  } else {
    none
  }

  Entry { name, metadata: Metadata { size, modified, contents } }
}

spec fn has_fields(bytes: [u8], at: Int, file: Entry) -> Bool {
  name_at = at + 10 + width_of(file)
  size = u64(file.metadata.size)
  0 <= at
    and at + record_of(file).size <= bytes.size
    and (bytes.load_le16(at) & ~has_contents) == file.name.size
    and (bytes.load_le16(at) >= has_contents) == (file.metadata.contents is not none)
    and (bytes.load_le64(at + 2) & ((u64(1) << size.bit_width()) - 1)) == size
    and Int.wrap(bytes.load_le64(name_at - 8)) == file.metadata.modified.micros()
    and bytes[name_at..name_at + file.name.size] == file.name
    and if file.metadata.contents is some(id) {
      bytes.load_le32(name_at + file.name.size) == id.number
    }
}

proof fn record_has_fields(bytes: [u8], at: Int, file: Entry) {
  require appears_at(bytes, record_of(file), at), file.name.size <= max_name_size
  claim has_fields(bytes, at, file)

  record = record_of(file)
  width = width_of(file)
  size = u64(file.metadata.size)
  date = u64.wrap(file.metadata.modified.micros())
  unfold record_of(file)
  prove every k in 0..2 { bytes[at + k] == header_of(file).le_bytes()[k] }
  prove bytes.load_le16(at) == header_of(file)
  prove every k in 0..width { bytes[at + 2 + k] == size.le_bytes()[k] }
  prove every k in 0..8 {
    k >= width or bytes.load_le64(at + 2).le_bytes()[k] == size.le_bytes()[k]
  }

  low_bytes_hold_size(bytes.load_le64(at + 2), size)
  prove every k in 0..8 { bytes[at + 2 + width + k] == date.le_bytes()[k] }
  prove bytes.load_le64(at + 2 + width) == date
  prove every k in 0..file.name.size { bytes[at + 10 + width + k] == file.name[k] }
  if file.metadata.contents is some(id) {
    prove every k in 0..4 {
      bytes[at + 10 + width + file.name.size + k] == id.number.le_bytes()[k]
    }
  }
}

proof fn low_bytes_hold_size(word: u64, size: u64) {
  require size <= 1 << 56
  require every k in 0..8 {
    k >= (size.bit_width() + 7) / 8 or word.le_bytes()[k] == size.le_bytes()[k]
  }

  claim (word & ((u64(1) << size.bit_width()) - 1)) == size by bits
}

// Returns the lowest and the highest slot that a file of one of these sizes could have.
pub fn slots_for_sizes(sizes: Range) -> (Slot, Slot) {
  claim every slot: Slot {
    every file: Entry {
      if has_size_of(slot, file) and sizes.has(file.metadata.size) { result.0 <= slot <= result.1 }
    }
  }

  (low, high) = (u64(max(sizes.low, 0)), u64(max(sizes.high, 0)))
  (u32(low.bit_width()) << 26, (u32(high.bit_width()) << 26) | ((1 << 26) - 1))
}
