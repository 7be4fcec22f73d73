// The format of a folder's block, which is a run of entries in the order of their names.
//
//   offset  bytes  field, little-endian
//        0      2  the length of the name
//        2      8  the file's size
//       10      8  when it was modified, in microseconds since 1970
//       18      4  the first block of its contents
//       22         the name
//
// Only this module's own encoding is ever decoded, since callers can't reach the disk's blocks.
import ./contents
import ./disk { BlockId }

// An entry has to be well under half of a block, so that a full block can always be split in two.
pub const max_name_size = 1024

const header_size = 22

pub data Metadata { size: Size, modified: Moment, contents: BlockId? = none }

pub data Entry { name: [u8], metadata: Metadata }

pub fn Entry.name_text(self) -> Str { @name.utf8() else panic("a name was written from a Str") }

pub fn encoded_size(name: [u8]) -> Int { header_size + name.size }

pub fn Entry.encode(self) -> List<u8> {
  require @name.size <= max_name_size

  var bytes = List<u8>()
  bytes.reserve(encoded_size(@name))
  bytes.put_le16(u16(@name.size))
  bytes.put_le_i64(@metadata.size)
  bytes.put_le_i64(@metadata.modified.micros())
  bytes.put_le32(contents.encode_link(@metadata.contents))
  bytes.extend(@name)
  bytes
}

inline fn first_name(bytes: [u8]) -> [u8] { bytes[header_size..][..bytes.load_le16(0)] }

// Returns the entry that the bytes begin with.
pub inline fn decode(bytes: [u8]) -> Entry {
  modified = Moment.checked_from_micros(Int.wrap(bytes.load_le64(10)))
    else panic("an entry's date was written from a Moment")

  metadata = Metadata {
    size: Int(bytes.load_le64(2)),
    modified,
    contents: contents.decode_link(bytes.load_le32(18)),
  }

  Entry { name: first_name(bytes), metadata }
}

pub type Entries { rest: [u8] }

pub Entries is Iterator {
  inline fn next(edit self) -> Entry? {
    if @rest.is_empty() { return none }
    entry = decode(@rest)
    @rest = @rest[encoded_size(entry.name)..]
    entry
  }
}

pub fn all(block: [u8]) -> Entries { Entries { rest: block } }

// Returns the offset where the entry with this name is or belongs, and its metadata if it's there.
pub fn Entries.seek(self, name: [u8]) -> (Size, Metadata?) {
  var at = 0
  while at < @rest.size {
    other = first_name(@rest[at..])
    if not other.less(name) {
      return (at, if other == name { decode(@rest[at..]).metadata } else { none })
    }

    at += encoded_size(other)
  }

  (at, none)
}

// Returns the offset of the first entry that begins in the second half of the bytes, or of the one
// before it if that would leave under 1,024.
pub fn Entries.middle(self) -> Size {
  var at = 0
  while 2 * at < @rest.size {
    next = at + encoded_size(first_name(@rest[at..]))
    if @rest.size - next < 1024 { break }
    at = next
  }

  at
}
