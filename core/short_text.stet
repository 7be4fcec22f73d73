// Text that's held in place if it's short and ASCII, which saves an allocation, and a fetch from
// memory each time that it's read.

// With the size, this makes five words.
const capacity = 39

type InPlace { bytes: [Ascii; capacity], size: u8 } where size <= capacity

pub type ShortText = in_place(InPlace) | allocated(Text)

pub fn ShortText.of(text: Str) -> ShortText {
  claim result.str() == text

  if text.size > capacity { return :allocated(text) }
  ascii = text.bytes.ascii() else return :allocated(text)
  var bytes = [Ascii(0); capacity]
  bytes[..ascii.size].copy_from(ascii)
  :in_place(InPlace { bytes, size: u8(ascii.size) })
}

pub inline fn ShortText.str(self) -> Str {
  match self {
    :in_place(text) => text.bytes[..text.size].as_str()
    :allocated(text) => text
  }
}
