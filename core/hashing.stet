// A quick hash of a name or a path. It only says where to look first, so a clash costs time, and
// never changes an answer.

inline fn fold(a: u64, b: u64) -> u64 {
  (left, right) = (a ^ 0x9e37_79b9_7f4a_7c15, b ^ 0xbf58_476d_1ce4_e5b9)
  (left *% right) ^ left.mul_high(right)
}

pub inline fn quick_hash(bytes: [u8]) -> u32 {
  size = bytes.size
  if size < 8 { return u32.wrap(fold(bytes.load_le64_padded(), u64(size))) }

  // Three words that overlap cover up to 24 bytes, with no branch on the length.
  var hash = u64(size), at = 0
  while size - at > 24 {
    hash = fold(bytes.load_le64(at) ^ hash, bytes.load_le64(at + 8))
    at += 16
  }

  hash = fold(bytes.load_le64(at) ^ hash, bytes.load_le64((at + size - 8) / 2))
  u32.wrap(fold(hash, bytes.load_le64(size - 8)))
}
