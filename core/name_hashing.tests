test "a name's hash is XXH64, whatever its size" (bytes: [u8; 40]) {
  for size in 0..=bytes.size { expect name_hash(bytes[..size]) == xxh.xxh64(bytes[..size]) }
}
