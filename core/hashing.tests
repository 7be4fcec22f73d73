test "every byte counts, whatever the length" {
  size = each(1..70)
  var hashes = Set.of([quick_hash(List.filled(size, u8('a')))])
  for changed in 0..size {
    hashes.add(quick_hash(List.filled_by(size, at => if at == changed { u8('b') } else { 'a' })))
  }

  expect hashes.size == size + 1
}
