import random

fn expect_plain_filter(names: [List<u8>]) {
  var builder = FilterBuilder.new(NameFilter {}), plain = NameFilter {}
  for name in names {
    builder.add(name)
    plain.add(name_key(name))
  }

  expect builder.finish() == plain
}

test "it sets the bits that name_key does" (names: List<List<u8>>) { expect_plain_filter(names) }

test "that holds for names of every size, and across batches" (seed: u32) {
  var rng = random.new(seed)
  count = each(batch_size, batch_size + 1, 200)
  expect_plain_filter(List.filled_by(count, at => List.filled_by(at % 40, _ => u8(rng.below(256)))))
}
