import skipfs { Error, FileSystem, Options, Query, block_size }
import ./archive { day, on_day }

test "the summaries' share comes out of the disk" {
  usage = FileSystem.new(1000 * block_size, Options { summary_percent: 3 }).usage()
  expect usage.summary_budget == 30 * block_size
  expect usage.used_bytes == block_size and usage.free_bytes == 969 * block_size
}

test "on a disk that's filled with names, summaries keep to their share and still skip" {
  var fs = FileSystem.new(400 * block_size, Options { region_capacity: 20 }), count = 0
  loop {
    fs.write_placeholder(
      "/{count.zero_pad(400)}.pdf",
      1,
      day(count),
    ) catch Error { reason: :disk_full, .. } {
      break
    }

    count += 1
    expect 100 * fs.usage().summary_bytes <= 400 * block_size
  }

  expect fs.usage().free_bytes == 0
  expect fs.search(Query {}).files.size == count

  // There's room for 16 regions, and none has over twice its even share of the 396 blocks.
  for number in 0..count by 97 {
    found = fs.search(on_day(number))
    expect found.files.size == 1 and found.reads <= 2 * 396 / 16
  }
}
