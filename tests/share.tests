import skipfs { Error, FileSystem, Options, Query, block_size }
import ./helpers { day, on_day }

test "the summaries' share comes out of the disk" {
  usage = FileSystem.new(1000 * block_size, Options { summary_percent: 3 }).usage()
  expect usage.summary_budget == 30 * block_size
  expect usage.used_bytes == block_size and usage.free_bytes == 969 * block_size
}

test "on a disk that's filled with names, summaries keep to their share and still skip" {
  var fs = FileSystem.new(400 * block_size, Options { region_capacity: 20 }), count = 0
  loop {
    fs.write_placeholder(
      "/{count.zero_pad(400)}.pdf",
      1,
      day(count),
    ) catch Error { reason: :disk_full, .. } {
      break
    }

    count += 1
    expect 100 * fs.usage().summary_bytes <= 400 * block_size
  }

  expect fs.usage().free_bytes == 0
  expect fs.search(Query {}).files.size == count

  // There's room for 16 regions, and none has over twice its even share of the 396 blocks.
  for number in 0..count by 97 {
    found = fs.search(on_day(number))
    expect found.files.size == 1 and found.reads <= 2 * 396 / 16
  }
}

// Each folder is a region of one block, and so is the root.
fn six_folders() -> FileSystem {
  var fs = FileSystem.new(409_600, Options { region_capacity: 0, summary_percent: 10 })
  for (folder, files) in [("a", 30), ("b", 2), ("c", 3), ("d", 40), ("e", 5), ("f", 6)] {
    fs.make_folders("/{folder}")
    for file in 0..files { fs.write_placeholder("/{folder}/{file}", 1, day(0)) }
  }

  fs
}

// Returns each region's first folder, files and blocks, once it has checked that none is vague.
fn exact_regions(fs: FileSystem) -> List<(Text, Int, Int)> {
  expect not fs.region_reports().any(region => region.is_vague)
  fs.region_reports().map(region => (region.first_folder, region.files, region.blocks))
}

test "a lower share joins the lightest neighbors" {
  var fs = six_folders()
  expect fs.region_reports().map(region => region.blocks) == List.filled(7, 1)
  fs.set_summary_percent(1)
  expect exact_regions(fs) == [("/", 30, 2), ("/b", 5, 2), ("/d", 40, 1), ("/e", 11, 2)]
}

test "a split that overruns the share joins the lightest neighbors" {
  var fs = six_folders()
  fs.set_summary_percent(1)
  for file in 6..=94 { fs.write_placeholder("/f/{file}", 1, day(0)) }
  expect exact_regions(fs) == [("/", 30, 2), ("/b", 5, 2), ("/d", 40, 1), ("/e", 100, 2)]
  fs.write_placeholder("/f/95", 1, day(0))
  expect exact_regions(fs) == [("/", 30, 2), ("/b", 5, 2), ("/d", 45, 2), ("/f", 96, 1)]
}
