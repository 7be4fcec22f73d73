// Changes the summaries' share while the disk is in use.
import skipfs { DiskSize, Error, FileSystem, Options, Query, Usage }
import ./helpers { day, detailed, is_within_default_capacity, midnight }
import ./numbered { Layout, between_sizes }

test "room passes between the share and the free blocks at once" {
  var fs = FileSystem.new(409_600)
  for _ in 0..2 {
    fs.set_summary_percent(10)
    expect fs.usage() == Usage {
      used_bytes: 4096,
      free_bytes: 364_544,
      summary_bytes: 1024,
      summary_budget: 40_960,
      reads: 0,
    }
  }

  fs.set_summary_percent(1)
  expect fs.usage().free_bytes == 401_408 and fs.usage().summary_budget == 4096
}

test "the share is a whole number of blocks" {
  var fs = FileSystem.new(1_000_000)
  fs.set_summary_percent(7)
  expect fs.usage().summary_budget == 69_632 and fs.usage().free_bytes == 925_696
  fs.set_summary_percent(99)
  expect fs.usage().summary_budget == 987_136 and fs.usage().free_bytes == 8192
}

test "the share is what a new file system would have, from the smallest disk to the largest" {
  disk_size: DiskSize = each(409_600, 1_000_000, (1 << 44) - 1)
  options = Options { summary_percent: each(1, 37, 99), detailed_summaries: each(false, true) }
  var fs = FileSystem.new(disk_size, options)
  for summary_percent in 1..=99 {
    fs.set_summary_percent(summary_percent)
    expect fs.usage() == FileSystem.new(disk_size, Options { ..options, summary_percent }).usage()
  }
}

// These take 89 blocks.
fn large_contents() -> List<u8> { List.filled_by(364_188, at => u8(at % 251)) }

test "a share is refused if the files wouldn't fit beside it, and an exact fit is allowed" {
  var fs = FileSystem.new(409_600)
  fs.write("/a.bin", large_contents(), day(0))
  before = fs.usage()
  expect before.used_bytes == 368_640
  expect fs.set_summary_percent(11) fails Error { reason: :disk_full, path: "" }
  expect fs.usage() == before

  fs.set_summary_percent(10)
  expect fs.usage().free_bytes == 0
  expect fs.write("/b.txt", "b", day(0)) fails Error { reason: :disk_full, path: "/b.txt" }

  fs.set_summary_percent(9)
  fs.write("/b.txt", "b", day(0))
  expect fs.read("/a.bin") == large_contents() and fs.read("/b.txt") == "b".bytes
}

test "blocks that a removal has freed can go to the share, and come back" {
  var fs = FileSystem.new(409_600)
  fs.write("/a.bin", large_contents(), day(0))
  fs.remove("/a.bin")
  fs.set_summary_percent(99)
  expect fs.usage() is Usage { summary_budget: 405_504, used_bytes: 4096, free_bytes: 0, .. }

  fs.set_summary_percent(1)
  fs.write("/a.bin", large_contents(), day(0))
  expect fs.read("/a.bin") == large_contents()
}

const hourly = Layout {
  per_folder: 500,
  folder_prefix: "/d",
  folder_digits: 2,
  file_digits: 6,
  gap: 1h,
}

// It has 100 folders of 500 files, which were changed an hour apart.
fn hourly_files(disk_size: DiskSize, options: Options = detailed) -> FileSystem {
  hourly.archive(100, disk_size, options)
}

// Returns the reads that a search for one day's files takes, once it has checked what that finds.
fn reads_for_a_day(edit fs: FileSystem) -> Int {
  found =
    fs.search(Query { changed_since: midnight(2020, 1, 1), changed_before: midnight(2020, 1, 2) })
  expect found.files.map(file => file.path) == List.filled_by(24, at => hourly.path(26_280 + at))
  found.reads
}

test "raising a short share leaves the regions alone, until a rebuild splits them" {
  var fs = hourly_files(4 << 20)
  expect fs.region_reports().size == 20 and reads_for_a_day(edit fs) == 30

  (regions, reads) = (fs.region_reports(), fs.usage().reads)
  fs.set_summary_percent(20)
  expect fs.usage().summary_budget == 835_584 and fs.usage().free_bytes == 1_306_624
  expect fs.region_reports() == regions and fs.usage().reads == reads

  fs.rebuild()
  expect fs.region_reports().all(is_within_default_capacity) and reads_for_a_day(edit fs) <= 10
}

test "searches charge the regions that a larger share makes crowded, and so have them split" {
  var fs = hourly_files(4 << 20)
  fs.set_summary_percent(20)
  for _ in 0..32 { expect fs.search(between_sizes).files.is_empty() }

  expect fs.region_reports().all(is_within_default_capacity)
}

test "a region that a larger share makes crowded is split when it's added to" {
  var fs = hourly_files(4 << 20)
  regions = fs.region_reports()
  fs.set_summary_percent(20)
  fs.write_placeholder("/first.csv", 100, day(0))
  expect fs.region_reports().size > 20 and fs.region_reports().last_items(19) == regions[1..]
}

test "lowering a generous share leaves the regions alone" {
  var fs = hourly_files(64 << 30, Options { ..detailed, summary_percent: 5 })
  expect fs.usage().summary_bytes == 409_600 and reads_for_a_day(edit fs) == 3

  regions = fs.region_reports()
  fs.set_summary_percent(1)
  expect fs.usage().summary_budget == 687_194_112 and fs.usage().summary_bytes == 409_600
  expect fs.region_reports() == regions and reads_for_a_day(edit fs) == 3
}

test "summaries that fit the new share exactly are left alone" {
  var fs = hourly_files(4_096_000, Options { ..detailed, summary_percent: 20 })
  regions = fs.region_reports()
  fs.set_summary_percent(10)
  expect fs.usage() is Usage { summary_bytes: 409_600, summary_budget: 409_600, .. }
  expect fs.region_reports() == regions
}

test "a share that's less than the summaries take joins regions until they fit, with no reads" {
  options = Options { summary_percent: 20, detailed_summaries: each(false, true) }
  var fs = hourly_files(4 << 20, options)
  (files, before) = (fs.search(Query {}).files, fs.usage())
  fs.set_summary_percent(1)
  expect fs.usage() == Usage {
    ..before,
    free_bytes: before.free_bytes + 835_584 - 40_960,
    summary_bytes: 40_960,
    summary_budget: 40_960,
  }

  // The joined regions are neither vague nor crowded, and none has twice its even part of the tree.
  expect fs.rebuild().is_empty() and fs.search(Query {}).files == files
  expect reads_for_a_day(edit fs) <= 2 * 520 / fs.region_reports().size
  expect fs.search(Query { name: "doc-026280.csv" }).files == [files[26_280]]

  fs.set_summary_percent(20)
  fs.rebuild()
  expect fs.region_reports().all(is_within_default_capacity) and reads_for_a_day(edit fs) <= 10
}
