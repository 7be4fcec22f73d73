// What an archive gets back when it's cleared out.
import skipfs { File, FileSystem, Options, Query, RegionReport }
import ./helpers { epoch, is_within_default_capacity }
import ./numbered { Layout, between_sizes }

// Its entry takes 36 bytes.
fn document(number: Int) -> Text { "doc-{number.zero_pad(6)}.pdf" }

// Fills /in with documents. Each has its number for a size, and for a date in seconds.
fn inbox(disk_size: skipfs.DiskSize, count: Int) -> FileSystem {
  var fs = FileSystem.new(disk_size)
  fs.make_folders("/in")
  for number in 0..count {
    fs.write_placeholder("/in/{document(number)}", number, epoch + 1s * number)
  }

  fs
}

// Removes all but every hundredth.
fn thin_out(edit fs: FileSystem, count: Int) {
  for number in 0..count {
    if number % 100 != 0 { fs.remove("/in/{document(number)}") }
  }
}

test "thinning out a folder makes room on a full disk" {
  var fs = inbox(409_600, 11_074)
  expect fs.usage().free_bytes == 0
  thin_out(edit fs, 11_074)

  found = fs.walk(Query { under: "/in" })
  expect found.files.size == 111 and found.reads <= 4
  note = "0123456789".repeat(1000)
  fs.write("/note.txt", note, epoch)
  expect fs.read("/note.txt").into_text() == note
}

test "a thinned folder takes few reads, and its files are found with no rebuild" {
  var fs = inbox(1 << 30, 100_000)
  thin_out(edit fs, 100_000)

  found = fs.walk(Query { under: "/in" })
  expect found.files.size == 1000 and found.reads <= 36
  for number in 0..100_000 by 100 {
    file = File { path: "/in/{document(number)}", size: number, modified: epoch + 1s * number }
    for query in [
      Query { name: document(number) },
      Query { min_size: number, max_size: number },
      Query { changed_since: file.modified, changed_before: file.modified + 1s },
    ] {
      expect fs.search(query).files == [file]
    }
  }
}

test "files that move away give their room back too" {
  var fs = inbox(1 << 30, 100_000)
  fs.make_folders("/done")
  for number in 0..100_000 {
    if number % 100 != 0 {
      fs.move("/in/{document(number)}", "/done/{document(number)}")
    }
  }

  found = fs.walk(Query { under: "/in" })
  expect found.files.size == 1000 and found.reads <= 36
  files = fs.search(Query {}).files
  expect files.size == 100_000 and files == fs.walk(Query {}).files
}

test "a region whose only block is joined to another's passes its wasted reads on" {
  // Each block is a region, and has 113 documents.
  var fs = FileSystem.new(1 << 24, Options { region_capacity: 0, rebuild_after: none })
  for number in 0..339 { fs.write_placeholder(document(number), 1, epoch) }
  for number in 1..113 { fs.remove(document(number)) }
  fs.rebuild()

  for number in 113..170 { fs.remove(document(number)) }
  for _ in 0..5 { _ = fs.search(Query { name: document(113) }) }
  expect fs.region_reports().map(region => region.wasted_reads) == [0, 5, 0]

  fs.remove(document(170))
  expect fs.region_reports().map(region => (region.files, region.wasted_reads))
    == [(56, 5), (113, 0)]
  expect fs.rebuild(max_regions: 1).map(region => region.wasted_reads) == [5]
}

const by_thousands = Layout {
  per_folder: 1000,
  folder_prefix: "/d",
  folder_digits: 3,
  file_digits: 6,
  extension: "pdf",
  first_date: epoch,
  gap: 0s,
}

// A million documents in 1,000 folders, on a disk whose summaries' share runs out.
fn full_archive(options: Options = Options {}) -> FileSystem {
  by_thousands.archive(1000, 40 << 20, options)
}

// Only the last 50 folders are left.
fn cleared_archive(options: Options = Options {}) -> FileSystem {
  var fs = full_archive(options)
  for number in 0..950 { fs.remove_folder(by_thousands.folder(number)) }
  fs
}

// Returns the regions that hold one of a cleared archive's folders' files.
fn regions_of(fs: FileSystem, number: Int) -> List<RegionReport> {
  first = 1000 * (number - 950)
  var regions = List<RegionReport>(), passed = 0
  for region in fs.region_reports() {
    if passed < first + 1000 and passed + region.files > first { regions.push(region) }
    passed += region.files
  }

  regions
}

test "rebuilding a full archive keeps the summaries to their share" {
  set_time_limit(120s)
  var fs = full_archive()
  fs.rebuild()
  expect fs.usage().summary_bytes <= fs.usage().summary_budget
  files = fs.search(Query {}).files
  expect files.size == 1_000_000 and files == fs.walk(Query {}).files
  expect fs.rebuild().is_empty()
}

test "rebuilding splits the regions that a clear-out has left crowded" {
  set_time_limit(120s)
  var fs = cleared_archive()
  fs.rebuild()
  expect fs.region_reports()
    .all(region => not region.is_vague and is_within_default_capacity(region))
  expect List.filled_by(100, at => fs.search(Query { name: "absent-{at}.pdf" }).reads).sum() < 200

  reads = fs.usage().reads
  expect fs.rebuild().is_empty() and fs.usage().reads == reads
}

test "searches split the crowded regions that waste their reads" {
  set_time_limit(120s)
  var fs = cleared_archive()
  for _ in 0..32 { expect fs.search(between_sizes).files.is_empty() }
  expect fs.region_reports().all(is_within_default_capacity)
}

test "a crowded region that has wasted reads comes before a vague one that hasn't" {
  set_time_limit(120s)
  var fs = cleared_archive(Options { rebuild_after: none })
  found = fs.search(Query { ..between_sizes, under: "/d990" })
  expect found.files.is_empty() and found.wasted_reads == 9

  (worst, others) = (regions_of(fs, 990), regions_of(fs, 960))
  expect worst.map(region => region.wasted_reads) == [9]
  expect fs.rebuild(1) == worst
  expect regions_of(fs, 990).all(is_within_default_capacity) and regions_of(fs, 960) == others
}
