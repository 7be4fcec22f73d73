// What an archive gets back when it's cleared out.
import skipfs { File, FileSystem, Options, Query }

const epoch = Moment.epoch()

// Its entry takes 36 bytes.
fn document(number: Int) -> Text { "doc-{number.zero_pad(6)}.pdf" }

// Fills /in with documents. Each has its number for a size, and for a date in seconds.
fn inbox(disk_size: skipfs.DiskSize, count: Int) -> FileSystem {
  var fs = FileSystem.new(disk_size)
  fs.make_folders("/in")
  for number in 0..count {
    fs.write_placeholder("/in/{document(number)}", number, epoch + 1s * number)
  }

  fs
}

// Removes all but every hundredth.
fn thin_out(edit fs: FileSystem, count: Int) {
  for number in 0..count {
    if number % 100 != 0 { fs.remove("/in/{document(number)}") }
  }
}

test "thinning out a folder makes room on a full disk" {
  var fs = inbox(409_600, 11_074)
  expect fs.usage().free_bytes == 0
  thin_out(edit fs, 11_074)

  found = fs.walk(Query { under: "/in" })
  expect found.files.size == 111 and found.reads <= 4
  note = "0123456789".repeat(1000)
  fs.write("/note.txt", note, epoch)
  expect fs.read("/note.txt").into_text() == note
}

test "a thinned folder takes few reads, and its files are found with no rebuild" {
  var fs = inbox(1 << 30, 100_000)
  thin_out(edit fs, 100_000)

  found = fs.walk(Query { under: "/in" })
  expect found.files.size == 1000 and found.reads <= 36
  for number in 0..100_000 by 100 {
    file = File { path: "/in/{document(number)}", size: number, modified: epoch + 1s * number }
    for query in [
      Query { name: document(number) },
      Query { min_size: number, max_size: number },
      Query { changed_since: file.modified, changed_before: file.modified + 1s },
    ] {
      expect fs.search(query).files == [file]
    }
  }
}

test "files that move away give their room back too" {
  var fs = inbox(1 << 30, 100_000)
  fs.make_folders("/done")
  for number in 0..100_000 {
    if number % 100 != 0 {
      fs.move("/in/{document(number)}", "/done/{document(number)}")
    }
  }

  found = fs.walk(Query { under: "/in" })
  expect found.files.size == 1000 and found.reads <= 36
  files = fs.search(Query {}).files
  expect files.size == 100_000 and files == fs.walk(Query {}).files
}

test "a region whose only block is joined to another's passes its wasted reads on" {
  // Each block is a region, and has 113 documents.
  var fs = FileSystem.new(1 << 24, Options { region_capacity: 0, rebuild_after: none })
  for number in 0..339 { fs.write_placeholder(document(number), 1, epoch) }
  for number in 1..113 { fs.remove(document(number)) }
  fs.rebuild()

  for number in 113..170 { fs.remove(document(number)) }
  for _ in 0..5 { _ = fs.search(Query { name: document(113) }) }
  expect fs.region_reports().map(region => region.wasted_reads) == [0, 5, 0]

  fs.remove(document(170))
  expect fs.region_reports().map(region => (region.files, region.wasted_reads))
    == [(56, 5), (113, 0)]
  expect fs.rebuild(max_regions: 1).map(region => region.wasted_reads) == [5]
}
