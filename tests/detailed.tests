import skipfs { FileSystem, Options, Query }
import time
import ./helpers { detailed, epoch, midnight, spring }

fn during(year: time.Year) -> Query {
  Query { changed_since: midnight(year, 1, 1), changed_before: midnight(year + 1, 1, 1) }
}

fn paths(edit fs: FileSystem, query: Query) -> List<Text> {
  fs.search(query).files.map(file => file.path)
}

// Between them they have a large file, a spreadsheet and that spring, but no one has all three.
fn four_files(options: Options) -> FileSystem {
  var fs = FileSystem.new(64 << 30, options)
  fs.make_folders("/in")
  fs.write_placeholder("/in/big.pdf", 50_000_000, midnight(2024, 4, 10))
  fs.write_placeholder("/in/small.xlsx", 1000, midnight(2024, 4, 10))
  fs.write_placeholder("/in/old.xlsx", 50_000_000, midnight(2020, 10, 10))
  fs.write_placeholder("/in/note.txt", 5, midnight(2020, 10, 10))
  fs
}

test "a region that no single file could match in is skipped, but only with the option" {
  (options, summary_bytes, reads) = each((detailed, 2048, 0), (Options {}, 1024, 1))
  var fs = four_files(options)
  expect fs.usage().summary_bytes == summary_bytes
  for query in [spring(2024), during(2022)] {
    found = fs.search(query)
    expect found.files.is_empty() and found.reads == reads and found.regions_skipped == 1 - reads
  }

  fs.remove("/in/note.txt")
  expect fs.search(spring(2024)).reads == reads
  expect fs.region_reports().map(region => (region.is_vague, region.wasted_reads))
    == [(true, reads)]
}

test "any two conditions are enough to skip a region" {
  var fs = four_files(detailed)
  query = each(
    Query { extensions: ["txt"], min_size: 10 },
    Query { ..during(2020), extensions: ["pdf"] },
    Query { changed_before: midnight(2024, 1, 1), extensions: ["pdf"] },
    Query { ..during(2024), min_size: 60_000_000 },
  )

  fs.write_placeholder("/in/huge", 1 << 40, midnight(2022, 1, 1))
  expect fs.search(query).reads == 0
}

test "the detail follows a file that's renamed, moved and rewritten" {
  var fs = four_files(detailed)
  fs.remove("/in/note.txt")
  fs.move("/in/big.pdf", "/in/big.XLSX")
  expect paths(edit fs, spring(2024)) == ["/in/big.XLSX"]
  fs.move("/in", "/out")
  expect paths(edit fs, spring(2024)) == ["/out/big.XLSX"]
  fs.write_placeholder("/out/big.XLSX", 1000, midnight(2024, 4, 10))
  expect paths(edit fs, spring(2024)).is_empty()
  fs.rebuild()
  found = fs.search(spring(2024))
  expect found.files.is_empty() and found.reads == 0
}

test "a rebuild forgets a file whose size, date and extension were nothing special" {
  var fs = four_files(detailed)
  fs.write_placeholder("/in/middling.xlsx", 20_000_000, midnight(2022, 4, 10))
  fs.remove("/in/middling.xlsx")
  expect fs.search(spring(2022)).wasted_reads == 1
  expect fs.rebuild().map(region => region.wasted_reads) == [1]
  expect fs.search(spring(2022)).reads == 0 and fs.search(during(2022)).reads == 0
}

fn extreme_files() -> FileSystem {
  var fs = FileSystem.new(64 << 30, detailed)
  fs.write_placeholder("/a.csv", 10_000_000, midnight(2024, 3, 1))
  fs.write_placeholder("/b.csv", 9_999_999, midnight(2024, 3, 1))
  fs.write_placeholder("/c.xlsx", 1 << 56, midnight(2024, 6, 1) - 1us)
  fs.write_placeholder("/d.xlsx", 1 << 56, midnight(2024, 6, 1))
  fs.write_placeholder("/e.tar.gz", 0, midnight(1900, 1, 1))
  fs.write_placeholder("/README", 7, midnight(9000, 1, 1))
  fs
}

test "files at the edges of sizes and dates are found" {
  var fs = extreme_files()
  expect paths(edit fs, spring(2024)) == ["/a.csv", "/c.xlsx"]
  expect paths(edit fs, Query { extensions: ["tar.gz"], changed_before: midnight(1970, 1, 1) })
    == ["/e.tar.gz"]
  expect paths(edit fs, Query { extensions: ["GZ"] }) == ["/e.tar.gz"]
  expect paths(edit fs, Query { changed_since: midnight(3000, 1, 1) }) == ["/README"]
}

test "the thousands of years between two files are skipped" {
  var fs = extreme_files()
  since_3000 = Query { changed_since: midnight(3000, 1, 1) }
  query = each(
    Query { ..since_3000, changed_before: midnight(8999, 1, 1) },
    Query { ..since_3000, extensions: ["csv", "xlsx", "gz"] },
    Query { ..since_3000, min_size: 14 },
  )

  expect fs.search(query).reads == 0
}

test "long extensions, and those that come after the first few dozen, are told apart too" {
  var fs = FileSystem.new(64 << 30, detailed)
  fs.make_folders("/gone")
  for number in 0..100 { fs.write_placeholder("/gone/a.e{number}", 1, epoch) }
  fs.remove_folder("/gone")
  fs.rebuild()

  (large, small) = each(("markdown", "properties"), ("late", "later"))
  fs.write_placeholder("/a.{large}", 5000, epoch)
  fs.write_placeholder("/b.{small}", 5, epoch)
  expect paths(edit fs, Query { extensions: [large.upper_ascii()], min_size: 10 }) == ["/a.{large}"]
  expect fs.search(Query { extensions: [small], min_size: 10 }).reads == 0
}

test "the smallest disk has room for two detailed summaries" {
  set_time_limit(120s)
  var fs = FileSystem.new(409_600, detailed)
  fs.make_folders("/in")
  for number in 0..5000 {
    modified = midnight(2017, 1, 1) + 24h * number
    fs.write_placeholder("/in/doc-{number.zero_pad(6)}.csv", 10_000 * number, modified)
    expect fs.region_reports().size <= 2 and fs.usage().summary_bytes <= 4096
  }

  expect paths(edit fs, spring(2024))
    == List.filled_by(92, at => "/in/doc-{(2616 + at).zero_pad(6)}.csv")
  expect paths(edit fs, spring(2018)).is_empty()
}
