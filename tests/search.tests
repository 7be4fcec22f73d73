import skipfs { Error, FileSystem, Options, Query }
import ./archive { archive }
import ./helpers { day, on_day }

test "a search by date or by name opens just the region that has the match" {
  var fs = archive()
  query = each(on_day(7), Query { name: "7-3.pdf" })
  found = fs.search(query)
  walked = fs.walk(query)
  expect found.files == walked.files and not found.files.is_empty()
  expect found.regions_opened == 1 and found.reads <= 3 and walked.reads == 20
}

test "a search that nothing could match reads nothing" {
  var fs = archive()
  found = fs.search(each(on_day(20), Query { min_size: 20 }, Query { extensions: ["xlsx"] }))
  expect found.files.is_empty() and found.reads == 0 and found.regions_skipped > 5
}

test "a search under a folder reads none of the folders that share its region" {
  var fs = archive()
  found = fs.search(Query { under: "/days/{each(0..20).zero_pad(2)}" })
  expect found.files.size == 20 and found.reads == 1
  expect fs.search(Query { under: "/weeks" }) fails Error { reason: :missing, .. }
}

test "a file that's written again is found by its new size and date" {
  var fs = archive()
  fs.write_placeholder("/days/03/3-0.pdf", 5000, day(90))
  expect fs.search(Query { ..on_day(90), min_size: 5000 }).files.size == 1
}

test "one huge folder is split into regions too" {
  var fs = FileSystem.new(1 << 24, Options { region_capacity: 300 })
  for number in 0..3000 {
    fs.write_placeholder("/{number.zero_pad(4)}.pdf", 1, day(number))
  }

  found = fs.search(on_day(1234))
  expect found.files.size == 1 and found.reads <= 2 and found.regions_skipped >= 10
}

test "a crowded region is split between subtrees, even if that's not in its middle" {
  var fs = FileSystem.new(1 << 24, Options { region_capacity: 200 })
  for (top, folders) in [("a", 3), ("b", 7)] {
    for number in 0..folders {
      fs.make_folders("/{top}/{number}")
      for file in 0..10 { fs.write_placeholder("/{top}/{number}/{file}", 1, day(0)) }
    }
  }

  expect fs.region_reports().map(region => region.first_folder) == ["/", "/b"]
}

fn oddly_named_files() -> FileSystem {
  var fs = FileSystem.new(1 << 20)
  for path in ["/a.csv", "/A.CSV", "/.csv", "/csv", "/b."] { fs.write_placeholder(path, 1, day(0)) }
  fs
}

test "an extension needs its dot, and may be empty or all that's in a name" {
  var fs = oddly_named_files()
  expect fs.search(Query { extensions: ["csv"] }).files.map(file => file.path)
    == ["/.csv", "/A.CSV", "/a.csv"]
  expect fs.search(Query { extensions: [""] }).files.map(file => file.path) == ["/b."]
}

test "a search of no time at all reads nothing, though a walk does" {
  var fs = oddly_named_files()
  query = Query { changed_since: day(0), changed_before: day(0) }
  (found, walked) = (fs.search(query), fs.walk(query))
  expect found.files.is_empty() and found.reads == 0
  expect walked.files.is_empty() and walked.reads == 1
}
