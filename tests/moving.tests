import skipfs { Error, FileSystem, Query, block_size }
import ./archive { archive }
import ./helpers { day, on_day }

test "just after a folder moves, its files are found at their new paths only" {
  var fs = archive()
  number = each(0..20)
  parent = each("", "/days", "/days/{((number + 9) % 20).zero_pad(2)}")
  fs.move("/days/{number.zero_pad(2)}", "{parent}/moved")

  files = fs.search(on_day(number)).files
  expect files.size == 20 and files.all(file => file.path.starts_with("{parent}/moved/"))
  expect fs.search(Query { under: "{parent}/moved" }).files == files
  for under in ["/", "/days"] {
    expect fs.search(Query { under }).files == fs.walk(Query { under }).files
  }
}

test "a large folder moves without being read, and only the seam that it leaves is vague" {
  var fs = archive()
  fs.make_folders("/old")
  before = fs.usage().reads
  fs.move("/days", "/old/days")
  expect fs.usage().reads - before <= 6

  // The seam joins what shared a region with the first days to what shared one with the last.
  expect fs.search(on_day(10)).regions_opened == 2
}

test "a moved folder doesn't bring its old neighbors' names along" {
  var fs = archive()
  fs.move("/days/{each(9, 10, 11).zero_pad(2)}", "/days/99")
  expect fs.search(Query { name: "{each(8, 12)}-0.pdf" }).regions_opened == 1
}

test "moving folders around doesn't break the tree into ever more regions" {
  var fs = archive()
  for round in 0..200 {
    folders = fs.list("/days").folders
    fs.move("/days/{folders[round * 7 % 20]}", "/days/{round * 37 % 101}-{round}")
  }

  found = fs.search(Query {})
  expect found.files.size == 400 and found.regions_opened + found.regions_skipped <= 12
}

test "a renamed file keeps its contents, and is found by its new name only" {
  var fs = archive()
  fs.write("/days/03/draft.txt", "figures", day(3))
  to = each("/days/03/a.csv", "/days/03/z.csv", "/a.csv")
  fs.move("/days/03/draft.txt", to)
  expect fs.read(to).into_text() == "figures"
  expect fs.search(Query { extensions: ["csv", "txt"] }).files.map(file => file.path) == [to]
}

test "a move never replaces anything, or puts a folder inside itself" {
  var fs = archive()
  from = each("/days/01", "/days/01/1-1.pdf")
  expect fs.move(from, each("/days/02", "/days/02/2-2.pdf", "/", from)) fails Error {
    reason: :exists,
    ..,
  }

  expect fs.move(each("/", "/days"), "/days/01/in") fails Error { reason: :inside_itself, .. }
  expect fs.move("/days/20", "/new") fails Error { reason: :missing, path: "/days/20" }
  expect fs.move(from, "/weeks/new") fails Error { reason: :missing, path: "/weeks/new" }
}

test "a file stays where it is if the disk has no room for its new name" {
  var fs = FileSystem.new(100 * block_size)
  fs.write("/a", "kept", day(0))
  for number in 0..4 { fs.write(number.zero_pad(990), "", day(0)) }
  fs.make_folders("/filler".repeat(fs.usage().free_bytes / block_size))
  expect fs.move("/a", "b".repeat(100)) fails Error { reason: :disk_full, .. }
  expect fs.read("/a").into_text() == "kept"
}
