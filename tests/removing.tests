import skipfs { Error, FileSystem, Options, Query }
import ./archive { archive }
import ./helpers { day, on_day }

test "a removed file isn't found, though its summary still allows for it" {
  var fs = archive()
  fs.remove("/days/07/7-3.pdf")
  found = fs.search(Query { name: "7-3.pdf" })
  expect found.files.is_empty() and found.regions_opened == 1
  expect fs.search(on_day(7)).files.size == 19
  expect fs.remove("/days/07/7-3.pdf") fails Error { reason: :missing, .. }
}

test "removing a folder leaves its neighbors' files" {
  var fs = archive()
  number = each(0..20)
  fs.remove_folder("/days/{number.zero_pad(2)}")
  expect fs.search(on_day(number)).files.is_empty()
  expect fs.search(Query {}).files.size == 19 * 20
}

test "each call removes only its own kind of thing, and never the root" {
  var fs = archive()
  expect fs.remove("/days") fails Error { reason: :is_a_folder, .. }
  expect fs.remove_folder("/days/07/7-3.pdf") fails Error { reason: :not_a_folder, .. }
  expect fs.remove_folder(each("/", "")) fails Error { reason: :is_root, .. }
}

test "removing everything gives back every block and every summary" {
  var fs = FileSystem.new(1 << 24, Options { region_capacity: 30 })
  before = fs.usage()
  fs.make_folders("/a/b")
  for number in 0..60 {
    for folder in ["", "/a/b"] { fs.write("{folder}/{number.zero_pad(500)}", "x", day(0)) }
  }

  fs.remove_folder("/a")
  for number in 0..60 { fs.remove((number * 7 % 60).zero_pad(500)) }
  expect fs.usage().free_bytes == before.free_bytes
  expect fs.usage().summary_bytes == before.summary_bytes
}
