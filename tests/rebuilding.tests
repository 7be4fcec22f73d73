import skipfs { FileSystem, Options, Query, block_size }
import ./archive { archive }
import ./helpers { day, on_day, total_waste }
import ./numbered { Layout, between_sizes }

const by_hand = Options { region_capacity: 100, rebuild_after: none }

// Removes a file, and then searches for its name in vain.
fn waste_reads(edit fs: FileSystem, path: Str, searches: Int) {
  fs.remove(path)
  for _ in 0..searches { _ = fs.search(Query { name: path.cut_last('/').1 }) }
}

fn first_file_of_day(number: Int) -> Text { "/days/{number.zero_pad(2)}/{number}-0.pdf" }

fn is_skipped(edit fs: FileSystem, number: Int) -> Bool {
  fs.search(Query { name: "{number}-0.pdf" }).regions_opened == 0
}

test "rebuilding starts with the region that has wasted the most reads" {
  [worst, middling, least] = each([4, 9, 14], [14, 4, 9], [9, 14, 4], [14, 9, 4])
  var fs = archive(by_hand)
  waste_reads(edit fs, first_file_of_day(middling), 5)
  waste_reads(edit fs, first_file_of_day(worst), 20)
  waste_reads(edit fs, first_file_of_day(least), 0)

  fs.rebuild(max_regions: 1)
  expect is_skipped(edit fs, worst) and not is_skipped(edit fs, middling)
  fs.rebuild(max_regions: 1)
  expect is_skipped(edit fs, middling) and not is_skipped(edit fs, least)
  expect fs.rebuild().size == 1 and is_skipped(edit fs, least)
  expect fs.rebuild().is_empty()
}

test "a region is rebuilt by the search that takes its waste to the limit" {
  var fs = archive(Options { region_capacity: 100, rebuild_after: 6 })
  waste_reads(edit fs, first_file_of_day(4), 0)
  wasted = List.filled_by(5, _ => fs.search(Query { name: "4-0.pdf" }).wasted_reads)
  expect wasted == [2, 2, 2, 0, 0]
}

test "reads that find something aren't wasted" {
  var fs = archive(by_hand)
  fs.remove("/days/04/4-0.pdf")
  expect fs.search(on_day(4)).wasted_reads == 0
  expect fs.region_reports().all(region => region.wasted_reads == 0)
}

test "an exact summary isn't rebuilt, however many reads it lets through" {
  var fs = archive(by_hand)
  expect fs.search(Query { name: "4-0.pdf", min_size: 1 }).wasted_reads == 2
  expect fs.region_reports().all(region => region.wasted_reads == 0)
  expect fs.rebuild().is_empty()
}

test "rebuilding forgets a rewritten file's old size" {
  var fs = archive(by_hand)
  for size in [5000, 1] { fs.write_placeholder("/days/04/4-0.pdf", size, day(4)) }
  expect fs.search(Query { min_size: 5000 }).regions_opened == 1
  fs.rebuild()
  expect fs.search(Query { min_size: 5000 }).regions_opened == 0
}

test "rebuilding forgets a folder that has moved away" {
  var fs = archive(by_hand)
  fs.move("/days/04", "/elsewhere")
  expect fs.search(Query { name: "4-0.pdf" }).regions_opened == 2
  fs.rebuild()
  expect fs.search(Query { name: "4-0.pdf" }).regions_opened == 1
}

test "a region's wasted reads are still on its record after a folder leaves it" {
  var fs = archive(by_hand)
  waste_reads(edit fs, first_file_of_day(4), 10)
  fs.make_folders("/days/04/empty")
  folder = each("/days/03", "/days/04", "/days/04/empty", "/days/05")
  if each(true, false) { fs.remove_folder(folder) } else { fs.move(folder, "/elsewhere") }
  expect total_waste(fs) == 20
}

test "a region allows for every name that has left it, however many, until it's rebuilt" {
  var fs = archive(by_hand)
  if each(true, false) { expect not is_skipped(edit fs, 4) }
  for number in 0..300 {
    fs.write_placeholder("/days/04/draft-{number}", 1, day(4))
    fs.remove("/days/04/draft-{number}")
  }

  query = Query { name: "draft-{each(0, 150, 299)}" }
  expect fs.search(query).regions_opened == 1 and not is_skipped(edit fs, 4)
  fs.rebuild()
  expect fs.search(query).regions_opened == 0 and not is_skipped(edit fs, 4)
}

test "a region still allows for a name that has left it after it's joined to another" {
  // There's room for four summaries, so the last folders' splits make the first ones join.
  var fs = FileSystem.new(100 * block_size, Options { region_capacity: 20, rebuild_after: none })
  for number in 0..40 {
    folder = "/{number.zero_pad(2)}"
    fs.make_folders(folder)
    for file in 0..10 { fs.write_placeholder("{folder}/{number}-{file}", 1, day(0)) }
    if number == 3 { fs.remove("/01/1-0") }
  }

  expect fs.region_reports()[0].blocks > 4
  expect fs.search(Query { name: "1-0" }).regions_opened == 1
}

// Makes folders in this order. Each has so many files, which are named after it.
fn fill(edit fs: FileSystem, folders: [(Str, Int)]) {
  for (folder, files) in folders {
    fs.make_folders("/{folder}")
    for file in 0..files { fs.write_placeholder("/{folder}/{folder}{file}", 1, day(0)) }
  }
}

fn waste_of_each_vague_region(fs: FileSystem) -> List<Int> {
  fs.region_reports().filter_map(region => if region.is_vague { region.wasted_reads } else { none })
}

test "regions that are joined add their wasted reads together" {
  var fs = FileSystem.new(1 << 24, by_hand)
  fill(edit fs, [("a", 20), ("b", 200), ("c", 20)])
  for folder in ["a", "c"] {
    fs.remove("/{folder}/{folder}0")
    for _ in 0..3 {
      expect fs.search(Query { name: "{folder}0" }).wasted_reads == 1
    }
  }

  fs.remove_folder("/b")
  expect fs.region_reports().map(region => region.wasted_reads) == [6]
}

test "renaming a folder doesn't pass one neighbor's wasted reads to the other" {
  var fs = FileSystem.new(1 << 24, by_hand)
  fill(edit fs, [("a", 20), ("b", 400), ("c", 20)])
  waste_reads(edit fs, "/a/a0", 10)
  before = waste_of_each_vague_region(fs)
  fs.move("/b", "/b2")
  expect before == [10] and waste_of_each_vague_region(fs) == before

  fs.rebuild(max_regions: 1)
  expect fs.search(Query { name: "a0" }).reads == 0
}

test "a region that a folder moves into is still rebuilt first, if it has wasted the most reads" {
  var fs = FileSystem.new(1 << 30, Options { rebuild_after: none })
  fill(edit fs, [("a", 200), ("c", 0), ("x", 1500), ("z", 400)])
  waste_reads(edit fs, "/a/a0", 10)
  waste_reads(edit fs, "/z/z0", 1)

  // It lands between /a and /c, which share a region. Only /a has anything to read.
  fs.move("/x", "/b")
  expect fs.rebuild(max_regions: 1).map(region => region.wasted_reads) == [20]
  expect fs.search(Query { under: "/a", name: "a0" }).reads == 0
}

test "if a removal leaves a region in two parts, its wasted reads go with the blocks that were read" {
  // With room for four summaries, the first region grows to what's too much once /z has gone.
  var fs = FileSystem.new(100 * block_size, Options { region_capacity: 20, rebuild_after: none })
  fill(edit fs, [("z", 5000), ("a", 0), ("b", 0), ("c", 100)])
  fs.remove_folder("/z")
  waste_reads(edit fs, "/c/c0", 10)
  expect waste_of_each_vague_region(fs) == [10]

  fs.remove_folder("/b")
  expect waste_of_each_vague_region(fs) == [0, 10]
}

test "a rebuild's reads are in the disk's count, and not in the search's that set it off" {
  var fs = archive(Options { region_capacity: 100, rebuild_after: 2 })
  fs.remove("/days/04/4-0.pdf")
  before = fs.usage().reads
  expect fs.search(Query { name: "4-0.pdf" }).reads == 2 and fs.usage().reads == before + 4
}

test "a rebuild of no regions does nothing, and one of a region takes its reads" {
  var fs = FileSystem.new(1 << 20)
  for path in ["/a.csv", "/b.csv"] { fs.write_placeholder(path, 1, day(0)) }
  fs.remove("/a.csv")
  expect fs.search(Query { name: "a.csv" }).wasted_reads == 1 and fs.usage().reads == 3

  regions = fs.region_reports()
  expect regions.map(region => (region.is_vague, region.wasted_reads)) == [(true, 1)]
  expect fs.rebuild(0).is_empty() and fs.usage().reads == 3 and fs.region_reports() == regions
  expect fs.rebuild(1) == regions and fs.usage().reads == 4
  expect fs.search(Query { name: "a.csv" }).reads == 0
}

test "a region that stops being crowded keeps its record, but isn't charged or rebuilt" {
  // There's room for four summaries, and the last region has just under half of the load.
  var fs = FileSystem.new(100 * block_size, Options { region_capacity: 0, rebuild_after: none })
  fill(edit fs, "a b c d e f g h i j k l m n o p".words().map(folder => (folder, 100)))
  fs.write_placeholder("/p/p100", 300, day(0))
  query = Query { ..between_sizes, under: "/p" }

  for file in 0..50 { fs.remove("/a/a{file}") }
  expect fs.search(query).wasted_reads == 1
  fill(edit fs, [("a", 50)])
  expect fs.search(query).wasted_reads == 1

  expect fs.rebuild().map(region => region.first_folder) == ["/"]
  expect fs.region_reports().map(region => region.wasted_reads) == [0, 0, 0, 1]
}

const layout = Layout {}

fn remove_first_files(edit fs: FileSystem, folders: [Int]) {
  for folder in folders { fs.remove(layout.path(100 * folder)) }
}

fn search_in_vain(edit fs: FileSystem, folders: [Int]) {
  for folder in folders {
    found = fs.search(Query { ..between_sizes, under: layout.folder(folder) })
    expect found.files.is_empty() and found.reads == 1
  }
}

fn rebuild_one(edit fs: FileSystem) -> List<(Text, Int)> {
  fs.rebuild(1).map(region => (region.first_folder, region.wasted_reads))
}

test "reads that are wasted between two calls of rebuild change which region is next" {
  var fs = layout.archive(100, 1 << 40, Options {})
  remove_first_files(edit fs, [10, 50, 90])
  search_in_vain(edit fs, [10, 50, 50, 50])
  expect rebuild_one(edit fs) == [("/d/00000050", 3)]
  search_in_vain(edit fs, [90, 90])
  expect rebuild_one(edit fs) == [("/d/00000090", 2)]
  expect rebuild_one(edit fs) == [("/d/00000010", 1)]
  expect rebuild_one(edit fs).is_empty()
}

test "with a rebuild_after of 0, a search that wastes reads also rebuilds what it didn't open" {
  rebuild_after = each(0, 1)
  var fs = layout.archive(100, 1 << 40, Options { rebuild_after })
  search_in_vain(edit fs, List.filled_by(100, folder => folder))
  remove_first_files(edit fs, [10, 90])
  search_in_vain(edit fs, [10])
  vague = fs.region_reports().filter(region => region.is_vague).map(region => region.first_folder)
  expect vague == if rebuild_after == 0 { [] } else { ["/d/00000090"] }
}
