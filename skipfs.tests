// Looks inside a file system, which no other file of tests can do by itself.
import random { Rng }
import ./core/bloom { NameFilter, name_key }
import ./core/bounds { Bounds }
import ./core/kinds { other_kind }
import ./core/summary { Summary }
import ./core/tree { PageId }
import ./tests/harness/changes { attempt, random_change }
import ./tests/harness/checks {
  Capacity, check_change, check_contents, check_rebuild, check_search, checked_search,
  new_file_system, take_steps,
}
import ./tests/harness/costs { allows_for, survey }
import ./tests/harness/inputs { Variety, pick, random_file, random_name, random_query }
import ./tests/harness/model { Change, Model, Stored }
import ./tests/helpers { load_of, total_waste }
import ./tests/numbered { between_sizes, size_of }

pub fn tree_of(fs: FileSystem) -> read Tree { fs.tree }

pub fn regions_of(fs: FileSystem) -> read Regions { fs.regions }

// Finds a folder that exists, without counting a read or remembering its path.
pub fn folder_at(fs: FileSystem, path: Str) -> FolderId {
  var folder = root
  for name in path.split('/') {
    if name.is_empty() { continue }
    folder = fs.tree.folders.subfolder(folder, name) else panic("the folder exists")
  }

  folder
}

// No folder's list takes more than one block, and one for each whole 1,024 bytes of its entries.
pub fn check_room(fs: FileSystem) {
  fs.tree.folders.each_under(root, folder => {
    var bytes = 0
    for position in 0..=folder.later_pages().size {
      block = fs.tree.pages.at(folder.page_at(position)).block
      for index in 0..block.count { bytes += 22 + block.entry_at(index).name.size }
    }

    expect 1 + folder.later_pages().size <= 1 + bytes / 1024
  })
}

pub fn bytes_per_summary(fs: FileSystem) -> Int {
  if fs.regions.is_detailed { 2048 } else { 1024 }
}

// Whatever the order remembers of earlier joins, it still offers neighbors with the lightest first.
fn check_pairs(fs: FileSystem) {
  loads = fs.region_reports().map(load_of)
  var order = copy fs.regions.order
  var pairs = List.filled_by(loads.size - 1, at => loads[at] + loads[at + 1])

  // Once a pair has been offered, it's made heavier than any real one, so that the next comes up. A
  // rank that rises needs no word to the order, so this leaves any wrong floor there to be found.
  heavier_than_any = loads.sum() + 1
  for at in List.filled_by(pairs.size, at => at).sorted_by(at => pairs[at]) {
    expect order.best_pair((id, _) => (pairs[fs.regions.order.position_of(id)], 0)) == at
    pairs[at] = heavier_than_any
  }
}

// A fault in the regions might take a rare query to show, so this looks at them directly.
pub fn check_regions(fs: FileSystem) {
  check_pairs(fs)
  regions = fs.regions.order.all().map(id => fs.regions.by_id.at(id))
  expect regions.size == fs.regions.by_id.size()
  expect fs.usage().summary_bytes == bytes_per_summary(fs) * regions.size
  expect regions.flat_map(region => region.pages) == fs.tree.pages_under(root)

  for id in fs.regions.order.all() {
    region = fs.regions.by_id.at(id)
    var exact = Summary.new(fs.regions.is_detailed), exact_names = NameFilter {}, file_count = 0
    for page in region.pages {
      block = fs.tree.pages.at(page).block
      for index in 0..block.count {
        file = block.entry_at(index)
        exact.add(file, fs.tree.kinds.kind_of(file.name), fs.tree.kinds)
        exact_names.add(name_key(file.name))
        file_count += 1
      }
    }

    names = fs.regions.name_filter(fs.tree, id)
    var widened = copy region.summary, widened_names = copy names
    widened.add_all(exact)
    widened_names.add_all(exact_names)
    expect widened == region.summary and widened_names == names
    expect file_count == region.file_count and region.read_count == fs.tree.reads_for(region.pages)
    if region.is_vague { continue }

    // A rebuild may leave a bucket that no file has. It's never a reason to open a region.
    expect Bounds { ..region.summary.bounds, buckets: exact.bounds.buckets } == exact.bounds
    expect region.summary.extensions == exact.extensions and region.summary.detail == exact.detail
    expect names == exact_names
  }
}

fn run(seed: u32, blocks: Int, options: Options, variety: Variety) {
  var rng = random.new(seed), model = Model {}, fs = new_file_system(blocks * block_size, options)
  take_steps(edit fs, edit model, edit rng, variety, 200)
}

test "it agrees with the model on a roomy disk" (seed: u32, capacity: Capacity) {
  set_time_limit(120s)
  run(seed, 1 << 20, Options { region_capacity: capacity, rebuild_after: 4 }, each(Variety.all))
}

test "it agrees with the model when there's room for only a few summaries" (seed: u32) {
  set_time_limit(120s)
  run(seed, 300, Options { region_capacity: 10, rebuild_after: none }, each(Variety.all))
}

test "it agrees with the model on a disk that fills up" (seed: u32) {
  set_time_limit(120s)
  run(seed, 100, Options { region_capacity: 30, summary_percent: 80 }, each(Variety.all))
}

// It starts with blocks of over 64 entries, over 64 regions, and more extensions than there are
// kinds, each of which has code of its own.
test "it agrees with the model on a crowded tree" (seed: u32) {
  set_time_limit(120s)
  var rng = random.new(seed), model = Model {}
  var fs = new_file_system(1 << 32, Options { region_capacity: 12, rebuild_after: each(0, 2) })
  for folder in 0..70 {
    model.apply(:make_folders("/{folder}"))
    fs.make_folders("/{folder}")
    for number in 0..if folder == 0 { 300 } else { 3 } {
      name = "{number}{random_name(edit rng, :wide).last_bytes(12)}"
      check_change(edit fs, edit model, :write("/{folder}/{name}", random_file(edit rng, :wide)))
    }
  }

  var kinds = copy fs.tree.kinds
  expect fs.regions.order.size() > 64 and kinds.add("a.late") == other_kind
  expect fs.tree.pages_under(root).any(page => fs.tree.pages.at(page).block.count > 64)
  take_steps(edit fs, edit model, edit rng, :wide, 60)
}

// Subfolders are kept in runs of up to 256, and paths of over 255 bytes aren't remembered.
test "it agrees with the model on a tree that's wide and deep" (seed: u32) {
  set_time_limit(120s)
  var rng = random.new(seed), model = Model {}, fs = new_file_system(1 << 32)
  var folders = List.filled_by(400, number => "/wide/{number}"), deep = "/wide/0"
  for _ in 0..12 {
    deep.add("/{"é".repeat(rng.between(10, 20))}")
    folders.push(deep)
  }

  rng.shuffle(edit folders)
  for folder in folders {
    file = Change.write("{folder}/file", random_file(edit rng, :wide))
    for change in [Change.make_folders(folder), file] {
      expect attempt(edit fs, change) is none
      model.apply(change)
    }
  }

  check_change(edit fs, edit model, :move("/wide", "/moved"))
  for folder in folders { expect fs.list(folder) fails Error { reason: :missing, .. } }
  check_search(edit fs, model, Query { under: "/moved" })
  take_steps(edit fs, edit model, edit rng, :wide, 20)
}

// The reads that searches have wasted on each page while its region needed rebuilding.
type Tally = Map<PageId, Int>

// Removes some files, and searches the whole tree for them.
fn tally_wasted_reads(edit fs: FileSystem, edit rng: Rng) -> Tally {
  paths = fs.walk(Query {}).files.map(file => file.path)
  removed = Set.of(List.filled_by(min(paths.size, 4), _ => pick(edit rng, paths))).keys()
  for path in removed { fs.remove(path) }

  var tally = Tally()
  for _ in 0..5 * removed.size {
    query = Query { name: pick(edit rng, removed).cut_last('/').1 }
    for at, region in survey(fs) {
      if not region.needs_rebuilding() or not allows_for(fs, fs.regions.order.at(at), query) {
        continue
      }

      for page in region.pages { tally.get_or_insert(page, 0) += fs.tree.reads_for([page]) }
    }

    expect fs.search(query).files.is_empty()
  }

  tally
}

// A move rebuilds the pages that it takes out of a region, which clears their record.
fn forgive_moved_pieces(edit tally: Tally, fs: FileSystem, folder: FolderId) {
  moved = fs.tree.pages_under(folder)
  for id in fs.regions.order.all() {
    pages = fs.regions.by_id.at(id).pages
    if pages.all(page => moved.has(page)) { continue }
    tally.retain((page, _) => not (pages.has(page) and moved.has(page)))
  }
}

// With no more on record than before, a region can't be blamed for reads that another has wasted.
test "however a change cuts and joins regions, each answers for the reads wasted on its blocks" (
  seed: u32,
  capacity: Capacity,
) {
  set_time_limit(120s)
  var rng = random.new(seed), folders: List<Text> = [""]
  options = Options { region_capacity: capacity, rebuild_after: none }
  var fs = new_file_system(each(300, 1 << 20) * block_size, options)
  for number in 0..40 {
    folder = "{pick(edit rng, folders.first_items(1 + rng.below(40)))}/{rng.below(100)}-{number}"
    folders.push(folder)
    fs.make_folders(folder)
    for file in 0..rng.below(3) * rng.below(12) {
      fs.write_placeholder("{folder}/{number}-{file.zero_pad(rng.below(900))}", 1, Moment.epoch())
    }
  }

  for round in 0..20 {
    fs.rebuild()
    var tally = tally_wasted_reads(edit fs, edit rng)
    recorded = total_waste(fs)
    expect recorded == tally.values().sum()

    folders = fs.tree.pages_under(root).map(page => fs.tree.path_of(fs.tree.pages.at(page).folder))
    folder = pick(edit rng, folders)
    file = pick(edit rng, fs.walk(Query {}).files.map(file => file.path))
    change: Change = match rng.below(6) {
      0 => :remove(file)
      1 => :remove_folder(folder)
      2 => :move(folder, "{folder}{round}")
      else => :move(folder, "{pick(edit rng, folders)}/{rng.below(100)}")
    }

    if change is :move(_, _) {
      top = folder_at(fs, folder)
      forgive_moved_pieces(edit tally, fs, top)
    }

    _ = attempt(edit fs, change)
    expect total_waste(fs) <= recorded
    for id in fs.regions.order.all() {
      region = fs.regions.by_id.at(id)
      expect region.wasted_reads >= region.pages.sum(page => tally.get(page) else 0)
    }
  }
}

// For each region, its wasted reads and the paths of its files.
fn records_and_files(edit fs: FileSystem) -> List<(Int, List<Text>)> {
  paths = fs.walk(Query {}).files.map(file => file.path)
  var regions = List<(Int, List<Text>)>(), first = 0
  for report in fs.region_reports() {
    regions.push((report.wasted_reads, copy paths[first..][..report.files]))
    first += report.files
  }

  regions
}

// Removes a file, and checks that each region's wasted reads are still with its other files.
fn check_removal(edit fs: FileSystem, edit model: Model, path: Text) {
  (before, recorded) = (records_and_files(edit fs), total_waste(fs))
  check_change(edit fs, edit model, :remove(path))
  expect not model.files.has(path) and total_waste(fs) <= recorded

  after = records_and_files(edit fs)
  for (wasted_reads, paths) in before {
    if wasted_reads == 0 or paths == [path] { continue }
    heirs = after.filter(((_, held)) => paths.any(each => held.has(each)))
    expect heirs.sum(heir => heir.0) >= wasted_reads
  }
}

test "however a folder is cleared out, it gives its blocks back and keeps its other files" (
  seed: u32,
  capacity: Capacity,
) {
  set_time_limit(120s)
  var rng = random.new(seed), model = Model {}
  options = Options { region_capacity: capacity, rebuild_after: none }
  var fs = new_file_system(each(100, 1 << 20) * block_size, options)
  for folder in ["/in", "/out"] { check_change(edit fs, edit model, :make_folders(folder)) }

  longest = [200, 500, 1020][rng.below(3)]
  var paths = List.filled_by(80, at => "/in/{at.zero_pad(4)}{"n".repeat(rng.below(longest + 1))}")
  if rng.chance(0.5) { rng.shuffle(edit paths) }
  for path in paths {
    file = Stored { ..random_file(edit rng, :wide), size: 1 + rng.below(40), contents: none }
    check_change(edit fs, edit model, :write(path, file))
  }

  // It goes through them in passes, from either end or in no order, and each pass leaves a few.
  while not paths.is_empty() {
    if rng.chance(0.5) { paths.reverse() }
    var left = List<Text>()
    for path in paths {
      match rng.below(4) {
        0 => left.push(path)
        1 => check_change(edit fs, edit model, :move(path, path.replace("/in/", "/out/")))
        else => check_removal(edit fs, edit model, path)
      }

      check_search(edit fs, model, Query { under: "", name: path.cut_last('/').1 })
      check_search(edit fs, model, random_query(edit rng, model, :wide))
      check_regions(fs)
      if rng.chance(0.1) { check_rebuild(edit fs, rng.below(4)) }
    }

    paths = left
  }

  check_contents(edit fs, model)
}

// The share has room for 4 to 12 summaries, so what counts as crowded rises and falls with the
// load.
test "however an archive grows and shrinks, its crowded regions are rebuilt like vague ones" (
  seed: u32,
) {
  set_time_limit(120s)
  var rng = random.new(seed), model = Model {}
  options = Options { region_capacity: rng.below(40), rebuild_after: each(none, 0, 6) }
  var fs = new_file_system(100 * rng.between(1, 3) * block_size, options)
  for round in 0..8 {
    for _ in 0..if round % 2 == 0 { 40 } else { 3 } {
      folder = "/{rng.below(8)}/{rng.below(10)}"
      check_change(edit fs, edit model, :make_folders(folder))
      for _ in 0..rng.below(3) {
        file = Stored { ..random_file(edit rng, :narrow), size: 1 + rng.below(40), contents: none }
        check_change(edit fs, edit model, :write("{folder}/{rng.below(30)}", file))
      }
    }

    for _ in 0..rng.below(6) {
      check_change(edit fs, edit model, :remove_folder("/{rng.below(8)}"))
      check_change(edit fs, edit model, :remove(pick(edit rng, model.files.keys())))
      for _ in 0..3 {
        check_search(edit fs, model, random_query(edit rng, model, :narrow))
      }

      if rng.chance(0.4) {
        check_rebuild(edit fs, if rng.chance(0.2) { none } else { 1 })
      }

      check_regions(fs)
    }
  }
}

// Emptying one-block folders lowers the limit and frees no summary, so a split has to join others.
test "a crowded region's parts stay exact when the summaries' share has no room for them" (
  seed: u32,
) {
  set_time_limit(120s)
  var rng = random.new(seed)
  options = Options { region_capacity: 0, rebuild_after: each(none, 12, 25) }
  var fs = new_file_system(100 * rng.between(1, 2) * block_size, options)
  for round in 0..6 {
    fs.remove_folder("/top") catch Error { reason: :missing, .. } {}
    folders = List.filled_by(rng.between(8, 24), at => "/top/{at.zero_pad(2)}")
    for folder in folders {
      fs.make_folders(folder)
      for file in 0..100 {
        fs.write_placeholder("{folder}/{file}", size_of(file), Moment.epoch())
      }
    }

    first_kept = rng.below(folders.size)
    kept = folders[first_kept..].first_items(rng.between(2, 6))
    for folder in folders {
      if kept.has(folder) { continue }
      for file in 2..100 { fs.remove("{folder}/{file}") }
    }

    for _ in 0..30 {
      under = pick(edit rng, if rng.chance(0.5) { kept } else { folders + ["/"] })
      expect checked_search(edit fs, Query { ..between_sizes, under }).is_empty()
    }

    check_rebuild(edit fs, if round % 3 == 0 { none } else { 1 })
    check_regions(fs)
  }
}

// The two disks have room for equally many blocks and summaries, so their regions are the same.
test "detailed summaries cost no reads to keep, and only ever save a search some" (
  seed: u32,
  capacity: Capacity,
) {
  set_time_limit(120s)
  (scale, variety) = (each(1, 49), each(Variety.all))
  options = Options { region_capacity: capacity, rebuild_after: none }
  var rng = random.new(seed), model = Model {}
  var basic = FileSystem.new(100 * scale * block_size, options)
  var detailed = FileSystem.new(101 * scale * block_size, Options {
    ..options,
    summary_percent: 2,
    detailed_summaries: true,
  })

  for step in 1..=200 {
    change = random_change(edit rng, model, variety)
    refusal = attempt(edit basic, change)
    expect attempt(edit detailed, change) == refusal
    if refusal is none { model.apply(change) }
    if step % 30 == 0 { expect detailed.rebuild() == basic.rebuild() }
    expect detailed.region_reports() == basic.region_reports()
    expect detailed.usage().reads == basic.usage().reads

    // A search would charge the two differently, so it's made on copies.
    var basic_copy = copy basic, detailed_copy = copy detailed
    query = random_query(edit rng, model, variety)
    (before, after) = (basic_copy.search(query), detailed_copy.search(query))
    expect after.files == before.files and after.regions_opened <= before.regions_opened
    expect after.reads - after.wasted_reads == before.reads - before.wasted_reads
    expect after.wasted_reads <= before.wasted_reads
  }
}

fn check_new_share(edit fs: FileSystem, blocks: Int, percent: Percent) {
  (before, reports) = (fs.usage(), fs.region_reports())
  (share, recorded) = (blocks * percent / 100 * block_size, total_waste(fs))
  free_bytes = blocks * block_size - share - before.used_bytes
  if free_bytes < 0 {
    expect fs.set_summary_percent(percent) fails Error { reason: :disk_full, path: "" }
    expect fs.usage() == before and fs.region_reports() == reports
    return
  }

  earlier = survey(fs)
  fs.set_summary_percent(percent)
  summary_bytes = min(before.summary_bytes, share)
  expect fs.usage() == Usage { ..before, free_bytes, summary_bytes, summary_budget: share }
  expect total_waste(fs) == recorded
  if before.summary_bytes <= share { expect fs.region_reports() == reports }

  // A join makes no region crowded, or vague unless a part of it was.
  for region in survey(fs) {
    parts = earlier.filter(part => region.pages.has(part.pages[0]))
    expect parts.flat_map(part => part.pages) == region.pages
    expect region.report.is_vague == parts.any(part => part.report.is_vague)
    expect parts.size == 1 or not region.is_crowded
  }
}

// The least share has room for 2 to 8 summaries, and the largest leaves next to no room for files.
test "it agrees with the model while the share rises and falls" (seed: u32) {
  set_time_limit(120s)
  var rng = random.new(seed), model = Model {}
  (blocks, variety) = (100 + rng.below(200), each(Variety.all))
  rebuild_after: Size? = if rng.chance(0.3) { none } else { rng.below(8) }
  options = Options { region_capacity: rng.below(30), summary_percent: 20, rebuild_after }
  var fs = new_file_system(blocks * block_size + rng.below(block_size), options)
  for step in 1..=200 {
    check_change(edit fs, edit model, random_change(edit rng, model, variety))
    if rng.chance(0.15) {
      check_new_share(edit fs, blocks, if rng.chance(0.4) { 1 } else { 1 + rng.below(99) })
      check_regions(fs)
    }

    check_search(edit fs, model, random_query(edit rng, model, variety))
    if step % 30 == 0 { check_rebuild(edit fs, rng.below(4)) }
    usage = fs.usage()
    expect usage.used_bytes + usage.free_bytes + usage.summary_budget == blocks * block_size
  }

  check_rebuild(edit fs, none)
  check_search(edit fs, model, Query { under: "" })
  check_contents(edit fs, model)
}
