// Makes long runs of random changes to both the file system and a plain model of it.
import random { Rng }
import ./core/bloom { NameFilter, any_extension, extension_key, name_key }
import ./core/bounds { Bounds, Range }
import ./core/detail { grade_of }
import ./core/kinds { other_kind }
import ./core/query { matches }
import ./core/summary { Summary }
import ./core/tree { PageId }
import ./tests/helpers { load_of, total_waste }
import ./tests/inputs { Variety, pick, random_file, random_name, random_query }
import ./tests/model { Change, Model, Stored }
import ./tests/numbered { between_sizes, size_of }

// Now and then, adds a slash or two to the end of a path.
fn spelled(edit rng: Rng, path: Str) -> Text {
  "{path}{"/".repeat(if rng.chance(0.1) { rng.between(1, 2) } else { 0 })}"
}

fn random_change(edit rng: Rng, model: Model, variety: Variety) -> Change {
  match random_bare_change(edit rng, model, variety) {
    :make_folders(path) => :make_folders(spelled(edit rng, path))
    :write(path, file) => :write(spelled(edit rng, path), file)
    :remove(path) => :remove(spelled(edit rng, path))
    :remove_folder(path) => :remove_folder(spelled(edit rng, path))
    :move(from, to) => :move(spelled(edit rng, from), spelled(edit rng, to))
  }
}

fn random_bare_change(edit rng: Rng, model: Model, variety: Variety) -> Change {
  folders = model.folders.keys()
  folder = pick(edit rng, folders)
  file = pick(edit rng, model.files.keys())
  parent = pick(edit rng, if rng.chance(0.5) { folders.first_items(2) } else { folders })
  fresh = "{parent}/{random_name(edit rng, variety)}"
  anything = pick(edit rng, [folder, file, fresh, "{file}/x", "{fresh}/x"])
  match rng.below(100) {
    0..=11 => :make_folders("{parent}/{rng.below(30)}")
    12..=14 => :make_folders(anything)
    15..=54 => :write(fresh, random_file(edit rng, variety))
    55..=61 => :write(anything, random_file(edit rng, variety))
    62..=70 => :remove(file)
    71..=72 => :remove(anything)
    73..=75 => :remove_folder(if rng.chance(0.5) { folder } else { anything })
    76..=87 => :move(folder, "{parent}/{rng.below(30)}")
    88..=94 => :move(file, fresh)
    95..=96 => :move(anything, fresh)
    else => :move(folder, anything)
  }
}

fn attempt(edit fs: FileSystem, change: Change) -> Reason? {
  {
    match change {
      :make_folders(path) => fs.make_folders(path)
      :write(path, file) => match file.contents {
        some(contents) => fs.write(path, contents, file.modified)
        none => fs.write_placeholder(path, file.size, file.modified)
      }
      :remove(path) => fs.remove(path)
      :remove_folder(path) => fs.remove_folder(path)
      :move(from, to) => fs.move(from, to)
    }
  } catch error {
    return error.reason
  }

  none
}

// No folder's list takes more than one block, and one for each whole 1,024 bytes of its entries.
fn check_room(fs: FileSystem) {
  fs.tree.folders.each_under(root, folder => {
    var bytes = 0
    for position in 0..=folder.later_pages().size {
      block = fs.tree.pages.at(folder.page_at(position)).block
      for index in 0..block.count { bytes += 22 + block.entry_at(index).name.size }
    }

    expect 1 + folder.later_pages().size <= 1 + bytes / 1024
  })
}

fn check_change(edit fs: FileSystem, edit model: Model, change: Change) {
  free_bytes = fs.usage().free_bytes
  regions = fs.region_reports()
  refusal = attempt(edit fs, change)
  if refusal == :disk_full {
    // No change here needs more than two blocks of contents and one of entries.
    expect model.refusal(change) is none and free_bytes < 3 * block_size
  } else {
    expect refusal == model.refusal(change)
  }

  check_room(fs)
  if refusal is none { return model.apply(change) }
  expect fs.usage().free_bytes == free_bytes and fs.region_reports() == regions
}

// Whether a region's ranges, filters and detail allow for a match, with none of the shortcuts.
fn allows_for(fs: FileSystem, id: RegionId, query: Query) -> Bool {
  summary = fs.regions.by_id.at(id).summary
  (sizes, dates) = (summary.bounds.sizes, summary.bounds.dates)
  since = query.changed_since?.micros() else Int.min_value()
  before = query.changed_before?.micros() else Int.max_value()
  if max(sizes.low, query.min_size) > min(sizes.high, query.max_size) { return false }
  if max(dates.low, since) > min(dates.high, before - 1) { return false }
  if query.name is some(name) and not fs.regions.name_filter(fs.tree, id).may_have(name_key(name)) {
    return false
  }

  keys = query.extensions.map(wanted => wanted.map(extension => extension_key(extension)))
  if keys is some(wanted) and not wanted.any(key => summary.extensions.may_have(key)) {
    return false
  }

  detail = summary.detail else return true
  shared = Range { low: max(dates.low, since), high: min(dates.high, before - 1) }
  grade = grade_of(max(query.min_size, 0))
  wanted = keys else return detail.may_have(any_extension, grade, shared)
  wanted.any(key => detail.may_have(key, grade, shared))
}

fn bytes_per_summary(fs: FileSystem) -> Int {
  if fs.regions.is_detailed { 2048 } else { 1024 }
}

fn has_match(fs: FileSystem, page: PageId, query: Query) -> Bool {
  block = fs.tree.pages.at(page).block
  any index in 0..block.count { matches(query, block.entry_at(index)) }
}

// A region as it was at some moment.
data Seen { report: RegionReport, pages: List<PageId>, is_crowded: Bool }

fn Seen.needs_rebuilding(self) -> Bool { @report.is_vague or @is_crowded }

fn Seen.is_fresh(self) -> Bool { not @needs_rebuilding() and @report.wasted_reads == 0 }

fn Seen.is_due(self, limit: Int) -> Bool { @needs_rebuilding() and @report.wasted_reads >= limit }

// Works out from NOTES.md's rule how much a region can hold and not be crowded.
fn load_limit(fs: FileSystem) -> Int {
  total = fs.region_reports().sum(load_of)
  max(fs.regions.capacity, (2 * total).ceil_div(fs.usage().summary_budget / bytes_per_summary(fs)))
}

fn survey(fs: FileSystem) -> List<Seen> {
  (reports, limit) = (fs.region_reports(), load_limit(fs))
  List.filled_by(reports.size, at => Seen {
    report: reports[at],
    pages: fs.regions.by_id.at(fs.regions.order.at(at)).pages,
    is_crowded: reports[at].blocks > 1 and load_of(reports[at]) > limit,
  })
}

// Works out from NOTES.md's rules what a search should cost, and each region's record after it.
fn expected_costs(fs: FileSystem, top: FolderId, query: Query) -> (Found, List<Seen>) {
  scope = Set.of(fs.tree.pages_under(top).map(page => page.number))
  var costs = Found {}, regions = survey(fs)
  for at, id in fs.regions.order.all() {
    pages = fs.regions.by_id.at(id).pages.filter(page => scope.has(page.number))
    if pages.is_empty() { continue }
    if not allows_for(fs, id, query) {
      costs.regions_skipped += 1
      continue
    }

    reads = pages.count(page => fs.tree.pages.at(page).block.count > 0)
    costs.regions_opened += 1
    costs.reads += reads
    if pages.any(page => has_match(fs, page, query)) { continue }
    costs.wasted_reads += reads
    if regions[at].needs_rebuilding() { regions[at].report.wasted_reads += reads }
  }

  (costs, regions)
}

// Checks that the regions with these reports have been rebuilt. No others may have changed, unless
// they were joined to make room for the parts of a crowded one.
fn check_rebuilt(fs: FileSystem, before: [Seen], reports: [RegionReport]) {
  (after, usage) = (survey(fs), fs.usage())
  expect usage.summary_bytes <= usage.summary_budget
  may_have_joined = usage.summary_bytes == usage.summary_budget
    and before.any(region => region.is_crowded and reports.has(region.report))
  if reports.is_empty() {
    expect after == before
    return
  }

  var pending = copy reports
  for region in before {
    heirs = after.filter(heir => heir.pages.any(page => region.pages.has(page)))
    if not region.is_crowded { expect heirs.size == 1 }
    if region.needs_rebuilding()
        and heirs.all(heir => heir.is_fresh())
        and pending.find(region.report) is some(at) {
      pending.remove(at)
      expect may_have_joined or heirs.flat_map(heir => heir.pages) == region.pages
    } else {
      expect heirs == [region] or (may_have_joined and heirs.all(heir => not heir.is_crowded))
    }
  }

  expect pending.is_empty()
}

fn check_search(edit fs: FileSystem, model: Model, query: Query) {
  expect checked_search(edit fs, query) == model.search(query)
}

// Returns what a search finds, and checks it against a walk and the rules for its costs.
fn checked_search(edit fs: FileSystem, query: Query) -> List<File> {
  top = fs.tree.folder_at(query.under)
  (costs, charged) = expected_costs(fs, top, query)
  found = fs.search(query)
  walked = fs.walk(query)
  expect found.files == walked.files and found.reads <= walked.reads
  expect Found { ..found, files: [] } == costs

  var due = List<Seen>()
  if costs.wasted_reads > 0 and fs.regions.rebuild_after is some(limit) {
    due = charged.filter(region => region.is_due(limit))
    expect not survey(fs).any(region => region.is_due(limit))
  }

  check_rebuilt(fs, charged, due.map(region => region.report))
  found.files
}

fn check_rebuild(edit fs: FileSystem, max_regions: Size?) {
  (before, recorded) = (survey(fs), total_waste(fs))
  needy = before.filter(region => region.needs_rebuilding())
  worst = needy.map(region => region.report.wasted_reads).sorted().reversed()
  reports = fs.rebuild(max_regions)
  expect reports.map(report => report.wasted_reads)
    == worst.first_items(max_regions else worst.size)
  check_rebuilt(fs, before, reports)

  // Another region is rebuilt along with a part only if there were no two others to join.
  if total_waste(fs) != recorded - reports.sum(report => report.wasted_reads) {
    after = survey(fs)
    for at in 1..after.size {
      if not before.has(after[at - 1]) or not before.has(after[at]) { continue }
      expect load_of(after[at - 1].report) + load_of(after[at].report) > load_limit(fs)
    }
  }

  if max_regions is not none { return }

  reads = fs.usage().reads
  expect not survey(fs).any(region => region.needs_rebuilding())
  expect fs.rebuild().is_empty() and fs.usage().reads == reads
}

// Whatever the order remembers of earlier joins, it still offers neighbors with the lightest first.
fn check_pairs(fs: FileSystem) {
  loads = fs.region_reports().map(load_of)
  var order = copy fs.regions.order
  var pairs = List.filled_by(loads.size - 1, at => loads[at] + loads[at + 1])

  // Once a pair has been offered, it's made heavier than any real one, so that the next comes up. A
  // rank that rises needs no word to the order, so this leaves any wrong floor there to be found.
  heavier_than_any = loads.sum() + 1
  for at in List.filled_by(pairs.size, at => at).sorted_by(at => pairs[at]) {
    expect order.best_pair((id, _) => (pairs[fs.regions.order.position_of(id)], 0)) == at
    pairs[at] = heavier_than_any
  }
}

// A fault in the regions might take a rare query to show, so this looks at them directly.
fn check_regions(edit fs: FileSystem) {
  check_pairs(fs)
  regions = fs.regions.order.all().map(id => fs.regions.by_id.at(id))
  expect regions.size == fs.regions.by_id.size()
  expect fs.usage().summary_bytes == bytes_per_summary(fs) * regions.size
  expect regions.flat_map(region => region.pages) == fs.tree.pages_under(root)

  for id in fs.regions.order.all() {
    region = fs.regions.by_id.at(id)
    var exact = Summary.new(fs.regions.is_detailed), exact_names = NameFilter {}, file_count = 0
    for page in region.pages {
      block = fs.tree.pages.at(page).block
      for index in 0..block.count {
        file = block.entry_at(index)
        exact.add(file, fs.tree.kinds.kind_of(file.name), fs.tree.kinds)
        exact_names.add(name_key(file.name))
        file_count += 1
      }
    }

    names = fs.regions.name_filter(fs.tree, id)
    var widened = copy region.summary, widened_names = copy names
    widened.add_all(exact)
    widened_names.add_all(exact_names)
    expect widened == region.summary and widened_names == names
    expect file_count == region.file_count and region.read_count == fs.tree.reads_for(region.pages)
    if region.is_vague { continue }

    // A rebuild may leave a bucket that no file has. It's never a reason to open a region.
    expect Bounds { ..region.summary.bounds, buckets: exact.bounds.buckets } == exact.bounds
    expect region.summary.extensions == exact.extensions and region.summary.detail == exact.detail
    expect names == exact_names
  }
}

fn check_contents(edit fs: FileSystem, model: Model) {
  for path, file in model.files {
    expect fs.stat(path) == Stat { size: file.size, modified: file.modified }
    if file.contents is some(contents) { expect fs.read(path).into_text() == contents }
  }

  expect fs.tree.folders.size() == model.folders.size
  for folder in model.folders { expect fs.list(folder) succeeds }

  content_blocks = model.files.values().sum(file => (file.contents?.size else 0).ceil_div(4092))
  expect fs.usage().used_bytes == block_size * (fs.tree.pages.size() + content_blocks)
}

fn take_steps(edit fs: FileSystem, edit model: Model, edit rng: Rng, variety: Variety, steps: Int) {
  for step in 1..=steps {
    check_change(edit fs, edit model, random_change(edit rng, model, variety))
    check_search(edit fs, model, random_query(edit rng, model, variety))
    if step % 5 == 0 { check_regions(edit fs) }
    if step % 30 == 0 { check_rebuild(edit fs, rng.below(4)) }
  }

  check_rebuild(edit fs, none)
  check_search(edit fs, model, Query { under: "" })
  check_contents(edit fs, model)
}

// Every run is made with both kinds of summary.
fn new_file_system(disk_size: DiskSize, options: Options = Options {}) -> FileSystem {
  FileSystem.new(disk_size, Options { ..options, detailed_summaries: each(false, true) })
}

fn run(seed: u32, blocks: Int, options: Options, variety: Variety) {
  var rng = random.new(seed), model = Model {}, fs = new_file_system(blocks * block_size, options)
  take_steps(edit fs, edit model, edit rng, variety, 200)
}

type Capacity = Int where 0 <= it <= 120

test "it agrees with the model on a roomy disk" (seed: u32, capacity: Capacity) {
  set_time_limit(120s)
  run(seed, 1 << 20, Options { region_capacity: capacity, rebuild_after: 4 }, each(Variety.all))
}

test "it agrees with the model when there's room for only a few summaries" (seed: u32) {
  set_time_limit(120s)
  run(seed, 300, Options { region_capacity: 10, rebuild_after: none }, each(Variety.all))
}

test "it agrees with the model on a disk that fills up" (seed: u32) {
  set_time_limit(120s)
  run(seed, 100, Options { region_capacity: 30, summary_percent: 80 }, each(Variety.all))
}

// It starts with blocks of over 64 entries, over 64 regions, and more extensions than there are
// kinds, each of which has code of its own.
test "it agrees with the model on a crowded tree" (seed: u32) {
  set_time_limit(120s)
  var rng = random.new(seed), model = Model {}
  var fs = new_file_system(1 << 32, Options { region_capacity: 12, rebuild_after: each(0, 2) })
  for folder in 0..70 {
    model.apply(:make_folders("/{folder}"))
    fs.make_folders("/{folder}")
    for number in 0..if folder == 0 { 300 } else { 3 } {
      name = "{number}{random_name(edit rng, :wide).last_bytes(12)}"
      check_change(edit fs, edit model, :write("/{folder}/{name}", random_file(edit rng, :wide)))
    }
  }

  var kinds = copy fs.tree.kinds
  expect fs.regions.order.size() > 64 and kinds.add("a.late") == other_kind
  expect fs.tree.pages_under(root).any(page => fs.tree.pages.at(page).block.count > 64)
  take_steps(edit fs, edit model, edit rng, :wide, 60)
}

// Subfolders are kept in runs of up to 256, and paths of over 255 bytes aren't remembered.
test "it agrees with the model on a tree that's wide and deep" (seed: u32) {
  set_time_limit(120s)
  var rng = random.new(seed), model = Model {}, fs = new_file_system(1 << 32)
  var folders = List.filled_by(400, number => "/wide/{number}"), deep = "/wide/0"
  for _ in 0..12 {
    deep.add("/{"é".repeat(rng.between(10, 20))}")
    folders.push(deep)
  }

  rng.shuffle(edit folders)
  for folder in folders {
    file = Change.write("{folder}/file", random_file(edit rng, :wide))
    for change in [Change.make_folders(folder), file] {
      expect attempt(edit fs, change) is none
      model.apply(change)
    }
  }

  check_change(edit fs, edit model, :move("/wide", "/moved"))
  for folder in folders { expect fs.list(folder) fails Error { reason: :missing, .. } }
  check_search(edit fs, model, Query { under: "/moved" })
  take_steps(edit fs, edit model, edit rng, :wide, 20)
}

// The reads that searches have wasted on each page while its region needed rebuilding.
type Tally = Map<PageId, Int>

// Removes some files, and searches the whole tree for them.
fn tally_wasted_reads(edit fs: FileSystem, edit rng: Rng) -> Tally {
  paths = fs.walk(Query {}).files.map(file => file.path)
  removed = Set.of(List.filled_by(min(paths.size, 4), _ => pick(edit rng, paths))).keys()
  for path in removed { fs.remove(path) }

  var tally = Tally()
  for _ in 0..5 * removed.size {
    query = Query { name: pick(edit rng, removed).cut_last('/').1 }
    for at, region in survey(fs) {
      if not region.needs_rebuilding() or not allows_for(fs, fs.regions.order.at(at), query) {
        continue
      }

      for page in region.pages { tally.get_or_insert(page, 0) += fs.tree.reads_for([page]) }
    }

    expect fs.search(query).files.is_empty()
  }

  tally
}

// A move rebuilds the pages that it takes out of a region, which clears their record.
fn forgive_moved_pieces(edit tally: Tally, fs: FileSystem, folder: FolderId) {
  moved = fs.tree.pages_under(folder)
  for id in fs.regions.order.all() {
    pages = fs.regions.by_id.at(id).pages
    if pages.all(page => moved.has(page)) { continue }
    tally.retain((page, _) => not (pages.has(page) and moved.has(page)))
  }
}

// With no more on record than before, a region can't be blamed for reads that another has wasted.
test "however a change cuts and joins regions, each answers for the reads wasted on its blocks" (
  seed: u32,
  capacity: Capacity,
) {
  set_time_limit(120s)
  var rng = random.new(seed), folders: List<Text> = [""]
  options = Options { region_capacity: capacity, rebuild_after: none }
  var fs = new_file_system(each(300, 1 << 20) * block_size, options)
  for number in 0..40 {
    folder = "{pick(edit rng, folders.first_items(1 + rng.below(40)))}/{rng.below(100)}-{number}"
    folders.push(folder)
    fs.make_folders(folder)
    for file in 0..rng.below(3) * rng.below(12) {
      fs.write_placeholder("{folder}/{number}-{file.zero_pad(rng.below(900))}", 1, Moment.epoch())
    }
  }

  for round in 0..20 {
    fs.rebuild()
    var tally = tally_wasted_reads(edit fs, edit rng)
    recorded = total_waste(fs)
    expect recorded == tally.values().sum()

    folders = fs.tree.pages_under(root).map(page => fs.tree.path_of(fs.tree.pages.at(page).folder))
    folder = pick(edit rng, folders)
    file = pick(edit rng, fs.walk(Query {}).files.map(file => file.path))
    change: Change = match rng.below(6) {
      0 => :remove(file)
      1 => :remove_folder(folder)
      2 => :move(folder, "{folder}{round}")
      else => :move(folder, "{pick(edit rng, folders)}/{rng.below(100)}")
    }

    if change is :move(_, _) {
      top = fs.tree.folder_at(folder)
      forgive_moved_pieces(edit tally, fs, top)
    }

    _ = attempt(edit fs, change)
    expect total_waste(fs) <= recorded
    for id in fs.regions.order.all() {
      region = fs.regions.by_id.at(id)
      expect region.wasted_reads >= region.pages.sum(page => tally.get(page) else 0)
    }
  }
}

// For each region, its wasted reads and the paths of its files.
fn records_and_files(edit fs: FileSystem) -> List<(Int, List<Text>)> {
  paths = fs.walk(Query {}).files.map(file => file.path)
  var regions = List<(Int, List<Text>)>(), first = 0
  for report in fs.region_reports() {
    regions.push((report.wasted_reads, copy paths[first..][..report.files]))
    first += report.files
  }

  regions
}

// Removes a file, and checks that each region's wasted reads are still with its other files.
fn check_removal(edit fs: FileSystem, edit model: Model, path: Text) {
  (before, recorded) = (records_and_files(edit fs), total_waste(fs))
  check_change(edit fs, edit model, :remove(path))
  expect not model.files.has(path) and total_waste(fs) <= recorded

  after = records_and_files(edit fs)
  for (wasted_reads, paths) in before {
    if wasted_reads == 0 or paths == [path] { continue }
    heirs = after.filter(((_, held)) => paths.any(each => held.has(each)))
    expect heirs.sum(heir => heir.0) >= wasted_reads
  }
}

test "however a folder is cleared out, it gives its blocks back and keeps its other files" (
  seed: u32,
  capacity: Capacity,
) {
  set_time_limit(120s)
  var rng = random.new(seed), model = Model {}
  options = Options { region_capacity: capacity, rebuild_after: none }
  var fs = new_file_system(each(100, 1 << 20) * block_size, options)
  for folder in ["/in", "/out"] { check_change(edit fs, edit model, :make_folders(folder)) }

  longest = [200, 500, 1020][rng.below(3)]
  var paths = List.filled_by(80, at => "/in/{at.zero_pad(4)}{"n".repeat(rng.below(longest + 1))}")
  if rng.chance(0.5) { rng.shuffle(edit paths) }
  for path in paths {
    file = Stored { ..random_file(edit rng, :wide), size: 1 + rng.below(40), contents: none }
    check_change(edit fs, edit model, :write(path, file))
  }

  // It goes through them in passes, from either end or in no order, and each pass leaves a few.
  while not paths.is_empty() {
    if rng.chance(0.5) { paths.reverse() }
    var left = List<Text>()
    for path in paths {
      match rng.below(4) {
        0 => left.push(path)
        1 => check_change(edit fs, edit model, :move(path, path.replace("/in/", "/out/")))
        else => check_removal(edit fs, edit model, path)
      }

      check_search(edit fs, model, Query { under: "", name: path.cut_last('/').1 })
      check_search(edit fs, model, random_query(edit rng, model, :wide))
      check_regions(edit fs)
      if rng.chance(0.1) { check_rebuild(edit fs, rng.below(4)) }
    }

    paths = left
  }

  check_contents(edit fs, model)
}

// The share has room for 4 to 12 summaries, so what counts as crowded rises and falls with the
// load.
test "however an archive grows and shrinks, its crowded regions are rebuilt like vague ones" (
  seed: u32,
) {
  set_time_limit(120s)
  var rng = random.new(seed), model = Model {}
  options = Options { region_capacity: rng.below(40), rebuild_after: each(none, 0, 6) }
  var fs = new_file_system(100 * rng.between(1, 3) * block_size, options)
  for round in 0..8 {
    for _ in 0..if round % 2 == 0 { 40 } else { 3 } {
      folder = "/{rng.below(8)}/{rng.below(10)}"
      check_change(edit fs, edit model, :make_folders(folder))
      for _ in 0..rng.below(3) {
        file = Stored { ..random_file(edit rng, :narrow), size: 1 + rng.below(40), contents: none }
        check_change(edit fs, edit model, :write("{folder}/{rng.below(30)}", file))
      }
    }

    for _ in 0..rng.below(6) {
      check_change(edit fs, edit model, :remove_folder("/{rng.below(8)}"))
      check_change(edit fs, edit model, :remove(pick(edit rng, model.files.keys())))
      for _ in 0..3 {
        check_search(edit fs, model, random_query(edit rng, model, :narrow))
      }

      if rng.chance(0.4) {
        check_rebuild(edit fs, if rng.chance(0.2) { none } else { 1 })
      }

      check_regions(edit fs)
    }
  }
}

// Emptying one-block folders lowers the limit and frees no summary, so a split has to join others.
test "a crowded region's parts stay exact when the summaries' share has no room for them" (
  seed: u32,
) {
  set_time_limit(120s)
  var rng = random.new(seed)
  options = Options { region_capacity: 0, rebuild_after: each(none, 12, 25) }
  var fs = new_file_system(100 * rng.between(1, 2) * block_size, options)
  for round in 0..6 {
    fs.remove_folder("/top") catch Error { reason: :missing, .. } {}
    folders = List.filled_by(rng.between(8, 24), at => "/top/{at.zero_pad(2)}")
    for folder in folders {
      fs.make_folders(folder)
      for file in 0..100 {
        fs.write_placeholder("{folder}/{file}", size_of(file), Moment.epoch())
      }
    }

    first_kept = rng.below(folders.size)
    kept = folders[first_kept..].first_items(rng.between(2, 6))
    for folder in folders {
      if kept.has(folder) { continue }
      for file in 2..100 { fs.remove("{folder}/{file}") }
    }

    for _ in 0..30 {
      under = pick(edit rng, if rng.chance(0.5) { kept } else { folders + ["/"] })
      expect checked_search(edit fs, Query { ..between_sizes, under }).is_empty()
    }

    check_rebuild(edit fs, if round % 3 == 0 { none } else { 1 })
    check_regions(edit fs)
  }
}

// The two disks have room for equally many blocks and summaries, so their regions are the same.
test "detailed summaries cost no reads to keep, and only ever save a search some" (
  seed: u32,
  capacity: Capacity,
) {
  set_time_limit(120s)
  (scale, variety) = (each(1, 49), each(Variety.all))
  options = Options { region_capacity: capacity, rebuild_after: none }
  var rng = random.new(seed), model = Model {}
  var basic = FileSystem.new(100 * scale * block_size, options)
  var detailed = FileSystem.new(101 * scale * block_size, Options {
    ..options,
    summary_percent: 2,
    detailed_summaries: true,
  })

  for step in 1..=200 {
    change = random_change(edit rng, model, variety)
    refusal = attempt(edit basic, change)
    expect attempt(edit detailed, change) == refusal
    if refusal is none { model.apply(change) }
    if step % 30 == 0 { expect detailed.rebuild() == basic.rebuild() }
    expect detailed.region_reports() == basic.region_reports()
    expect detailed.usage().reads == basic.usage().reads

    // A search would charge the two differently, so it's made on copies.
    var basic_copy = copy basic, detailed_copy = copy detailed
    query = random_query(edit rng, model, variety)
    (before, after) = (basic_copy.search(query), detailed_copy.search(query))
    expect after.files == before.files and after.regions_opened <= before.regions_opened
    expect after.reads - after.wasted_reads == before.reads - before.wasted_reads
    expect after.wasted_reads <= before.wasted_reads
  }
}

fn check_new_share(edit fs: FileSystem, blocks: Int, percent: Percent) {
  (before, reports) = (fs.usage(), fs.region_reports())
  (share, recorded) = (blocks * percent / 100 * block_size, total_waste(fs))
  free_bytes = blocks * block_size - share - before.used_bytes
  if free_bytes < 0 {
    expect fs.set_summary_percent(percent) fails Error { reason: :disk_full, path: "" }
    expect fs.usage() == before and fs.region_reports() == reports
    return
  }

  earlier = survey(fs)
  fs.set_summary_percent(percent)
  summary_bytes = min(before.summary_bytes, share)
  expect fs.usage() == Usage { ..before, free_bytes, summary_bytes, summary_budget: share }
  expect total_waste(fs) == recorded
  if before.summary_bytes <= share { expect fs.region_reports() == reports }

  // A join makes no region crowded, or vague unless a part of it was.
  for region in survey(fs) {
    parts = earlier.filter(part => region.pages.has(part.pages[0]))
    expect parts.flat_map(part => part.pages) == region.pages
    expect region.report.is_vague == parts.any(part => part.report.is_vague)
    expect parts.size == 1 or not region.is_crowded
  }
}

// The least share has room for 2 to 8 summaries, and the largest leaves next to no room for files.
test "it agrees with the model while the share rises and falls" (seed: u32) {
  set_time_limit(120s)
  var rng = random.new(seed), model = Model {}
  (blocks, variety) = (100 + rng.below(200), each(Variety.all))
  rebuild_after: Size? = if rng.chance(0.3) { none } else { rng.below(8) }
  options = Options { region_capacity: rng.below(30), summary_percent: 20, rebuild_after }
  var fs = new_file_system(blocks * block_size + rng.below(block_size), options)
  for step in 1..=200 {
    check_change(edit fs, edit model, random_change(edit rng, model, variety))
    if rng.chance(0.15) {
      check_new_share(edit fs, blocks, if rng.chance(0.4) { 1 } else { 1 + rng.below(99) })
      check_regions(edit fs)
    }

    check_search(edit fs, model, random_query(edit rng, model, variety))
    if step % 30 == 0 { check_rebuild(edit fs, rng.below(4)) }
    usage = fs.usage()
    expect usage.used_bytes + usage.free_bytes + usage.summary_budget == blocks * block_size
  }

  check_rebuild(edit fs, none)
  check_search(edit fs, model, Query { under: "" })
  check_contents(edit fs, model)
}
