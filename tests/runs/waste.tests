// Tallies the reads that are wasted on each block, and checks whose record they end up on.
import random { Rng }
import /core/folders { FolderId, root }
import /core/tree { PageId }
import /skipfs { FileSystem, Options, Query, block_size, folder_at, regions_of, tree_of }
import /tests/harness/changes { attempt }
import /tests/harness/checks { Capacity, new_file_system }
import /tests/harness/costs { allows_for, survey }
import /tests/harness/inputs { pick }
import /tests/harness/model { Change }
import /tests/helpers { total_waste }

// The reads that searches have wasted on each page while its region needed rebuilding.
type Tally = Map<PageId, Int>

// Removes some files, and searches the whole tree for them.
fn tally_wasted_reads(edit fs: FileSystem, edit rng: Rng) -> Tally {
  paths = fs.walk(Query {}).files.map(file => file.path)
  removed = Set.of(List.filled_by(min(paths.size, 4), _ => pick(edit rng, paths))).keys()
  for path in removed { fs.remove(path) }

  var tally = Tally()
  for _ in 0..5 * removed.size {
    query = Query { name: pick(edit rng, removed).cut_last('/').1 }
    for at, region in survey(fs) {
      if not region.needs_rebuilding() or not allows_for(fs, regions_of(fs).order.at(at), query) {
        continue
      }

      for page in region.pages {
        tally.get_or_insert(page, 0) += tree_of(fs).reads_for([page])
      }
    }

    expect fs.search(query).files.is_empty()
  }

  tally
}

// A move rebuilds the pages that it takes out of a region, which clears their record.
fn forgive_moved_pieces(edit tally: Tally, fs: FileSystem, folder: FolderId) {
  moved = tree_of(fs).pages_under(folder)
  for id in regions_of(fs).order.all() {
    pages = regions_of(fs).by_id.at(id).pages
    if pages.all(page => moved.has(page)) { continue }
    tally.retain((page, _) => not (pages.has(page) and moved.has(page)))
  }
}

// With no more on record than before, a region can't be blamed for reads that another has wasted.
test "however a change cuts and joins regions, each answers for the reads wasted on its blocks" (
  seed: u32,
  capacity: Capacity,
) {
  set_time_limit(120s)
  var rng = random.new(seed), folders: List<Text> = [""]
  options = Options { region_capacity: capacity, rebuild_after: none }
  var fs = new_file_system(each(300, 1 << 20) * block_size, options)
  for number in 0..40 {
    folder = "{pick(edit rng, folders.first_items(1 + rng.below(40)))}/{rng.below(100)}-{number}"
    folders.push(folder)
    fs.make_folders(folder)
    for file in 0..rng.below(3) * rng.below(12) {
      fs.write_placeholder("{folder}/{number}-{file.zero_pad(rng.below(900))}", 1, Moment.epoch())
    }
  }

  for round in 0..20 {
    fs.rebuild()
    var tally = tally_wasted_reads(edit fs, edit rng)
    recorded = total_waste(fs)
    expect recorded == tally.values().sum()

    folders = tree_of(fs)
      .pages_under(root)
      .map(page => tree_of(fs).path_of(tree_of(fs).pages.at(page).folder))
    folder = pick(edit rng, folders)
    file = pick(edit rng, fs.walk(Query {}).files.map(file => file.path))
    change: Change = match rng.below(6) {
      0 => :remove(file)
      1 => :remove_folder(folder)
      2 => :move(folder, "{folder}{round}")
      else => :move(folder, "{pick(edit rng, folders)}/{rng.below(100)}")
    }

    if change is :move(_, _) {
      top = folder_at(fs, folder)
      forgive_moved_pieces(edit tally, fs, top)
    }

    _ = attempt(edit fs, change)
    expect total_waste(fs) <= recorded
    for id in regions_of(fs).order.all() {
      region = regions_of(fs).by_id.at(id)
      expect region.wasted_reads >= region.pages.sum(page => tally.get(page) else 0)
    }
  }
}
