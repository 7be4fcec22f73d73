// Looks inside a file system, which no other file of tests can do by itself. The runs in
// tests/runs call on these as they go.
import ./core/bloom { NameFilter, name_key }
import ./core/bounds { Bounds }
import ./core/summary { Summary }
import ./tests/helpers { load_of }

pub fn tree_of(fs: FileSystem) -> read Tree { fs.tree }

pub fn regions_of(fs: FileSystem) -> read Regions { fs.regions }

// Finds a folder that exists, without counting a read or remembering its path.
pub fn folder_at(fs: FileSystem, path: Str) -> FolderId {
  var folder = root
  for name in path.split('/') {
    if name.is_empty() { continue }
    folder = fs.tree.folders.subfolder(folder, name) else panic("the folder exists")
  }

  folder
}

// No folder's list takes more than one block, and one for each whole 1,024 bytes of its entries.
pub fn check_room(fs: FileSystem) {
  fs.tree.folders.each_under(root, folder => {
    var bytes = 0
    for position in 0..=folder.later_pages().size {
      block = fs.tree.pages.at(folder.page_at(position)).block
      for index in 0..block.count { bytes += 22 + block.entry_at(index).name.size }
    }

    expect 1 + folder.later_pages().size <= 1 + bytes / 1024
  })
}

pub fn bytes_per_summary(fs: FileSystem) -> Int {
  if fs.regions.is_detailed { 2048 } else { 1024 }
}

// Whatever the order remembers of earlier joins, it still offers neighbors with the lightest first.
fn check_pairs(fs: FileSystem) {
  loads = fs.region_reports().map(load_of)
  var order = copy fs.regions.order
  var pairs = List.filled_by(loads.size - 1, at => loads[at] + loads[at + 1])

  // Once a pair has been offered, it's made heavier than any real one, so that the next comes up. A
  // rank that rises needs no word to the order, so this leaves any wrong floor there to be found.
  heavier_than_any = loads.sum() + 1
  for at in List.filled_by(pairs.size, at => at).sorted_by(at => pairs[at]) {
    expect order.best_pair((id, _) => (pairs[fs.regions.order.position_of(id)], 0)) == at
    pairs[at] = heavier_than_any
  }
}

// A fault in the regions might take a rare query to show, so this looks at them directly.
pub fn check_regions(fs: FileSystem) {
  check_pairs(fs)
  regions = fs.regions.order.all().map(id => fs.regions.by_id.at(id))
  expect regions.size == fs.regions.by_id.size()
  expect fs.usage().summary_bytes == bytes_per_summary(fs) * regions.size
  expect regions.flat_map(region => region.pages) == fs.tree.pages_under(root)

  for id in fs.regions.order.all() {
    region = fs.regions.by_id.at(id)
    var exact = Summary.new(fs.regions.is_detailed), exact_names = NameFilter {}, file_count = 0
    for page in region.pages {
      block = fs.tree.pages.at(page).block
      for index in 0..block.count {
        file = block.entry_at(index)
        exact.add(file, fs.tree.kinds.kind_of(file.name), fs.tree.kinds)
        exact_names.add(name_key(file.name))
        file_count += 1
      }
    }

    names = fs.regions.name_filter(fs.tree, id)
    var widened = copy region.summary, widened_names = copy names
    widened.add_all(exact)
    widened_names.add_all(exact_names)
    expect widened == region.summary and widened_names == names
    expect file_count == region.file_count and region.read_count == fs.tree.reads_for(region.pages)
    if region.is_vague { continue }

    // A rebuild may leave a bucket that no file has. It's never a reason to open a region.
    expect Bounds { ..region.summary.bounds, buckets: exact.bounds.buckets } == exact.bounds
    expect region.summary.extensions == exact.extensions and region.summary.detail == exact.detail
    expect names == exact_names
  }
}
