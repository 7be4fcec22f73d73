// The whole package without its shortcuts. It decodes every block that it reads, rebuilds every
// summary on the spot, and looks through all the regions to choose one. Tests hold the package to
// its answers and its counts, so a change to a rule is made here too. It has only the public data
// types in common with the package, and none of the code.
import skipfs { DiskSize, Error, Found, Listing, Options, Query, RegionReport, Stat, Usage }
import ./disk { block_size }
import ./entries { Entry, Metadata }
import ./errors { refusal }
import ./paths
import ./regions { Regions }
import ./tree { Spot, Tree }

pub type FileSystem { tree: Tree, regions: Regions, rebuild_after: Size? }

// Returns a file system that has only its root folder. A disk takes memory only as it fills.
pub fn FileSystem.new(disk_size: DiskSize, options: Options = Options {}) -> FileSystem {
  blocks = disk_size / block_size
  summary_blocks = blocks * options.summary_percent / 100
  tree = Tree.new(blocks - summary_blocks)
  regions = Regions.new(
    tree,
    options.region_capacity,
    summary_blocks * block_size,
    options.detailed_summaries,
  )
  FileSystem { tree, regions, rebuild_after: options.rebuild_after }
}

// Gives the summaries the share that a new file system of this size would have.
pub fn FileSystem.set_summary_percent(edit self, percent: Int) fails Error {
  usage = @usage()
  disk_size = usage.used_bytes + usage.free_bytes + usage.summary_budget
  share = FileSystem.new(disk_size, Options { summary_percent: percent }).usage().summary_budget
  if usage.used_bytes + share > disk_size { fail refusal(:disk_full, "") }
  @tree.set_capacity((disk_size - share) / block_size)
  @regions.set_share(share)
}

// Reports how the disk is used.
pub fn FileSystem.usage(self) -> Usage {
  Usage {
    used_bytes: @tree.disk.used_blocks() * block_size,
    free_bytes: @tree.disk.free_blocks() * block_size,
    summary_bytes: @regions.summary_bytes(),
    summary_budget: @regions.share,
    reads: @tree.disk.reads,
  }
}

// Makes a folder and any that are missing above it. It's fine if they all exist.
pub fn FileSystem.make_folders(edit self, path: Str) fails Error {
  names = paths.names_in(path)
  (deepest, depth) = @tree.descend(names, path)
  @tree.require_room(names.size - depth, path)

  var folder = deepest
  for name in names[depth..] {
    folder = @tree.add_folder(folder, name)
    previous = @tree.page_before(folder)
    @regions.add_page(@tree.first_page(folder), previous)
    @regions.split_if_crowded(edit @tree, previous)
  }
}

// Lists what's directly in a folder.
pub fn FileSystem.list(edit self, path: Str) -> Listing fails Error {
  folder = @tree.folder_at(path)
  var files = List<Text>()
  for page in copy @tree.folders.at(folder).pages {
    for entry in entries.all(@tree.read_page(page)) { files.push(entry.name_text()) }
  }

  Listing { folders: @tree.folders.at(folder).subfolders.keys(), files }
}

// Creates or replaces a file. Its folder has to exist.
pub fn FileSystem.write(edit self, path: Str, contents: [u8], modified: Moment) fails Error {
  @put_file(path, contents, contents.size, modified)
}

// Like `write`, for a file whose contents are kept somewhere else. It has a name, a size and a date
// to search by, and takes no blocks of its own, so millions of them fit in memory.
pub fn FileSystem.write_placeholder(edit self, path: Str, size: Size, modified: Moment)
    fails Error {
  @put_file(path, [], size, modified)
}

fn FileSystem.put_file(edit self, path: Str, contents: [u8], size: Size, modified: Moment) {
  spot = @tree.spot_at(path)
  if path.ends_with("/") { fail refusal(:not_a_folder, path) }
  @put_entry(spot, Metadata {
    size,
    modified,
    contents: @tree.replace_contents(spot, contents, path),
  })
}

fn FileSystem.put_entry(edit self, spot: Spot, metadata: Metadata) {
  if @tree.put_entry(spot, metadata) is some(added) { @regions.add_page(added, spot.page) }

  file = Entry { name: spot.name, metadata }
  if spot.file is none {
    @regions.add_file(spot.page, file)
  } else {
    @regions.replace_file(spot.page, file)
  }

  @regions.split_if_crowded(edit @tree, spot.page)
}

// Returns a file's contents. It takes `edit self`, as every call that reads the disk does, because
// reads are counted.
pub fn FileSystem.read(edit self, path: Str) -> List<u8> fails Error {
  file = @tree.file_at(path)
  if file.size > 0 and file.contents is none { fail refusal(:no_contents, path) }
  @tree.load_contents(file)
}

// Returns a file's size and date.
pub fn FileSystem.stat(edit self, path: Str) -> Stat fails Error {
  file = @tree.file_at(path)
  Stat { size: file.size, modified: file.modified }
}

// Removes a file.
pub fn FileSystem.remove(edit self, path: Str) fails Error {
  spot = @tree.spot_at(path)
  @tree.release_contents(spot.file else fail refusal(:missing, path))
  @remove_entry(spot)
}

fn FileSystem.remove_entry(edit self, spot: Spot) {
  folder = @tree.pages.at(spot.page).folder
  position = @tree.folders.at(folder).pages.find(spot.page) else panic("a folder lists its pages")
  @tree.remove_entry(spot)
  @regions.remove_file(spot.page)
  if @tree.is_spare(spot.page) {
    @regions.remove_pages(@tree, spot.page, spot.page)
    @tree.remove_spare_page(spot.page)
  }

  for at in [position, position - 1] {
    lower = @tree.folders.at(folder).pages.get(at) else continue
    upper = @tree.folders.at(folder).pages.get(at + 1) else continue
    if @tree.bytes_in(lower) + @tree.bytes_in(upper) > 2048 { continue }
    @regions.join_pages(edit @tree, lower, upper)
  }
}

// Removes a folder and everything in it.
pub fn FileSystem.remove_folder(edit self, path: Str) fails Error {
  folder = @tree.folder_at(path)
  if folder == @tree.root { fail refusal(:is_root, path) }
  @regions.remove_pages(@tree, @tree.first_page(folder), @tree.last_page(folder))
  @tree.remove_folder(folder)
}

// Moves or renames a file or a folder. `to` is its whole new path, which mustn't exist yet. Dates
// don't change, and moving a folder reads only the regions at its two ends, however large it is.
pub fn FileSystem.move(edit self, from: Str, to: Str) fails Error {
  match @tree.resolve(from) {
    :folder(folder) => {
      destination = @tree.vacant_spot_at(to)
      parent = @tree.pages.at(destination.page).folder
      if @tree.is_within(parent, folder) { fail refusal(:inside_itself, to) }
      @tree.move_folder(folder, parent, destination.name)
      @regions.follow_move(edit @tree, folder)
    }
    :spot(source) => {
      metadata = source.file else fail refusal(:missing, from)
      destination = @tree.vacant_spot_at(to)
      if to.ends_with("/") { fail refusal(:not_a_folder, to) }
      @tree.require_room(destination.blocks_needed(), to)
      @put_entry(destination, metadata)
      @remove_entry(@tree.spot_at(from))  // The new entry may have shifted the old one.
    }
  }
}

// Finds the files that match, and reads only the regions whose summaries allow for a match.
pub fn FileSystem.search(edit self, query: Query) -> Found fails Error {
  top = @tree.folder_at(query.under)
  found = @regions.search(edit @tree, top, query)
  if found.wasted_reads > 0 and @rebuild_after is some(min_waste) {
    while not @regions.rebuild_worst(edit @tree, min_waste, @regions.order.size).is_empty() {}
  }

  found
}

// Finds the same files as `search`, by reading every folder under `query.under`.
pub fn FileSystem.walk(edit self, query: Query) -> Found fails Error {
  top = @tree.folder_at(query.under)
  var found = Found {}
  found.reads = @tree.collect_matches(@tree.pages_under(top), query, edit found.files)
  found
}

// Makes vague summaries exact again and splits crowded regions, starting with the region that has
// wasted the most reads. It does them all, unless `max_regions` is given. It returns those regions
// in the order it did them, as they were before.
pub fn FileSystem.rebuild(edit self, max_regions: Size? = none) -> ignorable List<RegionReport> {
  @regions.rebuild_worst(edit @tree, 0, max_regions else @regions.order.size)
}

// Describes each region, in the order that a search goes through them.
pub fn FileSystem.region_reports(self) -> List<RegionReport> {
  @regions.order.map(id => @regions.report(@tree, id))
}
