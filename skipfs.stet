// A file system on a simulated disk, whose searches skip most folders unread.

pub module

import ./core/disk
import ./core/entries { Entry, Listed, Metadata }
import ./core/errors { refusal }
import ./core/matching { Matcher }
import ./core/folders { FolderId, root }
import ./core/paths
import ./core/query as queries
import ./core/regions { RegionId, Regions }
import ./core/tree { Spot, Target, Tree }

pub type Error = errors.Error
pub type Reason = errors.Reason
pub type Query = queries.Query
pub type File = queries.File
pub type Found = queries.Found
pub type RegionReport = regions.RegionReport

// The bytes in a block, which is what the disk reads at once.
pub const block_size = disk.block_size

// The size of a disk in bytes. Blocks have 32-bit numbers, so it has to be under 16 TiB. It needs
// 100 blocks, so that one percent of it has room for a summary.
pub type DiskSize = Int where 100 * block_size <= it < block_size << 32

pub type Percent = Int where 1 <= it <= 99

pub data Options {
  // A region is split once it holds more than this many files, with each of its blocks counted as
  // eight more. Smaller regions let a search skip more, and need more summaries.
  region_capacity: Size = 512,

  // The share of the disk that's set aside for summaries, until `set_summary_percent` changes it.
  // If it runs out, regions grow past their capacity, so searches read more and still find the same
  // files.
  summary_percent: Percent = 1,

  // A search that wastes reads ends by rebuilding each vague or crowded region that has now wasted
  // this many, worst first. With none, only `rebuild` does that.
  rebuild_after: Size? = 32,

  // Whether a summary also knows roughly when its files of each extension were changed, and how
  // large the largest were. Searches by those then skip far more. Each summary takes 2 KiB of the
  // share and not 1, and writes and rebuilds take longer.
  detailed_summaries: Bool = false,
}

// A path that ends with a slash can name only a folder. If a file is at such a path, or a call
// would put one there, the call is refused with `:not_a_folder`. Other extra slashes are ignored.
pub type FileSystem { blocks: Size, tree: Tree, regions: Regions }
  // The summaries keep to their share of the disk.
  claim @regions.fits_share() and @regions.aside.is_empty()
  claim every method except [set_summary_percent] {
    @regions.share == old @regions.share and @tree.disk.capacity == old @tree.disk.capacity
  }

  // That share and the room for folders and files are all of the disk's whole blocks.
  claim @regions.share + block_size * @tree.disk.capacity == block_size * @blocks
  claim every method { @blocks == old @blocks }

  // Each region's summary covers its files.
  claim @regions.cover(@tree)

  // A call that's refused changes nothing.
  claim every pub method except [rebuild] {
    if fails { @is_unchanged_from(old self) }
  }

spec fn FileSystem.is_unchanged_from(self, earlier: FileSystem) -> Bool {
  @tree.is_unchanged_from(earlier.tree) and identical(@regions, earlier.regions)
}

// That percent of the disk's blocks, rounded down, in bytes.
spec fn FileSystem.share_at(self, percent: Percent) -> Int { @blocks * percent / 100 * block_size }

// What's directly in a folder, in the order of the names' bytes.
pub data Listing { folders: List<Text>, files: List<Text> }

// A file's size in bytes, and when it was last changed.
pub data Stat { size: Size, modified: Moment }

pub data Usage {
  used_bytes: Int,  // The blocks that hold folders and files.
  free_bytes: Int,  // The blocks that are left for more of those.
  summary_bytes: Int,
  summary_budget: Int,  // The rest of the disk, which is set aside for summaries.
  reads: Int,           // The blocks that all calls have read so far.
}

// Returns a file system that has only its root folder. A disk takes memory only as it fills.
pub fn FileSystem.new(disk_size: DiskSize, options: Options = Options {}) -> FileSystem {
  claim 100 * result.regions.share <= options.summary_percent * disk_size
  claim result.regions.share + block_size * result.tree.disk.capacity <= disk_size
  claim result.blocks == disk_size / block_size
  claim result.regions.share == result.share_at(options.summary_percent)

  blocks = disk_size / block_size
  summary_blocks = blocks_for_share(blocks, options.summary_percent)
  tree = Tree.new(blocks - summary_blocks)
  regions = Regions.new(
    tree,
    options.region_capacity,
    summary_blocks * block_size,
    options.rebuild_after,
    options.detailed_summaries,
  )
  FileSystem { blocks, tree, regions }
}

// How many of a disk's blocks are set aside for summaries.
fn blocks_for_share(blocks: Size, percent: Percent) -> Size { blocks * percent / 100 }

// Gives the summaries the share that they'd have on a new disk with this `summary_percent`. It's
// refused if the folders and files wouldn't fit beside that. It reads nothing, and leaves the
// regions as they are, unless their summaries take more than the new share. Then neighbors are
// joined until they fit. After raising a share that was short, `rebuild` puts the room to use.
pub fn FileSystem.set_summary_percent(edit self, percent: Percent) fails Error {
  spec share = old @share_at(percent)
  claim fails == (block_size * old @tree.disk.used_blocks + share > block_size * @blocks)
  claim if succeeds { @regions.share == share } else { identical(self, old self) }
  claim if share == old @regions.share { identical(self, old self) }

  // No folder or file is read or changed.
  claim @tree.is_unchanged_from(old @tree) and @tree.disk.reads == old @tree.disk.reads
  claim if succeeds { @regions.has_joined_just_enough(old @regions) }

  summary_blocks = blocks_for_share(@blocks, percent)
  @tree.set_capacity(@blocks - summary_blocks)
  @regions.set_share(@tree, summary_blocks * block_size)
}

// Reports how the disk is used.
pub fn FileSystem.usage(self) -> Usage {
  claim result.summary_bytes == @regions.stored_size() and result.summary_budget == @regions.share
  claim result.summary_bytes <= result.summary_budget
  claim result.used_bytes + result.free_bytes + result.summary_budget == block_size * @blocks
  claim result.free_bytes >= 0

  Usage {
    used_bytes: @tree.disk.used_blocks * block_size,
    free_bytes: @tree.disk.free_blocks() * block_size,
    summary_bytes: @regions.summary_bytes(),
    summary_budget: @regions.share,
    reads: @tree.disk.reads,
  }
}

// The path's last name needn't exist, but the folders above it have to.
inline fn FileSystem.resolve(edit self, path: Str) -> Target {
  claim @is_unchanged_from(old self)
  claim if succeeds and result is :spot(spot) { @tree.agrees_with(spot) }

  (parent, name) = @tree.parent_and_name(path) else return :folder(root)
  @regions.prefetch_home(@tree.first_page(parent))
  target = @tree.child(parent, name)

  // This covers a file that exists. Where there's nothing yet, only the caller knows whether it's
  // going to put a file there, move a folder there or report it missing.
  if target is :spot(spot) and spot.file is not none { paths.refuse_trailing_slash(path) }
  target
}

inline fn FileSystem.spot_at(edit self, path: Str) -> Spot {
  :spot(spot) = @resolve(path) else fail refusal(:is_a_folder, path)
  spot
}

fn FileSystem.vacant_spot_at(edit self, path: Str) -> Spot {
  claim @is_unchanged_from(old self)
  claim if succeeds { @tree.agrees_with(result) }

  if @resolve(path) is :spot(spot) and spot.file is none { return spot }
  fail refusal(:exists, path)
}

fn FileSystem.file_at(edit self, path: Str) -> Metadata {
  @spot_at(path).file else fail refusal(:missing, path)
}

// Makes a folder and any that are missing above it. It's fine if they all exist.
pub fn FileSystem.make_folders(edit self, path: Str) fails Error {
  if @tree.recall(path) is some(folder) {
    // A write usually comes next.
    @regions.prefetch_home(@tree.first_page(folder))
    return @tree.pages.at(@tree.first_page(folder)).block.prefetch_slots()
  }

  @make_missing_folders(path)
}

fn FileSystem.make_missing_folders(edit self, path: Str) {
  claim if fails { @is_unchanged_from(old self) }

  if @tree.recall_parent(path) is some((parent, name))
      and @tree.folders.subfolder(parent, name) is none {
    @tree.require_no_file(parent, name, path)
    return @add_folders(parent, [name], path)
  }

  names = paths.names_in(path)
  (deepest, depth) = @tree.descend(names, path)
  @add_folders(deepest, names[depth..], path)
}

// Adds a folder for each name, each inside the one before.
fn FileSystem.add_folders(edit self, parent: FolderId, names: [Str], path: Str) {
  claim if fails { @is_unchanged_from(old self) }

  @tree.require_room(names.size, path)

  var folder = parent
  for name in names {
    folder = @tree.add_folder(folder, name)
    previous = @tree.page_before(folder)
    @regions.add_page(@tree, @tree.first_page(folder), previous)
    @regions.split_if_crowded(edit @tree, previous)
  }
}

// Lists what's directly in a folder.
pub fn FileSystem.list(edit self, path: Str) -> Listing fails Error {
  folder = @tree.folder_at(path)
  files = @tree.file_names(folder)
  subfolders = @tree.folders.at(folder).subfolders()
  Listing { folders: subfolders.map(id => "{@tree.folders.at(id).name()}"), files }
}

// Creates or replaces a file. Its folder has to exist, and its path can't end with a slash.
pub fn FileSystem.write(edit self, path: Str, contents: [u8], modified: Moment) fails Error {
  claim if path.ends_with("/") { fails }

  @put_file(path, contents, contents.size, modified)
}

// Like `write`, for a file whose contents are kept somewhere else. It has a name, a size and a date
// to search by, and takes no blocks of its own, so millions of them fit in memory. Its path can't
// end with a slash either.
pub fn FileSystem.write_placeholder(edit self, path: Str, size: Size, modified: Moment)
    fails Error {
  claim if path.ends_with("/") { fails }

  @put_file(path, [], size, modified)
}

fn FileSystem.put_file(edit self, path: Str, contents: [u8], size: Size, modified: Moment) {
  spot = @spot_at(path)

  // `resolve` lets a slash through if the file is new.
  paths.refuse_trailing_slash(path)
  @put_entry(spot, Metadata {
    size,
    modified,
    contents: @tree.replace_contents(spot, contents, path),
  })
}

inline fn FileSystem.put_entry(edit self, spot: Spot, metadata: Metadata) {
  proved require @tree.agrees_with(spot)

  file = Entry { name: spot.name, metadata }
  kind = @tree.admit(spot)

  // The summary goes first, so that there's never a file that it doesn't cover.
  if spot.file is none {
    @regions.add_file(@tree, spot, file, kind)
  } else {
    @regions.replace_file(@tree, spot.page, file, kind)
  }

  spec earlier = @tree
  added = @tree.put_entry(spot, file, kind)
  spec other = added else spot.page
  proof if other == spot.page or not @regions.has_page(other) {
    regions.cover_new_file(@regions, earlier, @tree, Listed { file, kind }, spot.page, other)
  }

  if added is some(page) { @regions.add_page(@tree, page, spot.page) }
  @regions.split_if_crowded(edit @tree, spot.page)
}

// Returns a file's contents. Its path can't end with a slash. This takes `edit self`, as every call
// that reads the disk does, because reads are counted.
pub fn FileSystem.read(edit self, path: Str) -> List<u8> fails Error {
  claim if path.ends_with("/") { fails }

  file = @file_at(path)
  if file.size > 0 and file.contents is none { fail refusal(:no_contents, path) }
  @tree.load_contents(file)
}

// Returns a file's size and date. Its path can't end with a slash.
pub fn FileSystem.stat(edit self, path: Str) -> Stat fails Error {
  claim if path.ends_with("/") { fails }

  file = @file_at(path)
  Stat { size: file.size, modified: file.modified }
}

// Removes a file. Its path can't end with a slash.
pub fn FileSystem.remove(edit self, path: Str) fails Error {
  claim if path.ends_with("/") { fails }

  spot = @spot_at(path)
  @tree.release_contents(spot.file else fail refusal(:missing, path))
  @remove_entry(spot)
}

fn FileSystem.remove_entry(edit self, spot: Spot) {
  folder = @tree.pages.at(spot.page).folder
  has_page_shrunk = @tree.remove_entry(spot)
  @regions.remove_file(@tree, spot, has_page_shrunk)
  if @tree.is_spare(spot.page) {
    @regions.remove_pages(edit @tree, spot.page, spot.page)
    @tree.remove_spare_page(spot)
  }

  @join_if_thin(folder, spot.position)
  @join_if_thin(folder, spot.position - 1)
}

// Makes one page of a folder's at `position` and the next, if they hold little enough.
inline fn FileSystem.join_if_thin(edit self, folder: FolderId, position: Int) {
  (lower, upper) = @tree.thin_pair(folder, position) else return
  @regions.join_pages(edit @tree, lower, upper, position)
}

// Removes a folder and everything in it.
pub fn FileSystem.remove_folder(edit self, path: Str) fails Error {
  folder = @tree.folder_at(path)
  if folder == root { fail refusal(:is_root, path) }
  @regions.remove_pages(edit @tree, @tree.first_page(folder), @tree.last_page(folder))
  @tree.remove_folder(folder)
}

// Moves or renames a file or a folder. `to` is its whole new path, which mustn't exist yet. For a
// file, neither path can end with a slash, so "/archive/" doesn't mean "into /archive". Dates don't
// change, and moving a folder reads only the regions at its two ends, however large it is.
pub fn FileSystem.move(edit self, from: Str, to: Str) fails Error {
  // Only a folder moves from or to a path that ends with a slash, so no file leaves its page.
  claim if from.ends_with("/") or to.ends_with("/") { @tree.lists_the_same_as(old @tree) }

  match @resolve(from) {
    :folder(folder) => {
      destination = @vacant_spot_at(to)
      parent = @tree.pages.at(destination.page).folder
      if @tree.is_within(parent, folder) { fail refusal(:inside_itself, to) }
      @tree.move_folder(folder, parent, destination.name)
      @regions.follow_move(edit @tree, folder)
    }
    :spot(source) => {
      metadata = source.file else fail refusal(:missing, from)
      destination = @vacant_spot_at(to)

      // `resolve` lets a slash through where there's nothing yet, since a folder may move there.
      paths.refuse_trailing_slash(to)
      @tree.require_room(destination.blocks_needed(), to)
      @put_entry(destination, metadata)

      // The new entry may have shifted the old one.
      @remove_entry(@spot_at(from) catch _ { panic("the file was there a moment ago") })
    }
  }
}

// Finds the files that match, and reads only the regions whose summaries allow for a match.
pub fn FileSystem.search(edit self, query: Query) -> Found fails Error {
  // It returns the matches in some folder's stretch of pages. That it's the folder at `under` is
  // left to tests, except for the root.
  claim if succeeds {
    any top: FolderId {
      (query.under != "/" or top == root)
        and (old @regions).are_matches(
          old @tree,
          @tree.first_page(top),
          @tree.last_page(top),
          query,
          result.files,
        )
    }
  }

  claim if succeeds and result.wasted_reads > 0 { @regions.has_none_due() }

  top = @tree.folder_at(query.under)
  @regions.search(edit @tree, top, query)
}

// Finds the same files as `search`, by reading every folder under `query.under`.
pub fn FileSystem.walk(edit self, query: Query) -> Found fails Error {
  claim if succeeds {
    any top: FolderId {
      (query.under != "/" or top == root)
        and @tree.are_matches(@tree.pages_under(top), query, result.files)
    }
  }

  top = @tree.folder_at(query.under)
  matcher = Matcher.of(query, @tree.kinds)
  pages = @tree.pages_under(top)
  var found = Found { reads: @tree.reads_for(pages) }
  _ = @tree.collect_matches(pages, query, matcher, edit found.files)
  @tree.count_reads(found.reads)
  found
}

// Makes vague summaries exact again and splits crowded regions, starting with the region that has
// wasted the most reads. It does them all, unless `max_regions` is given. It returns those regions
// in the order it did them, as they were before.
pub fn FileSystem.rebuild(edit self, max_regions: Size? = none) -> ignorable List<RegionReport> {
  claim @regions.has_rebuilt_worst(old @regions, result, max_regions else old @regions.by_id.size())
  claim if max_regions is none {
    every id: RegionId { not @regions.is_due(id, 0) }
  }

  @regions.rebuild_worst(edit @tree, max_regions else @regions.order.size())
}

// Describes each region, in the order that a search goes through them.
pub fn FileSystem.region_reports(self) -> List<RegionReport> {
  @regions.order.all().map(id => @regions.report(@tree, id))
}
