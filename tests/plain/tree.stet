// The folder tree. Its shape is held in memory, and its files are listed on the disk, in pages.
import idmap { Id, IdMap }
import skipfs { File, Query }
import sorted { SortedMap }
import ./contents
import ./disk { BlockCount, BlockId, Disk, block_size }
import ./entries { Entry, Metadata }
import ./errors { refusal }
import ./paths
import ./query { matches }

pub type FolderId = Id<Folder>
pub type PageId = Id<Page>

pub data Folder {
  name: Text,
  parent: FolderId?,
  subfolders: SortedMap<Text, FolderId> = SortedMap.new(),
  pages: List<PageId> = [],  // These are in the order of their names, and there's at least one.
}

// One block of a folder's entries. A name belongs in the last page whose `lowest_name` isn't above
// it, or else in the folder's first page.
pub data Page { folder: FolderId, block: BlockId, lowest_name: List<u8> = [], file_count: Size = 0 }

// Where a name is or belongs in a folder, and the file that has it, if there is one. Any change to
// the folder's pages makes a Spot out of date.
pub data Spot { name: Str, page: PageId, offset: Size, free_bytes: Size, file: Metadata? }

// What a path leads to.
pub type Target = folder(FolderId) | spot(Spot)

pub type Tree {
  pub readonly disk: Disk,
  pub readonly folders: IdMap<Folder>,
  pub readonly pages: IdMap<Page>,
  pub readonly root: FolderId,
}

pub fn Tree.new(capacity: BlockCount) -> Tree {
  require capacity > 0

  var folders = IdMap<Folder>.new()
  root = folders.add(Folder { name: "", parent: none })
  var tree = Tree { disk: Disk.new(capacity), folders, pages: IdMap.new(), root }
  _ = tree.add_page(root, 0)
  tree
}

pub fn Tree.set_capacity(edit self, capacity: BlockCount) { @disk.set_capacity(capacity) }

fn Tree.add_page(edit self, folder: FolderId, position: Size) -> PageId {
  page = @pages.add(Page { folder, block: @disk.allocate() })
  @folders.at(folder).pages.insert(position, page)
  page
}

pub fn Tree.require_room(self, blocks: Int, path: Str) {
  if blocks > @disk.free_blocks() { fail refusal(:disk_full, path) }
}

fn Tree.subfolder(self, parent: FolderId, name: Str) -> FolderId? {
  @folders.at(parent).subfolders.get(name)
}

// Follows names from the root while they lead to folders. Returns the last folder that it reached,
// and how many names it followed. It fails if it comes to a file.
pub fn Tree.descend(edit self, names: [Str], path: Str) -> (FolderId, Size) {
  var folder = @root
  for depth, name in names {
    folder = @subfolder(folder, name) else {
      if @locate(folder, name).file is not none { fail refusal(:not_a_folder, path) }
      return (folder, depth)
    }
  }

  (folder, names.size)
}

fn Tree.folder_named(edit self, names: [Str], path: Str) -> FolderId {
  (folder, depth) = @descend(names, path)
  if depth < names.size { fail refusal(:missing, path) }
  folder
}

pub fn Tree.folder_at(edit self, path: Str) -> FolderId {
  @folder_named(paths.names_in(path), path)
}

// The path's last name needn't exist, but the folders above it have to.
pub fn Tree.resolve(edit self, path: Str) -> Target {
  names = paths.names_in(path)
  name = names.last() else return :folder(@root)
  parent = @folder_named(names[..names.size - 1], path)
  if @subfolder(parent, name) is some(folder) { return :folder(folder) }
  spot = @locate(parent, name)
  if spot.file is not none and path.ends_with("/") { fail refusal(:not_a_folder, path) }
  :spot(spot)
}

pub fn Tree.spot_at(edit self, path: Str) -> Spot {
  :spot(spot) = @resolve(path) else fail refusal(:is_a_folder, path)
  spot
}

pub fn Tree.vacant_spot_at(edit self, path: Str) -> Spot {
  if @resolve(path) is :spot(spot) and spot.file is none { return spot }
  fail refusal(:exists, path)
}

pub fn Tree.file_at(edit self, path: Str) -> Metadata {
  @spot_at(path).file else fail refusal(:missing, path)
}

// Returns which of a folder's pages a name belongs in.
fn Tree.page_position(self, folder: FolderId, name: [u8]) -> Size {
  @folders.at(folder).pages[1..].partition_point(page => not name.less(@pages.at(page).lowest_name))
}

fn Tree.locate(edit self, folder: FolderId, name: Str) -> Spot {
  page = @folders.at(folder).pages[@page_position(folder, name)]
  block = @read_page(page)
  (offset, file) = entries.all(block).seek(name)
  Spot { name, page, offset, free_bytes: block_size - block.size, file }
}

pub fn Tree.read_page(edit self, page: PageId) -> edit [u8] { @disk.read(@pages.at(page).block) }

// The name mustn't be in use, and the disk has to have a free block.
pub fn Tree.add_folder(edit self, parent: FolderId, name: Str) -> FolderId {
  folder = @folders.add(Folder { name, parent })
  _ = @folders.at(parent).subfolders.put(name, folder)
  _ = @add_page(folder, 0)
  folder
}

// How many more blocks the folder needs to list a file at this spot.
pub fn Spot.blocks_needed(self) -> Int {
  Int(@file is none and entries.encoded_size(@name) > @free_bytes)
}

// Lists a file at a spot, in place of any that's there. If the page had to be split, this returns
// the new one, which comes straight after it.
pub fn Tree.put_entry(edit self, spot: Spot, metadata: Metadata) -> PageId? {
  entry = Entry { name: spot.name, metadata }.encode()
  if spot.blocks_needed() > 0 { return @split_page(spot, entry) }

  edit page = @pages.at(spot.page)
  replaced_size = if spot.file is none { 0 } else { entry.size }
  @disk.splice(page.block, spot.offset, spot.offset + replaced_size, entry)
  if spot.file is none { page.file_count += 1 }
  none
}

fn Tree.split_page(edit self, spot: Spot, entry: [u8]) -> PageId {
  folder = @pages.at(spot.page).folder
  position = @page_position(folder, spot.name)
  block = @read_page(spot.page)
  var lower = concat([block[..spot.offset], entry, block[spot.offset..]])

  // Names often arrive in order, and halving each page would then leave them all half empty.
  is_last_name = spot.offset == block.size and position == @folders.at(folder).pages.size - 1
  upper = lower.split_off(if is_last_name { spot.offset } else { entries.all(lower).middle() })

  added = @add_page(folder, position + 1)
  @pages.at(added).lowest_name = entries.decode(upper).name
  @fill_page(spot.page, lower)
  @fill_page(added, upper)
  added
}

fn Tree.fill_page(edit self, id: PageId, take block: List<u8>) {
  edit page = @pages.at(id)
  page.file_count = entries.all(block).count()
  @disk.write(page.block, block)
}

// Takes the file at a spot out of its folder, and leaves its contents alone.
pub fn Tree.remove_entry(edit self, spot: Spot) {
  require spot.file is not none

  edit page = @pages.at(spot.page)
  @disk.splice(page.block, spot.offset, spot.offset + entries.encoded_size(spot.name), [])
  page.file_count -= 1
}

// Whether a page is empty, and its folder has another.
pub fn Tree.is_spare(self, id: PageId) -> Bool {
  page = @pages.at(id)
  page.file_count == 0 and @folders.at(page.folder).pages.size > 1
}

pub fn Tree.remove_spare_page(edit self, id: PageId) {
  require @is_spare(id)

  folder = @pages.at(id).folder
  position = @folders.at(folder).pages.find(id) else panic("a folder lists its pages")
  @folders.at(folder).pages.remove(position)
  _ = @release_page(id)
}

pub fn Tree.bytes_in(self, page: PageId) -> Size { @disk.size_of(@pages.at(page).block) }

// Moves the files of `upper` to the page before it, and frees its block.
pub fn Tree.join_pages(edit self, lower: PageId, upper: PageId) {
  var block = copy @read_page(lower)
  block.extend(@read_page(upper))
  @fill_page(lower, block)
  @fill_page(upper, [])
  @remove_spare_page(upper)
}

fn Tree.release_page(edit self, id: PageId) -> Page {
  page = @pages.remove(id) else panic("a page is released only once")
  @disk.release(page.block)
  page
}

// Removes a folder and all that's below it.
pub fn Tree.remove_folder(edit self, top: FolderId) {
  @detach(top)
  for page in @pages_under(top) {
    chains = entries.all(@read_page(page)).filter_map(entry => entry.metadata.contents)
    for first in chains { contents.release(edit @disk, first) }
    _ = @folders.remove(@release_page(page).folder)
  }
}

pub fn Tree.is_within(self, folder: FolderId, top: FolderId) -> Bool {
  var at = folder
  while at != top { at = @folders.at(at).parent else return false }
  true
}

// Gives a folder a new parent and name, which mustn't be in use. Its pages aren't touched.
pub fn Tree.move_folder(edit self, id: FolderId, parent: FolderId, name: Str) {
  @detach(id)
  @folders.at(id).parent = parent
  @folders.at(id).name = name
  _ = @folders.at(parent).subfolders.put(name, id)
}

fn Tree.detach(edit self, id: FolderId) {
  parent = @folders.at(id).parent else panic("the root is never moved or removed")
  name = @folders.at(id).name
  _ = @folders.at(parent).subfolders.remove(name)
}

// Stores a file's new contents in place of its old ones, and returns their first block. If that
// wouldn't leave room to list the file, it fails and changes nothing.
pub fn Tree.replace_contents(edit self, spot: Spot, bytes: [u8], path: Str) -> BlockId? {
  first = spot.file?.contents
  freed = if spot.file is some(file) and first is not none {
    contents.blocks_for(file.size)
  } else {
    0
  }

  @require_room(spot.blocks_needed() + contents.blocks_for(bytes.size) - freed, path)
  contents.release(edit @disk, first)
  contents.store(edit @disk, bytes)
}

pub fn Tree.release_contents(edit self, file: Metadata) {
  contents.release(edit @disk, file.contents)
}

pub fn Tree.load_contents(edit self, file: Metadata) -> List<u8> {
  contents.load(edit @disk, file.contents)
}

// In tree order, a folder's own pages come first, and then all that's in each of its subfolders, in
// the order of their names. This is the first of all those pages.
pub fn Tree.first_page(self, folder: FolderId) -> PageId { @folders.at(folder).pages[0] }

// Returns the last page in tree order of a folder and all that's below it.
pub fn Tree.last_page(self, top: FolderId) -> PageId {
  var folder = top
  while @folders.at(folder).subfolders.last() is some(child) { folder = child.value }
  @last_own_page(folder)
}

fn Tree.last_own_page(self, folder: FolderId) -> PageId {
  @folders.at(folder).pages.last() else panic("every folder has a page")
}

// Returns the page that comes just before a folder's first, in tree order.
pub fn Tree.page_before(self, id: FolderId) -> PageId {
  parent = @folders.at(id).parent else panic("nothing comes before the root")
  name = @folders.at(id).name
  var earlier = @folders.at(parent).subfolders.iter().less_than(name).descending()
  if earlier.next() is some(sibling) { @last_page(sibling.value) } else { @last_own_page(parent) }
}

// Returns how many steps lead up from a folder to the parent of the next one in tree order.
pub fn Tree.steps_up_to_parent(self, folder: FolderId, next: FolderId) -> Size {
  var at = folder, steps = 0
  while @folders.at(next).parent != at {
    at = @folders.at(at).parent else panic("a folder follows its parent or one of its descendants")
    steps += 1
  }

  steps
}

// Returns the pages of a folder and all that's below it, in tree order.
pub fn Tree.pages_under(self, top: FolderId) -> List<PageId> {
  var pages = List<PageId>(), pending: List<FolderId> = [top]
  while pending.pop() is some(id) {
    folder = @folders.at(id)
    pages.extend(folder.pages)
    for child in folder.subfolders.iter().descending() { pending.push(child.value) }
  }

  pages
}

// Adds the matching files in these pages to `found`, and returns how many blocks that read.
pub fn Tree.collect_matches(
  edit self,
  pages: [PageId],
  query: Query,
  edit found: List<File>,
) -> Int {
  reads_before = @disk.reads
  for id in pages {
    page = @pages.at(id)
    var prefix = ""
    for entry in entries.all(@disk.read(page.block)) {
      if not matches(query, entry) { continue }
      if prefix.is_empty() { prefix = path_prefix(@folders, page.folder) }
      path = "{prefix}{entry.name_text()}"
      found.push(File { path, size: entry.metadata.size, modified: entry.metadata.modified })
    }
  }

  @disk.reads - reads_before
}

pub fn Tree.path_of(self, folder: FolderId) -> Text {
  if folder == @root { "/" } else { path_prefix(@folders, folder).trim_suffix("/") }
}

// Returns a folder's path, with a slash at its end. Paths aren't stored anywhere, so there are none
// to update when a folder moves.
fn path_prefix(folders: IdMap<Folder>, folder: FolderId) -> Text {
  var names = List<Str>(), at = folder
  while folders.at(at).parent is some(parent) {
    names.push(folders.at(at).name)
    at = parent
  }

  var path = "/"
  for name in reverse names { path.add("{name}/") }
  path
}
