// The folder tree. Its shape is held in memory, and its files are listed on the disk, in pages.
import ./contents { Contents, ContentsId, blocks_for }
import ./disk { BlockCount, BlockId, Disk, block_size }
import ./entries { Details, Entry }
import ./errors { refusal }
import ./folders { FolderId, Folders, root }
import ./paths
import ./query { File, Query, matches }
import ./slab { Id, Slab }

pub type PageId = Id<Page>

// One block of a folder's entries. A name belongs in the last page whose `lowest_name` isn't above
// it, or else in the folder's first page.
pub data Page { folder: FolderId, block: BlockId, lowest_name: List<u8> = [], file_count: Size = 0 }

// Where a name is or belongs in a folder, and the file that has it, if there is one. Any change to
// the folder's pages makes a Spot out of date.
pub data Spot { name: Str, page: PageId, offset: Size, free_bytes: Size, file: Details? }

// What a path leads to.
pub type Target = folder(FolderId) | spot(Spot)

pub type Tree {
  pub readonly disk: Disk,
  pub readonly folders: Folders,
  pub readonly pages: Slab<Page>,
  contents: Contents = Contents.new(),
}

pub fn Tree.new(capacity: BlockCount) -> Tree {
  require capacity > 0

  var disk = Disk.new(capacity), pages = Slab<Page>.new()
  folders = Folders.new(pages.add(Page { folder: root, block: disk.allocate() }))
  Tree { disk, folders, pages }
}

fn Tree.add_page(edit self, folder: FolderId) -> PageId {
  @pages.add(Page { folder, block: @disk.allocate() })
}

pub fn Tree.require_room(self, blocks: Int, path: Str) {
  if blocks > @disk.free_blocks() { fail refusal(:disk_full, path) }
}

// Follows a path's names while they lead to folders. Returns the last folder that it reached, and
// how many names it followed. It fails if it comes to a file.
pub fn Tree.descend(edit self, names: [Str], path: Str) -> (FolderId, Size) {
  var folder = root
  for depth, name in names {
    folder = @folders.subfolder(folder, name) else {
      if @locate(folder, name).file is not none { fail refusal(:not_a_folder, path) }
      return (folder, depth)
    }

    @folders.remember(folder)
  }

  (folder, names.size)
}

fn Tree.folder_named(edit self, names: [Str], path: Str) -> FolderId {
  (folder, depth) = @descend(names, path)
  if depth < names.size { fail refusal(:missing, path) }
  folder
}

pub fn Tree.folder_at(edit self, path: Str) -> FolderId {
  @folders.recall(path) else @folder_named(paths.names_in(path), path)
}

// The path's last name needn't exist, but the folders above it have to.
pub inline fn Tree.resolve(edit self, path: Str) -> Target {
  if paths.parent_and_name(path) is some((above, name)) and @folders.recall(above) is some(parent) {
    return @child(parent, name)
  }

  @resolve_by_names(path)
}

fn Tree.resolve_by_names(edit self, path: Str) -> Target {
  names = paths.names_in(path)
  name = names.last() else return :folder(root)
  @child(@folder_named(names[..names.size - 1], path), name)
}

inline fn Tree.child(edit self, parent: FolderId, name: Str) -> Target {
  if @folders.subfolder(parent, name) is some(folder) { return :folder(folder) }
  :spot(@locate(parent, name))
}

pub fn Tree.spot_at(edit self, path: Str) -> Spot {
  :spot(spot) = @resolve(path) else fail refusal(:is_a_folder, path)
  spot
}

pub fn Tree.vacant_spot_at(edit self, path: Str) -> Spot {
  if @resolve(path) is :spot(spot) and spot.file is none { return spot }
  fail refusal(:exists, path)
}

pub fn Tree.file_at(edit self, path: Str) -> Details {
  @spot_at(path).file else fail refusal(:missing, path)
}

// Returns which of a folder's pages a name belongs in.
fn Tree.page_position(self, folder: FolderId, name: [u8]) -> Size {
  @folders.at(folder)
    .later_pages()
    .partition_point(page => not name.less(@pages.at(page).lowest_name))
}

fn Tree.locate(edit self, folder: FolderId, name: Str) -> Spot {
  page = @folders.at(folder).page_at(@page_position(folder, name))
  block = @read_page(page)
  (offset, file) = entries.all(block).seek(name)
  Spot { name, page, offset, free_bytes: block_size - block.size, file }
}

pub fn Tree.read_page(edit self, page: PageId) -> edit [u8] { @disk.read(@pages.at(page).block) }

// The name mustn't be in use, and the disk has to have a free block.
pub fn Tree.add_folder(edit self, parent: FolderId, name: Str) -> FolderId {
  page = @add_page(parent)
  folder = @folders.add(parent, name, page)
  @pages.at(page).folder = folder
  folder
}

// How many more blocks the folder needs to list a file at this spot.
pub fn Spot.blocks_needed(self) -> Int {
  Int(@file is none and entries.encoded_size(@name) > @free_bytes)
}

// Lists a file at a spot, in place of any that's there. If the page had to be split, this returns
// the new one, which comes straight after it.
pub fn Tree.put_entry(edit self, spot: Spot, details: Details) -> PageId? {
  entry = Entry { name: spot.name, details }.encode()
  if spot.blocks_needed() > 0 { return @split_page(spot, entry) }

  edit page = @pages.at(spot.page)
  replaced_size = if spot.file is none { 0 } else { entry.size }
  @disk.splice(page.block, spot.offset, spot.offset + replaced_size, entry)
  if spot.file is none { page.file_count += 1 }
  none
}

fn Tree.split_page(edit self, spot: Spot, entry: [u8]) -> PageId {
  folder = @pages.at(spot.page).folder
  position = @page_position(folder, spot.name)
  block = @read_page(spot.page)
  var lower = concat([block[..spot.offset], entry, block[spot.offset..]])

  // Names often arrive in order, and halving each page would then leave them all half empty.
  is_last_name = spot.offset == block.size and position == @folders.at(folder).later_pages().size
  upper = lower.split_off(if is_last_name { spot.offset } else { entries.all(lower).middle() })

  added = @add_page(folder)
  @folders.add_page_after(folder, position, added)
  @pages.at(added).lowest_name = entries.decode(upper).name
  @fill_page(spot.page, lower)
  @fill_page(added, upper)
  added
}

fn Tree.fill_page(edit self, id: PageId, take block: List<u8>) {
  edit page = @pages.at(id)
  page.file_count = entries.all(block).count()
  @disk.write(page.block, block)
}

// Takes the file at a spot out of its folder, and leaves its contents alone.
pub fn Tree.remove_entry(edit self, spot: Spot) {
  require spot.file is not none

  edit page = @pages.at(spot.page)
  @disk.splice(page.block, spot.offset, spot.offset + entries.encoded_size(spot.name), [])
  page.file_count -= 1
}

// Whether a page is empty, and its folder has another.
pub fn Tree.is_spare(self, id: PageId) -> Bool {
  page = @pages.at(id)
  page.file_count == 0 and not @folders.at(page.folder).later_pages().is_empty()
}

pub fn Tree.remove_spare_page(edit self, spot: Spot) {
  require @is_spare(spot.page)

  folder = @pages.at(spot.page).folder
  @folders.remove_page(folder, @page_position(folder, spot.name))
  @release_page(spot.page)
}

fn Tree.release_page(edit self, id: PageId) {
  block = @pages.at(id).block
  @disk.release(block)
  @pages.remove(id, Page { folder: root, block })
}

// Removes a folder and all that's below it.
pub fn Tree.remove_folder(edit self, top: FolderId) {
  @folders.detach(top)
  var last_folder = root
  for page in @pages_under(top) {
    chains = entries.all(@read_page(page)).filter_map(entry => entry.details.contents)
    for first in chains { @contents.release(edit @disk, first) }
    folder = @pages.at(page).folder
    if folder != last_folder { @folders.discard(folder) }
    last_folder = folder
    @release_page(page)
  }
}

pub fn Tree.is_within(self, folder: FolderId, top: FolderId) -> Bool {
  var at = folder
  while at != top { at = @folders.at(at).parent else return false }
  true
}

// Gives a folder a new parent and name, which mustn't be in use. Its pages aren't touched.
pub fn Tree.move_folder(edit self, id: FolderId, parent: FolderId, name: Str) {
  @folders.move(id, parent, name)
}

// Stores a file's new contents in place of its old ones. If that wouldn't leave room to list the
// file, it fails and changes nothing.
pub fn Tree.replace_contents(edit self, spot: Spot, bytes: [u8], path: Str) -> ContentsId? {
  first = spot.file?.contents
  freed = if spot.file is some(file) and first is not none { blocks_for(file.size) } else { 0 }

  @require_room(spot.blocks_needed() + blocks_for(bytes.size) - freed, path)
  @contents.release(edit @disk, first)
  @contents.store(edit @disk, bytes)
}

pub fn Tree.release_contents(edit self, file: Details) {
  @contents.release(edit @disk, file.contents)
}

pub fn Tree.load_contents(edit self, file: Details) -> List<u8> {
  @contents.load(edit @disk, file.contents)
}

// In tree order, a folder's own pages come first, and then all that's in each of its subfolders, in
// the order of their names. This is the first of all those pages.
pub fn Tree.first_page(self, folder: FolderId) -> PageId { @folders.at(folder).first_page }

// Returns the last page in tree order of a folder and all that's below it.
pub fn Tree.last_page(self, top: FolderId) -> PageId {
  var folder = top
  while @folders.at(folder).last_subfolder() is some(child) { folder = child }
  @folders.at(folder).last_page()
}

// Returns the page that comes just before a folder's first, in tree order.
pub fn Tree.page_before(self, id: FolderId) -> PageId {
  if @folders.sibling_before(id) is some(sibling) { return @last_page(sibling) }
  @folders.at(@folders.at(id).parent else panic("nothing comes before the root")).last_page()
}

// Returns how many steps lead up from a folder to the parent of the next one in tree order.
pub fn Tree.steps_up_to_parent(self, folder: FolderId, next: FolderId) -> Size {
  var at = folder, steps = 0
  while @folders.at(next).parent != at {
    at = @folders.at(at).parent else panic("a folder follows its parent or one of its descendants")
    steps += 1
  }

  steps
}

// Returns the pages of a folder and all that's below it, in tree order.
pub fn Tree.pages_under(self, top: FolderId) -> List<PageId> {
  var pages = List<PageId>()
  @folders.each_under(top, folder => {
    pages.push(folder.first_page)
    pages.extend(folder.later_pages())
  })

  pages
}

// Adds the matching files in these pages to `found`, and returns how many blocks that read.
pub fn Tree.collect_matches(
  edit self,
  pages: [PageId],
  query: Query,
  edit found: List<File>,
) -> Int {
  reads_before = @disk.reads
  for id in pages {
    page = @pages.at(id)
    var prefix = ""
    for entry in entries.all(@disk.read(page.block)) {
      if not matches(query, entry) { continue }
      if prefix.is_empty() {
        @folders.add_path(page.folder, edit prefix)
        prefix.add("/")
      }

      path = "{prefix}{entry.name_text()}"
      found.push(File { path, size: entry.details.size, modified: entry.details.modified })
    }
  }

  @disk.reads - reads_before
}

pub fn Tree.path_of(self, folder: FolderId) -> Text {
  var path = ""
  @folders.add_path(folder, edit path)
  if folder == root { "/" } else { path }
}
