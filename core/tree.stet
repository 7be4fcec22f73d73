// The folder tree. Its shape is held in memory, and its files are listed on the disk, in pages.
part tree/collecting

import ./bounds { Bounds, has_bucket, have_a_common_bucket }
import ./contents { Contents, ContentsId, blocks_for }
import ./disk { BlockCount, Disk, block_size }
import ./entries { Block, Entry, Listed, Metadata, bytes_on_disk }
import ./errors { refusal }
import ./matching { Matcher }
import ./folders { FolderId, Folders, root }
import ./kinds { Kind, Kinds, other_kind }
import ./paths
import ./query { File, Query, matches }
import ./records { Slot, Tag, kind_in, tag_of, with_kind }
import ./short_text { ShortText }
import ./slab { Id, Slab }

pub type PageId = Id<Page>

// One block of a folder's entries. A name belongs in the last page whose `lowest_name` isn't above
// it, or else in the folder's first page, which needs none.
pub data Page { block: Block = Block.new(), folder: FolderId, lowest_name: Box<ShortText>? = none }

inline fn Page.starts_after(self, name: [u8]) -> Bool {
  @lowest_name is some(lowest) and name.less(lowest.str())
}

// Where a name is or belongs in a folder, and the file that has it, if there is one. Any change to
// the folder's pages makes a Spot out of date. A new name's `index` is after the page's others.
pub type Spot {
  pub readonly name: Str,
  pub readonly page: PageId,
  pub readonly position: Size,  // Which of its folder's pages that is.
  pub readonly tag: Tag,
  pub readonly index: Size,
  pub readonly file: Metadata?,
  pub readonly needs_block: Bool,
}
  claim @tag == tag_of(@name, kind_in(@tag))

// What a path leads to.
pub type Target = folder(FolderId) | spot(Spot)

pub type Tree {
  pub readonly disk: Disk,
  pub readonly folders: Folders,
  pub readonly pages: Slab<Page>,

  // For each page by its number, at least the buckets of its bounds. A search by date tries many
  // pages, and these are far quicker to read than the pages are.
  buckets: List<u64> = [0],

  pub readonly kinds: Kinds = Kinds.new(),
  contents: Contents = Contents.new(),
}
  claim @buckets.size >= @pages.items.size
  claim every number, page in @pages.items {
    has_kinds_of(page.block, @kinds) and has_buckets_of(@buckets[number], page.block)
  }

spec fn has_kinds_of(block: Block, kinds: Kinds) -> Bool {
  every each in block.listed { kinds.has_settled(each.file.name, each.kind) }
}

spec fn has_buckets_of(buckets: u64, block: Block) -> Bool {
  every each in block.listed { has_bucket(buckets, each.file.metadata.modified) }
}

// The files that a page lists.
pub spec fn Tree.listed(self, page: PageId) -> [Listed] {
  if page.number < @pages.items.size { @pages.items[page.number].block.listed } else { [] }
}

// Whether each page has only files that it had in an earlier tree, apart from `added`.
pub spec fn Tree.adds_only_to(self, earlier: Tree, added: [PageId]) -> Bool {
  earlier.kinds.keys.is_prefix_of(@kinds.keys) and every page: PageId {
    added.has(page) or every each in @listed(page) { earlier.listed(page).has(each) }
  }
}

pub spec fn Tree.adds_nothing_to(self, earlier: Tree) -> Bool { @adds_only_to(earlier, []) }

// Whether each page has just the files that it had in an earlier tree.
pub spec fn Tree.lists_the_same_as(self, earlier: Tree) -> Bool {
  every page: PageId { @listed(page) == earlier.listed(page) }
}

// Whether it has the folders, files, contents and room that it had earlier. Only the count of reads
// and the shortcuts to folders may differ.
pub spec fn Tree.is_unchanged_from(self, earlier: Tree) -> Bool {
  @folders.has_same_shape(earlier.folders)
    and identical(@pages, earlier.pages)
    and identical(@kinds, earlier.kinds)
    and identical(@contents, earlier.contents)
    and @disk.used_blocks == earlier.disk.used_blocks
}

pub fn Tree.new(capacity: BlockCount) -> Tree {
  require capacity > 0
  claim every page: PageId { result.listed(page).is_empty() }

  var disk = Disk.new(capacity), pages = Slab<Page>.new()
  disk.take_blocks(1)
  folders = Folders.new(pages.add(Page { folder: root }))
  Tree { disk, folders, pages }
}

fn Tree.add_page(edit self, take page: Page) -> PageId {
  proved require has_kinds_of(page.block, @kinds)
  claim @listed(result) == page.block.listed
  claim every other: PageId {
    other == result or @listed(other) == (old self).listed(other)
  }

  @disk.take_blocks(1)
  buckets = page.block.bounds.buckets
  id = @pages.add(page)
  @buckets.grow_to(Int(id.number) + 1, 0)
  @buckets[id.number] = buckets
  id
}

pub fn Tree.require_room(self, blocks: Int, path: Str) {
  if blocks > @disk.free_blocks() { fail refusal(:disk_full, path) }
}

// Sets how many blocks there are for folders and files. It fails if they already take more.
pub fn Tree.set_capacity(edit self, capacity: BlockCount) {
  @require_room(@disk.capacity - capacity, "")
  @disk.set_capacity(capacity)
}

// Follows a path's names while they lead to folders. Returns the last folder that it reached, and
// how many names it followed. It fails if it comes to a file.
pub fn Tree.descend(edit self, names: [Str], path: Str) -> (FolderId, Size) {
  claim @is_unchanged_from(old self)

  var folder = root
  for depth, name in names {
    folder = @folders.subfolder(folder, name) else {
      @require_no_file(folder, name, path)
      return (folder, depth)
    }

    if depth == names.size - 1 or not @folders.at(folder).knows_path { @folders.remember(folder) }
  }

  (folder, names.size)
}

pub fn Tree.require_no_file(edit self, folder: FolderId, name: Str, path: Str) {
  if @locate(folder, name).file is not none { fail refusal(:not_a_folder, path) }
}

fn Tree.folder_named(edit self, names: [Str], path: Str) -> FolderId {
  claim @is_unchanged_from(old self)

  (folder, depth) = @descend(names, path)
  if depth < names.size { fail refusal(:missing, path) }
  folder
}

// Returns a path's parent and last name, if that parent is quick to find.
pub inline fn Tree.recall_parent(self, path: Str) -> (FolderId, Str)? {
  from path

  (above, name) = try paths.parent_and_name(path)
  (try @recall(above), name)
}

pub inline fn Tree.recall(self, path: Str) -> FolderId? {
  @folders.recall(path, page => @pages.prefetch(page))
}

pub fn Tree.folder_at(edit self, path: Str) -> FolderId {
  @recall(path) else @folder_named(paths.names_in(path), path)
}

// Returns the folder that a path's last name is in or would be in, and that name. Returns none for
// the root.
pub inline fn Tree.parent_and_name(edit self, path: Str) -> (FolderId, Str)? {
  if @recall_parent(path) is some(recalled) { return recalled }

  names = paths.names_in(path)
  name = try names.last()
  (@folder_named(names[..names.size - 1], path), name)
}

pub inline fn Tree.child(edit self, parent: FolderId, name: Str) -> Target {
  if @folders.subfolder(parent, name) is some(folder) { return :folder(folder) }
  :spot(@locate(parent, name))
}

// Returns which of a folder's pages a name belongs in.
inline fn Tree.page_position(self, folder: FolderId, name: [u8]) -> Size {
  @folders.at(folder).later_pages().partition_point(page => not @pages.at(page).starts_after(name))
}

inline fn Tree.locate(edit self, folder: FolderId, name: Str) -> Spot {
  claim @agrees_with(result)

  position = @page_position(folder, name)
  page = @folders.at(folder).page_at(position)
  @count_read(page)
  tag = tag_of(name, @kinds.kind_of(name))
  block = @pages.at(page).block
  if block.find(name, tag) is some(index) {
    file = block.entry_at(index).metadata
    return Spot { name, page, position, tag, index, file, needs_block: false }
  }

  Spot {
    name,
    page,
    position,
    tag,
    index: block.count,
    file: none,
    needs_block: not block.has_room_for(name),
  }
}

pub fn Tree.count_reads(edit self, count: Size) { @disk.count_reads(count) }

pub inline fn Tree.count_read(edit self, page: PageId) {
  @disk.count_reads(@pages.at(page).block.reads())
}

// Returns the names of a folder's files, in order.
pub fn Tree.file_names(edit self, folder: FolderId) -> List<Text> {
  var names = List<Text>()
  for position in 0..=@folders.at(folder).later_pages().size {
    page = @folders.at(folder).page_at(position)
    @count_read(page)
    block = @pages.at(page).block
    for slot in block.sorted_slots() { names.push(block.entry_in(slot).name_text()) }
  }

  names
}

// The name mustn't be in use, and the disk has to have a free block.
pub fn Tree.add_folder(edit self, parent: FolderId, name: Str) -> FolderId {
  claim @adds_nothing_to(old self) and @listed(@first_page(result)).is_empty()

  page = @add_page(Page { folder: parent })
  folder = @folders.add(parent, name, page)
  @pages.at(page).folder = folder
  folder
}

// How many more blocks the folder needs to list a file at this spot.
pub fn Spot.blocks_needed(self) -> Int { Int(@needs_block) }

// Whether a spot is up to date about its name's kind, and about its file or the room for one.
pub spec fn Tree.agrees_with(self, spot: Spot) -> Bool {
  @kinds.gives(spot.name, kind_in(spot.tag)) and @has_place_for(spot)
}

spec fn Tree.has_place_for(self, spot: Spot) -> Bool {
  listed = @listed(spot.page)
  if spot.file is none {
    spot.needs_block or bytes_on_disk(listed) + 22 + spot.name.size <= block_size
  } else {
    spot.index < listed.size and listed[spot.index].file.name == spot.name
  }
}

pub spec fn Tree.has_name(self, page: PageId, name: [u8]) -> Bool {
  any each in @listed(page) { each.file.name == name }
}

// Returns the kind of a file that's about to be listed at a spot.
pub inline fn Tree.admit(edit self, spot: Spot) -> Kind {
  proved require @agrees_with(spot)
  claim @kinds.has_settled(spot.name, result) and @adds_nothing_to(old self)

  if kind_in(spot.tag) == other_kind { @kinds.add(spot.name) } else { kind_in(spot.tag) }
}

// Whether the only news since an earlier tree is a file in `page`, which may have shared its files
// with `other`.
pub spec fn Tree.only_adds(
  self,
  earlier: Tree,
  added: Listed,
  page: PageId,
  other: PageId,
) -> Bool {
  @adds_only_to(earlier, [page, other])
    and (every each in @listed(page) { each == added or earlier.listed(page).has(each) })
    and every each in @listed(other) { each == added or earlier.listed(page).has(each) }
}

// Lists a file at a spot, in place of any that's there. If the page had to be split, this returns
// the new one, which comes straight after it.
pub inline fn Tree.put_entry(edit self, spot: Spot, entry: Entry, kind: Kind) -> PageId? {
  proved require entry.name == spot.name and @kinds.has_settled(entry.name, kind)
  proved require @has_place_for(spot)
  claim @only_adds(old self, Listed { file: entry, kind }, spot.page, result else spot.page)

  tag = with_kind(spot.tag, kind)
  if spot.needs_block { return @split_page(spot.page, spot.position, entry, tag) }

  edit block = @pages.at(spot.page).block
  if spot.file is not none { block.remove(spot.index) }
  block.add(entry, tag)
  @buckets[spot.page.number] = block.bounds.buckets
  none
}

fn Tree.split_page(edit self, page: PageId, position: Size, entry: Entry, tag: Tag) -> PageId {
  proved require tag == tag_of(entry.name, kind_in(tag))
  proved require @kinds.has_settled(entry.name, kind_in(tag))
  claim @only_adds(old self, Listed { file: entry, kind: kind_in(tag) }, page, result)

  folder = @pages.at(page).folder
  is_last = position == @folders.at(folder).later_pages().size
  @count_read(page)
  block = @pages.at(page).block.split(entry, tag, is_last)
  lowest_name = Box.of(ShortText.of(block.entry_at(0).name_text()))
  @buckets[page.number] = @pages.at(page).block.bounds.buckets
  added = @add_page(Page { block, folder, lowest_name })
  @folders.add_page_after(folder, position, added)
  added
}

// Takes the file at a spot out of its folder, and leaves its contents alone. Returns whether the
// page's bounds or extensions may have shrunk.
pub inline fn Tree.remove_entry(edit self, spot: Spot) -> Bool {
  require spot.file is not none
  claim @adds_nothing_to(old self)

  @pages.at(spot.page).block.remove(spot.index)
}

pub inline fn Tree.tighten(edit self, page: PageId) {
  claim @lists_the_same_as(old self)

  @pages.at(page).block.tighten()
}

// Whether a page is empty, and its folder has another.
pub fn Tree.is_spare(self, id: PageId) -> Bool {
  page = @pages.at(id)
  page.block.count == 0 and not @folders.at(page.folder).later_pages().is_empty()
}

pub fn Tree.remove_spare_page(edit self, spot: Spot) {
  require @is_spare(spot.page)
  claim @adds_nothing_to(old self)

  @folders.remove_page(@pages.at(spot.page).folder, spot.position)
  @release_page(spot.page)
}

// Returns a folder's page at `position` and the next, if it has both and they should be joined.
pub inline fn Tree.thin_pair(self, folder: FolderId, position: Int) -> (PageId, PageId)? {
  upper = try @folders.at(folder).later_pages().get(position)
  lower = @folders.at(folder).page_at(position)
  if @pages.at(lower).block.should_join(@pages.at(upper).block) { (lower, upper) } else { none }
}

// Moves the files of `upper` to the page before it, which is at `position` in their folder, and
// frees its block.
pub fn Tree.join_pages(edit self, lower: PageId, upper: PageId, position: Size) {
  require lower != upper
  claim @listed(lower) == (old self).listed(lower) + (old self).listed(upper)
  claim @adds_only_to(old self, [lower])

  @count_reads(@reads_for([lower, upper]))
  block = copy @pages.at(upper).block
  @pages.at(lower).block.absorb(block)
  @buckets[lower.number] = @pages.at(lower).block.bounds.buckets
  @folders.remove_page(@pages.at(lower).folder, position + 1)
  @release_page(upper)
}

fn Tree.release_page(edit self, id: PageId) {
  claim @adds_nothing_to(old self)

  @disk.give_back(1)
  @pages.remove(id, Page { folder: root })
}

// Removes a folder and all that's below it.
pub fn Tree.remove_folder(edit self, top: FolderId) {
  claim @adds_nothing_to(old self)

  @folders.detach(top)
  var last_folder = root
  for page in @pages_under(top) {
    @count_read(page)
    block = @pages.at(page).block
    for index in 0..block.count {
      @contents.release(edit @disk, block.entry_at(index).metadata.contents)
    }

    folder = @pages.at(page).folder
    if folder != last_folder { @folders.discard(folder) }
    last_folder = folder
    @release_page(page)
  }
}

pub fn Tree.is_within(self, folder: FolderId, top: FolderId) -> Bool {
  var at = folder
  while at != top { at = @folders.at(at).parent else return false }
  true
}

// Gives a folder a new parent and name, which mustn't be in use. Its pages aren't touched.
pub fn Tree.move_folder(edit self, id: FolderId, parent: FolderId, name: Str) {
  @folders.move(id, parent, name)
}

// Stores a file's new contents in place of its old ones. If that wouldn't leave room to list the
// file, it fails and changes nothing.
pub fn Tree.replace_contents(edit self, spot: Spot, bytes: [u8], path: Str) -> ContentsId? {
  claim if fails { identical(self, old self) }

  first = spot.file?.contents
  freed = if spot.file is some(file) and first is not none { blocks_for(file.size) } else { 0 }

  @require_room(spot.blocks_needed() + blocks_for(bytes.size) - freed, path)
  @contents.release(edit @disk, first)
  @contents.store(edit @disk, bytes)
}

pub fn Tree.release_contents(edit self, file: Metadata) {
  @contents.release(edit @disk, file.contents)
}

pub fn Tree.load_contents(edit self, file: Metadata) -> List<u8> {
  @contents.load(edit @disk, file.contents)
}

// In tree order, a folder's own pages come first, and then all that's in each of its subfolders, in
// the order of their names. This is the first of all those pages.
pub fn Tree.first_page(self, folder: FolderId) -> PageId { @folders.at(folder).first_page }

// Returns the last page in tree order of a folder and all that's below it.
pub fn Tree.last_page(self, top: FolderId) -> PageId {
  var folder = top
  while @folders.at(folder).last_subfolder() is some(child) { folder = child }
  @folders.at(folder).last_page()
}

// Returns the page that comes just before a folder's first, in tree order.
pub fn Tree.page_before(self, id: FolderId) -> PageId {
  if @folders.sibling_before(id) is some(sibling) { return @last_page(sibling) }
  @folders.at(@folders.at(id).parent else panic("nothing comes before the root")).last_page()
}

// Returns how many steps lead up from a folder to the parent of the next one in tree order.
pub fn Tree.steps_up_to_parent(self, folder: FolderId, next: FolderId) -> Size {
  var at = folder, steps = 0
  while @folders.at(next).parent != at {
    at = @folders.at(at).parent else panic("a folder follows its parent or one of its descendants")
    steps += 1
  }

  steps
}

// Returns the pages of a folder and all that's below it, in tree order.
pub fn Tree.pages_under(self, top: FolderId) -> List<PageId> {
  var pages = List<PageId>()
  @folders.each_under(top, folder => {
    pages.push(folder.first_page)
    pages.extend(folder.later_pages())
  })

  pages
}

// Returns how many reads these pages take.
pub fn Tree.reads_for(self, pages: [PageId]) -> Size {
  pages.sum(page => @pages.at(page).block.reads())
}

pub fn Tree.path_of(self, folder: FolderId) -> Text {
  var path = ""
  @folders.add_path(folder, edit path)
  if folder == root { "/" } else { path }
}
