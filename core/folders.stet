// The shape of the tree, which is held in memory: each folder's name, parent, subfolders and pages.
//
// Most folders also remember their whole path, so that one hash finds them. That's only a shortcut.
// A folder forgets its path when it moves, and learns the new one when it's next looked up by name.
import ./hashing { quick_hash }
import ./short_text { ShortText }
import ./slab { Id, Slab }
import ./tree { PageId }

pub type FolderId = Id<Folder>

// Without a limit, a very deep tree's paths would take memory by the square of its depth.
const max_remembered_size = 255

// Subfolders are kept in runs of up to this many, so that adding one never shifts a long list.
const max_run_size = 256

pub type Folder {
  // It's the folder's name from `name_start` on. If `knows_path`, all of it is the folder's path,
  // which for the root is empty. A folder knows its path only if its parent does.
  text: ShortText = ShortText.of(""),
  name_start: u8 = 0,
  pub readonly knows_path: Bool = false,
  pub readonly parent: FolderId? = none,
  pub readonly first_page: PageId,
  branches: Box<Branches>? = none,
}

// What most folders don't have. Both lists are in the order of names, and no run is empty.
type Branches { later_pages: List<PageId> = [], subfolders: List<List<FolderId>> = [] }

pub inline fn Folder.name(self) -> Str { @text.str()[@name_start..] }

// Returns the pages after the first.
pub inline fn Folder.later_pages(self) -> [PageId] {
  if @branches is some(branches) { branches.later_pages } else { [] }
}

inline fn Folder.runs(self) -> [List<FolderId>] {
  if @branches is some(branches) { branches.subfolders } else { [] }
}

pub fn Folder.page_at(self, position: Size) -> PageId {
  if position == 0 { @first_page } else { @later_pages()[position - 1] }
}

pub fn Folder.last_page(self) -> PageId { @page_at(@later_pages().size) }

pub fn Folder.subfolders(self) -> List<FolderId> { @runs().flatten() }

pub fn Folder.last_subfolder(self) -> FolderId? { (try @runs().last()).last() }

fn Folder.open_branches(edit self) -> edit Branches {
  if @branches is none { @branches = Box.of(Branches {}) }
  edit branches = @branches else panic("they were just made")
  branches.value
}

// A folder that once had a path with this hash. Hints are never removed, only overwritten. `page`
// was its first page, which can be fetched from memory while the folder is.
data Hint { hash: u32 = 0, folder: FolderId = root, page: PageId = Id { number: 0 } }

// A hint is within this many places of where its hash points.
const hint_reach = 8

pub const root: FolderId = Id { number: 0 }

pub type Folders {
  by_id: Slab<Folder>,
  hints: List<Hint> = List.filled(16, Hint {}),  // Their number is a power of two.
  evictions: u8 = 0,
}

pub fn Folders.new(root_page: PageId) -> Folders {
  var by_id = Slab<Folder>.new()
  _ = by_id.add(Folder { knows_path: true, first_page: root_page })
  Folders { by_id }
}

// Whether each folder has the name, parent, subfolders and pages that it had earlier.
pub spec fn Folders.has_same_shape(self, earlier: Folders) -> Bool {
  @by_id.vacant == earlier.by_id.vacant
    and @by_id.items.size == earlier.by_id.items.size
    and every number, folder in @by_id.items { folder.is_like(earlier.by_id.items[number]) }
}

spec fn Folder.is_like(self, other: Folder) -> Bool {
  @name_bytes() == other.name_bytes()
    and @parent == other.parent
    and @first_page == other.first_page
    and identical(@branches, other.branches)
}

spec fn Folder.name_bytes(self) -> [u8] {
  text = @text.str().bytes
  text[min(@name_start, text.size)..]
}

pub fn Folders.size(self) -> Int { @by_id.size() }

pub inline fn Folders.at(self, id: FolderId) -> read Folder { @by_id.at(id) }

// Returns the folder that remembers this path, if it's quick to find. The path has to be spelled
// with one slash before each name, or without the first of those. `expect_page` is told which page
// is likely to be needed next.
pub inline fn Folders.recall(self, path: Str, expect_page: fn(PageId)) -> FolderId? {
  names = if path.get(0) == '/' { path.bytes[1..] } else { path.bytes }
  if names.is_empty() { return root }

  hash = quick_hash(names)
  for step in 0..hint_reach {
    hint = @hints[(Int(hash) + step) & (@hints.size - 1)]
    if hint.folder == root { break }
    if hint.hash != hash { continue }
    expect_page(hint.page)
    folder = @at(hint.folder)
    if folder.knows_path and folder.text.str().bytes[1..] == names { return hint.folder }
  }

  none
}

// Has a folder remember its path, if its parent does.
pub fn Folders.remember(edit self, id: FolderId) {
  claim @has_same_shape(old self)

  if not @at(id).knows_path {
    parent = @at(@at(id).parent else panic("the root knows its path"))
    name = @at(id).name()
    name_start = parent.text.str().size + 1
    if not parent.knows_path or name_start + name.size > max_remembered_size { return }

    path = ShortText.of("{parent.text.str()}/{name}")
    edit folder = @by_id.at(id)
    (folder.text, folder.name_start, folder.knows_path) = (path, u8(name_start), true)
  }

  if 2 * @size() > @hints.size {
    for hint in replace(edit @hints, List.filled(2 * @hints.size, Hint {})) {
      if hint.folder != root { @add_hint(hint) }
    }
  }

  @add_hint(Hint {
    hash: quick_hash(@at(id).text.str().bytes[1..]),
    folder: id,
    page: @at(id).first_page,
  })
}

fn Folders.add_hint(edit self, hint: Hint) {
  for step in 0..hint_reach {
    edit place = @hints[(Int(hint.hash) + step) & (@hints.size - 1)]
    if place.folder == root or place.hash == hint.hash {
      place = hint
      return
    }
  }

  // Taking turns keeps two busy folders from pushing each other out forever.
  @evictions +%= 1
  @hints[(Int(hint.hash) + @evictions % hint_reach) & (@hints.size - 1)] = hint
}

// Returns which run a name is in or belongs in, and where in it. There has to be a run.
fn Folders.place_of(self, runs: [List<FolderId>], name: Str) -> (Size, Size) {
  run = runs[1..].partition_point(later => @at(later[0]).name() <= name)
  (run, runs[run].partition_point(id => @at(id).name() < name))
}

pub inline fn Folders.subfolder(self, parent: FolderId, name: Str) -> FolderId? {
  runs = @at(parent).runs()
  if runs.is_empty() { return none }
  (run, at) = @place_of(runs, name)
  id = try runs[run].get(at)
  if @at(id).name() == name { id } else { none }
}

// Returns the subfolder that comes just before this one in their parent.
pub fn Folders.sibling_before(self, id: FolderId) -> FolderId? {
  runs = @at(try @at(id).parent).runs()
  (run, at) = @place_of(runs, @at(id).name())
  if at > 0 { runs[run][at - 1] } else { (try runs.get(run - 1)).last() }
}

// The name mustn't be in use.
pub fn Folders.add(edit self, parent: FolderId, name: Str, first_page: PageId) -> FolderId {
  id = @by_id.add(Folder { first_page })
  @attach(id, parent, name)
  id
}

fn Folders.attach(edit self, id: FolderId, parent: FolderId, name: Str) {
  edit folder = @by_id.at(id)
  (folder.text, folder.name_start, folder.parent) = (ShortText.of(name), 0, parent)
  @remember(id)
  if @at(parent).runs().is_empty() {
    @by_id.at(parent).open_branches().subfolders = [[id]]
    return
  }

  (run, at) = @place_of(@at(parent).runs(), name)
  edit runs = @by_id.at(parent).open_branches().subfolders
  runs[run].insert(at, id)
  if runs[run].size > max_run_size {
    upper = runs[run].split_off(max_run_size / 2)
    runs.insert(run + 1, upper)
  }
}

// Takes a folder out of its parent's subfolders.
pub fn Folders.detach(edit self, id: FolderId) {
  parent = @at(id).parent else panic("the root is never moved or removed")
  (run, at) = @place_of(@at(parent).runs(), @at(id).name())
  edit runs = @by_id.at(parent).open_branches().subfolders
  runs[run].remove(at)
  if runs[run].is_empty() { runs.remove(run) }
}

// Forgets a folder that has been detached, or is below one that has.
pub fn Folders.discard(edit self, id: FolderId) {
  @by_id.remove(id, Folder { first_page: @at(id).first_page })
}

// Gives a folder a new parent and name, which mustn't be in use.
pub fn Folders.move(edit self, id: FolderId, parent: FolderId, name: Str) {
  @detach(id)
  var pending: List<FolderId> = [id]
  while pending.pop() is some(next) {
    edit folder = @by_id.at(next)
    if not folder.knows_path { continue }
    folder.knows_path = false
    for run in folder.runs() { pending.extend(run) }
  }

  @attach(id, parent, name)
}

// Puts a page just after the folder's page at `position`.
pub fn Folders.add_page_after(edit self, id: FolderId, position: Size, page: PageId) {
  @by_id.at(id).open_branches().later_pages.insert(position, page)
}

// The folder has to have another page.
pub fn Folders.remove_page(edit self, id: FolderId, position: Size) {
  edit folder = @by_id.at(id)
  removed = folder.open_branches().later_pages.remove(max(position - 1, 0))
  if position == 0 { folder.first_page = removed }
}

pub inline fn Folders.prefetch(self, id: FolderId) { @by_id.prefetch(id) }

// Appends a folder's path, which for the root is empty.
pub inline fn Folders.add_path(self, id: FolderId, edit path: Text) {
  if @at(id).knows_path { path.add(@at(id).text.str()) } else { @add_forgotten_path(id, edit path) }
}

fn Folders.add_forgotten_path(self, id: FolderId, edit path: Text) {
  var names = List<Str>(), at = id
  while not @at(at).knows_path {
    names.push(@at(at).name())
    at = @at(at).parent else panic("the root knows its path")
  }

  path.add(@at(at).text.str())
  for name in reverse names { path.add("/{name}") }
}

// Calls `visit` on a folder and all that's below it, in tree order.
pub fn Folders.each_under(self, top: FolderId, visit: fn(Folder)) {
  var pending: List<FolderId> = [top]
  while pending.pop() is some(id) {
    visit(@at(id))
    for run in reverse @at(id).runs() {
      for child in reverse run { pending.push(child) }
    }
  }
}
