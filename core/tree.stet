// The folder tree. Its shape is held in memory, and its files are listed on the disk, in pages.
import idmap { Id, IdMap }
import sorted { SortedMap }
import ./disk { BlockCount, BlockId, Disk }
import ./errors { refusal }
import ./paths

pub type FolderId = Id<Folder>
pub type PageId = Id<Page>

pub data Folder {
  name: Text,
  parent: FolderId?,
  subfolders: SortedMap<Text, FolderId> = SortedMap.new(),
  pages: List<PageId> = [],  // These are in the order of their names, and there's at least one.
}

// One block of a folder's entries.
pub data Page { folder: FolderId, block: BlockId }

pub type Tree {
  pub readonly disk: Disk,
  pub readonly folders: IdMap<Folder>,
  pub readonly pages: IdMap<Page>,
  pub readonly root: FolderId,
}

pub fn Tree.new(capacity: BlockCount) -> Tree {
  require capacity > 0

  var folders = IdMap<Folder>.new()
  root = folders.add(Folder { name: "", parent: none })
  var tree = Tree { disk: Disk.new(capacity), folders, pages: IdMap.new(), root }
  _ = tree.add_page(root, 0)
  tree
}

fn Tree.add_page(edit self, folder: FolderId, position: Size) -> PageId {
  page = @pages.add(Page { folder, block: @disk.allocate() })
  @folders.at(folder).pages.insert(position, page)
  page
}

pub fn Tree.require_room(self, blocks: Int, path: Str) {
  if blocks > @disk.free_blocks() { fail refusal(:disk_full, path) }
}

fn Tree.subfolder(self, parent: FolderId, name: Str) -> FolderId? {
  @folders.at(parent).subfolders.get(name)
}

// Follows names from the root while they lead to folders. Returns the last folder that it reached,
// and how many names it followed.
pub fn Tree.descend(self, names: [Str]) -> (FolderId, Size) {
  var folder = @root
  for depth, name in names {
    folder = @subfolder(folder, name) else return (folder, depth)
  }

  (folder, names.size)
}

pub fn Tree.folder_at(self, path: Str) -> FolderId {
  names = paths.names_in(path)
  (folder, depth) = @descend(names)
  if depth < names.size { fail refusal(:missing, path) }
  folder
}

// The name mustn't be in use, and the disk has to have a free block.
pub fn Tree.add_folder(edit self, parent: FolderId, name: Str) -> FolderId {
  folder = @folders.add(Folder { name, parent })
  _ = @folders.at(parent).subfolders.put(name, folder)
  _ = @add_page(folder, 0)
  folder
}
