// A file system on a simulated disk, whose searches skip most folders unread.

pub module

import ./core/disk
import ./core/errors
import ./core/paths
import ./core/tree { Tree }

pub type Error = errors.Error
pub type Reason = errors.Reason

// The bytes in a block, which is what the disk reads at once.
pub const block_size = disk.block_size

// The size of a disk in bytes. Blocks have 32-bit numbers, so it has to be under 16 TiB.
pub type DiskSize = Int where block_size <= it < block_size << 32

pub type FileSystem { tree: Tree }

// What's directly in a folder, in the order of the names' bytes.
pub data Listing { folders: List<Text> }

// Returns a file system that has only its root folder. A disk takes memory only as it fills.
pub fn FileSystem.new(disk_size: DiskSize) -> FileSystem {
  FileSystem { tree: Tree.new(disk_size / block_size) }
}

// Makes a folder and any that are missing above it. It's fine if they all exist.
pub fn FileSystem.make_folders(edit self, path: Str) fails errors.Error {
  names = paths.names_in(path)
  (deepest, depth) = @tree.descend(names)
  @tree.require_room(names.size - depth, path)

  var folder = deepest
  for name in names[depth..] { folder = @tree.add_folder(folder, name) }
}

pub fn FileSystem.list(edit self, path: Str) -> Listing fails errors.Error {
  folder = @tree.folder_at(path)
  Listing { folders: @tree.folders.at(folder).subfolders.keys() }
}
