// A path that ends with a slash can name only a folder.
import skipfs { Error, FileSystem, Listing, Query, block_size }
import ./helpers { epoch }

fn inbox() -> FileSystem {
  var fs = FileSystem.new(1 << 20)
  fs.make_folders("/in/sub")
  fs.write("/in/a.csv", "abc", epoch)
  fs
}

test "no file is put at a path that ends with a slash" {
  var fs = inbox()
  expect fs.move("/in/a.csv", "/archive/") fails Error { reason: :not_a_folder, path: "/archive/" }
  expect fs.write("/out/", "abc", epoch) fails Error { reason: :not_a_folder, path: "/out/" }
  expect fs.write_placeholder("/out//", 3, epoch) fails Error {
    reason: :not_a_folder,
    path: "/out//",
  }

  expect fs.list("/") == Listing { folders: ["in"], files: [] }
  expect fs.search(Query { extensions: ["csv"] }).files.map(file => file.path) == ["/in/a.csv"]
}

test "no file is reached by a path that ends with a slash" {
  var fs = inbox()
  path = "/in/a.csv/"
  expect fs.read(path) fails Error { reason: :not_a_folder, path: "/in/a.csv/" }
  expect fs.stat(path) fails Error { reason: :not_a_folder, path: "/in/a.csv/" }
  expect fs.write(path, "x", epoch) fails Error { reason: :not_a_folder, path: "/in/a.csv/" }
  expect fs.remove(path) fails Error { reason: :not_a_folder, path: "/in/a.csv/" }
  expect fs.move(path, "/in/b.csv") fails Error { reason: :not_a_folder, path: "/in/a.csv/" }
  expect fs.move("/in/sub", path) fails Error { reason: :not_a_folder, path: "/in/a.csv/" }
  expect fs.read("//in//a.csv").into_text() == "abc"
}

test "the calls that want a folder refuse a file's path with a slash, and take a folder's" {
  var fs = inbox()
  path = "/in/a.csv/"
  expect fs.make_folders(path) fails Error { reason: :not_a_folder, .. }
  expect fs.list(path) fails Error { reason: :not_a_folder, .. }
  expect fs.remove_folder(path) fails Error { reason: :not_a_folder, .. }
  expect fs.search(Query { under: path }) fails Error { reason: :not_a_folder, .. }
  expect fs.search(Query { under: "in//" }).files.map(file => file.path) == ["/in/a.csv"]
  expect fs.remove_folder("/in/sub/") succeeds
}

test "a move's source is checked before the slash on its destination" {
  var fs = inbox()
  expect fs.move("/in/a.csv", "/in/a.csv/") fails Error { reason: :not_a_folder, .. }
  expect fs.move("/in/none", "/in/a.csv/") fails Error { reason: :missing, path: "/in/none" }
}

test "the slash makes no difference where there's a folder, or nothing" {
  var fs = inbox()
  expect fs.read("/in/none/") fails Error { reason: :missing, path: "/in/none/" }
  expect fs.move("/in/a.csv", "/no/such/") fails Error { reason: :missing, path: "/no/such/" }
  expect fs.write("/in/sub/", "x", epoch) fails Error { reason: :is_a_folder, path: "/in/sub/" }
  expect fs.move("/in/a.csv", "/in/sub/") fails Error { reason: :exists, path: "/in/sub/" }
  fs.move("/in/sub/", "/sub2/")
  expect fs.list("/") == Listing { folders: ["in", "sub2"], files: [] }
}

test "a full disk refuses such a path for its slash, and not for want of room" {
  var fs = inbox()
  for number in 0..4 { fs.write(number.zero_pad(990), "", epoch) }
  fs.make_folders("/filler".repeat(fs.usage().free_bytes / block_size))
  path = "/{"b".repeat(100)}"
  expect fs.move("/in/a.csv", path) fails Error { reason: :disk_full, .. }
  expect fs.move("/in/a.csv", "{path}/") fails Error { reason: :not_a_folder, .. }
  expect fs.write("{path}/", "x", epoch) fails Error { reason: :not_a_folder, .. }
  expect fs.write_placeholder("{path}/", 1, epoch) fails Error { reason: :not_a_folder, .. }
}
