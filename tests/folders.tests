import skipfs { Error, FileSystem, block_size }

test "make_folders makes what's missing, and keeps what's there" {
  var fs = FileSystem.new(1 << 20)
  fs.make_folders("/b/c")
  fs.make_folders("/a")
  fs.make_folders("/b")
  expect fs.list("/").folders == ["a", "b"]
  expect fs.list("/b").folders == ["c"]
  expect fs.list("/b/d") fails Error { reason: :missing, path: "/b/d" }
}

test "folders that don't all fit aren't made at all" {
  var fs = FileSystem.new(100 * block_size)
  expect fs.make_folders("/a".repeat(99)) fails Error { reason: :disk_full, .. }
  expect fs.list("/").folders.is_empty()
  expect fs.make_folders("/a".repeat(98)) succeeds
}
