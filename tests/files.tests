import random
import skipfs { Error, FileSystem, Stat, block_size }
import ./helpers { epoch }

test "a file reads back as it was last written" {
  var fs = FileSystem.new(1 << 20)
  fs.make_folders("/docs")
  fs.write("/docs/a.txt", "first".repeat(3000), epoch)
  fs.write("/docs/a.txt", "second", epoch + 1h)
  fs.write("/docs/empty", "", epoch)
  expect fs.read("/docs/a.txt").into_text() == "second"
  expect fs.stat("/docs/a.txt") == Stat { size: 6, modified: epoch + 1h }
  expect fs.read("/docs/empty").is_empty()
  expect fs.list("/docs").files == ["a.txt", "empty"]
}

test "a placeholder has a size, but can't be read" {
  var fs = FileSystem.new(1 << 20)
  fs.write_placeholder("/huge.xlsx", 1 << 56, epoch)
  expect fs.stat("/huge.xlsx").size == 1 << 56
  expect fs.read("/huge.xlsx") fails Error { reason: :no_contents, .. }
}

test "contents take a block for each 4,092 bytes, and a placeholder gives those back" {
  var fs = FileSystem.new(1 << 20)
  fs.write("/a", "x".repeat(4092), epoch)
  expect fs.usage().used_bytes == 8192
  fs.write("/a", "x".repeat(4093), epoch)
  expect fs.usage().used_bytes == 12_288

  fs.write_placeholder("/a", 4093, epoch)
  expect fs.usage().used_bytes == 4096
  expect fs.read("/a") fails Error { reason: :no_contents, .. }
  fs.write_placeholder("/a", 0, epoch)
  expect fs.read("/a").is_empty()
}

test "a file and a folder are never taken for each other" {
  var fs = FileSystem.new(1 << 20)
  fs.make_folders("/folder")
  fs.write("/file", "x", epoch)
  expect fs.write(each("/folder", "/"), "x", epoch) fails Error { reason: :is_a_folder, .. }
  expect fs.read("/folder") fails Error { reason: :is_a_folder, .. }
  expect fs.write("/file/a", "x", epoch) fails Error { reason: :not_a_folder, .. }
  expect fs.make_folders("/file") fails Error { reason: :not_a_folder, .. }
  expect fs.list("/file") fails Error { reason: :not_a_folder, .. }
  expect fs.write("/absent/a", "x", epoch) fails Error { reason: :missing, .. }
  expect fs.stat("/absent") fails Error { reason: :missing, .. }
}

test "a folder of many pages keeps every name, whatever order they come in" {
  names = List.filled_by(300, i => i.zero_pad(3) + "n".repeat(if i % 7 == 0 { 1021 } else { i }))
  var arrivals = copy names, rng = random.new(1)
  match each(0..3) {
    0 => arrivals.reverse()
    1 => rng.shuffle(edit arrivals)
    else => {}
  }

  var fs = FileSystem.new(1 << 20)
  for name in arrivals { fs.write_placeholder(name, name.size, epoch) }
  expect fs.list("/").files == names
  for name in names { expect fs.stat(name).size == name.size }
}

test "a write that doesn't fit keeps the old contents, and one that fits in their place works" {
  var fs = FileSystem.new(100 * block_size)
  fs.write("/a", "a".repeat(380_000), epoch)
  expect fs.write("/a", "b".repeat(410_000), epoch) fails Error { reason: :disk_full, .. }
  expect fs.read("/a").into_text() == "a".repeat(380_000)
  expect fs.write("/a", "c".repeat(390_000), epoch) succeeds
}

test "long names that split one block again and again don't leave it in too many pieces" {
  // Each of the later names overflows the first block by a byte, and sorts last in it.
  names = ["a".repeat(1002), "b".repeat(1002), "c".repeat(1024)]
    + List.filled_by(200, at => "d{(999 - at).zero_pad(980)}")
  var fs = FileSystem.new(1 << 24), bytes = 0
  for name in names {
    fs.write_placeholder(name, 1, epoch)
    bytes += 22 + name.size
    expect fs.usage().used_bytes / block_size <= 1 + bytes / 1024
  }

  expect fs.list("/").files == names.sorted()
}
