test "a released block is reused, and comes back empty" {
  var disk = Disk.new(2)
  first = disk.allocate()
  _ = disk.allocate()
  disk.write(first, [1, 2, 3])
  expect disk.free_blocks() == 0

  disk.release(first)
  expect disk.free_blocks() == 1
  expect disk.allocate() == first
  expect disk.read(first).is_empty()
}

test "each read of a block that has bytes is counted" {
  var disk = Disk.new(1)
  block = disk.allocate()
  expect disk.read(block).is_empty()
  disk.write(block, [7])
  for _ in 0..3 { expect disk.read(block) == [7] }
  expect disk.reads == 3
}

test "a splice can grow, shrink or overwrite any part of a block" {
  from = each(0..=4)
  to = each(from..=4)
  added = List.filled(each(0..=5), u8(9))
  before: List<u8> = [1, 2, 3, 4]

  var disk = Disk.new(1)
  block = disk.allocate()
  disk.write(block, before)
  disk.splice(block, from, to, added)
  expect disk.read(block) == concat([before[..from], added, before[to..]])
}
