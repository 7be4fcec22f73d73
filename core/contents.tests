test "contents of any length read back, and give back all their blocks" {
  (size, blocks) = each((0, 0), (1, 1), (4092, 1), (4093, 2), (8184, 2), (10_000, 3))
  bytes = List.filled_by(size, i => u8(i % 251))

  var disk = Disk.new(blocks), contents = Contents.new()
  stored = contents.store(edit disk, bytes)
  expect disk.free_blocks() == 0
  expect contents.load(edit disk, stored) == bytes and disk.reads == blocks

  contents.release(edit disk, stored)
  expect disk.free_blocks() == blocks and disk.reads == 2 * blocks
}
