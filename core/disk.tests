test "blocks that are given back can be taken again" {
  var disk = Disk.new(2)
  disk.take_blocks(2)
  expect disk.free_blocks() == 0

  disk.give_back(1)
  expect disk.free_blocks() == 1
  disk.take_blocks(1)
  expect disk.used_blocks == 2
}
