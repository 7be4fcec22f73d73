fn block_of(names: [Str]) -> List<u8> {
  names.flat_map(name => {
    Entry { name, details: Details { size: name.size, modified: Moment.epoch() } }.encode()
  })
}

test "an entry reads back as it was written" (size: Size, modified: Moment, first: u16?) {
  name = List.filled(each(1, 255, 256, max_name_size), u8('n'))
  details = Details { size, modified, contents: first.map(number => ContentsId { number }) }
  bytes = Entry { name, details }.encode()
  expect bytes.size == encoded_size(name)
  expect decode(bytes) == Entry { name, details }
}

test "a block's entries come back in order" {
  expect all(block_of(["a", "bb", "c"])).map(entry => entry.details.size) == [1, 2, 1]
  expect all([]).count() == 0
}

test "seek finds a name, or the place where it belongs" {
  block = block_of(["b", "dd"])
  expect all(block).seek("a") == (0, none)
  expect all(block).seek("d") == (23, none)
  expect all(block).seek("ddd") == (47, none)
  expect all(block).seek("dd") == (23, Details { size: 2, modified: Moment.epoch() })
}

test "the middle of a block is between two entries" {
  expect all(block_of(["a", "b", "c"])).middle() == 46
  expect all(block_of(["a", "b", "c", "d"])).middle() == 46
}
