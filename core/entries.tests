import random
import ./bounds { Range }
import ./kinds { bit_of }

fn Block.put(edit self, name: Str, size: Size = 1, kind: Kind = 0) {
  @add(Entry { name, metadata: Metadata { size, modified: Moment.epoch() } }, tag_of(name, kind))
}

fn Block.names(self) -> List<Text> { @sorted_slots().map(slot => "{@entry_in(slot).name_text()}") }

fn block_of(names: [Text]) -> Block {
  require names.sum(name => size_on_disk(name)) <= block_size

  var block = Block.new()
  for name in names { block.put(name) }
  block
}

test "an entry reads back as it was written" (size: Size, modified: Moment, id: u32?) {
  name = List.filled(each(1, 255, 256, max_name_size), u8('n'))
  metadata = Metadata { size, modified, contents: id.map(number => ContentsId { number }) }
  var block = block_of(["before"])
  block.add(Entry { name, metadata }, tag_of(name, 0))
  block.put("after")
  expect block.entry_at(1) == Entry { name, metadata }
}

test "a block's entries come back in order" {
  expect block_of(["bb", "c", "a", "b"]).names() == ["a", "b", "bb", "c"]
  expect Block.new().names().is_empty()
}

test "find finds each name in a full block, and no other" {
  names = List.filled_by(163, number => number.zero_pad(3))
  block = block_of(names)
  expect not block.has_room_for("new")
  for index, name in names { expect block.find(name, tag_of(name, 0)) == index }
  for number in 163..999 { expect block.find("{number}", tag_of("{number}", 0)) is none }
}

test "only a block that has entries costs a read" {
  var block = block_of(["a"])
  expect block.reads() == 1
  block.remove(0)
  expect block.reads() == 0
}

test "the room that removed entries leave is used again" {
  var block = block_of(["first", "0"])
  for number in 1..1000 {
    block.put("{number}")
    block.remove(1)
  }

  expect block.names() == ["999", "first"] and block.bytes.size == group_bytes
}

test "bounds can be tightened after entries are removed" {
  var block = Block.new()
  for size in 1..=4 { block.put("{size}", size, size % 3) }
  block.remove(3)
  block.tighten()
  expect block.bounds.sizes == Range { low: 1, high: 3 } and block.bounds.kinds == 0b111
  block.remove(1)
  block.tighten()
  expect block.bounds.sizes == Range { low: 1, high: 3 } and block.bounds.kinds == 0b011
}

test "a sieve passes the kinds and the rough sizes that it's given" {
  var block = Block.new(), slots = List<Slot>()
  for number in 0..128 { block.put("{number}", number, number % 64) }
  wanted = Bounds { sizes: Range { low: 5, high: 70 }, kinds: bit_of(1) | bit_of(4) | bit_of(63) }
  block.sift(Sieve.new(wanted, none), edit slots)
  expect slots.map(slot => block.entry_in(slot).metadata.size) == [4, 63, 65, 68, 127]
}

test "a full block is split in the middle, unless the new name is the folder's last" {
  (letter, is_last_block, kept) = each(("a", true, 3), ("z", false, 3), ("z", true, 4))
  var block = block_of(["e", "b", "d", "c"].map(first => first.repeat(900)))
  name = letter.repeat(900)
  entry = Entry { name, metadata: Metadata { size: 1, modified: Moment.epoch() } }
  upper = block.split(entry, tag_of(name, 0), is_last_block)
  expect block.count == kept and upper.count == 5 - kept
  expect (block.names() + upper.names()).is_sorted()
    and upper.entry_at(0).name_text() == upper.names()[0]
}

test "entries fill a block to its last byte, and no further" {
  var block = block_of(["a", "b", "c"].map(letter => letter.repeat(1002)))
  expect block.has_room_for("d".repeat(1002)) and not block.has_room_for("d".repeat(1003))
  block.put("d".repeat(1002))
  expect not block.has_room_for("")
}

// That a record's depth fits in its slot is checked at run time, and these are the deepest.
test "a block that's full of the largest records can be rewritten again and again" {
  size = each(1, 2, 40, max_name_size)
  metadata = Metadata {
    size: 1 << 56,
    modified: Moment.epoch(),
    contents: ContentsId { number: 7 },
  }

  names = List.filled_by(block_size / (22 + size), at => List.filled(size, u8(at)))
  var block = Block.new()
  for round in 0..5 {
    for name in names {
      if round > 0 { block.remove(0) }
      block.add(Entry { name, metadata }, tag_of(name, 0))
    }
  }

  for index, name in names { expect block.entry_at(index) == Entry { name, metadata } }
}

// Sizes near these put the middle of a block at the very edge of an entry.
const awkward_sizes: List<Int> = [2, 490, 980, 1002, max_name_size]

test "a split keeps the names in order, and leaves neither half too thin" (seed: u32) {
  var rng = random.new(seed), block = Block.new()
  for _ in 0..500 {
    size = (awkward_sizes[rng.below(5)] + rng.between(-2, 2)).clamp(2, max_name_size)
    name = "{rng.below(100).zero_pad(2)}{"n".repeat(size - 2)}"
    if block.find(name, tag_of(name, 0)) is not none { continue }
    if block.has_room_for(name) {
      block.put(name)
      continue
    }

    names = (block.names() + [name]).sorted()
    entry = Entry { name, metadata: Metadata { size: 1, modified: Moment.epoch() } }
    upper = block.split(entry, tag_of(name, 0), is_last_block: false)
    expect block.names() + upper.names() == names
    expect 22 + block.size_on_disk >= 2048 and upper.size_on_disk >= 1024
  }
}
