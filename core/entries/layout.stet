// What a block's bytes look like, and proofs that each change to them keeps the entries.
part of entries

spec fn slot_in(bytes: [u8], index: Int) -> Slot {
  if 0 <= index < bytes.size / slot_size { bytes.load_le32(slot_size * index) } else { 0 }
}

spec fn stands_for(bytes: [u8], slot: Slot, each: Listed) -> Bool {
  each.has_slot(slot) and leads_to(bytes, slot, each.file)
}

// Where a record ends, measured from the end of the bytes.
spec fn end_depth(slot: Slot, each: Listed) -> Int { depth_in(slot) - record_of(each.file).size }

// The bytes hold these entries, and their records are in order and don't overlap.
spec fn is_laid_out(bytes: [u8], listed: [Listed], records_size: Int) -> Bool {
  opaque
  0 <= records_size <= bytes.size - slot_size * listed.size
    and (every i, each in listed {
      stands_for(bytes, slot_in(bytes, i), each) and depth_in(slot_in(bytes, i)) <= records_size
    })
    and every i, each in listed {
      every j in 0..i {
        depth_in(slot_in(bytes, j)) <= end_depth(slot_in(bytes, i), each)
      }
    }
}

proof fn adding_keeps_layout(
  before: [u8],
  after: [u8],
  listed: [Listed],
  records_size: Int,
  added: Listed,
) {
  spec depth = records_size + record_of(added.file).size

  require is_laid_out(before, listed, records_size), after.size == before.size
  require slot_size * (listed.size + 1) + depth <= after.size
  require every k in 0..after.size {
    if k < slot_size * listed.size or k >= after.size - records_size { after[k] == before[k] }
  }

  require stands_for(after, slot_in(after, listed.size), added)
  require depth_in(slot_in(after, listed.size)) == depth

  claim is_laid_out(after, listed + [added], depth)

  prove every i in 0..listed.size { slot_in(after, i) == slot_in(before, i) }
  prove every i, each in listed { stands_for(after, slot_in(after, i), each) }
}

proof fn growing_keeps_layout(before: [u8], after: [u8], listed: [Listed], records_size: Int) {
  require is_laid_out(before, listed, records_size), after.size >= before.size
  require every k in 0..slot_size * listed.size { after[k] == before[k] }
  require every k in before.size - records_size..before.size {
    after[k + after.size - before.size] == before[k]
  }

  claim is_laid_out(after, listed, records_size)

  prove every i in 0..listed.size { slot_in(after, i) == slot_in(before, i) }
  prove every i, each in listed { stands_for(after, slot_in(after, i), each) }
}

proof fn sliding_keeps_layout(
  before: [u8],
  after: [u8],
  listed: [Listed],
  records_size: Int,
  index: Int,
) {
  require is_laid_out(before, listed, records_size),
    after.size == before.size,
    0 <= index < listed.size

  spec slot = slot_in(after, index)

  require every i in 0..listed.size { i == index or slot_in(after, i) == slot_in(before, i) }
  require stands_for(after, slot, listed[index]), depth_in(slot) <= depth_in(slot_in(before, index))
  require index == 0 or depth_in(slot_in(before, index - 1)) <= end_depth(slot, listed[index])
  require every k in after.size - records_size..after.size {
    if not end_depth(slot, listed[index]) < after.size - k <= depth_in(slot) {
      after[k] == before[k]
    }
  }

  claim is_laid_out(after, listed, records_size)

  prove every j in 0..index {
    depth_in(slot_in(before, j)) <= end_depth(slot, listed[index])
  }

  prove every i, each in listed { stands_for(after, slot_in(after, i), each) }
}

proof fn removing_keeps_layout(
  before: [u8],
  after: [u8],
  listed: [Listed],
  records_size: Int,
  index: Int,
) {
  require is_laid_out(before, listed, records_size),
    after.size == before.size,
    0 <= index < listed.size
  require every k in 0..after.size {
    after[k]
      == before[
        if slot_size * index <= k < slot_size * (listed.size - 1) { k + slot_size } else { k }
      ]
  }

  claim is_laid_out(after, listed.without(index), records_size)

  prove every i in 0..listed.size - 1 {
    slot_in(after, i) == slot_in(before, if i < index { i } else { i + 1 })
  }

  prove every i, each in listed.without(index) { stands_for(after, slot_in(after, i), each) }
}
