// Stores files' contents. On the disk they're a chain of blocks, each of which begins with the
// number of the next, so freeing them reads them all. In memory they're kept in one piece.
import ./disk { Disk, block_size }
import ./slab { Id, Slab }

const link_size = 4
const payload_size = block_size - link_size

pub type ContentsId = Id<List<u8>>

pub type Contents { by_id: Slab<List<u8>> = Slab.new() }

pub fn Contents.new() -> Contents { Contents {} }

pub fn blocks_for(size: Size) -> Size {
  // With its link, each block's part fits in a block of the disk.
  claim size + link_size * result <= block_size * result

  size.ceil_div(payload_size)
}

// Returns none if there are no bytes to store.
pub inline fn Contents.store(edit self, edit disk: Disk, bytes: [u8]) -> ContentsId? {
  require disk.free_blocks() >= blocks_for(bytes.size)
  claim disk.used_blocks == old disk.used_blocks + blocks_for(bytes.size)

  if bytes.is_empty() { return none }
  disk.take_blocks(blocks_for(bytes.size))
  @by_id.add(copy bytes)
}

pub fn Contents.load(self, edit disk: Disk, stored: ContentsId?) -> List<u8> {
  bytes = @by_id.at(stored else return [])
  disk.count_reads(blocks_for(bytes.size))
  bytes
}

pub inline fn Contents.release(edit self, edit disk: Disk, stored: ContentsId?) {
  blocks = blocks_for(@by_id.remove(stored else return, []).size)
  disk.count_reads(blocks)
  disk.give_back(blocks)
}
