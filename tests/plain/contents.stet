// Stores a file's contents as a chain of blocks, each of which begins with the number of the next.
import ./disk { BlockId, Disk, block_size }

pub const link_size = 4

const payload_size = block_size - link_size
const no_block: u32 = 0xffff_ffff

pub fn encode_link(block: BlockId?) -> u32 {
  if block is some(id) { u32(Int(id)) } else { no_block }
}

pub fn decode_link(link: u32) -> BlockId? {
  if link == no_block { none } else { BlockId(link) }
}

pub fn blocks_for(size: Size) -> Size { size.ceil_div(payload_size) }

// Returns the chain's first block, or none if there are no bytes to store.
pub fn store(edit disk: Disk, bytes: [u8]) -> BlockId? {
  require disk.free_blocks() >= blocks_for(bytes.size)

  var next: BlockId? = none
  for index in reverse 0..blocks_for(bytes.size) {
    payload = bytes[index * payload_size..].first_items(payload_size)
    block = disk.allocate()
    disk.write(block, concat([encode_link(next).le_bytes(), payload]))
    next = block
  }

  next
}

pub fn load(edit disk: Disk, first: BlockId?) -> List<u8> {
  var bytes = List<u8>(), next = first
  while next is some(block) {
    stored = disk.read(block)
    bytes.extend(stored[link_size..])
    next = decode_link(stored.load_le32(0))
  }

  bytes
}

pub fn release(edit disk: Disk, first: BlockId?) {
  var next = first
  while next is some(block) {
    next = decode_link(disk.read(block).load_le32(0))
    disk.release(block)
  }
}
