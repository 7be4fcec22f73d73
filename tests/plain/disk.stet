// The simulated disk. It hands out blocks, and counts each read of one.

pub const block_size = 4096

pub type BlockId = index of Disk.blocks

// A block keeps only the bytes that were written to it, and only blocks that have been used exist,
// so a large disk costs no memory until it fills.
type Block { bytes: List<u8> = [] } where bytes.size <= block_size

// The numbers that a BlockId can have. The last u32 is left for formats to mean "no block".
pub type BlockCount = Int where 0 <= it <= 0xffff_ffff

pub type Disk {
  capacity: BlockCount,
  blocks: List<Block> = [],
  released: List<BlockId> = [],
  pub readonly reads: Int = 0,
}

pub fn Disk.new(capacity: BlockCount) -> Disk { Disk { capacity } }

pub fn Disk.used_blocks(self) -> Int { @blocks.size - @released.size }

pub fn Disk.free_blocks(self) -> Int { @capacity - @used_blocks() }

pub fn Disk.set_capacity(edit self, capacity: BlockCount) { @capacity = capacity }

// Returns an empty block. Callers check for room first, so that a refused change does nothing.
pub fn Disk.allocate(edit self) -> BlockId {
  require @free_blocks() > 0

  if @released.pop() is some(block) { return block }
  @blocks.push(Block {})
  BlockId(@blocks.size - 1)
}

pub fn Disk.release(edit self, block: BlockId) {
  @blocks[block] = Block {}
  @released.push(block)
}

// How full a block is can be known without a read.
pub fn Disk.size_of(self, block: BlockId) -> Size { @blocks[block].bytes.size }

// This is the only way to see a block's bytes, so no read goes uncounted. An empty block is known
// to be empty, and costs no read.
pub fn Disk.read(edit self, block: BlockId) -> edit [u8] {
  if not @blocks[block].bytes.is_empty() { @reads += 1 }
  @blocks[block].bytes
}

// Replaces the bytes in `from..to` of a block, and shifts those after them to fit.
pub fn Disk.splice(edit self, block: BlockId, from: Size, to: Size, bytes: [u8]) {
  require from <= to <= @blocks[block].bytes.size
  require @blocks[block].bytes.size - (to - from) + bytes.size <= block_size

  var contents = replace(edit @blocks[block], Block {}).bytes
  old_size = contents.size
  new_size = old_size - (to - from) + bytes.size
  contents.grow_to(new_size, 0)
  contents.copy_items(to, from + bytes.size, old_size - to)
  contents[from..from + bytes.size].copy_from(bytes)
  contents.truncate(new_size)
  @blocks[block] = Block { bytes: contents }
}

// Replaces all of a block.
pub fn Disk.write(edit self, block: BlockId, take bytes: List<u8>) {
  @blocks[block] = Block { bytes }
}
