// The simulated disk. It keeps count of the blocks that are in use, and of the reads of them.
//
// What's in the blocks is kept by entries.stet and contents.stet, in forms that are quicker and
// smaller than the disk's own. Only blocks that are in use take memory.

pub const block_size = 4096

// Blocks have 32-bit numbers.
pub type BlockCount = Int where 0 <= it <= 0xffff_ffff

pub type Disk {
  pub readonly capacity: BlockCount,
  pub readonly used_blocks: BlockCount = 0,
  pub readonly reads: Int = 0,
}
  claim @used_blocks <= @capacity

pub fn Disk.new(capacity: BlockCount) -> Disk { Disk { capacity } }

pub fn Disk.free_blocks(self) -> Int { @capacity - @used_blocks }

pub fn Disk.set_capacity(edit self, capacity: BlockCount) {
  require capacity >= @used_blocks

  @capacity = capacity
}

// Callers check for room first, so that a refused change does nothing.
pub fn Disk.take_blocks(edit self, count: Size) {
  require count <= @free_blocks()

  @used_blocks += count
}

pub fn Disk.give_back(edit self, count: Size) { @used_blocks -= count }

pub fn Disk.count_reads(edit self, count: Size) { @reads += count }
