// Keeps each region's filter of names, and puts off the hashing until an answer depends on it.
//
// A filter should have the names in its region, and those that have left since its last rebuild.
// Most rebuilds change no search's answer, so a rebuild only notes that the filter is behind. It
// catches up when a search would otherwise open the region for nothing. So searches open and skip
// just the regions that they would if every rebuild did its hashing at once.
import ./bloom { Key, NameFilter, key_of_hash, name_hash, name_key }
import ./name_table { Column, NameTable }
import ./tree { PageId, Tree }

// How a region's column in the table stands to the filter that it should be.
pub type Progress =
  | current  // It's that filter.
  | loose    // It has all of that filter's bits, and may have others.
  | unbuilt  // It means nothing.

pub type Names {
  pub readonly progress: Progress = :unbuilt,

  // Unless it's current, the hashes of the names that have left since the last rebuild.
  departed: List<u64> = [],
}

pub fn Names.unbuilt() -> Names { Names {} }

pub inline fn Names.add(self, edit table: NameTable, column: Column, name: [u8]) {
  if @progress is not :unbuilt { table.add(column, name_key(name)) }
}

pub inline fn Names.remove(edit self, name: [u8]) {
  if @progress is not :current { @departed.push(name_hash(name)) }
}

// Whether the hashes have piled up so far that catching up is worth its cost, to be rid of them.
pub inline fn Names.has_backlog(self, file_count: Size) -> Bool { @departed.size > 64 + file_count }

// Forgets the names that have left.
pub inline fn Names.rebuild(edit self) {
  if @progress is :current { @progress = :loose }
  @departed.clear()
}

// Returns the filter that the region with these pages should have. The rebuild that this finishes
// has already counted their reads.
pub fn Names.filter(
  self,
  table: NameTable,
  column: Column,
  tree: Tree,
  pages: [PageId],
) -> NameFilter {
  if @progress is :current { return table.filter_at(column) }

  for page in pages { tree.pages.prefetch(page) }
  for page in pages.first_items(8) {
    tree.pages.at(page).block.prefetch_slots()
    tree.pages.at(page).block.prefetch_records()
  }

  var filter = NameFilter {}
  for hash in @departed { filter.add(key_of_hash(hash)) }
  for page in pages {
    block = tree.pages.at(page).block
    for index in 0..block.count {
      filter.add(key_of_hash(name_hash(block.name_in(block.slot_at(index)))))
    }
  }

  filter
}

pub fn Names.set(edit self, edit table: NameTable, column: Column, filter: NameFilter) {
  table.put(column, filter)
  self = Names { progress: :current }
}

// Takes in the names of a region that's joined to this one, if neither has a filter to lose.
pub fn Names.join_unbuilt(edit self, other: Names) -> Bool {
  if @progress is not :unbuilt or other.progress is not :unbuilt { return false }
  @departed.extend(other.departed)
  true
}
