// Keeps each region's filter of names, and puts off the hashing until an answer depends on it.
//
// A filter should have the names in its region, and those that have left since its last rebuild.
// Most rebuilds change no search's answer, so a rebuild only notes which names to forget. The
// filter catches up when one of those might make a search open the region for nothing. So searches
// open and skip just the regions that they would if every rebuild did its hashing at once.
import ./bloom { NameKey, NameFilter, key_of_hash, name_key }
import ./filter_builder { FilterBuilder }
import ./name_hashing { name_hash }
import ./name_table { Column, NameTable }
import ./tree { PageId, Tree }

// What's in a region's column of the table.
type State =
  | unbuilt  // Nothing of use.
  | listed   // The names in the region, and all of those in `departed`.
  | blended  // Just the filter that it should be, which may have names that are listed nowhere.
  | loose    // All of that filter, and an unknown amount more.

pub type Names {
  state: State = :unbuilt,

  // The hashes of names that have left, unless it's blended. The first `forgotten` of them left
  // before the last rebuild, and the filter should have the rest.
  departed: List<u64> = [],
  forgotten: Size = 0,
}

// Whether a region with these names allows for a key. One that's unbuilt allows for any, since its
// filter is made from its pages before it's consulted.
pub spec fn Names.allows(self, table: NameTable, column: Column, key: NameKey) -> Bool {
  @state is :unbuilt or table.allows(column, key)
}

// Whether they allow for every file in these pages.
pub spec fn Names.cover(
  self,
  table: NameTable,
  column: Column,
  tree: Tree,
  pages: [PageId],
) -> Bool {
  every page in pages {
    every each in tree.listed(page) { @allows(table, column, name_key(each.file.name)) }
  }
}

pub spec fn has_names_in(filter: NameFilter, tree: Tree, pages: [PageId]) -> Bool {
  every page in pages {
    every each in tree.listed(page) { filter.may_have(name_key(each.file.name)) }
  }
}

pub fn Names.unbuilt() -> Names { Names {} }

pub fn Names.is_unbuilt(self) -> Bool { @state is :unbuilt }

pub inline fn Names.add(self, edit table: NameTable, column: Column, name: [u8]) {
  claim @allows(table, column, name_key(name)) and table.keeps_all(old table)

  if @state is not :unbuilt { table.add(column, name_key(name)) }
}

pub inline fn Names.remove(edit self, name: [u8]) {
  if @state is not :blended { @departed.push(name_hash(name)) }
}

// Whether the hashes have piled up so far that it's worth building the filter to be rid of them.
pub inline fn Names.has_too_many_departed(self, file_count: Size) -> Bool {
  @departed.size > 64 + file_count
}

// Forgets the names that have left.
pub inline fn Names.rebuild(edit self) {
  claim @is_unbuilt() == (old self).is_unbuilt()

  if @state is :listed {
    @forgotten = @departed.size
    return
  }

  if @state is :blended { @state = :loose }
  @departed.clear()
}

// Whether the column might have this key only because of names that should be forgotten.
pub fn Names.is_in_doubt(self, key: NameKey) -> Bool {
  @state is :loose or @departed[..@forgotten].any(hash => key_of_hash(hash).shares_a_bit(key))
}

// Returns the filter that the region with these pages should have. The rebuild that this finishes
// has already counted their reads.
pub fn Names.filter(
  self,
  table: NameTable,
  column: Column,
  tree: Tree,
  pages: [PageId],
) -> NameFilter {
  claim if @cover(table, column, tree, pages) { has_names_in(result, tree, pages) }

  if @state is :blended or (@state is :listed and @forgotten == 0) {
    return table.filter_at(column)
  }

  var filter = NameFilter {}
  for page in pages { tree.pages.prefetch(page) }
  for hash in @departed[@forgotten..] { filter.add(key_of_hash(hash)) }
  for page in pages.first_items(2) { tree.pages.at(page).block.prefetch_all() }
  var builder = FilterBuilder.new(filter)
  for at, page in pages {
    invariant every done in pages[..at] {
      every each in tree.listed(done) { builder.will_have(name_key(each.file.name)) }
    }

    if pages.get(at + 2) is some(later) { tree.pages.at(later).block.prefetch_all() }
    builder.add_block(tree.pages.at(page).block)
  }

  builder.finish()
}

// Makes the column just what it should be. It has to be unbuilt or in doubt.
pub fn Names.catch_up(
  edit self,
  edit table: NameTable,
  column: Column,
  tree: Tree,
  pages: [PageId],
) {
  require @state is not :blended
  claim not @is_unbuilt() and table.keeps_all_but(old table, column)
  claim if (old self).cover(old table, column, tree, pages) { @cover(table, column, tree, pages) }

  table.put(column, @filter(table, column, tree, pages))
  @departed.remove_range(0, @forgotten)
  (@state, @forgotten) = (:listed, 0)
}

// Gives the region this filter, whatever names it has.
pub fn Names.set(edit self, edit table: NameTable, column: Column, filter: NameFilter) {
  claim not @is_unbuilt() and table.keeps_all_but(old table, column)
  claim every key: NameKey { table.allows(column, key) == filter.may_have(key) }

  table.put(column, filter)
  self = Names { state: :blended }
}

// Takes in the names of a region that's joined to this one, if neither has a filter yet.
pub fn Names.join_unbuilt(edit self, other: Names) -> Bool {
  if not @is_unbuilt() or not other.is_unbuilt() { return false }
  @departed.extend(other.departed)
  true
}
