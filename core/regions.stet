// Divides the tree into regions, and keeps a summary of each.
//
// If all of the pages are laid out in tree order, a region is one stretch of them. So is a folder
// with all that's below it. That lets a region be part of one huge folder, or many small ones.
import ./bloom { NameFilter, NameKey, name_key }
import ./bounds { Bounds }
import ./entries { Entry, Listed }
import ./filtering { Filter }
import ./folders { FolderId, root }
import ./kinds { Kind }
import ./name_table { Column, NameTable }
import ./names { Names, has_names_in }
import ./query { File, Found, Query, matches }
import ./slab { Id, Slab }
import ./summary { Probe, Summary, match_is_never_ruled_out, summary_size }
import ./tree { PageId, Spot, Tree, look_ahead }

// Files fill up a region's filter, and pages make it slow to read. So a region's load is its
// number of files, plus this much for each page.
const page_load = 8

pub type RegionId = Id<Region>

pub data Region {
  pages: List<PageId> = [],  // These are in tree order, and there's at least one.
  file_count: Size = 0,
  read_count: u32 = 0,  // What it takes to read them all, which is how many aren't empty.
  roster_position: u32 = 0,
  summary: Summary = Summary.new(),  // It covers every file in the pages, and so does `names`.
  names: Names = Names.unbuilt(),
  is_vague: Bool = false,   // Whether the summary may also cover files that aren't there any more.
  has_slack: Bool = false,  // Whether a rebuild could change `summary`, and not just `names`.

  // The blocks that searches have read here for nothing, since the summary became vague.
  wasted_reads: Size = 0,
}

// Whether they differ only in where they are in the roster.
spec fn Region.is_like(self, other: Region) -> Bool {
  identical(self, Region { ..other, roster_position: @roster_position })
}

spec fn Region.is_rebuilt_from(self, earlier: Region) -> Bool {
  not @is_vague and @wasted_reads == 0 and @pages == earlier.pages
}

fn Region.load(self) -> Int { @file_count + page_load * @pages.size }

fn Region.is_due(self, min_waste: Int) -> Bool { @is_vague and @wasted_reads >= min_waste }

fn Region.position_of(self, page: PageId) -> Size {
  claim result < @pages.size and @pages[result] == page

  @pages.find(page) else panic("a page is in the region that's its home")
}

// Takes in all of the next region but its names.
inline fn Region.absorb(edit self, next: Region) {
  @pages.extend(next.pages)
  @file_count += next.file_count
  @read_count += next.read_count
  @summary.add_all(next.summary)
  @is_vague = @is_vague or next.is_vague
  @has_slack = @has_slack or next.has_slack
  @wasted_reads += next.wasted_reads
}

pub data RegionReport {
  first_folder: Text,  // A large folder can be the first of several regions.
  files: Int,
  blocks: Int,
  is_vague: Bool,  // Whether a deletion, a move or a rewrite has touched it since it was rebuilt.
  wasted_reads: Int,  // The blocks that searches have read in it for nothing, while it was vague.
}

// A number of bytes, with room for at least one summary.
pub type Budget = Int where it >= summary_size

pub type Regions {
  capacity: Int,
  pub readonly budget: Budget,
  pub readonly rebuild_after: Size?,
  total_load: Int = page_load,
  pub readonly by_id: Slab<Region>,
  pub readonly order: List<RegionId>,
  roster: List<RegionId>,  // The same regions, in the order that breaks ties in a rebuild.
  homes: List<RegionId>,   // For each page, by its number.

  name_table: NameTable = NameTable.new(),  // A region's column is its id's number.
  has_unbuilt: Bool = true,                 // Whether any region's names may be unbuilt.

  // Whether a region may be due for a rebuild that no search has just charged.
  has_overdue: Bool = false,

  // The regions that are out of the order, partway through a change.
  pub readonly aside: ProofOnly<List<RegionId>> = proof_only([]),
}
  claim is_roster_of(@roster, @by_id)
  claim is_permutation(@aside + @order, @roster)
  claim are_homes_of(@homes, @by_id)
  claim @has_unbuilt or every id: RegionId {
    if @by_id.has(id) { not @by_id.at(id).names.is_unbuilt() }
  }
  claim every region in @by_id.items { region.is_vague or region.wasted_reads == 0 }
  claim every method except [enroll, count_costs] {
    if (old self).has_due_only_in([]) { @has_due_only_in([]) }
  }
  claim every method except [set_aside, put_back, dismiss] { @aside == old @aside }
  claim every pub method {
    @budget == old @budget and if (old self).fits_budget() { @fits_budget() }
  }

// Whether each region's summary and filter of names allow for every file in its pages.
pub spec fn Regions.cover(self, tree: Tree) -> Bool {
  every id: RegionId {
    if @by_id.has(id) { @covers(id, tree, @by_id.at(id).pages) }
  }
}

// Whether one region's summary and filter of names allow for every file in these pages.
spec fn Regions.covers(self, id: RegionId, tree: Tree, pages: [PageId]) -> Bool {
  @by_id.has(id)
    and summary_covers(@by_id.at(id).summary, tree, pages)
    and @by_id.at(id).names.cover(@name_table, id.number, tree, pages)
}

spec fn summary_covers(summary: Summary, tree: Tree, pages: [PageId]) -> Bool {
  summary.has_keys(tree.kinds.keys) and every page in pages {
    every each in tree.listed(page) { summary.covers(each) }
  }
}

// Whether a page's region allows for a file.
pub spec fn Regions.allows(self, page: PageId, each: Listed) -> Bool {
  every id: RegionId {
    if @by_id.has(id) and @by_id.at(id).pages.has(page) {
      @by_id.at(id).summary.covers(each)
        and @by_id.at(id).names.allows(@name_table, id.number, name_key(each.file.name))
    }
  }
}

// The regions still cover a tree that has gained no files.
pub proof fn still_cover(regions: Regions, earlier: Tree, tree: Tree) {
  require regions.cover(earlier), tree.adds_nothing_to(earlier)
  claim regions.cover(tree)
}

spec fn has_no_repeats<T: Exact>(items: [T]) -> Bool {
  every j in 0..items.size {
    every i in 0..j { not identical(items[i], items[j]) }
  }
}

// The roster has each region that exists, at the position that the region remembers.
spec fn is_roster_of(roster: [RegionId], by_id: Slab<Region>) -> Bool {
  roster.size == by_id.size()
    and has_no_repeats(by_id.vacant)
    and (every id in by_id.vacant {
      id.number < by_id.items.size and by_id.at(id).pages.is_empty()
    })
    and (every at, id in roster { by_id.has(id) and by_id.at(id).roster_position == at })
    and every id: RegionId {
      if by_id.has(id) { roster.get(by_id.at(id).roster_position) == id }
    }
}

// A page is in at most one region, at most once, and that region is its home.
spec fn are_homes_of(homes: [RegionId], by_id: Slab<Region>) -> Bool {
  every id: RegionId {
    if by_id.has(id) {
      has_no_repeats(by_id.at(id).pages)
        and every page in by_id.at(id).pages { homes.get(page.number) == id }
    }
  }
}

// Whether the regions would cover the tree with `page` in the region of `after`.
pub spec fn Regions.is_ready_for(self, tree: Tree, page: PageId, after: PageId) -> Bool {
  @cover(tree) and every each in tree.listed(page) { @allows(after, each) }
}

// They still cover a tree that has gained a file that they allow for, in a page that may have
// split.
pub proof fn cover_new_file(
  regions: Regions,
  earlier: Tree,
  tree: Tree,
  added: Listed,
  page: PageId,
  other: PageId,
) {
  require regions.cover(earlier), regions.allows(page, added)
  require tree.only_adds(earlier, added, page, other), other == page or not regions.has_page(other)
  claim regions.is_ready_for(tree, other, page)

  prove every each in earlier.listed(page) { regions.allows(page, each) }
  prove every id: RegionId {
    if regions.by_id.has(id) { regions.covers(id, tree, regions.by_id.at(id).pages) }
  } by {
    prove regions.covers(id, earlier, regions.by_id.at(id).pages)
    prove every held in regions.by_id.at(id).pages {
      every each in tree.listed(held) {
        earlier.listed(held).has(each) or (held == page and each == added)
      }
    }
  }
}

// Whether a search could find the regions that are due among `charged`, unless it has been told to
// look at them all.
pub spec fn Regions.has_due_only_in(self, charged: [RegionId]) -> Bool {
  min_waste = @rebuild_after else return true
  @has_overdue or min_waste == 0 or every id: RegionId {
    if @by_id.has(id) and @by_id.at(id).wasted_reads >= min_waste { charged.has(id) }
  }
}

// With those that are aside, the order has each region that exists, once.
proof fn order_has_each_region_once(regions: Regions) {
  claim has_no_repeats(regions.aside + regions.order)
  claim regions.aside.size + regions.order.size == regions.by_id.size()
  claim every id: RegionId {
    regions.by_id.has(id) == (regions.order.has(id) or regions.aside.has(id))
  }
}

// Returns the regions of a new tree, which has one page.
pub fn Regions.new(tree: Tree, capacity: Int, budget: Budget, rebuild_after: Size?) -> Regions {
  claim result.budget == budget and result.fits_budget() and result.aside.is_empty()
  claim result.has_due_only_in([])
  claim if tree.listed(tree.first_page(root)).is_empty() { result.cover(tree) }

  var by_id = Slab<Region>.new()
  only = by_id.add(Region { pages: [tree.first_page(root)] })
  homes = List.filled(Int(tree.first_page(root).number) + 1, only)
  Regions { capacity, budget, rebuild_after, by_id, order: [only], roster: [only], homes }
}

// What the summaries of all the regions that exist take on the disk. A filter of names has the same
// size whatever is in it.
pub spec fn Regions.stored_size(self) -> Int {
  @order.sum(id => if @by_id.has(id) {
    @by_id.at(id).summary.stored(NameFilter {}).size()
  } else {
    0
  })
}

pub fn Regions.summary_bytes(self) -> Int {
  claim result == @by_id.size() * summary_size
  claim if @aside.is_empty() { result == @stored_size() }

  @roster.size * summary_size
}

pub fn Regions.fits_budget(self) -> Bool { @summary_bytes() <= @budget }

fn Regions.position_of(self, id: RegionId) -> Size {
  claim result < @order.size and @order[result] == id

  @find(id) else panic("every region is in the order")
}

simd fn Regions.find(self, id: RegionId) -> Size? {
  claim if result is some(at) { at < @order.size and @order[at] == id } else { not @order.has(id) }

  var first = 0
  while first + 64 <= @order.size {
    invariant every at in 0..first { @order[at] != id }

    group = @order[first..][..64]
    var is_here: u32 = 0
    for at, other in group {
      invariant is_here <= 1 and (is_here == 0) == every i in 0..at { group[i] != id }

      is_here |= u32(other.number == id.number)
    }

    if is_here != 0 { break }
    first += 64
  }

  first + (try @order[first..].find(id))
}

inline fn Regions.home_of(self, page: PageId) -> RegionId { @homes[page.number] }

// Like `home_of`, and checks that the region hasn't been dismissed.
inline fn Regions.live_home_of(self, page: PageId) -> RegionId {
  claim @by_id.has(result) and @homes.get(page.number) == result

  id = @home_of(page)
  if @by_id.at(id).pages.is_empty() { panic("each of the tree's pages is in a region") }
  id
}

pub inline fn Regions.prefetch_home(self, page: PageId) { @by_id.prefetch(@home_of(page)) }

// Whether a region has the page.
pub spec fn Regions.has_page(self, page: PageId) -> Bool {
  any id: RegionId { @by_id.has(id) and @by_id.at(id).pages.has(page) }
}

// Whether the regions of an earlier state are still here as they were, apart from `changed`.
spec fn Regions.keeps_all_but(self, earlier: Regions, changed: RegionId) -> Bool {
  every id: RegionId {
    if id != changed {
      @by_id.has(id) == earlier.by_id.has(id)
        and if @by_id.has(id) { @by_id.at(id).is_like(earlier.by_id.at(id)) }
    }
  }
}

// Whether all that's new since an earlier state is one region's names.
spec fn Regions.only_changes_names(self, earlier: Regions, id: RegionId) -> Bool {
  id.number < earlier.by_id.items.size
    and @by_id.items.size == earlier.by_id.items.size
    and @by_id.vacant == earlier.by_id.vacant
    and every number, region in @by_id.items {
      before = earlier.by_id.items[number]
      identical(
        region,
        if number == id.number { Region { ..before, names: region.names } } else { before },
      )
    }
}

// Adds a region at a place in the order.
fn Regions.enroll(edit self, take region: Region, at: Size) -> RegionId {
  proved require has_no_repeats(region.pages) and every page in region.pages { not @has_page(page) }
  proved require region.is_vague or region.wasted_reads == 0
  proved require @has_unbuilt

  claim not (old self).by_id.has(result) and @by_id.has(result)
  claim @by_id.at(result).is_like(region) and @keeps_all_but(old self, result)
  claim @order == (old @order)[..at] + [result] + (old @order)[at..]

  region.roster_position = u32(@roster.size)
  id = @by_id.add(region)
  @roster.push(id)
  @order.insert(at, id)
  rehome(edit @homes, @by_id.at(id).pages, id)
  id
}

inline fn rehome(edit homes: [RegionId], pages: [PageId], home: RegionId) {
  claim every page in pages { homes.get(page.number) == home }
  claim every page: PageId {
    pages.has(page) or homes.get(page.number) == (old homes).get(page.number)
  }

  for page in pages { homes[page.number] = home }
}

// Takes the regions at these places out of the order, to be dismissed or put back.
fn Regions.set_aside(edit self, from: Size, to: Size) -> List<RegionId> {
  claim @aside == result + old @aside

  ids = copy @order[from..to]
  @order.remove_range(from, to)
  @aside = proof_only(ids + @aside)
  ids
}

fn Regions.put_back(edit self, at: Size, take ids: List<RegionId>) {
  require at <= @order.size
  proved require ids.is_prefix_of(@aside)
  claim @aside == (old @aside)[ids.size..]

  @aside = proof_only(@aside[ids.size..])
  @order.replace_range(at, at, ids)
}

// Removes the region that was set aside last.
fn Regions.dismiss(edit self, id: RegionId) -> Region {
  proved require @aside.first() == id
  claim @aside == (old @aside)[1..] and @roster.size == old @roster.size - 1
  claim (old self).by_id.has(id) and result.is_like((old self).by_id.at(id))
  claim not @by_id.has(id) and @keeps_all_but(old self, id)

  at = @by_id.at(id).roster_position
  @roster.swap_remove(at)
  @aside = proof_only(@aside[1..])
  if @roster.get(at) is some(moved) { @by_id.at(moved).roster_position = at }
  @by_id.remove(id, Region {})
}

// Puts a new page in the region of the page before it. Any files in it came from that page.
pub fn Regions.add_page(edit self, tree: Tree, page: PageId, after: PageId) {
  proved require @has_page(page) or @is_ready_for(tree, page, after)
  claim @cover(tree)

  // Pages' numbers are used again, so `homes` may still have the last home of this one's.
  if @homes.get(page.number) is some(last) and @by_id.at(last).pages.has(page) {
    panic("the tree frees a page only once it has left its region")
  }

  id = @home_of(after)
  edit region = @by_id.at(id)
  region.pages.insert(region.position_of(after) + 1, page)
  region.read_count += u32(tree.pages.at(page).block.reads())
  @homes.grow_to(Int(page.number) + 1, id)
  @homes[page.number] = id
  @total_load += page_load
}

pub inline fn Regions.add_file(edit self, tree: Tree, spot: Spot, file: Entry, kind: Kind) {
  proved require @cover(tree) and tree.kinds.gives(file.name, kind)
  claim @cover(tree) and @allows(spot.page, Listed { file, kind })

  id = @live_home_of(spot.page)
  edit region = @by_id.at(id)
  region.file_count += 1
  region.read_count += u32(spot.index == 0)
  region.summary.add(file, kind, tree.kinds)
  region.names.add(edit @name_table, id.number, file.name)
  @total_load += 1
}

pub fn Regions.replace_file(edit self, tree: Tree, page: PageId, file: Entry, kind: Kind) {
  proved require @cover(tree) and tree.kinds.gives(file.name, kind)
  proved require tree.has_name(page, file.name)
  claim @cover(tree) and @allows(page, Listed { file, kind })

  edit region = @by_id.at(@live_home_of(page))
  region.summary.add(file, kind, tree.kinds)
  (region.is_vague, region.has_slack) = (true, true)
}

// A summary can't forget one file, so it stays as it is until it's rebuilt.
pub inline fn Regions.remove_file(edit self, tree: Tree, spot: Spot, has_page_shrunk: Bool) {
  claim if (old self).cover(tree) { @cover(tree) }

  id = @home_of(spot.page)
  edit region = @by_id.at(id)
  region.file_count -= 1
  region.read_count -= u32(tree.pages.at(spot.page).block.count == 0)
  region.is_vague = true
  region.has_slack = region.has_slack or has_page_shrunk
  region.names.remove(spot.name)
  @total_load -= 1
  if region.names.has_backlog(region.file_count) { @set_name_filter(id, @name_filter(tree, id)) }
}

pub fn Regions.name_filter(self, tree: Tree, id: RegionId) -> NameFilter {
  claim if @cover(tree) and @by_id.has(id) { has_names_in(result, tree, @by_id.at(id).pages) }

  region = @by_id.at(id)
  region.names.filter(@name_table, id.number, tree, region.pages)
}

fn Regions.set_name_filter(edit self, id: RegionId, filter: NameFilter) {
  claim every tree: Tree {
    if (old self).cover(tree) and has_names_in(filter, tree, @by_id.at(id).pages) { @cover(tree) }
  }

  claim @only_changes_names(old self, id) and @name_table.keeps_all_but(old @name_table, id.number)
  claim not @by_id.at(id).names.is_unbuilt()
  claim every key: NameKey { @name_table.allows(id.number, key) == filter.may_have(key) }

  @by_id.at(id).names.set(edit @name_table, id.number, filter)
}

fn Regions.catch_up(edit self, tree: Tree, id: RegionId) {
  claim not @by_id.at(id).names.is_unbuilt()

  claim @only_changes_names(old self, id)

  claim if (old self).cover(tree) { @cover(tree) }

  edit region = @by_id.at(id)
  region.names.catch_up(edit @name_table, id.number, tree, region.pages)
}

// Forgets the stretch of pages from `first` to `last`, which the tree has to still have.
pub fn Regions.remove_pages(edit self, tree: Tree, first: PageId, last: PageId) {
  claim if (old self).cover(tree) { @cover(tree) }

  from = @cut_before(tree, first)
  to = @cut_after(tree, last)
  removed = @set_aside(from, to)
  for at, id in removed {
    invariant @aside == removed[at..] + old @aside

    @total_load -= @dismiss(id).load()
  }

  @mend_seam(tree, from - 1)
  @keep_to_budget(tree)
}

// Follows a folder that the tree has just moved. Regions that are wholly inside it go along with
// their summaries, which say nothing of paths. So however large the folder is, this reads only the
// pages that it shared with other regions at its two ends.
pub fn Regions.follow_move(edit self, edit tree: Tree, folder: FolderId) {
  claim if (old self).cover(old tree) { @cover(tree) }

  first = tree.first_page(folder)
  last = tree.last_page(folder)
  shares_start = @by_id.at(@home_of(first)).pages.first() != first
  shares_end = @by_id.at(@home_of(last)).pages.last() != last
  from = @cut_before(tree, first)
  to = @cut_after(tree, last)
  moved = @set_aside(from, to)
  @mend_seam(tree, from - 1)

  // Otherwise these pieces would bring along the summary of all that they left behind.
  for id in moved {
    if (shares_start and id == @home_of(first)) or (shares_end and id == @home_of(last)) {
      @rebuild(edit tree, id)
    }
  }

  previous = tree.page_before(folder)
  at = @cut_after(tree, previous)
  @put_back(at, moved)
  @mend_seam(tree, @position_of(@home_of(last)))
  if @home_of(previous) != @home_of(first) { @mend_seam(tree, at - 1) }
  @keep_to_budget(tree)
}

// The most that a region should hold. As the budget runs out, this grows to twice the average load,
// so there are always two neighbors that can be joined without becoming crowded.
fn Regions.load_limit(self) -> Int {
  max(@capacity, (2 * @total_load).ceil_div(@budget / summary_size))
}

inline fn Regions.is_crowded(self, id: RegionId) -> Bool {
  region = @by_id.at(id)

  // The first test spares most writes the division in `load_limit`.
  region.load() > @capacity and region.pages.size > 1 and region.load() > @load_limit()
}

// Splits the page's region until no part of it is crowded, and gives each part an exact summary.
pub inline fn Regions.split_if_crowded(edit self, edit tree: Tree, page: PageId) {
  claim if (old self).cover(old tree) { @cover(tree) }

  if @is_crowded(@home_of(page)) { @split(edit tree, @home_of(page)) }
}

fn Regions.split(edit self, edit tree: Tree, whole: RegionId) {
  claim if (old self).cover(old tree) { @cover(tree) }

  // No part keeps the filter of the whole, so it needn't be built or copied.
  @by_id.at(whole).names = Names.unbuilt()
  @has_unbuilt = true

  var parts: List<RegionId> = [whole]
  while parts.pop() is some(id) {
    if @is_crowded(id) {
      parts.extend([id, @cut_pages(tree, id, split_point(tree, @by_id.at(id)))])
    } else {
      @rebuild(edit tree, id)
    }
  }

  @keep_to_budget(tree)
}

// Joins the lightest neighbors until the summaries fit.
fn Regions.keep_to_budget(edit self, tree: Tree) {
  claim if (old self).cover(tree) { @cover(tree) }

  claim @fits_budget()

  while not @fits_budget() {
    var lightest = 0
    for at in 1..@order.size - 1 {
      if @load_with_next(at) < @load_with_next(lightest) { lightest = at }
    }

    @join_with_next(tree, lightest)
  }
}

fn Regions.load_with_next(self, at: Size) -> Int {
  @by_id.at(@order[at]).load() + @by_id.at(@order[at + 1]).load()
}

// Makes one region of those at `at` and `at + 1` in the order. This reads nothing.
fn Regions.join_with_next(edit self, tree: Tree, at: Size) {
  claim if (old self).cover(tree) { @cover(tree) }

  claim @roster.size == old @roster.size - 1

  (id, next_id) = (@order[at], @order[at + 1])
  proof order_has_each_region_once(self)
  prove (@aside + @order)[@aside.size + at] != (@aside + @order)[@aside.size + at + 1]
  @join_names(tree, id, next_id)

  @aside = proof_only([next_id] + @aside)
  @order.remove(at + 1)
  next = @dismiss(next_id)
  rehome(edit @homes, next.pages, id)

  edit region = @by_id.at(id)
  region.absorb(next)
  if @rebuild_after is some(min_waste) and region.is_due(min_waste) { @has_overdue = true }
}

// Gives a region the names of another too.
fn Regions.join_names(edit self, tree: Tree, id: RegionId, other: RegionId) {
  claim @only_changes_names(old self, id)
  claim if (old self).cover(tree) and @by_id.has(id) and @by_id.has(other) {
    @cover(tree) and @by_id.at(id).names.cover(@name_table, id.number, tree, @by_id.at(other).pages)
  }

  other_names = copy @by_id.at(other).names
  if @by_id.at(id).names.join_unbuilt(other_names) { return }

  var filter = @name_filter(tree, id)
  filter.add_all(@name_filter(tree, other))
  @set_name_filter(id, filter)
}

// Tidies up after a cut between the region at `at` and the next, so that cuts don't leave ever more
// fragments. Those two are joined if they fit. Their other neighbors are joined to them only if
// that leaves room to grow, or the next few writes would split them again.
fn Regions.mend_seam(edit self, tree: Tree, at: Int) {
  claim if (old self).cover(tree) { @cover(tree) }

  joined = @join_if_within(tree, at, @load_limit())
  _ = @join_if_within(tree, if joined { at } else { at + 1 }, @load_limit() / 2)
  _ = @join_if_within(tree, at - 1, @load_limit() / 2)
}

fn Regions.join_if_within(edit self, tree: Tree, at: Int, limit: Int) -> Bool {
  claim if (old self).cover(tree) { @cover(tree) }

  fits = 0 <= at < @order.size - 1 and @load_with_next(at) <= limit
  if fits { @join_with_next(tree, at) }
  fits
}

// Returns how many of a region's pages go in its first part. Files in one subtree tend to be alike,
// so this takes the boundary that's highest in the tree, of those that aren't too lopsided, and
// otherwise the one nearest the middle.
fn split_point(tree: Tree, region: Region) -> Size {
  var best = 1, best_rank = (Int.max_value(), Int.max_value()), load = 0
  var depth = 0  // This is measured from the region's first folder.
  for at in 1..region.pages.size {
    left = tree.pages.at(region.pages[at - 1])
    right = tree.pages.at(region.pages[at])
    load += page_load + Int(left.block.count)

    var boundary_depth = depth
    if right.folder != left.folder {
      boundary_depth -= tree.steps_up_to_parent(left.folder, right.folder)
      depth = boundary_depth + 1
    }

    imbalance = (2 * load - region.load()).abs()
    is_lopsided = 2 * imbalance > region.load()  // One part would have under a quarter.
    rank = (if is_lopsided { Int.max_value() } else { boundary_depth }, imbalance)
    if rank < best_rank { (best, best_rank) = (at, rank) }
  }

  best
}

// Moves a region's pages from `at` on to a new region, which follows it, and returns that. Both
// start with the summary of the whole, so this reads nothing.
fn Regions.cut(edit self, tree: Tree, id: RegionId, at: Size) -> RegionId {
  proved require @by_id.has(id)
  claim @by_id.has(result) and @by_id.at(result).is_vague

  claim if (old self).cover(tree) { @cover(tree) }

  filter = @name_filter(tree, id)

  // The new region's names are unbuilt for a moment.
  had_unbuilt = replace(edit @has_unbuilt, true)
  added = @cut_pages(tree, id, at)
  prove if (old self).cover(tree) {
    has_names_in(filter, tree, @by_id.at(id).pages)
      and has_names_in(filter, tree, @by_id.at(added).pages)
  }

  @set_name_filter(id, filter)
  @set_name_filter(added, filter)
  @has_unbuilt = had_unbuilt
  added
}

// Like `cut`, but leaves the new region's names unbuilt.
fn Regions.cut_pages(edit self, tree: Tree, id: RegionId, at: Size) -> RegionId {
  proved require @has_unbuilt
  claim every other: RegionId {
    if other != result and @by_id.has(other) {
      (old self).by_id.has(other)
        and identical(@by_id.at(other).names, (old self).by_id.at(other).names)
    }
  }

  claim @by_id.has(result) and @by_id.at(result).is_vague

  claim if (old self).by_id.has(id) {
    @by_id.has(id)
      and @by_id.has(result)
      and @by_id.at(id).pages + @by_id.at(result).pages == (old self).by_id.at(id).pages
  }

  claim if (old self).cover(tree) { @cover(tree) }

  edit region = @by_id.at(id)
  pages = region.pages.split_off(at)
  file_count = pages.sum(page => Int(tree.pages.at(page).block.count))
  read_count = u32(tree.reads_for(pages))
  region.file_count -= file_count
  region.read_count -= read_count
  (region.is_vague, region.has_slack) = (true, true)
  summary = region.summary

  added = Region { pages, file_count, read_count, summary, is_vague: true, has_slack: true }
  @enroll(added, @position_of(id) + 1)
}

// Makes a region begin at this page, and returns where that region is in the order.
fn Regions.cut_before(edit self, tree: Tree, page: PageId) -> Size {
  claim if (old self).cover(tree) { @cover(tree) }

  id = @home_of(page)
  at = @by_id.at(id).position_of(page)
  @position_of(if at > 0 { @cut(tree, id, at) } else { id })
}

// Makes a region end with this page, and returns the place in the order just after that region.
fn Regions.cut_after(edit self, tree: Tree, page: PageId) -> Size {
  claim if (old self).cover(tree) { @cover(tree) }

  id = @home_of(page)
  at = @by_id.at(id).position_of(page) + 1
  if at < @by_id.at(id).pages.size {
    // When pages are cut out of a region, its wasted reads have to stay with the part that's left.
    rest = @cut(tree, id, at)
    wasted_reads = replace(edit @by_id.at(id).wasted_reads, 0)
    @by_id.at(rest).wasted_reads = wasted_reads
  }

  @position_of(id) + 1
}

// Reads a region, and makes its summary exact.
fn Regions.rebuild(edit self, edit tree: Tree, id: RegionId) {
  claim @keeps_all_but(old self, id) and @by_id.has(id) == (old self).by_id.has(id)
  claim if @by_id.has(id) { @by_id.at(id).is_rebuilt_from((old self).by_id.at(id)) }

  claim if (old self).cover(old tree) { @cover(tree) }

  edit region = @by_id.at(id)
  tree.count_reads(region.read_count)
  region.is_vague = false
  region.wasted_reads = 0
  region.names.rebuild()
  if not replace(edit region.has_slack, false) { return }

  spec (before, earlier) = (self, tree)
  for page in region.pages { tree.pages.prefetch(page) }
  region.summary = summarize(edit tree, region.pages)
  prove if (old self).cover(earlier) { @cover(tree) } by {
    prove before.cover(earlier)
    still_cover(before, earlier, tree)
  }
}

inline fn summarize(edit tree: Tree, pages: [PageId]) -> Summary {
  claim every page: PageId { tree.listed(page) == (old tree).listed(page) }
  claim summary_covers(result, tree, pages)

  var summary = Summary.new()
  for page in pages {
    tree.tighten(page)
    summary.add_block(tree.pages.at(page).block, tree.kinds)
  }

  summary
}

// Whether a region exists, is vague, and has wasted at least this many reads.
pub spec fn Regions.is_due(self, id: RegionId, min_waste: Int) -> Bool {
  @by_id.has(id) and @by_id.at(id).is_vague and @by_id.at(id).wasted_reads >= min_waste
}

spec fn Regions.waste_of(self, id: RegionId) -> Int {
  if @by_id.has(id) { @by_id.at(id).wasted_reads } else { 0 }
}

spec fn Regions.is_worst_first(self, ids: [RegionId]) -> Bool {
  every j in 0..ids.size {
    every i in 0..j { @waste_of(ids[i]) >= @waste_of(ids[j]) }
  }
}

// Whether these regions have been rebuilt since an earlier state, and no others have changed.
spec fn Regions.has_rebuilt(self, earlier: Regions, ids: [RegionId]) -> Bool {
  every id: RegionId {
    @by_id.has(id) == earlier.by_id.has(id)
      and if @by_id.has(id) {
        (region, before) = (@by_id.at(id), earlier.by_id.at(id))
        if ids.has(id) { region.is_rebuilt_from(before) } else { region.is_like(before) }
      }
  }
}

// Returns every region that's vague and has wasted at least `min_waste` reads, with the worst
// first. It saves time by looking only at the candidates.
fn Regions.rebuilding_order(self, candidates: [RegionId], min_waste: Int) -> List<RegionId> {
  proved require every id in candidates { @by_id.has(id) }
  proved require every id: RegionId {
    if @is_due(id, min_waste) { candidates.has(id) }
  }

  claim every id: RegionId { result.has(id) == @is_due(id, min_waste) }
  claim @is_worst_first(result) and result.size <= candidates.size
  claim if has_no_repeats(candidates) { has_no_repeats(result) }

  var due = candidates.filter(id => @by_id.at(id).is_due(min_waste))
  due.sort_by_int(id => -@by_id.at(id).wasted_reads)
  due
}

// Whether, since an earlier state, the vague regions that had wasted the most reads were rebuilt,
// and no others, and the reports are theirs in that order. It stops short of them all only at the
// limit.
pub spec fn Regions.has_rebuilt_worst(
  self,
  earlier: Regions,
  reports: [RegionReport],
  limit: Int,
) -> Bool {
  any ids: [RegionId] {
    @has_rebuilt(earlier, ids) and earlier.are_worst(ids, reports, limit)
  }
}

spec fn Regions.are_worst(self, ids: [RegionId], reports: [RegionReport], limit: Int) -> Bool {
  ids.size == reports.size
    and ids.size <= limit
    and has_no_repeats(ids)
    and @is_worst_first(ids)
    and (every at, id in ids { @is_due(id, 0) and reports[at].describes(@by_id.at(id)) })
    and every other: RegionId {
      if @is_due(other, 0) and not ids.has(other) {
        ids.size == limit and every id in ids { @waste_of(id) >= @waste_of(other) }
      }
    }
}

spec fn RegionReport.describes(self, region: Region) -> Bool {
  @wasted_reads == region.wasted_reads
    and @is_vague == region.is_vague
    and @files == region.file_count
    and @blocks == region.pages.size
}

// Rebuilds up to `max_regions` vague regions, and returns their reports from just before.
pub fn Regions.rebuild_worst(edit self, edit tree: Tree, max_regions: Size) -> List<RegionReport> {
  claim @has_rebuilt_worst(old self, result, max_regions)
  claim if max_regions >= @by_id.size() {
    every id: RegionId { not @is_due(id, 0) }
  }

  claim if (old self).cover(old tree) { @cover(tree) }

  due = @rebuilding_order(@roster, 0)
  worst = due.first_items(max_regions)
  var reports = List<RegionReport>()
  for at, id in worst {
    invariant @has_rebuilt(old self, worst[..at]) and reports.size == at
    invariant every i in 0..at { reports[i].describes((old self).by_id.at(worst[i])) }

    reports.push(@report(tree, id))
    @rebuild(edit tree, id)
  }

  prove @has_rebuilt(old self, worst) and (old self).are_worst(worst, reports, max_regions)
  reports
}

// Rebuilds each region that has wasted enough reads. A search has just charged those in `charged`.
fn Regions.rebuild_overdue(edit self, edit tree: Tree, charged: [RegionId]) {
  proved require @has_due_only_in(charged) and every id in charged { @by_id.has(id) }
  claim @has_due_only_in([]) and @has_none_due()
  claim if (old self).cover(old tree) { @cover(tree) }

  min_waste = @rebuild_after else return
  candidates = if @has_overdue or min_waste == 0 { @roster[..] } else { charged }
  due = @rebuilding_order(candidates, min_waste)
  for at, id in due {
    invariant @has_rebuilt(old self, due[..at])

    @rebuild(edit tree, id)
  }

  @has_overdue = false
}

// Whether no vague region has wasted as many reads as `rebuild_after`.
pub spec fn Regions.has_none_due(self) -> Bool {
  min_waste = @rebuild_after else return true
  every id: RegionId { not @is_due(id, min_waste) }
}

pub fn Regions.report(self, tree: Tree, id: RegionId) -> RegionReport {
  claim if @by_id.has(id) { result.describes(@by_id.at(id)) }

  region = @by_id.at(id)
  RegionReport {
    first_folder: tree.path_of(tree.pages.at(region.pages[0]).folder),
    files: region.file_count,
    blocks: region.pages.size,
    is_vague: region.is_vague,
    wasted_reads: region.wasted_reads,
  }
}

// Where a page's region is in the order, and where the page is in that region.
spec fn Regions.rank_of(self, page: PageId) -> Int {
  home = @homes.get(page.number) else return -1
  @order.find(home) else -1
}

spec fn Regions.index_of(self, page: PageId) -> Int {
  home = @homes.get(page.number) else return -1
  if @by_id.has(home) { @by_id.at(home).pages.find(page) else -1 } else { -1 }
}

spec fn Regions.is_before(self, a: PageId, b: PageId) -> Bool {
  @rank_of(a) < @rank_of(b) or (@rank_of(a) == @rank_of(b) and @index_of(a) < @index_of(b))
}

// Whether a page is in the stretch from `first` to `last`, as the regions lay the pages out.
pub spec fn Regions.has_between(self, first: PageId, page: PageId, last: PageId) -> Bool {
  @has_page(page) and not @is_before(page, first) and not @is_before(last, page)
}

// Whether the files are the matches in a stretch of pages.
pub spec fn Regions.are_matches(
  self,
  tree: Tree,
  first: PageId,
  last: PageId,
  query: Query,
  files: [File],
) -> Bool {
  (every page: PageId {
    if @has_between(first, page, last) { tree.is_all_found(page, query, files) }
  })
    and every file in files {
      any page: PageId {
        @has_between(first, page, last) and tree.is_match_in(page, query, file)
      }
    }
}

// The stretch of pages that a search covers. The regions at its two ends may have others too.
data Scope { first: PageId, last: PageId, first_region: RegionId, last_region: RegionId }

inline fn Scope.is_end(self, id: RegionId) -> Bool { (id == @first_region) | (id == @last_region) }

// Whether a region has a page, and it isn't beyond an end of the scope that's in that region.
spec fn Regions.has_in_scope(self, id: RegionId, page: PageId, scope: Scope) -> Bool {
  opaque
  @by_id.has(id)
    and @by_id.at(id).pages.has(page)
    and (id != scope.first_region or @index_of(scope.first) <= @index_of(page))
    and (id != scope.last_region or @index_of(page) <= @index_of(scope.last))
}

inline fn Regions.pages_in(self, id: RegionId, scope: Scope) -> [PageId] {
  claim if @by_id.has(id) {
    every page: PageId { result.has(page) == @has_in_scope(id, page, scope) }
  }

  region = @by_id.at(id)
  from = if id == scope.first_region { region.position_of(scope.first) } else { 0 }
  to = if id == scope.last_region { region.position_of(scope.last) + 1 } else { region.pages.size }
  region.pages[from..to]
}

// Returns the pages of the opened regions whose own bounds allow for a match.
fn Regions.likely_pages(
  self,
  tree: Tree,
  opened: [RegionId],
  scope: Scope,
  wanted: Bounds,
) -> List<PageId> {
  proved require @cover(tree) and every id in opened { @by_id.has(id) }
  claim every page in result {
    any id in opened { @has_in_scope(id, page, scope) }
  }

  claim every id in opened {
    every page: PageId {
      if @has_in_scope(id, page, scope) and tree.has_any_within(page, wanted) { result.has(page) }
    }
  }

  likely = opened.filter(id => @by_id.at(id).summary.bounds.overlaps(wanted))
  prove every id in opened {
    every page: PageId {
      if @has_in_scope(id, page, scope) and tree.has_any_within(page, wanted) { likely.has(id) }
    }
  } by {
    prove @covers(id, tree, @by_id.at(id).pages)
  }

  var pages = List<PageId>()
  for at, id in likely {
    invariant every page: PageId {
      pages.has(page) == any done in likely[..at] { @has_in_scope(done, page, scope) }
    }

    if likely.get(at + look_ahead) is some(later) { @by_id.at(later).pages.prefetch(0) }
    pages.extend(@pages_in(id, scope))
  }

  tree.keep_likely(edit pages, wanted)
  pages
}

// Whether all that's new since an earlier state is in the regions' names.
spec fn Regions.has_same_layout(self, earlier: Regions) -> Bool {
  @order == earlier.order
    and @homes == earlier.homes
    and @by_id.vacant == earlier.by_id.vacant
    and @by_id.items.size == earlier.by_id.items.size
    and every number, region in @by_id.items { region.pages == earlier.by_id.items[number].pages }
}

// Builds the filters of names that were put off.
fn Regions.build_names(edit self, tree: Tree) {
  claim not @has_unbuilt and @has_same_layout(old self)
  claim if (old self).cover(tree) { @cover(tree) }

  if not @has_unbuilt { return }
  @name_table.widen(@roster.size)
  roster = copy @roster
  for at, id in roster {
    invariant every done in roster[..at] { not @by_id.at(done).names.is_unbuilt() }

    if @by_id.at(id).names.is_unbuilt() { @catch_up(tree, id) }
  }

  @has_unbuilt = false
}

// Returns the regions at these places in the order whose columns may have a name.
fn Regions.regions_with_name(self, from: Size, to: Size, key: NameKey) -> List<RegionId> {
  require from <= to <= @order.size

  claim every id in result { @order[from..to].has(id) }
  claim every id in @order[from..to] {
    if @name_table.allows(id.number, key) { result.has(id) }
  }

  // Trying all the columns at once pays off unless the search is narrow, or so many have the name
  // that putting them in order would take longer.
  if 16 * (to - from) > @order.size {
    columns = @name_table.columns_with(key)
    if columns.size <= 32 {
      return @places_of(columns, from, to).sorted().map(at => @order[at])
    }
  }

  @order[from..to].filter(id => @name_table.may_have(id.number, key))
}

// Returns where these columns' regions are in the order, if that's within `from..to`.
fn Regions.places_of(self, columns: [Column], from: Size, to: Size) -> List<Size> {
  require to <= @order.size

  claim every at in result { from <= at < to }
  claim every at in from..to {
    if columns.has(@order[at].number) { result.has(at) }
  }

  var places = List<Size>()
  for number in columns {
    if @find(RegionId { number }) is some(at) and from <= at < to { places.push(at) }
  }

  places
}

// Whether a file in a region matches a query.
spec fn Regions.has_match(self, tree: Tree, id: RegionId, query: Query) -> Bool {
  @by_id.has(id) and any page in @by_id.at(id).pages {
    any each in tree.listed(page) { matches(query, each.file) }
  }
}

// Returns the regions at these places in the order that a search has to open.
inline fn Regions.regions_to_open(
  self,
  tree: ProofOnly<Tree>,
  from: Size,
  to: Size,
  query: Query,
  key: NameKey?,
  kinds: u64,
) -> List<RegionId> {
  require from <= to <= @order.size
  proved require @cover(tree)
  proved require if key is some(wanted) {
    not @has_unbuilt and query.name is some(name) and wanted == name_key(name)
  }

  // A region is skipped only if it has no match.
  claim every id in @order[from..to] {
    if @has_match(tree, id, query) { result.has(id) }
  }

  claim every id in result { @order[from..to].has(id) }

  probe = Probe.of(query, kinds)
  prove every id: RegionId {
    if @has_match(tree, id, query) {
      not @by_id.at(id).summary.rules_out(probe)
        and if key is some(wanted) { @name_table.allows(id.number, wanted) }
    }
  } by {
    match_is_never_skipped(self, tree, id, query, kinds)
  }

  match key {
    some(name) => @not_ruled_out(@regions_with_name(from, to, name), probe)
    none => @not_ruled_out(@order[from..to], probe)
  }
}

// Neither its summary nor the table of names rules out a region that has a match.
proof fn match_is_never_skipped(
  regions: Regions,
  tree: Tree,
  id: RegionId,
  query: Query,
  kinds: u64,
) {
  require regions.cover(tree), regions.has_match(tree, id, query)

  spec region = regions.by_id.at(id)
  claim not region.summary.rules_out(Probe.of(query, kinds))
  claim if query.name is some(name) and not regions.has_unbuilt {
    regions.name_table.allows(id.number, name_key(name))
  }

  prove every page in region.pages {
    every each in tree.listed(page) {
      if matches(query, each.file) { not region.summary.rules_out(Probe.of(query, kinds)) }
    }
  } by {
    match_is_never_ruled_out(region.summary, each, query, kinds)
  }
}

// A stretch's pages are those in scope of the regions from its first to its last.
proof fn stretch_is_scope(regions: Regions, scope: Scope, from: Int, to: Int) {
  require regions.aside.is_empty(), 0 <= from < to <= regions.order.size
  require regions.homes.get(scope.first.number) == scope.first_region,
    regions.order[from] == scope.first_region
  require regions.homes.get(scope.last.number) == scope.last_region,
    regions.order[to - 1] == scope.last_region
  claim every page: PageId {
    regions.has_between(scope.first, page, scope.last)
      == any id in regions.order[from..to] { regions.has_in_scope(id, page, scope) }
  }

  order_has_each_region_once(regions)
}

// Whether a region's filter has a name that its column seemed to have.
fn Regions.confirms_name(edit self, tree: Tree, id: RegionId, key: NameKey) -> Bool {
  claim @only_changes_names(old self, id) or identical(@by_id, old @by_id)

  claim if (old self).cover(tree) { @cover(tree) }

  if @by_id.at(id).names.is_in_doubt(key) { @catch_up(tree, id) }
  @name_table.may_have(id.number, key)
}

inline fn Regions.not_ruled_out(self, ids: [RegionId], probe: Probe) -> List<RegionId> {
  claim every id in result { ids.has(id) }
  claim every id in ids {
    if @by_id.has(id) and not @by_id.at(id).summary.rules_out(probe) { result.has(id) }
  }

  var kept = copy ids, count = 0
  for at, id in ids {
    if ids.get(at + 2 * look_ahead) is some(later) { @by_id.prefetch(later) }
    kept[count] = id
    count += Int(not @by_id.at(id).summary.rules_out(probe))
  }

  kept.truncate(count)
  kept
}

// Adds the matches in a stretch of pages to `files`, and returns the regions that it opened, and
// those of them that had a match.
inline fn Regions.find_matches(
  self,
  tree: Tree,
  scope: Scope,
  from: Size,
  to: Size,
  query: Query,
  key: NameKey?,
  edit files: List<File>,
) -> (List<RegionId>, List<RegionId>) {
  require from < to <= @order.size
  proved require @cover(tree) and @aside.is_empty() and files.is_empty()
  proved require @homes.get(scope.first.number) == scope.first_region
    and @order[from] == scope.first_region
  proved require @homes.get(scope.last.number) == scope.last_region
    and @order[to - 1] == scope.last_region
  proved require if key is some(wanted) {
    not @has_unbuilt and query.name is some(name) and wanted == name_key(name)
  }

  claim @are_matches(tree, scope.first, scope.last, query, files)
  claim every id in result.0 { @by_id.has(id) }

  proof order_has_each_region_once(self)
  filter = Filter.of(query, tree.kinds)
  opened = @regions_to_open(proof_only(tree), from, to, query, key, filter.bounds.kinds)
  pages = @likely_pages(tree, opened, scope, filter.bounds)
  var fruitful = tree.collect_matches(pages, query, filter, edit files).map(page => @home_of(page))
  fruitful.dedup()

  proof stretch_is_scope(self, scope, from, to)
  prove every page: PageId {
    every each in tree.listed(page) {
      if matches(query, each.file) { each.is_within(filter.bounds) }
    }
  } by {
    prove filter.is_right_about(query, each)
  }

  prove every id in @order[from..to] {
    every page: PageId {
      every each in tree.listed(page) {
        if @has_in_scope(id, page, scope) and matches(query, each.file) { pages.has(page) }
      }
    }
  } by {
    prove @has_match(tree, id, query) and tree.has_any_within(page, filter.bounds)
  }

  prove every page in pages { @has_between(scope.first, page, scope.last) }
  (opened, fruitful)
}

// Finds the matching files in `top` and below it. If that wastes reads, it then rebuilds the
// regions that are due.
pub fn Regions.search(edit self, edit tree: Tree, top: FolderId, query: Query) -> Found {
  proved require @cover(tree) and @aside.is_empty() and @has_due_only_in([])
  claim (old self).are_matches(
    old tree,
    (old tree).first_page(top),
    (old tree).last_page(top),
    query,
    result.files,
  )
  claim if result.wasted_reads > 0 { @has_none_due() }
  claim @cover(tree)

  key = query.name.map(name => name_key(name))
  if key is not none { @build_names(tree) }

  (first, last) = (tree.first_page(top), tree.last_page(top))
  scope = Scope { first, last, first_region: @home_of(first), last_region: @home_of(last) }
  (from, to) = (@position_of(scope.first_region), @position_of(scope.last_region) + 1)
  var found = Found {}
  (opened, fruitful) = @find_matches(tree, scope, from, to, query, key, edit found.files)
  prove every page: PageId {
    @has_between(first, page, last) == (old self).has_between(first, page, last)
  }

  charged = @count_costs(tree, opened, fruitful, key, scope, edit found)
  found.regions_skipped = to - from - found.regions_opened
  tree.count_reads(found.reads)
  if found.wasted_reads > 0 { @rebuild_overdue(edit tree, charged) }
  found
}

// Counts what a search has read and wasted in the regions that it opened. `fruitful` has those that
// had a match, in the same order. Returns the regions that it charged for wasted reads.
inline fn Regions.count_costs(
  edit self,
  tree: Tree,
  opened: [RegionId],
  fruitful: [RegionId],
  key: NameKey?,
  scope: Scope,
  edit found: Found,
) -> List<RegionId> {
  proved require @has_due_only_in([]) and found.wasted_reads == 0
  proved require every id in opened { @by_id.has(id) }
  claim @has_due_only_in(result) and every id in result { @by_id.has(id) }
  claim found.wasted_reads > 0 or @has_due_only_in([])
  claim if (old self).cover(tree) { @cover(tree) }

  var charged = List<RegionId>(), next_fruitful = 0
  for id in opened {
    // Only a charge makes a region due, so the rebuild needn't look at the others.
    invariant @has_due_only_in(charged) and every each in charged { @by_id.has(each) }
    invariant found.wasted_reads > 0 or (found.wasted_reads == 0 and @has_due_only_in([]))

    is_fruitful = fruitful.get(next_fruitful) == id
    if not is_fruitful and key is some(name) and not @confirms_name(tree, id, name) { continue }

    found.regions_opened += 1
    reads = if scope.is_end(id) {
      tree.reads_for(@pages_in(id, scope))
    } else {
      Int(@by_id.at(id).read_count)
    }

    found.reads += reads
    if is_fruitful {
      next_fruitful += 1
      continue
    }

    found.wasted_reads += reads

    // Rebuilding an exact summary would change nothing, so its region isn't charged.
    edit region = @by_id.at(id)
    if region.is_vague {
      region.wasted_reads += reads
      charged.push(id)
    }
  }

  charged
}
