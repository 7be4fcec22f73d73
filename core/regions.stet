// Divides the tree into regions, and keeps a summary of each.
//
// If all of the pages are laid out in tree order, a region is one stretch of them. So is a folder
// with all that's below it. That lets a region be part of one huge folder, or many small ones.
//
// This file follows the tree's files and pages as they change. Of its parts, bookkeeping has the
// one way to change a region, reshaping cuts and joins them, and share chooses which to join for
// room.
part regions/bookkeeping, regions/reshaping, regions/share, regions/rebuilding, regions/searching

import ./backlog { Backlog }
import ./bloom { NameFilter, NameKey, name_key }
import ./bounds { Bounds }
import ./entries { Entry, Listed }
import ./matching { Matcher }
import ./folders { FolderId, root }
import ./kinds { Kind }
import ./name_table { Column, NameTable }
import ./names { Names, has_names_in }
import ./order { Order, Rank }
import ./query { File, Found, Query, matches }
import ./queue { Queue, Standing }
import ./slab { Id, Slab }
import ./summary { Probe, Summary, match_is_never_ruled_out, summary_size }
import ./tree { PageId, Spot, Tree, look_ahead }

// Files fill up a region's filter, and pages make it slow to read. So a region's load is its
// number of files, plus this much for each page.
const page_load = 8

pub type RegionId = Id<Region>

// Once it has been enrolled, change it by `Regions.change`.
pub data Region {
  pages: List<PageId> = [],  // These are in tree order, and there's at least one.
  file_count: Size = 0,
  read_count: u32 = 0,  // What it takes to read them all, which is how many aren't empty.
  roster_position: u32 = 0,
  summary: Summary = Summary.new(),  // It covers every file in the pages, and so does `names`.
  names: Names = Names.unbuilt(),
  is_vague: Bool = false,   // Whether the summary may also cover files that aren't there any more.
  has_slack: Bool = false,  // Whether a rebuild could change `summary`, and not just `names`.

  // The blocks that searches have read here for nothing, while it needed rebuilding.
  wasted_reads: Size = 0,
}

// Whether they differ only in where they are in the roster.
spec fn Region.is_like(self, other: Region) -> Bool {
  identical(self, Region { ..other, roster_position: @roster_position })
}

fn Region.is_clean(self) -> Bool { not @is_vague and @wasted_reads == 0 }

spec fn Region.is_rebuilt_from(self, earlier: Region) -> Bool {
  @is_clean() and @pages == earlier.pages and @file_count == earlier.file_count
}

fn Region.load(self) -> Int { @file_count + page_load * @pages.size }

fn Region.position_of(self, page: PageId) -> Size {
  claim result < @pages.size and @pages[result] == page

  @pages.find(page) else panic("a page is in the region that's its home")
}

// Takes in all of the next region but its names.
inline fn Region.absorb(edit self, next: Region) {
  proved require @summary.is_detailed() == next.summary.is_detailed()

  @pages.extend(next.pages)
  @file_count += next.file_count
  @read_count += next.read_count
  @summary.add_all(next.summary)
  @is_vague = @is_vague or next.is_vague
  @has_slack = @has_slack or next.has_slack
  @wasted_reads += next.wasted_reads
}

pub data RegionReport {
  first_folder: Text,  // A large folder can be the first of several regions.
  files: Int,
  blocks: Int,
  is_vague: Bool,  // Whether a deletion, a move or a rewrite has touched it since it was rebuilt.
  wasted_reads: Int,  // The blocks that searches read in it for nothing, while vague or crowded.
}

pub type Regions {
  pub readonly capacity: Size,
  pub readonly share: Share,
  pub readonly rebuild_after: Size?,
  pub readonly is_detailed: Bool,  // Whether the summaries are.
  pub readonly by_id: Slab<Region>,
  pub readonly order: Order,
  roster: List<RegionId>,  // The same regions, in the order that breaks ties in a rebuild.
  homes: List<RegionId>,   // For each page, by its number.

  name_table: NameTable = NameTable.new(),  // A region's column is its id's number.

  // These spare a call a look through every region. regions/bookkeeping.stet keeps them up to date.
  total_load: Size = page_load,
  unbuilt: Backlog,  // The columns of the regions whose names may be unbuilt.
  queue: Queue,      // It finds the regions that are due for a rebuild.

  // The regions that are out of the order, partway through a change.
  pub readonly aside: ProofOnly<List<RegionId>> = proof_only([]),
}
  claim is_roster_of(@roster, @by_id)
  claim is_permutation(@aside + @order.ids, @roster)
  claim are_homes_of(@homes, @by_id)
  claim every id: RegionId {
    if @by_id.has(id) { @by_id.at(id).summary.is_detailed() == @is_detailed }
  }
  claim every id: RegionId {
    if @by_id.has(id) and @by_id.at(id).names.is_unbuilt() { @unbuilt.has(id.number) }
  }
  claim every id: RegionId {
    if @by_id.has(id) {
      @queue.tracks(@by_id.at(id).roster_position, @by_id.at(id).standing(@capacity))
    }
  }
  claim every method except [change, cut_out, set_aside, put_back, dismiss] { @aside == old @aside }
  claim every pub method except [set_share] { @share == old @share }
  claim every pub method {
    if (old self).fits_share() { @fits_share() }
  }

// Whether each region's summary and filter of names allow for every file in its pages.
pub spec fn Regions.cover(self, tree: Tree) -> Bool {
  every id: RegionId {
    if @by_id.has(id) { @covers(id, tree, @by_id.at(id).pages) }
  }
}

// Whether one region's summary and filter of names allow for every file in these pages.
spec fn Regions.covers(self, id: RegionId, tree: Tree, pages: [PageId]) -> Bool {
  @by_id.has(id)
    and summary_covers(@by_id.at(id).summary, tree, pages)
    and @by_id.at(id).names.cover(@name_table, id.number, tree, pages)
}

spec fn summary_covers(summary: Summary, tree: Tree, pages: [PageId]) -> Bool {
  summary.has_keys(tree.kinds.keys) and every page in pages {
    every each in tree.listed(page) { summary.covers(each) }
  }
}

// Whether a page's region allows for a file.
pub spec fn Regions.allows(self, page: PageId, each: Listed) -> Bool {
  every id: RegionId {
    if @by_id.has(id) and @by_id.at(id).pages.has(page) {
      @by_id.at(id).summary.covers(each)
        and @by_id.at(id).names.allows(@name_table, id.number, name_key(each.file.name))
    }
  }
}

// The regions still cover a tree that has gained no files.
pub proof fn still_cover(regions: Regions, earlier: Tree, tree: Tree) {
  require regions.cover(earlier), tree.adds_nothing_to(earlier)
  claim regions.cover(tree)
}

spec fn has_no_repeats<T: Exact>(items: [T]) -> Bool {
  every j in 0..items.size {
    every i in 0..j { not identical(items[i], items[j]) }
  }
}

// The roster has each region that exists, at the position that the region remembers.
spec fn is_roster_of(roster: [RegionId], by_id: Slab<Region>) -> Bool {
  roster.size == by_id.size()
    and has_no_repeats(by_id.vacant)
    and (every id in by_id.vacant {
      id.number < by_id.items.size and by_id.at(id).pages.is_empty()
    })
    and (every at, id in roster { by_id.has(id) and by_id.at(id).roster_position == at })
    and every id: RegionId {
      if by_id.has(id) { roster.get(by_id.at(id).roster_position) == id }
    }
}

// A page is in at most one region, at most once, and that region is its home.
spec fn are_homes_of(homes: [RegionId], by_id: Slab<Region>) -> Bool {
  every id: RegionId {
    if by_id.has(id) {
      has_no_repeats(by_id.at(id).pages)
        and every page in by_id.at(id).pages { homes.get(page.number) == id }
    }
  }
}

// Whether the regions would cover the tree with `page` in the region of `after`.
pub spec fn Regions.is_ready_for(self, tree: Tree, page: PageId, after: PageId) -> Bool {
  @cover(tree) and every each in tree.listed(page) { @allows(after, each) }
}

// They still cover a tree that has gained a file that they allow for, in a page that may have
// split.
pub proof fn cover_new_file(
  regions: Regions,
  earlier: Tree,
  tree: Tree,
  added: Listed,
  page: PageId,
  other: PageId,
) {
  require regions.cover(earlier), regions.allows(page, added)
  require tree.only_adds(earlier, added, page, other), other == page or not regions.has_page(other)
  claim regions.is_ready_for(tree, other, page)

  prove every each in earlier.listed(page) { regions.allows(page, each) }
  prove every id: RegionId {
    if regions.by_id.has(id) { regions.covers(id, tree, regions.by_id.at(id).pages) }
  } by {
    prove regions.covers(id, earlier, regions.by_id.at(id).pages)
    prove every held in regions.by_id.at(id).pages {
      every each in tree.listed(held) {
        earlier.listed(held).has(each) or (held == page and each == added)
      }
    }
  }
}

// They still cover a tree in which one page has taken in another's files, if they allowed for that.
proof fn cover_joined_pages(
  regions: Regions,
  earlier: Tree,
  tree: Tree,
  lower: PageId,
  upper: PageId,
) {
  require regions.is_ready_for(earlier, upper, lower), tree.adds_only_to(earlier, [lower])
  require tree.listed(lower) == earlier.listed(lower) + earlier.listed(upper)
  claim regions.cover(tree)

  prove every id: RegionId {
    if regions.by_id.has(id) { regions.covers(id, tree, regions.by_id.at(id).pages) }
  } by {
    prove regions.covers(id, earlier, regions.by_id.at(id).pages)
    prove every held in regions.by_id.at(id).pages {
      every each in tree.listed(held) {
        earlier.listed(held).has(each) or (held == lower and earlier.listed(upper).has(each))
      }
    }
  }
}

// With those that are aside, the order has each region that exists, once.
proof fn order_has_each_region_once(regions: Regions) {
  claim has_no_repeats(regions.aside + regions.order.ids)
  claim regions.aside.size + regions.order.ids.size == regions.by_id.size()
  claim every id: RegionId {
    regions.by_id.has(id) == (regions.order.ids.has(id) or regions.aside.has(id))
  }
}

// Returns the regions of a new tree, which has one page.
pub fn Regions.new(
  tree: Tree,
  capacity: Size,
  share: Share,
  rebuild_after: Size?,
  is_detailed: Bool,
) -> Regions {
  claim result.share == share and result.fits_share() and result.aside.is_empty()
  claim if tree.listed(tree.first_page(root)).is_empty() { result.cover(tree) }

  var by_id = Slab<Region>.new()
  only = by_id.add(Region { pages: [tree.first_page(root)], summary: Summary.new(is_detailed) })
  homes = List.filled(Int(tree.first_page(root).number) + 1, only)
  var unbuilt = Backlog.new()
  unbuilt.add(only.number)
  Regions {
    capacity,
    share,
    rebuild_after,
    is_detailed,
    by_id,
    order: Order.of(only),
    roster: [only],
    homes,
    unbuilt,
    queue: Queue.new(rebuild_after),
  }
}

fn Regions.exists(self, id: RegionId) -> Bool {
  claim result == @by_id.has(id)

  @by_id.items.get(id.number) is some(region) and @roster.get(region.roster_position) == id
}

inline fn Regions.home_of(self, page: PageId) -> RegionId { @homes[page.number] }

// Like `home_of`, and checks that the region hasn't been dismissed.
inline fn Regions.live_home_of(self, page: PageId) -> RegionId {
  claim @by_id.has(result) and @homes.get(page.number) == result

  id = @home_of(page)
  if @by_id.at(id).pages.is_empty() { panic("each of the tree's pages is in a region") }
  id
}

pub inline fn Regions.prefetch_home(self, page: PageId) { @by_id.prefetch(@home_of(page)) }

// Whether a region has the page.
pub spec fn Regions.has_page(self, page: PageId) -> Bool {
  any id: RegionId { @by_id.has(id) and @by_id.at(id).pages.has(page) }
}

// Whether the regions of an earlier state are still here as they were, apart from `changed`.
spec fn Regions.keeps_all_but(self, earlier: Regions, changed: RegionId) -> Bool {
  every id: RegionId {
    if id != changed {
      @by_id.has(id) == earlier.by_id.has(id)
        and if @by_id.has(id) { @by_id.at(id).is_like(earlier.by_id.at(id)) }
    }
  }
}

// Whether all that's new since an earlier state is one region's names.
spec fn Regions.only_changes_names(self, earlier: Regions, id: RegionId) -> Bool {
  id.number < earlier.by_id.items.size
    and @by_id.items.size == earlier.by_id.items.size
    and @by_id.vacant == earlier.by_id.vacant
    and every number, region in @by_id.items {
      before = earlier.by_id.items[number]
      identical(
        region,
        if number == id.number { Region { ..before, names: region.names } } else { before },
      )
    }
}

// Puts a new page in the region of the page before it. Any files in it came from that page.
pub fn Regions.add_page(edit self, tree: Tree, page: PageId, after: PageId) {
  proved require @has_page(page) or @is_ready_for(tree, page, after)
  claim @cover(tree)

  // Pages' numbers are used again, so `homes` may still have the last home of this one's.
  if @homes.get(page.number) is some(last) and @by_id.at(last).pages.has(page) {
    panic("the tree frees a page only once it has left its region")
  }

  id = @home_of(after)
  @homes.grow_to(Int(page.number) + 1, id)
  @homes[page.number] = id
  @change(id, region => {
    region.pages.insert(region.position_of(after) + 1, page)
    region.read_count += u32(tree.pages.at(page).block.reads())
  })
}

pub inline fn Regions.add_file(edit self, tree: Tree, spot: Spot, file: Entry, kind: Kind) {
  proved require @cover(tree) and tree.kinds.gives(file.name, kind)
  claim @cover(tree) and @allows(spot.page, Listed { file, kind })

  id = @live_home_of(spot.page)
  @by_id.at(id).names.add(edit @name_table, id.number, file.name)
  @change(id, region => {
    region.file_count += 1
    region.read_count += u32(spot.index == 0)
    region.summary.add(file, kind, tree.kinds)
  })
}

pub fn Regions.replace_file(edit self, tree: Tree, page: PageId, file: Entry, kind: Kind) {
  proved require @cover(tree) and tree.kinds.gives(file.name, kind)
  proved require tree.has_name(page, file.name)
  claim @cover(tree) and @allows(page, Listed { file, kind })

  @change(@live_home_of(page), region => {
    region.summary.add(file, kind, tree.kinds)
    (region.is_vague, region.has_slack) = (true, true)
  })
}

// A summary can't forget one file, so it stays as it is until it's rebuilt.
pub inline fn Regions.remove_file(edit self, tree: Tree, spot: Spot, has_page_shrunk: Bool) {
  claim if (old self).cover(tree) { @cover(tree) }

  // Any file can have a mark of its own in the detail, even from well inside its page's bounds.
  leaves_slack = has_page_shrunk or @is_detailed
  id = @home_of(spot.page)
  @change(id, region => {
    region.file_count -= 1
    region.read_count -= u32(tree.pages.at(spot.page).block.count == 0)
    region.is_vague = true
    region.has_slack = region.has_slack or leaves_slack
    region.names.remove(spot.name)
  })

  region = @by_id.at(id)
  if region.names.has_too_many_departed(region.file_count) {
    @set_name_filter(id, @name_filter(tree, id))
  }
}

pub fn Regions.name_filter(self, tree: Tree, id: RegionId) -> NameFilter {
  claim if @cover(tree) and @by_id.has(id) { has_names_in(result, tree, @by_id.at(id).pages) }

  region = @by_id.at(id)
  region.names.filter(@name_table, id.number, tree, region.pages)
}

fn Regions.set_name_filter(edit self, id: RegionId, filter: NameFilter) {
  claim every tree: Tree {
    if (old self).cover(tree) and has_names_in(filter, tree, @by_id.at(id).pages) { @cover(tree) }
  }

  claim @only_changes_names(old self, id) and @name_table.keeps_all_but(old @name_table, id.number)
  claim not @by_id.at(id).names.is_unbuilt()
  claim every key: NameKey { @name_table.allows(id.number, key) == filter.may_have(key) }

  @by_id.at(id).names.set(edit @name_table, id.number, filter)
}

fn Regions.catch_up(edit self, tree: Tree, id: RegionId) {
  claim not @by_id.at(id).names.is_unbuilt()

  claim @only_changes_names(old self, id)

  claim if (old self).cover(tree) { @cover(tree) }

  edit region = @by_id.at(id)
  region.names.catch_up(edit @name_table, id.number, tree, region.pages)
}
