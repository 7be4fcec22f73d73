// Cuts, splits and joins regions, as pages come, go and move.
part of regions

// Forgets the stretch of pages from `first` to `last`, which the tree has to still have.
pub fn Regions.remove_pages(edit self, edit tree: Tree, first: PageId, last: PageId) {
  claim identical(tree, old tree)
  claim if (old self).cover(tree) { @cover(tree) }

  (from, removed) = @cut_out(tree, first, last)
  for at, id in removed {
    invariant @aside == removed[at..] + old @aside

    @dismiss(id)
  }

  @mend_seam(tree, from - 1)
  @keep_to_share(edit tree)
}

// Has the tree join two pages of a folder, of which `lower` is at `position`. All of their files
// end up in the region of that one.
pub fn Regions.join_pages(
  edit self,
  edit tree: Tree,
  lower: PageId,
  upper: PageId,
  position: Size,
) {
  claim if (old self).cover(old tree) { @cover(tree) }

  if @begins_region(upper) { @hand_back(edit tree, upper) }

  @drop_page(tree, upper, lower)
  spec earlier = tree
  tree.join_pages(lower, upper, position)
  proof if (old self).cover(old tree) { cover_joined_pages(self, earlier, tree, lower, upper) }

  at = @order.position_of(@home_of(lower))
  _ = @join_if_within(tree, at, @load_limit() / 2)
  _ = @join_if_within(tree, at - 1, @load_limit() / 2)
}

// Forgets a page whose files are about to go to `heir`, which is in the same region. Neither is
// empty.
fn Regions.drop_page(edit self, tree: Tree, page: PageId, heir: PageId) {
  claim if (old self).cover(tree) { @is_ready_for(tree, page, heir) }

  @change(@live_home_of(heir), region => {
    region.pages.remove(region.position_of(page))
    region.read_count -= 1
  })
}

// Moves a region's first page to the region before it. The wasted reads go along only if that was
// its only page.
fn Regions.hand_back(edit self, edit tree: Tree, page: PageId) {
  claim if (old self).cover(old tree) { @cover(tree) }

  claim @roster.size <= old @roster.size

  is_shared = not @ends_region(page)
  at = @cut_after(tree, page) - 1

  // Otherwise it would bring along the summary of all that it left behind.
  if is_shared { @rebuild(edit tree, @order.at(at)) }
  @join_with_next(tree, at - 1)
}

// Follows a folder that the tree has just moved. Regions that are wholly inside it go along with
// their summaries, which say nothing of paths. So however large the folder is, this reads only the
// pages that it shared with other regions at its two ends.
pub fn Regions.follow_move(edit self, edit tree: Tree, folder: FolderId) {
  claim if (old self).cover(old tree) { @cover(tree) }

  first = tree.first_page(folder)
  last = tree.last_page(folder)
  (shares_start, shares_end) = (not @begins_region(first), not @ends_region(last))
  (from, moved) = @cut_out(tree, first, last)
  left_behind = @by_id.at(@order.at(from - 1)).pages.last() else panic("a region has a page")

  // Otherwise these pieces would bring along the summary of all that they left behind.
  for id in moved {
    if (shares_start and id == @home_of(first)) or (shares_end and id == @home_of(last)) {
      @rebuild(edit tree, id)
    }
  }

  previous = tree.page_before(folder)
  parts_a_region = not @ends_region(previous)
  at = @cut_after(tree, previous)
  if parts_a_region { @divide_waste(@order.at(at), @order.at(at - 1)) }
  @put_back(at, moved)

  // The joins come last. Two regions that were joined and then cut again would have mixed their
  // summaries and their wasted reads.
  for page in [left_behind, last, previous] {
    if @ends_region(page) { @mend_seam(tree, @order.position_of(@home_of(page))) }
  }

  @keep_to_share(edit tree)
}

fn Regions.begins_region(self, page: PageId) -> Bool {
  @by_id.at(@home_of(page)).pages.first() == page
}

fn Regions.ends_region(self, page: PageId) -> Bool {
  @by_id.at(@home_of(page)).pages.last() == page
}

// Sets aside the stretch of pages from `first` to `last`. Returns where it was in the order, and
// its regions.
fn Regions.cut_out(edit self, tree: Tree, first: PageId, last: PageId) -> (Size, List<RegionId>) {
  claim @aside == result.1 + old @aside
  claim if (old self).cover(tree) { @cover(tree) }

  parts_a_region =
    @home_of(first) == @home_of(last) and not @begins_region(first) and not @ends_region(last)
  from = @cut_before(tree, first)
  to = @cut_after(tree, last)
  if parts_a_region { @divide_waste(@order.at(from - 1), @order.at(to)) }
  ids = @order.between(from, to)
  @set_aside(from, to)
  (from, ids)
}

// A region has been cut in two parts that both stay, and `holder` has all of its wasted reads. A
// search that opens a region reads each of its blocks, so this divides them by those.
fn Regions.divide_waste(edit self, holder: RegionId, other: RegionId) {
  require @by_id.at(other).wasted_reads == 0
  proved require @by_id.has(holder)
  claim every tree: Tree {
    if (old self).cover(tree) { @cover(tree) }
  }

  reads = Int(@by_id.at(other).read_count)
  if reads == 0 { return }

  region = @by_id.at(holder)
  portion = region.wasted_reads.mul_div(reads, reads + region.read_count, :floor) else never
  @set_waste(holder, region.wasted_reads - portion)
  @set_waste(other, portion)
}

// The most that a region should hold. As the share runs out, this grows to twice the average load,
// so there are always two neighbors that can be joined without becoming crowded.
fn Regions.load_limit(self) -> Int {
  max(@capacity, (2 * @total_load).ceil_div(@share / summary_size(@is_detailed)))
}

inline fn Regions.is_crowded(self, id: RegionId) -> Bool {
  region = @by_id.at(id)

  // The first test spares most writes the division in `load_limit`.
  region.load() > @capacity and region.pages.size > 1 and region.load() > @load_limit()
}

// Splits the page's region until no part of it is crowded, and gives each part an exact summary.
pub inline fn Regions.split_if_crowded(edit self, edit tree: Tree, page: PageId) {
  claim if (old self).cover(old tree) { @cover(tree) }

  if @is_crowded(@home_of(page)) {
    _ = @split(edit tree, @home_of(page))
    @keep_to_share(edit tree)
  }
}

// Returns the parts, whose summaries may not fit in the share.
fn Regions.split(edit self, edit tree: Tree, whole: RegionId) -> List<RegionId> {
  claim if (old self).by_id.has(whole) {
    @has_split(old self, whole, result) and every part in result { @is_fresh(part) }
  }

  claim @total_load == old @total_load
  claim if (old self).cover(old tree) { @cover(tree) }

  // No part keeps the filter of the whole, so it needn't be built or copied.
  @change(whole, region => { region.names = Names.unbuilt() })

  var pending: List<RegionId> = [whole], parts = List<RegionId>()
  while pending.pop() is some(id) {
    invariant if (old self).by_id.has(whole) {
      @has_split(old self, whole, parts + pending) and every part in parts { @is_fresh(part) }
    }

    if @is_crowded(id) {
      pending.extend([id, @cut_pages(tree, id, split_point(tree, @by_id.at(id)))])
    } else {
      @rebuild(edit tree, id)
      parts.push(id)
    }
  }

  parts
}

// Whether all that's new since an earlier state is that a region has become these parts.
spec fn Regions.has_split(self, earlier: Regions, whole: RegionId, parts: [RegionId]) -> Bool {
  parts.has(whole)
    and (every id: RegionId {
      if parts.has(id) {
        @by_id.has(id) and (id == whole or not earlier.by_id.has(id))
      } else {
        @by_id.has(id) == earlier.by_id.has(id)
          and if @by_id.has(id) { @by_id.at(id).is_like(earlier.by_id.at(id)) }
      }
    })
    and every page: PageId {
      if earlier.holds(whole, page) {
        any part in parts { @holds(part, page) }
      }
    }
}

fn Regions.load_with_next(self, at: Size) -> Int {
  @by_id.at(@order.at(at)).load() + @by_id.at(@order.at(at + 1)).load()
}

// Makes one region of those at `at` and `at + 1` in the order. This reads nothing.
fn Regions.join_with_next(edit self, tree: Tree, at: Size) {
  claim if (old self).cover(tree) { @cover(tree) }

  claim @roster.size == old @roster.size - 1 and @total_load == old @total_load
  claim @has_joined(old self, (old @order.ids)[at], (old @order.ids)[at + 1])

  (id, next_id) = (@order.at(at), @order.at(at + 1))
  proof order_has_each_region_once(self)
  prove (@aside + @order.ids)[@aside.size + at] != (@aside + @order.ids)[@aside.size + at + 1]
  @join_names(tree, id, next_id)

  @set_aside(at + 1, at + 2)
  next = @dismiss(next_id)
  rehome(edit @homes, next.pages, id)
  @change(id, region => region.absorb(next))
}

// Whether all that's new since an earlier state is that a region has taken in another.
spec fn Regions.has_joined(self, earlier: Regions, id: RegionId, next: RegionId) -> Bool {
  earlier.by_id.has(id)
    and earlier.by_id.has(next)
    and @by_id.has(id)
    and not @by_id.has(next)
    and @by_id.at(id).is_sum_of(earlier.by_id.at(id), earlier.by_id.at(next))
    and every other: RegionId {
      if other != id and other != next {
        @by_id.has(other) == earlier.by_id.has(other)
          and if @by_id.has(other) { @by_id.at(other).is_like(earlier.by_id.at(other)) }
      }
    }
}

spec fn Region.is_sum_of(self, first: Region, next: Region) -> Bool {
  @pages == first.pages + next.pages
    and @file_count == first.file_count + next.file_count
    and @is_vague == (first.is_vague or next.is_vague)
    and @wasted_reads == first.wasted_reads + next.wasted_reads
}

// Gives a region the names of another too.
fn Regions.join_names(edit self, tree: Tree, id: RegionId, other: RegionId) {
  claim @only_changes_names(old self, id)
  claim if (old self).cover(tree) and @by_id.has(id) and @by_id.has(other) {
    @cover(tree) and @by_id.at(id).names.cover(@name_table, id.number, tree, @by_id.at(other).pages)
  }

  other_names = copy @by_id.at(other).names
  if @by_id.at(id).names.join_unbuilt(other_names) { return }

  var filter = @name_filter(tree, id)
  filter.add_all(@name_filter(tree, other))
  @set_name_filter(id, filter)
}

// Tidies up after a cut between the region at `at` and the next, so that cuts don't leave ever more
// fragments. Those two are joined if they fit. Their other neighbors are joined to them only if
// that leaves room to grow, or the next few writes would split them again.
fn Regions.mend_seam(edit self, tree: Tree, at: Int) {
  claim if (old self).cover(tree) { @cover(tree) }

  joined = @join_if_within(tree, at, @load_limit())
  _ = @join_if_within(tree, if joined { at } else { at + 1 }, @load_limit() / 2)
  _ = @join_if_within(tree, at - 1, @load_limit() / 2)
}

fn Regions.join_if_within(edit self, tree: Tree, at: Int, limit: Int) -> Bool {
  claim if (old self).cover(tree) { @cover(tree) }

  fits = 0 <= at < @order.size() - 1 and @load_with_next(at) <= limit
  if fits { @join_with_next(tree, at) }
  fits
}

// Returns how many of a region's pages go in its first part. Files in one subtree tend to be alike,
// so this takes the boundary that's highest in the tree, of those that aren't too lopsided, and
// otherwise the one nearest the middle.
fn split_point(tree: Tree, region: Region) -> Size {
  var best = 1, best_rank = (Int.max_value(), Int.max_value()), load = 0
  var depth = 0  // This is measured from the region's first folder.
  for at in 1..region.pages.size {
    left = tree.pages.at(region.pages[at - 1])
    right = tree.pages.at(region.pages[at])
    load += page_load + Int(left.block.count)

    var boundary_depth = depth
    if right.folder != left.folder {
      boundary_depth -= tree.steps_up_to_parent(left.folder, right.folder)
      depth = boundary_depth + 1
    }

    imbalance = (2 * load - region.load()).abs()
    is_lopsided = 2 * imbalance > region.load()  // One part would have under a quarter.
    rank = (if is_lopsided { Int.max_value() } else { boundary_depth }, imbalance)
    if rank < best_rank { (best, best_rank) = (at, rank) }
  }

  best
}

// Moves a region's pages from `at` on to a new region, which follows it, and returns that. Both
// start with the summary of the whole, so this reads nothing.
fn Regions.cut(edit self, tree: Tree, id: RegionId, at: Size) -> RegionId {
  proved require @by_id.has(id)
  claim @by_id.has(result) and @by_id.at(result).is_vague

  claim if (old self).cover(tree) { @cover(tree) }

  filter = @name_filter(tree, id)
  added = @cut_pages(tree, id, at)
  prove if (old self).cover(tree) {
    has_names_in(filter, tree, @by_id.at(id).pages)
      and has_names_in(filter, tree, @by_id.at(added).pages)
  }

  @set_name_filter(id, filter)
  @set_name_filter(added, filter)
  added
}

// Like `cut`, but leaves the new region's names unbuilt.
fn Regions.cut_pages(edit self, tree: Tree, id: RegionId, at: Size) -> RegionId {
  claim every other: RegionId {
    if other != result and @by_id.has(other) {
      (old self).by_id.has(other)
        and identical(@by_id.at(other).names, (old self).by_id.at(other).names)
    }
  }

  claim not (old self).by_id.has(result) and every other: RegionId {
    if other != id and (old self).by_id.has(other) {
      @by_id.has(other) and @by_id.at(other).is_like((old self).by_id.at(other))
    }
  }

  claim @by_id.has(result) and @by_id.at(result).is_vague
  claim @total_load == old @total_load

  claim if (old self).by_id.has(id) {
    @by_id.has(id)
      and @by_id.has(result)
      and @by_id.at(id).pages + @by_id.at(result).pages == (old self).by_id.at(id).pages
  }

  claim if (old self).cover(tree) { @cover(tree) }

  pages = copy @by_id.at(id).pages[at..]
  file_count = pages.sum(page => Int(tree.pages.at(page).block.count))
  read_count = u32(tree.reads_for(pages))
  @change(id, region => {
    region.pages.truncate(at)
    region.file_count -= file_count
    region.read_count -= read_count
    (region.is_vague, region.has_slack) = (true, true)
  })

  summary = @by_id.at(id).summary
  added = Region { pages, file_count, read_count, summary, is_vague: true, has_slack: true }
  @enroll(added, @order.position_of(id) + 1)
}

// Makes a region begin at this page, and returns where that region is in the order.
fn Regions.cut_before(edit self, tree: Tree, page: PageId) -> Size {
  claim if (old self).cover(tree) { @cover(tree) }

  id = @home_of(page)
  at = @by_id.at(id).position_of(page)
  @order.position_of(if at > 0 { @cut(tree, id, at) } else { id })
}

// Makes a region end with this page, and returns the place in the order just after that region.
fn Regions.cut_after(edit self, tree: Tree, page: PageId) -> Size {
  claim if (old self).cover(tree) { @cover(tree) }

  claim @roster.size <= old @roster.size + 1

  id = @home_of(page)
  at = @by_id.at(id).position_of(page) + 1
  if at < @by_id.at(id).pages.size {
    // When pages are cut out of a region, its wasted reads have to stay with the part that's left.
    rest = @cut(tree, id, at)
    @set_waste(rest, @by_id.at(id).wasted_reads)
    @set_waste(id, 0)
  }

  @order.position_of(id) + 1
}
