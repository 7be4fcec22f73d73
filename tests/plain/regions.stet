// Divides the tree into regions, and keeps a summary of each.
//
// If all of the pages are laid out in tree order, a region is one stretch of them. So is a folder
// with all that's below it. That lets a region be part of one huge folder, or many small ones.
import idmap { Id, IdMap }
import skipfs { Found, Query, RegionReport }
import ./entries { Entry }
import ./summary { Probe, Summary, summary_size }
import ./tree { FolderId, PageId, Tree }

// Files fill up a region's filter, and pages make it slow to read. So a region's load is its
// number of files, plus this much for each page.
const page_load = 8

pub type RegionId = Id<Region>

pub data Region {
  pages: List<PageId>,  // These are in tree order, and there's at least one.
  file_count: Size = 0,
  summary: Summary,        // It covers every file in the pages.
  is_vague: Bool = false,  // Whether the summary may also cover files that aren't there any more.

  // The blocks that searches have read here for nothing, while it needed rebuilding.
  wasted_reads: Size = 0,
}

fn Region.load(self) -> Int { @file_count + page_load * @pages.size }

fn Region.position_of(self, page: PageId) -> Size {
  @pages.find(page) else panic("a page is in the region that's its home")
}

// A number of bytes, with room for at least one summary.
pub type Share = Int where it >= summary_size(true)

pub type Regions {
  capacity: Int,
  pub readonly share: Share,
  is_detailed: Bool,
  total_load: Int = page_load,
  pub readonly by_id: IdMap<Region>,
  pub readonly order: List<RegionId>,
  homes: Map<PageId, RegionId>,
}

// The tree has to be new.
pub fn Regions.new(tree: Tree, capacity: Int, share: Share, is_detailed: Bool) -> Regions {
  page = tree.first_page(tree.root)
  var by_id = IdMap<Region>.new()
  only = by_id.add(Region { pages: [page], summary: Summary.new(is_detailed) })
  Regions {
    capacity,
    share,
    is_detailed,
    by_id,
    order: [only],
    homes: Map.of_pairs([(page, only)]),
  }
}

pub fn Regions.summary_bytes(self) -> Int { @by_id.size() * summary_size(@is_detailed) }

pub fn Regions.fits_share(self) -> Bool { @summary_bytes() <= @share }

fn Regions.position_of(self, id: RegionId) -> Size {
  @order.find(id) else panic("every region is in the order")
}

// Puts a new page in the region of the page before it. Any files in it came from that page.
pub fn Regions.add_page(edit self, page: PageId, after: PageId) {
  id = @homes[after]
  edit region = @by_id.at(id)
  region.pages.insert(region.position_of(after) + 1, page)
  @homes[page] = id
  @total_load += page_load
}

pub fn Regions.add_file(edit self, page: PageId, file: Entry) {
  edit region = @by_id.at(@homes[page])
  region.file_count += 1
  region.summary.add(file)
  @total_load += 1
}

pub fn Regions.replace_file(edit self, page: PageId, file: Entry) {
  edit region = @by_id.at(@homes[page])
  region.summary.add(file)
  region.is_vague = true
}

// A summary can't forget one file, so it stays as it is until it's rebuilt.
pub fn Regions.remove_file(edit self, page: PageId) {
  edit region = @by_id.at(@homes[page])
  region.file_count -= 1
  region.is_vague = true
  @total_load -= 1
}

// Forgets the stretch of pages from `first` to `last`, which the tree has to still have.
pub fn Regions.remove_pages(edit self, tree: Tree, first: PageId, last: PageId) {
  (from, to) = @cut_around(tree, first, last)
  for id in @order[from..to] {
    region = @by_id.remove(id) else panic("the order has only live regions")
    for page in region.pages { @homes.swap_remove(page) }
    @total_load -= region.load()
  }

  @order.remove_range(from, to)
  @mend_seam(from - 1)
  @keep_to_share()
}

// Has the tree join two pages of a folder. All of their files end up in the region of `lower`.
pub fn Regions.join_pages(edit self, edit tree: Tree, lower: PageId, upper: PageId) {
  (id, other) = (@homes[lower], @homes[upper])
  if other != id {
    if @by_id.at(other).pages.size > 1 {
      _ = @cut_after(tree, upper)
      @rebuild(edit tree, other)
    }

    @join_with_next(@position_of(id))
  }

  tree.join_pages(lower, upper)
  @by_id.at(id).pages.retain(page => page != upper)
  @homes.swap_remove(upper)
  @total_load -= page_load
  _ = @join_if_within(@position_of(id), @load_limit() / 2)
  _ = @join_if_within(@position_of(id) - 1, @load_limit() / 2)
}

// Follows a folder that the tree has just moved. Regions that are wholly inside it go along with
// their summaries, which say nothing of paths. So however large the folder is, this reads only the
// pages that it shared with other regions at its two ends.
pub fn Regions.follow_move(edit self, edit tree: Tree, folder: FolderId) {
  first = tree.first_page(folder)
  last = tree.last_page(folder)
  shares_start = @by_id.at(@homes[first]).pages.first() != first
  shares_end = @by_id.at(@homes[last]).pages.last() != last
  (from, to) = @cut_around(tree, first, last)
  moved = copy @order[from..to]
  @order.remove_range(from, to)
  left_behind = @by_id.at(@order[from - 1]).pages.last() else panic("a region has a page")

  // Otherwise these pieces would bring along the summary of all that they left behind.
  for id in moved {
    if (shares_start and id == @homes[first]) or (shares_end and id == @homes[last]) {
      @rebuild(edit tree, id)
    }
  }

  previous = tree.page_before(folder)
  count = @order.size
  at = @cut_after(tree, previous)
  if @order.size > count { @divide_waste(tree, @order[at], @order[at - 1]) }
  @order.replace_range(at, at, moved)
  for page in [left_behind, last, previous] {
    id = @homes[page]
    if @by_id.at(id).pages.last() == page { @mend_seam(@position_of(id)) }
  }

  @keep_to_share()
}

// Makes a stretch of pages into whole regions, and returns their places in the order.
fn Regions.cut_around(edit self, tree: Tree, first: PageId, last: PageId) -> (Size, Size) {
  (count, is_in_one) = (@order.size, @homes[first] == @homes[last])
  from = @cut_before(tree, first)
  to = @cut_after(tree, last)
  if is_in_one and @order.size == count + 2 { @divide_waste(tree, @order[from - 1], @order[to]) }
  (from, to)
}

// Divides a cut region's wasted reads between its two parts, by the blocks that each has to read.
fn Regions.divide_waste(edit self, tree: Tree, holder: RegionId, other: RegionId) {
  held = @by_id.at(holder).pages.count(page => tree.pages.at(page).file_count > 0)
  blocks = @by_id.at(other).pages.count(page => tree.pages.at(page).file_count > 0)
  if blocks == 0 { return }
  portion = @by_id.at(holder).wasted_reads * blocks / (held + blocks)
  @by_id.at(holder).wasted_reads -= portion
  @by_id.at(other).wasted_reads += portion
}

// The most that a region should hold. As the share runs out, this grows to twice the average load,
// so there are always two neighbors that can be joined without becoming crowded.
fn Regions.load_limit(self) -> Int {
  max(@capacity, (2 * @total_load).ceil_div(@share / summary_size(@is_detailed)))
}

fn Regions.is_crowded(self, id: RegionId) -> Bool {
  region = @by_id.at(id)
  region.load() > @load_limit() and region.pages.size > 1
}

// Splits the page's region until no part of it is crowded, and gives each part an exact summary.
pub fn Regions.split_if_crowded(edit self, edit tree: Tree, page: PageId) {
  if not @is_crowded(@homes[page]) { return }

  @split(edit tree, @homes[page])
  @keep_to_share()
}

// Rebuilds a region, in as many parts as it takes for none to be crowded.
fn Regions.split(edit self, edit tree: Tree, whole: RegionId) {
  var parts: List<RegionId> = [whole]
  while parts.pop() is some(id) {
    if @is_crowded(id) {
      parts.extend([id, @cut(tree, id, split_point(tree, @by_id.at(id)))])
    } else {
      @rebuild(edit tree, id)
    }
  }
}

pub fn Regions.set_share(edit self, share: Share) {
  @share = share
  @keep_to_share()
}

// Joins the lightest neighbors until the summaries fit.
fn Regions.keep_to_share(edit self) {
  while not @fits_share() {
    var lightest = 0
    for at in 1..@order.size - 1 {
      if @load_with_next(at) < @load_with_next(lightest) { lightest = at }
    }

    @join_with_next(lightest)
  }
}

fn Regions.load_with_next(self, at: Size) -> Int {
  @by_id.at(@order[at]).load() + @by_id.at(@order[at + 1]).load()
}

// Makes one region of those at `at` and `at + 1` in the order. This reads nothing.
fn Regions.join_with_next(edit self, at: Size) {
  id = @order[at]
  next = @by_id.remove(@order.remove(at + 1)) else panic("the order has only live regions")
  for page in next.pages { @homes[page] = id }

  edit region = @by_id.at(id)
  region.pages.extend(next.pages)
  region.file_count += next.file_count
  region.summary.add_all(next.summary)
  region.is_vague = region.is_vague or next.is_vague
  region.wasted_reads += next.wasted_reads
}

// Tidies up after a cut between the region at `at` and the next, so that cuts don't leave ever more
// fragments. Those two are joined if they fit. Their other neighbors are joined to them only if
// that leaves room to grow, or the next few writes would split them again.
fn Regions.mend_seam(edit self, at: Int) {
  joined = @join_if_within(at, @load_limit())
  _ = @join_if_within(if joined { at } else { at + 1 }, @load_limit() / 2)
  _ = @join_if_within(at - 1, @load_limit() / 2)
}

fn Regions.join_if_within(edit self, at: Int, limit: Int) -> Bool {
  fits = 0 <= at < @order.size - 1 and @load_with_next(at) <= limit
  if fits { @join_with_next(at) }
  fits
}

// Returns how many of a region's pages go in its first part. Files in one subtree tend to be alike,
// so this takes the boundary that's highest in the tree, of those that aren't too lopsided, and
// otherwise the one nearest the middle.
fn split_point(tree: Tree, region: Region) -> Size {
  var best = 1, best_rank = (Int.max_value(), Int.max_value()), load = 0
  var depth = 0  // This is measured from the region's first folder.
  for at in 1..region.pages.size {
    left = tree.pages.at(region.pages[at - 1])
    right = tree.pages.at(region.pages[at])
    load += page_load + left.file_count

    var boundary_depth = depth
    if right.folder != left.folder {
      boundary_depth -= tree.steps_up_to_parent(left.folder, right.folder)
      depth = boundary_depth + 1
    }

    imbalance = (2 * load - region.load()).abs()
    is_lopsided = 2 * imbalance > region.load()  // One part would have under a quarter.
    rank = (if is_lopsided { Int.max_value() } else { boundary_depth }, imbalance)
    if rank < best_rank { (best, best_rank) = (at, rank) }
  }

  best
}

// Moves a region's pages from `at` on to a new region, which follows it, and returns that. Both
// start with the summary of the whole, so this reads nothing.
fn Regions.cut(edit self, tree: Tree, id: RegionId, at: Size) -> RegionId {
  edit region = @by_id.at(id)
  pages = region.pages.split_off(at)
  file_count = pages.sum(page => tree.pages.at(page).file_count)
  region.file_count -= file_count
  region.is_vague = true
  summary = region.summary

  added = @by_id.add(Region { pages, file_count, summary, is_vague: true })
  for page in @by_id.at(added).pages { @homes[page] = added }
  @order.insert(@position_of(id) + 1, added)
  added
}

// Makes a region begin at this page, and returns where that region is in the order.
fn Regions.cut_before(edit self, tree: Tree, page: PageId) -> Size {
  id = @homes[page]
  at = @by_id.at(id).position_of(page)
  @position_of(if at > 0 { @cut(tree, id, at) } else { id })
}

// Makes a region end with this page, and returns the place in the order just after that region.
fn Regions.cut_after(edit self, tree: Tree, page: PageId) -> Size {
  id = @homes[page]
  at = @by_id.at(id).position_of(page) + 1
  if at < @by_id.at(id).pages.size {
    // When pages are cut out of a region, its wasted reads have to stay with the part that's left.
    rest = @cut(tree, id, at)
    wasted_reads = replace(edit @by_id.at(id).wasted_reads, 0)
    @by_id.at(rest).wasted_reads = wasted_reads
  }

  @position_of(id) + 1
}

// Reads a region, and makes its summary exact.
fn Regions.rebuild(edit self, edit tree: Tree, id: RegionId) {
  edit region = @by_id.at(id)
  region.summary = Summary.new(@is_detailed)
  region.is_vague = false
  region.wasted_reads = 0
  for page in region.pages {
    for file in entries.all(tree.read_page(page)) { region.summary.add(file) }
  }
}

fn Regions.needs_rebuilding(self, id: RegionId) -> Bool {
  @by_id.at(id).is_vague or @is_crowded(id)
}

// Returns the regions that need rebuilding and have wasted at least `min_waste` reads, with the
// worst first.
fn Regions.rebuilding_order(self, min_waste: Int) -> List<RegionId> {
  ids = List.filled_by(@by_id.size(), at => @by_id.id_at(at))
  due = ids.filter(id => @needs_rebuilding(id) and @by_id.at(id).wasted_reads >= min_waste)
  due.sorted_by(id => -@by_id.at(id).wasted_reads)
}

// Rebuilds up to `max_regions` of those, and returns their reports from just before.
pub fn Regions.rebuild_worst(
  edit self,
  edit tree: Tree,
  min_waste: Int,
  max_regions: Size,
) -> List<RegionReport> {
  var reports = List<RegionReport>(), rebuilt = Set<PageId>()
  for id in @rebuilding_order(min_waste).first_items(max_regions) {
    reports.push(@report(tree, id))
    rebuilt.extend(@by_id.at(id).pages)
    @split(edit tree, id)
  }

  // What was rebuilt stays exact, with nothing on record, whichever regions have to be joined.
  while not @fits_share() {
    pairs = List.filled_by(@order.size - 1, at => at)
    fitting = pairs.filter(at => @load_with_next(at) <= @load_limit())
    at = fitting.min_by(at => (@would_spoil(rebuilt, at), @load_with_next(at)))
      else panic("two neighbors always fit")

    is_spoiled = @would_spoil(rebuilt, at)
    @join_with_next(at)
    if is_spoiled { @rebuild(edit tree, @order[at]) }
  }

  reports
}

fn Regions.would_spoil(self, rebuilt: Set<PageId>, at: Size) -> Bool {
  pair = @order[at..at + 2].map(id => @by_id.at(id))
  pair.any(region => region.pages.any(page => rebuilt.has(page)))
    and pair.any(region => region.is_vague or region.wasted_reads > 0)
}

pub fn Regions.report(self, tree: Tree, id: RegionId) -> RegionReport {
  region = @by_id.at(id)
  RegionReport {
    first_folder: tree.path_of(tree.pages.at(region.pages[0]).folder),
    files: region.file_count,
    blocks: region.pages.size,
    is_vague: region.is_vague,
    wasted_reads: region.wasted_reads,
  }
}

// Finds the matching files in `top` and below it.
pub fn Regions.search(edit self, edit tree: Tree, top: FolderId, query: Query) -> Found {
  probe = Probe.of(query)
  first = tree.first_page(top)
  last = tree.last_page(top)
  first_region = @homes[first]
  last_region = @homes[last]

  var found = Found {}
  for id in @order[@position_of(first_region)..@position_of(last_region) + 1] {
    needs_rebuilding = @needs_rebuilding(id)
    edit region = @by_id.at(id)
    if region.summary.rules_out(probe) {
      found.regions_skipped += 1
      continue
    }

    // The regions at the two ends may have pages that aren't under `top`.
    from = if id == first_region { region.position_of(first) } else { 0 }
    to = if id == last_region { region.position_of(last) + 1 } else { region.pages.size }
    count_before = found.files.size
    reads = tree.collect_matches(region.pages[from..to], query, edit found.files)
    found.reads += reads
    found.regions_opened += 1
    if found.files.size == count_before {
      found.wasted_reads += reads

      // A region isn't charged if rebuilding it would change nothing.
      if needs_rebuilding { region.wasted_reads += reads }
    }
  }

  found
}
