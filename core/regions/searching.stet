// Finds a query's matches, and opens only the regions whose summaries allow for one.
part of regions

// Where a page's region is in the order, and where the page is in that region.
spec fn Regions.rank_of(self, page: PageId) -> Int {
  home = @homes.get(page.number) else return -1
  @order.ids.find(home) else -1
}

spec fn Regions.index_of(self, page: PageId) -> Int {
  home = @homes.get(page.number) else return -1
  if @by_id.has(home) { @by_id.at(home).pages.find(page) else -1 } else { -1 }
}

spec fn Regions.is_before(self, a: PageId, b: PageId) -> Bool {
  @rank_of(a) < @rank_of(b) or (@rank_of(a) == @rank_of(b) and @index_of(a) < @index_of(b))
}

// Whether a page is in the stretch from `first` to `last`, as the regions lay the pages out.
pub spec fn Regions.has_between(self, first: PageId, page: PageId, last: PageId) -> Bool {
  @has_page(page) and not @is_before(page, first) and not @is_before(last, page)
}

// Whether the files are the matches in a stretch of pages.
pub spec fn Regions.are_matches(
  self,
  tree: Tree,
  first: PageId,
  last: PageId,
  query: Query,
  files: [File],
) -> Bool {
  (every page: PageId {
    if @has_between(first, page, last) { tree.is_all_found(page, query, files) }
  })
    and every file in files {
      any page: PageId {
        @has_between(first, page, last) and tree.is_match_in(page, query, file)
      }
    }
}

// The stretch of pages that a search covers. The regions at its two ends may have others too.
data Scope { first: PageId, last: PageId, first_region: RegionId, last_region: RegionId }

inline fn Scope.is_end(self, id: RegionId) -> Bool { (id == @first_region) | (id == @last_region) }

// Whether a region has a page, and it isn't beyond an end of the scope that's in that region.
spec fn Regions.has_in_scope(self, id: RegionId, page: PageId, scope: Scope) -> Bool {
  opaque
  @by_id.has(id)
    and @by_id.at(id).pages.has(page)
    and (id != scope.first_region or @index_of(scope.first) <= @index_of(page))
    and (id != scope.last_region or @index_of(page) <= @index_of(scope.last))
}

inline fn Regions.pages_in(self, id: RegionId, scope: Scope) -> [PageId] {
  claim if @by_id.has(id) {
    every page: PageId { result.has(page) == @has_in_scope(id, page, scope) }
  }

  region = @by_id.at(id)
  from = if id == scope.first_region { region.position_of(scope.first) } else { 0 }
  to = if id == scope.last_region { region.position_of(scope.last) + 1 } else { region.pages.size }
  region.pages[from..to]
}

// Returns the pages of the opened regions whose own bounds allow for a match.
fn Regions.likely_pages(
  self,
  tree: Tree,
  opened: [RegionId],
  scope: Scope,
  wanted: Bounds,
) -> List<PageId> {
  proved require @cover(tree) and every id in opened { @by_id.has(id) }
  claim every page in result {
    any id in opened { @has_in_scope(id, page, scope) }
  }

  claim every id in opened {
    every page: PageId {
      if @has_in_scope(id, page, scope) and tree.has_any_within(page, wanted) { result.has(page) }
    }
  }

  likely = opened.filter(id => @by_id.at(id).summary.bounds.overlaps(wanted))
  prove every id in opened {
    every page: PageId {
      if @has_in_scope(id, page, scope) and tree.has_any_within(page, wanted) { likely.has(id) }
    }
  } by {
    prove @covers(id, tree, @by_id.at(id).pages)
  }

  var pages = List<PageId>()
  for at, id in likely {
    invariant every page: PageId {
      pages.has(page) == any done in likely[..at] { @has_in_scope(done, page, scope) }
    }

    if likely.get(at + look_ahead) is some(later) { @by_id.at(later).pages.prefetch(0) }
    pages.extend(@pages_in(id, scope))
  }

  tree.keep_likely(edit pages, wanted)
  pages
}

// Whether all that's new since an earlier state is in the regions' names.
spec fn Regions.has_same_layout(self, earlier: Regions) -> Bool {
  @order.ids == earlier.order.ids
    and @homes == earlier.homes
    and @by_id.vacant == earlier.by_id.vacant
    and @by_id.items.size == earlier.by_id.items.size
    and every number, region in @by_id.items { region.pages == earlier.by_id.items[number].pages }
}

// Builds the filters of names that were put off.
fn Regions.build_names(edit self, tree: Tree) {
  claim @unbuilt.is_empty() and @has_same_layout(old self)
  claim if (old self).cover(tree) { @cover(tree) }

  if @unbuilt.is_empty() { return }
  @name_table.widen(@roster.size)
  while @unbuilt.last() is some(number) {
    id = RegionId { number: u32(number) }
    if @exists(id) and @by_id.at(id).names.is_unbuilt() { @catch_up(tree, id) }
    _ = @unbuilt.pop()
  }
}

// Returns the regions at these places in the order whose columns may have a name.
fn Regions.regions_with_name(self, from: Size, to: Size, key: NameKey) -> List<RegionId> {
  require from <= to <= @order.size()

  claim every id in result { @order.ids[from..to].has(id) }
  claim every id in @order.ids[from..to] {
    if @name_table.allows(id.number, key) { result.has(id) }
  }

  // Trying all the columns at once pays off unless the search is narrow, or so many have the name
  // that putting them in order would take longer.
  if 16 * (to - from) > @order.size() {
    columns = @name_table.columns_with(key)
    if columns.size <= 32 {
      return @places_of(columns, from, to).sorted().map(at => @order.at(at))
    }
  }

  @order.between(from, to).filter(id => @name_table.may_have(id.number, key))
}

// Returns where these columns' regions are in the order, if that's within `from..to`.
fn Regions.places_of(self, columns: [Column], from: Size, to: Size) -> List<Size> {
  require to <= @order.size()

  claim every at in result { from <= at < to }
  claim every at in from..to {
    if columns.has(@order.ids[at].number) { result.has(at) }
  }

  var places = List<Size>()
  for number in columns {
    id = RegionId { number }
    if not @exists(id) { continue }
    at = @order.position_of(id)
    if from <= at < to { places.push(at) }
  }

  places
}

// Whether a file in a region matches a query.
spec fn Regions.has_match(self, tree: Tree, id: RegionId, query: Query) -> Bool {
  @by_id.has(id) and any page in @by_id.at(id).pages {
    any each in tree.listed(page) { matches(query, each.file) }
  }
}

// Returns the regions at these places in the order that a search has to open.
inline fn Regions.regions_to_open(
  self,
  tree: ProofOnly<Tree>,
  from: Size,
  to: Size,
  query: Query,
  key: NameKey?,
  kinds: u64,
) -> List<RegionId> {
  require from <= to <= @order.size()
  proved require @cover(tree)
  proved require if key is some(wanted) {
    @unbuilt.is_empty() and query.name is some(name) and wanted == name_key(name)
  }

  // A region is skipped only if it has no match.
  claim every id in @order.ids[from..to] {
    if @has_match(tree, id, query) { result.has(id) }
  }

  claim every id in result { @order.ids[from..to].has(id) }

  // Whatever the detail says, a region is never opened if the rest of its summary rules it out.
  claim every id in result {
    if @by_id.has(id) { not @by_id.at(id).summary.rules_out(Probe.of(query, kinds)) }
  }

  probe = Probe.of(query, kinds)
  prove every id: RegionId {
    if @has_match(tree, id, query) {
      not @by_id.at(id).summary.rules_out(probe)
        and not @by_id.at(id).summary.detail_rules_out(probe)
        and if key is some(wanted) { @name_table.allows(id.number, wanted) }
    }
  } by {
    match_is_never_skipped(self, tree, id, query, kinds)
  }

  allowed = match key {
    some(name) => @not_ruled_out(@regions_with_name(from, to, name), probe)
    none => @not_ruled_out(@order.between(from, to), probe)
  }

  if @is_detailed { @not_ruled_out_by_detail(allowed, probe) } else { allowed }
}

// Neither its summary nor the table of names rules out a region that has a match.
proof fn match_is_never_skipped(
  regions: Regions,
  tree: Tree,
  id: RegionId,
  query: Query,
  kinds: u64,
) {
  require regions.cover(tree), regions.has_match(tree, id, query)

  spec region = regions.by_id.at(id)
  spec probe = Probe.of(query, kinds)
  claim not region.summary.rules_out(probe) and not region.summary.detail_rules_out(probe)
  claim if query.name is some(name) and regions.unbuilt.is_empty() {
    regions.name_table.allows(id.number, name_key(name))
  }

  prove every page in region.pages {
    every each in tree.listed(page) {
      if matches(query, each.file) {
        not region.summary.rules_out(probe) and not region.summary.detail_rules_out(probe)
      }
    }
  } by {
    match_is_never_ruled_out(region.summary, each, query, kinds)
  }
}

// A stretch's pages are those in scope of the regions from its first to its last.
proof fn stretch_is_scope(regions: Regions, scope: Scope, from: Int, to: Int) {
  require regions.aside.is_empty(), 0 <= from < to <= regions.order.ids.size
  require regions.homes.get(scope.first.number) == scope.first_region,
    regions.order.ids[from] == scope.first_region
  require regions.homes.get(scope.last.number) == scope.last_region,
    regions.order.ids[to - 1] == scope.last_region
  claim every page: PageId {
    regions.has_between(scope.first, page, scope.last)
      == any id in regions.order.ids[from..to] { regions.has_in_scope(id, page, scope) }
  }

  order_has_each_region_once(regions)
}

// Whether a region's filter has a name that its column seemed to have.
fn Regions.confirms_name(edit self, tree: Tree, id: RegionId, key: NameKey) -> Bool {
  claim @only_changes_names(old self, id) or identical(@by_id, old @by_id)

  claim if (old self).cover(tree) { @cover(tree) }

  if @by_id.at(id).names.is_in_doubt(key) { @catch_up(tree, id) }
  @name_table.may_have(id.number, key)
}

inline fn Regions.not_ruled_out(self, ids: [RegionId], probe: Probe) -> List<RegionId> {
  claim every id in result {
    ids.has(id) and if @by_id.has(id) { not @by_id.at(id).summary.rules_out(probe) }
  }

  claim every id in ids {
    if @by_id.has(id) and not @by_id.at(id).summary.rules_out(probe) { result.has(id) }
  }

  var kept = copy ids, count = 0
  for at, id in ids {
    if ids.get(at + 2 * look_ahead) is some(later) { @by_id.prefetch(later) }
    kept[count] = id
    count += Int(not @by_id.at(id).summary.rules_out(probe))
  }

  kept.truncate(count)
  kept
}

fn Regions.not_ruled_out_by_detail(self, ids: [RegionId], probe: Probe) -> List<RegionId> {
  claim every id in result { ids.has(id) }
  claim every id in ids {
    if @by_id.has(id) and not @by_id.at(id).summary.detail_rules_out(probe) { result.has(id) }
  }

  var kept = List<RegionId>()
  for at, id in ids {
    if ids.get(at + 2) is some(later) { @by_id.at(later).summary.prefetch_detail() }
    if not @by_id.at(id).summary.detail_rules_out(probe) { kept.push(id) }
  }

  kept
}

// Adds the matches in a stretch of pages to `files`, and returns the regions that it opened, and
// those of them that had a match.
inline fn Regions.find_matches(
  self,
  tree: Tree,
  scope: Scope,
  from: Size,
  to: Size,
  query: Query,
  key: NameKey?,
  edit files: List<File>,
) -> (List<RegionId>, List<RegionId>) {
  require from < to <= @order.size()
  proved require @cover(tree) and @aside.is_empty() and files.is_empty()
  proved require @homes.get(scope.first.number) == scope.first_region
    and @order.ids[from] == scope.first_region
  proved require @homes.get(scope.last.number) == scope.last_region
    and @order.ids[to - 1] == scope.last_region
  proved require if key is some(wanted) {
    @unbuilt.is_empty() and query.name is some(name) and wanted == name_key(name)
  }

  claim @are_matches(tree, scope.first, scope.last, query, files)
  claim every id in result.0 { @by_id.has(id) }

  proof order_has_each_region_once(self)
  matcher = Matcher.of(query, tree.kinds)
  opened = @regions_to_open(proof_only(tree), from, to, query, key, matcher.bounds.kinds)
  pages = @likely_pages(tree, opened, scope, matcher.bounds)
  var fruitful = tree.collect_matches(pages, query, matcher, edit files).map(page => @home_of(page))
  fruitful.dedup()

  proof stretch_is_scope(self, scope, from, to)
  prove every page: PageId {
    every each in tree.listed(page) {
      if matches(query, each.file) { each.is_within(matcher.bounds) }
    }
  } by {
    prove matcher.is_right_about(query, each)
  }

  prove every id in @order.ids[from..to] {
    every page: PageId {
      every each in tree.listed(page) {
        if @has_in_scope(id, page, scope) and matches(query, each.file) { pages.has(page) }
      }
    }
  } by {
    prove @has_match(tree, id, query) and tree.has_any_within(page, matcher.bounds)
  }

  prove every page in pages { @has_between(scope.first, page, scope.last) }
  (opened, fruitful)
}

// Finds the matching files in `top` and below it. If that wastes reads, it then rebuilds the
// regions that are due.
pub fn Regions.search(edit self, edit tree: Tree, top: FolderId, query: Query) -> Found {
  proved require @cover(tree) and @aside.is_empty()
  claim (old self).are_matches(
    old tree,
    (old tree).first_page(top),
    (old tree).last_page(top),
    query,
    result.files,
  )
  claim if result.wasted_reads > 0 { @has_none_due() }
  claim @cover(tree)

  key = query.name.map(name => name_key(name))
  if key is not none { @build_names(tree) }

  (first, last) = (tree.first_page(top), tree.last_page(top))
  scope = Scope { first, last, first_region: @home_of(first), last_region: @home_of(last) }
  (from, to) = (@order.position_of(scope.first_region), @order.position_of(scope.last_region) + 1)
  var found = Found {}
  (opened, fruitful) = @find_matches(tree, scope, from, to, query, key, edit found.files)
  prove every page: PageId {
    @has_between(first, page, last) == (old self).has_between(first, page, last)
  }

  @count_costs(tree, opened, fruitful, key, scope, edit found)
  found.regions_skipped = to - from - found.regions_opened
  tree.count_reads(found.reads)
  if found.wasted_reads > 0 { @rebuild_overdue(edit tree) }
  found
}

// Counts what a search has read and wasted in the regions that it opened. `fruitful` has those that
// had a match, in the same order.
inline fn Regions.count_costs(
  edit self,
  tree: Tree,
  opened: [RegionId],
  fruitful: [RegionId],
  key: NameKey?,
  scope: Scope,
  edit found: Found,
) {
  proved require every id in opened { @by_id.has(id) }
  claim every id: RegionId {
    (old self).is_due(id, 0) or @waste_of(id) == (old self).waste_of(id)
  }

  claim if (old self).cover(tree) { @cover(tree) }

  var next_fruitful = 0
  for id in opened {
    is_fruitful = fruitful.get(next_fruitful) == id
    if not is_fruitful and key is some(name) and not @confirms_name(tree, id, name) { continue }

    found.regions_opened += 1
    reads = if scope.is_end(id) {
      tree.reads_for(@pages_in(id, scope))
    } else {
      Int(@by_id.at(id).read_count)
    }

    found.reads += reads
    if is_fruitful {
      next_fruitful += 1
      continue
    }

    found.wasted_reads += reads

    // A region isn't charged if rebuilding it would change nothing.
    if @needs_rebuilding(id) {
      @change(id, region => { region.wasted_reads += reads })
    }
  }
}
