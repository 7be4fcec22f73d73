// Makes vague summaries exact again and splits crowded regions, starting with the region that has
// wasted the most reads.
part of regions

// Reads a region, and makes its summary exact.
fn Regions.rebuild(edit self, edit tree: Tree, id: RegionId) {
  claim @keeps_all_but(old self, id) and @by_id.has(id) == (old self).by_id.has(id)
  claim if @by_id.has(id) { @by_id.at(id).is_rebuilt_from((old self).by_id.at(id)) }
  claim @total_load == old @total_load
  claim if (old self).cover(old tree) { @cover(tree) }

  is_detailed = @is_detailed
  @change(id, region => {
    tree.count_reads(region.read_count)
    (region.is_vague, region.wasted_reads) = (false, 0)
    region.names.rebuild()
    if replace(edit region.has_slack, false) {
      for page in region.pages { tree.pages.prefetch(page) }
      region.summary = summarize(edit tree, region.pages, is_detailed)
    }
  })

  proof if (old self).cover(old tree) { still_cover(old self, old tree, tree) }
}

inline fn summarize(edit tree: Tree, pages: [PageId], is_detailed: Bool) -> Summary {
  claim tree.lists_the_same_as(old tree)
  claim summary_covers(result, tree, pages) and result.is_detailed() == is_detailed

  var summary = Summary.new(is_detailed)
  for at, page in pages {
    // The detail takes a look at every file.
    if is_detailed and pages.get(at + 1) is some(next) { tree.pages.at(next).block.prefetch_all() }
    tree.tighten(page)
    summary.add_block(tree.pages.at(page).block, tree.kinds)
  }

  summary
}

inline fn Regions.needs_rebuilding(self, id: RegionId) -> Bool {
  @by_id.at(id).is_vague or @is_crowded(id)
}

// What the queue goes by. A region within its capacity is never crowded, whatever the limit is.
inline fn Region.standing(self, capacity: Size) -> Standing {
  can_be_crowded = @load() > capacity and @pages.size > 1
  threshold = if @is_vague { Int.max_value() } else if can_be_crowded { @load() } else { 0 }
  Standing { wasted_reads: @wasted_reads, threshold }
}

inline fn standing_at(
  roster: [RegionId],
  by_id: Slab<Region>,
  capacity: Size,
  at: Size,
) -> Standing {
  if roster.get(at) is some(id) and by_id.items.get(id.number) is some(region) {
    return region.standing(capacity)
  }

  Standing { wasted_reads: 0, threshold: 0 }
}

inline fn Regions.set_waste(edit self, id: RegionId, wasted_reads: Size) {
  @change(id, region => { region.wasted_reads = wasted_reads })
}

// Whether a region exists, needs rebuilding, and has wasted at least this many reads.
pub spec fn Regions.is_due(self, id: RegionId, min_waste: Int) -> Bool {
  @by_id.has(id) and @needs_rebuilding(id) and @by_id.at(id).wasted_reads >= min_waste
}

spec fn Regions.waste_of(self, id: RegionId) -> Int {
  if @by_id.has(id) { @by_id.at(id).wasted_reads } else { 0 }
}

spec fn Regions.is_worst_first(self, ids: [RegionId]) -> Bool {
  every j in 0..ids.size {
    every i in 0..j { @waste_of(ids[i]) >= @waste_of(ids[j]) }
  }
}

// Whether a region exists, needs no rebuilding, and has no wasted reads on record.
spec fn Regions.is_fresh(self, id: RegionId) -> Bool {
  @by_id.has(id) and @by_id.at(id).is_clean() and not @is_crowded(id)
}

spec fn Regions.holds(self, id: RegionId, page: PageId) -> Bool {
  @by_id.has(id) and @by_id.at(id).pages.has(page)
}

// Whether the pages of these regions of an earlier state are all in fresh ones now.
spec fn Regions.has_rebuilt(self, earlier: Regions, ids: [RegionId]) -> Bool {
  every id in ids {
    every page: PageId {
      if earlier.holds(id, page) {
        any part: RegionId { @holds(part, page) and @is_fresh(part) }
      }
    }
  }
}

spec fn Regions.has_crowded(self, ids: [RegionId]) -> Bool {
  any id in ids { @by_id.has(id) and @is_crowded(id) }
}

// Whether no other region has changed since then, and these were split only if they were crowded.
spec fn Regions.has_only_rebuilt(self, earlier: Regions, ids: [RegionId]) -> Bool {
  every id: RegionId {
    if not earlier.by_id.has(id) {
      not @by_id.has(id) or (@is_fresh(id) and earlier.has_crowded(ids))
    } else if ids.has(id) {
      @is_fresh(id)
        and (earlier.is_crowded(id) or @by_id.at(id).is_rebuilt_from(earlier.by_id.at(id)))
    } else {
      @by_id.has(id) and @by_id.at(id).is_like(earlier.by_id.at(id))
    }
  }
}

// Returns up to `count` regions that need rebuilding and have wasted at least `min_waste` reads,
// with the worst first. Ties go by the roster.
fn Regions.worst_due(edit self, min_waste: Size, count: Size) -> List<RegionId> {
  claim identical(self, Regions { ..old self, queue: @queue })
  claim (old self).are_worst_due(result, min_waste, count)
  claim if count >= @roster.size {
    every id: RegionId {
      if @is_due(id, min_waste) { result.has(id) }
    }
  }

  limit = @load_limit()
  positions =
    @queue.worst(limit, min_waste, count, at => standing_at(@roster, @by_id, @capacity, at))
  proof pigeonhole_in_range(positions, at => at, 0, @roster.size)
  prove every id: RegionId {
    if count >= @roster.size and @is_due(id, min_waste) {
      positions.has(@by_id.at(id).roster_position)
    }
  }

  positions.map(at => @roster[at])
}

spec fn Regions.are_worst_due(self, ids: [RegionId], min_waste: Int, limit: Int) -> Bool {
  ids.size <= limit
    and has_no_repeats(ids)
    and @is_worst_first(ids)
    and (every id in ids { @is_due(id, min_waste) })
    and every other: RegionId {
      if @is_due(other, min_waste) and not ids.has(other) {
        ids.size == limit and every id in ids { @waste_of(id) >= @waste_of(other) }
      }
    }
}

// Whether, since an earlier state, the regions that needed it and had wasted the most reads were
// rebuilt, and the reports are theirs in that order. It stops short of them all only at the
// limit, and changes others only if a split has filled the share.
pub spec fn Regions.has_rebuilt_worst(
  self,
  earlier: Regions,
  reports: [RegionReport],
  limit: Int,
) -> Bool {
  any ids: [RegionId] {
    earlier.are_worst(ids, reports, limit)
      and @has_rebuilt(earlier, ids)
      and (@has_only_rebuilt(earlier, ids) or (earlier.has_crowded(ids) and @is_full()))
  }
}

spec fn Regions.are_worst(self, ids: [RegionId], reports: [RegionReport], limit: Int) -> Bool {
  ids.size == reports.size
    and @are_worst_due(ids, 0, limit)
    and every at, id in ids { reports[at].describes(@by_id.at(id)) }
}

spec fn RegionReport.describes(self, region: Region) -> Bool {
  @wasted_reads == region.wasted_reads
    and @is_vague == region.is_vague
    and @files == region.file_count
    and @blocks == region.pages.size
}

// Rebuilds these regions in turn, and returns whether it then had to join any.
fn Regions.rebuild_each(edit self, edit tree: Tree, ids: [RegionId]) -> Bool {
  proved require every id in ids { @by_id.has(id) }
  claim @has_rebuilt(old self, ids) and @fits_share()
  claim if result { @is_full() } else { @has_only_rebuilt(old self, ids) }
  claim if result and (old self).fits_share() { (old self).has_crowded(ids) }
  claim if (every id: RegionId { ids.has(id) or not (old self).is_due(id, 0) }) {
    every id: RegionId { not @is_due(id, 0) }
  }

  claim if (old self).cover(old tree) { @cover(tree) }

  parts = @rebuild_in_parts(edit tree, ids)

  // The joins come last, so that no region is joined before its turn.
  if @fits_share() { return false }
  @keep_to_share(edit tree, Set.of(parts))
  true
}

// Rebuilds these regions, and splits those that are crowded. Returns all that they've become.
fn Regions.rebuild_in_parts(edit self, edit tree: Tree, ids: [RegionId]) -> List<RegionId> {
  proved require every id in ids { @by_id.has(id) }
  claim @has_only_rebuilt(old self, ids) and @are_parts_of(old self, result, ids)
  claim (old self).has_crowded(ids) or @roster.size == old @roster.size
  claim @total_load == old @total_load
  claim if (old self).cover(old tree) { @cover(tree) }

  var parts = List<RegionId>()
  for at, id in ids {
    invariant @total_load == old @total_load
    invariant @has_only_rebuilt(old self, ids[..at]) and @are_parts_of(old self, parts, ids[..at])
    invariant (old self).has_crowded(ids[..at]) or @roster.size == old @roster.size

    if @is_crowded(id) {
      parts.extend(@split(edit tree, id))
    } else {
      @rebuild(edit tree, id)
      parts.push(id)
    }
  }

  parts
}

// Whether the parts are fresh, and have all the pages of these regions of an earlier state.
spec fn Regions.are_parts_of(self, earlier: Regions, parts: [RegionId], ids: [RegionId]) -> Bool {
  (every part in parts { @is_fresh(part) }) and every id in ids {
    every page: PageId {
      if earlier.holds(id, page) {
        any part in parts { @holds(part, page) }
      }
    }
  }
}

// Rebuilds up to `max_regions` of the regions that need it, and returns their reports from just
// before.
pub fn Regions.rebuild_worst(edit self, edit tree: Tree, max_regions: Size) -> List<RegionReport> {
  proved require @fits_share()
  claim @has_rebuilt_worst(old self, result, max_regions)
  claim if max_regions >= old @by_id.size() {
    every id: RegionId { not @is_due(id, 0) }
  }

  claim if (old self).cover(old tree) { @cover(tree) }

  worst = @worst_due(0, max_regions)
  reports = worst.map(id => @report(tree, id))
  _ = @rebuild_each(edit tree, worst)
  reports
}

// Rebuilds each region that has wasted enough reads.
fn Regions.rebuild_overdue(edit self, edit tree: Tree) {
  claim @has_none_due()
  claim if (old self).fits_share() { @fits_share() }
  claim if (old self).cover(old tree) { @cover(tree) }

  min_waste = @rebuild_after else return

  // Joined regions add their wasted reads together, which can make them due. They're never crowded,
  // so a second round joins none.
  loop {
    due = @worst_due(min_waste, @roster.size)
    if not @rebuild_each(edit tree, due) { return }
  }
}

// Whether no region that needs rebuilding has wasted as many reads as `rebuild_after`.
pub spec fn Regions.has_none_due(self) -> Bool {
  min_waste = @rebuild_after else return true
  every id: RegionId { not @is_due(id, min_waste) }
}

pub fn Regions.report(self, tree: Tree, id: RegionId) -> RegionReport {
  claim if @by_id.has(id) { result.describes(@by_id.at(id)) }

  region = @by_id.at(id)
  RegionReport {
    first_folder: tree.path_of(tree.pages.at(region.pages[0]).folder),
    files: region.file_count,
    blocks: region.pages.size,
    is_vague: region.is_vague,
    wasted_reads: region.wasted_reads,
  }
}
