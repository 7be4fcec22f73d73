// Works out from the rules, and from the summaries as they are, which regions are crowded and what
// a search should open, read and waste.
import /core/bloom { any_extension, extension_key, name_key }
import /core/bounds { Range }
import /core/detail { grade_of }
import /core/folders { FolderId }
import /core/query { matches }
import /core/regions { RegionId }
import /core/tree { PageId }
import /skipfs { FileSystem, Found, Query, RegionReport, bytes_per_summary, regions_of, tree_of }
import /tests/helpers { load_of }

// Whether a region's ranges, filters and detail allow for a match, with none of the shortcuts.
pub fn allows_for(fs: FileSystem, id: RegionId, query: Query) -> Bool {
  summary = regions_of(fs).by_id.at(id).summary
  (sizes, dates) = (summary.bounds.sizes, summary.bounds.dates)
  since = query.changed_since?.micros() else Int.min_value()
  before = query.changed_before?.micros() else Int.max_value()
  if max(sizes.low, query.min_size) > min(sizes.high, query.max_size) { return false }
  if max(dates.low, since) > min(dates.high, before - 1) { return false }
  if query.name is some(name)
      and not regions_of(fs).name_filter(tree_of(fs), id).may_have(name_key(name)) {
    return false
  }

  keys = query.extensions.map(wanted => wanted.map(extension => extension_key(extension)))
  if keys is some(wanted) and not wanted.any(key => summary.extensions.may_have(key)) {
    return false
  }

  detail = summary.detail else return true
  shared = Range { low: max(dates.low, since), high: min(dates.high, before - 1) }
  grade = grade_of(max(query.min_size, 0))
  wanted = keys else return detail.may_have(any_extension, grade, shared)
  wanted.any(key => detail.may_have(key, grade, shared))
}

fn has_match(fs: FileSystem, page: PageId, query: Query) -> Bool {
  block = tree_of(fs).pages.at(page).block
  any index in 0..block.count { matches(query, block.entry_at(index)) }
}

// A region as it was at some moment.
pub data Seen { report: RegionReport, pages: List<PageId>, is_crowded: Bool }

pub fn Seen.needs_rebuilding(self) -> Bool { @report.is_vague or @is_crowded }

pub fn Seen.is_fresh(self) -> Bool { not @needs_rebuilding() and @report.wasted_reads == 0 }

pub fn Seen.is_due(self, limit: Int) -> Bool {
  @needs_rebuilding() and @report.wasted_reads >= limit
}

// Works out how much a region can hold and not be crowded.
pub fn load_limit(fs: FileSystem) -> Int {
  total = fs.region_reports().sum(load_of)
  max(
    regions_of(fs).capacity,
    (2 * total).ceil_div(fs.usage().summary_budget / bytes_per_summary(fs)),
  )
}

pub fn survey(fs: FileSystem) -> List<Seen> {
  (reports, limit) = (fs.region_reports(), load_limit(fs))
  List.filled_by(reports.size, at => Seen {
    report: reports[at],
    pages: regions_of(fs).by_id.at(regions_of(fs).order.at(at)).pages,
    is_crowded: reports[at].blocks > 1 and load_of(reports[at]) > limit,
  })
}

// Works out what a search should cost, and each region's record after it.
pub fn expected_costs(fs: FileSystem, top: FolderId, query: Query) -> (Found, List<Seen>) {
  scope = Set.of(tree_of(fs).pages_under(top).map(page => page.number))
  var costs = Found {}, regions = survey(fs)
  for at, id in regions_of(fs).order.all() {
    pages = regions_of(fs).by_id.at(id).pages.filter(page => scope.has(page.number))
    if pages.is_empty() { continue }
    if not allows_for(fs, id, query) {
      costs.regions_skipped += 1
      continue
    }

    reads = pages.count(page => tree_of(fs).pages.at(page).block.count > 0)
    costs.regions_opened += 1
    costs.reads += reads
    if pages.any(page => has_match(fs, page, query)) { continue }
    costs.wasted_reads += reads
    if regions[at].needs_rebuilding() { regions[at].report.wasted_reads += reads }
  }

  (costs, regions)
}
