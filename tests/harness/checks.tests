// Makes each kind of call, and checks it against the model and the rules for costs.
import random { Rng }
import /skipfs {
  DiskSize, File, FileSystem, Found, Options, Query, RegionReport, Stat, block_size, check_regions,
  check_room, folder_at, regions_of, tree_of,
}
import /tests/helpers { load_of, total_waste }
import ./changes { attempt, random_change }
import ./costs { Seen, expected_costs, load_limit, survey }
import ./inputs { Variety, random_query }
import ./model { Change, Model }

pub fn check_change(edit fs: FileSystem, edit model: Model, change: Change) {
  free_bytes = fs.usage().free_bytes
  regions = fs.region_reports()
  refusal = attempt(edit fs, change)
  if refusal == :disk_full {
    // No change here needs more than two blocks of contents and one of entries.
    expect model.refusal(change) is none and free_bytes < 3 * block_size
  } else {
    expect refusal == model.refusal(change)
  }

  check_room(fs)
  if refusal is none { return model.apply(change) }
  expect fs.usage().free_bytes == free_bytes and fs.region_reports() == regions
}

// Checks that the regions with these reports have been rebuilt. No others may have changed, unless
// they were joined to make room for the parts of a crowded one.
fn check_rebuilt(fs: FileSystem, before: [Seen], reports: [RegionReport]) {
  (after, usage) = (survey(fs), fs.usage())
  expect usage.summary_bytes <= usage.summary_budget
  may_have_joined = usage.summary_bytes == usage.summary_budget
    and before.any(region => region.is_crowded and reports.has(region.report))
  if reports.is_empty() {
    expect after == before
    return
  }

  var pending = copy reports
  for region in before {
    heirs = after.filter(heir => heir.pages.any(page => region.pages.has(page)))
    if not region.is_crowded { expect heirs.size == 1 }
    if region.needs_rebuilding()
        and heirs.all(heir => heir.is_fresh())
        and pending.find(region.report) is some(at) {
      pending.remove(at)
      expect may_have_joined or heirs.flat_map(heir => heir.pages) == region.pages
    } else {
      expect heirs == [region] or (may_have_joined and heirs.all(heir => not heir.is_crowded))
    }
  }

  expect pending.is_empty()
}

pub fn check_search(edit fs: FileSystem, model: Model, query: Query) {
  expect checked_search(edit fs, query) == model.search(query)
}

// Returns what a search finds, and checks it against a walk and the rules for its costs.
pub fn checked_search(edit fs: FileSystem, query: Query) -> List<File> {
  top = folder_at(fs, query.under)
  (costs, charged) = expected_costs(fs, top, query)
  found = fs.search(query)
  walked = fs.walk(query)
  expect found.files == walked.files and found.reads <= walked.reads
  expect Found { ..found, files: [] } == costs

  var due = List<Seen>()
  if costs.wasted_reads > 0 and regions_of(fs).rebuild_after is some(limit) {
    due = charged.filter(region => region.is_due(limit))
    expect not survey(fs).any(region => region.is_due(limit))
  }

  check_rebuilt(fs, charged, due.map(region => region.report))
  found.files
}

pub fn check_rebuild(edit fs: FileSystem, max_regions: Size?) {
  (before, recorded) = (survey(fs), total_waste(fs))
  needy = before.filter(region => region.needs_rebuilding())
  worst = needy.map(region => region.report.wasted_reads).sorted().reversed()
  reports = fs.rebuild(max_regions)
  expect reports.map(report => report.wasted_reads)
    == worst.first_items(max_regions else worst.size)
  check_rebuilt(fs, before, reports)

  // Another region is rebuilt along with a part only if there were no two others to join.
  if total_waste(fs) != recorded - reports.sum(report => report.wasted_reads) {
    after = survey(fs)
    for at in 1..after.size {
      if not before.has(after[at - 1]) or not before.has(after[at]) { continue }
      expect load_of(after[at - 1].report) + load_of(after[at].report) > load_limit(fs)
    }
  }

  if max_regions is not none { return }

  reads = fs.usage().reads
  expect not survey(fs).any(region => region.needs_rebuilding())
  expect fs.rebuild().is_empty() and fs.usage().reads == reads
}

pub fn check_contents(edit fs: FileSystem, model: Model) {
  for path, file in model.files {
    expect fs.stat(path) == Stat { size: file.size, modified: file.modified }
    if file.contents is some(contents) { expect fs.read(path).into_text() == contents }
  }

  expect tree_of(fs).folders.size() == model.folders.size
  for folder in model.folders { expect fs.list(folder) succeeds }

  content_blocks = model.files.values().sum(file => (file.contents?.size else 0).ceil_div(4092))
  expect fs.usage().used_bytes == block_size * (tree_of(fs).pages.size() + content_blocks)
}

pub fn take_steps(
  edit fs: FileSystem,
  edit model: Model,
  edit rng: Rng,
  variety: Variety,
  steps: Int,
) {
  for step in 1..=steps {
    check_change(edit fs, edit model, random_change(edit rng, model, variety))
    check_search(edit fs, model, random_query(edit rng, model, variety))
    if step % 5 == 0 { check_regions(fs) }
    if step % 30 == 0 { check_rebuild(edit fs, rng.below(4)) }
  }

  check_rebuild(edit fs, none)
  check_search(edit fs, model, Query { under: "" })
  check_contents(edit fs, model)
}

// Every run is made with both kinds of summary.
pub fn new_file_system(disk_size: DiskSize, options: Options = Options {}) -> FileSystem {
  FileSystem.new(disk_size, Options { ..options, detailed_summaries: each(false, true) })
}

// A `region_capacity` for a run to draw.
pub type Capacity = Int where 0 <= it <= 120
