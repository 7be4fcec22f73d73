// Raises and lowers the share between other changes.
import random
import /skipfs { Error, FileSystem, Options, Percent, Query, Usage, block_size, check_regions }
import /tests/harness/changes { random_change }
import /tests/harness/checks {
  check_change, check_contents, check_rebuild, check_search, new_file_system,
}
import /tests/harness/costs { survey }
import /tests/harness/inputs { Variety, random_query }
import /tests/harness/model { Model }
import /tests/helpers { total_waste }

fn check_new_share(edit fs: FileSystem, blocks: Int, percent: Percent) {
  (before, reports) = (fs.usage(), fs.region_reports())
  (share, recorded) = (blocks * percent / 100 * block_size, total_waste(fs))
  free_bytes = blocks * block_size - share - before.used_bytes
  if free_bytes < 0 {
    expect fs.set_summary_percent(percent) fails Error { reason: :disk_full, path: "" }
    expect fs.usage() == before and fs.region_reports() == reports
    return
  }

  earlier = survey(fs)
  fs.set_summary_percent(percent)
  summary_bytes = min(before.summary_bytes, share)
  expect fs.usage() == Usage { ..before, free_bytes, summary_bytes, summary_budget: share }
  expect total_waste(fs) == recorded
  if before.summary_bytes <= share { expect fs.region_reports() == reports }

  // A join makes no region crowded, or vague unless a part of it was.
  for region in survey(fs) {
    parts = earlier.filter(part => region.pages.has(part.pages[0]))
    expect parts.flat_map(part => part.pages) == region.pages
    expect region.report.is_vague == parts.any(part => part.report.is_vague)
    expect parts.size == 1 or not region.is_crowded
  }
}

// The least share has room for 2 to 8 summaries, and the largest leaves next to no room for files.
test "it agrees with the model while the share rises and falls" (seed: u32) {
  set_time_limit(120s)
  var rng = random.new(seed), model = Model {}
  (blocks, variety) = (100 + rng.below(200), each(Variety.all))
  rebuild_after: Size? = if rng.chance(0.3) { none } else { rng.below(8) }
  options = Options { region_capacity: rng.below(30), summary_percent: 20, rebuild_after }
  var fs = new_file_system(blocks * block_size + rng.below(block_size), options)
  for step in 1..=200 {
    check_change(edit fs, edit model, random_change(edit rng, model, variety))
    if rng.chance(0.15) {
      check_new_share(edit fs, blocks, if rng.chance(0.4) { 1 } else { 1 + rng.below(99) })
      check_regions(fs)
    }

    check_search(edit fs, model, random_query(edit rng, model, variety))
    if step % 30 == 0 { check_rebuild(edit fs, rng.below(4)) }
    usage = fs.usage()
    expect usage.used_bytes + usage.free_bytes + usage.summary_budget == blocks * block_size
  }

  check_rebuild(edit fs, none)
  check_search(edit fs, model, Query { under: "" })
  check_contents(edit fs, model)
}
