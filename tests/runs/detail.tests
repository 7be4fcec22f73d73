// Makes the same changes with detailed summaries and without.
import random
import /skipfs { FileSystem, Options, block_size }
import /tests/harness/changes { attempt, random_change }
import /tests/harness/checks { Capacity }
import /tests/harness/inputs { Variety, random_query }
import /tests/harness/model { Model }

// The two disks have room for equally many blocks and summaries, so their regions are the same.
test "detailed summaries cost no reads to keep, and only ever save a search some" (
  seed: u32,
  capacity: Capacity,
) {
  set_time_limit(120s)
  (scale, variety) = (each(1, 49), each(Variety.all))
  options = Options { region_capacity: capacity, rebuild_after: none }
  var rng = random.new(seed), model = Model {}
  var basic = FileSystem.new(100 * scale * block_size, options)
  var detailed = FileSystem.new(101 * scale * block_size, Options {
    ..options,
    summary_percent: 2,
    detailed_summaries: true,
  })

  for step in 1..=200 {
    change = random_change(edit rng, model, variety)
    refusal = attempt(edit basic, change)
    expect attempt(edit detailed, change) == refusal
    if refusal is none { model.apply(change) }
    if step % 30 == 0 { expect detailed.rebuild() == basic.rebuild() }
    expect detailed.region_reports() == basic.region_reports()
    expect detailed.usage().reads == basic.usage().reads

    // A search would charge the two differently, so it's made on copies.
    var basic_copy = copy basic, detailed_copy = copy detailed
    query = random_query(edit rng, model, variety)
    (before, after) = (basic_copy.search(query), detailed_copy.search(query))
    expect after.files == before.files and after.regions_opened <= before.regions_opened
    expect after.reads - after.wasted_reads == before.reads - before.wasted_reads
    expect after.wasted_reads <= before.wasted_reads
  }
}
