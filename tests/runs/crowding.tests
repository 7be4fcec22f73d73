// Leaves regions crowded, and has them rebuilt while the share is short.
import random
import /skipfs { Error, Options, Query, block_size, check_regions }
import /tests/harness/checks {
  check_change, check_rebuild, check_search, checked_search, new_file_system,
}
import /tests/harness/inputs { pick, random_file, random_query }
import /tests/harness/model { Model, Stored }
import /tests/numbered { between_sizes, size_of }

// The share has room for 4 to 12 summaries, so what counts as crowded rises and falls with the
// load.
test "however an archive grows and shrinks, its crowded regions are rebuilt like vague ones" (
  seed: u32,
) {
  set_time_limit(120s)
  var rng = random.new(seed), model = Model {}
  options = Options { region_capacity: rng.below(40), rebuild_after: each(none, 0, 6) }
  var fs = new_file_system(100 * rng.between(1, 3) * block_size, options)
  for round in 0..8 {
    for _ in 0..if round % 2 == 0 { 40 } else { 3 } {
      folder = "/{rng.below(8)}/{rng.below(10)}"
      check_change(edit fs, edit model, :make_folders(folder))
      for _ in 0..rng.below(3) {
        file = Stored { ..random_file(edit rng, :narrow), size: 1 + rng.below(40), contents: none }
        check_change(edit fs, edit model, :write("{folder}/{rng.below(30)}", file))
      }
    }

    for _ in 0..rng.below(6) {
      check_change(edit fs, edit model, :remove_folder("/{rng.below(8)}"))
      check_change(edit fs, edit model, :remove(pick(edit rng, model.files.keys())))
      for _ in 0..3 {
        check_search(edit fs, model, random_query(edit rng, model, :narrow))
      }

      if rng.chance(0.4) {
        check_rebuild(edit fs, if rng.chance(0.2) { none } else { 1 })
      }

      check_regions(fs)
    }
  }
}

// Emptying one-block folders lowers the limit and frees no summary, so a split has to join others.
test "a crowded region's parts stay exact when the summaries' share has no room for them" (
  seed: u32,
) {
  set_time_limit(120s)
  var rng = random.new(seed)
  options = Options { region_capacity: 0, rebuild_after: each(none, 12, 25) }
  var fs = new_file_system(100 * rng.between(1, 2) * block_size, options)
  for round in 0..6 {
    fs.remove_folder("/top") catch Error { reason: :missing, .. } {}
    folders = List.filled_by(rng.between(8, 24), at => "/top/{at.zero_pad(2)}")
    for folder in folders {
      fs.make_folders(folder)
      for file in 0..100 {
        fs.write_placeholder("{folder}/{file}", size_of(file), Moment.epoch())
      }
    }

    first_kept = rng.below(folders.size)
    kept = folders[first_kept..].first_items(rng.between(2, 6))
    for folder in folders {
      if kept.has(folder) { continue }
      for file in 2..100 { fs.remove("{folder}/{file}") }
    }

    for _ in 0..30 {
      under = pick(edit rng, if rng.chance(0.5) { kept } else { folders + ["/"] })
      expect checked_search(edit fs, Query { ..between_sizes, under }).is_empty()
    }

    check_rebuild(edit fs, if round % 3 == 0 { none } else { 1 })
    check_regions(fs)
  }
}
