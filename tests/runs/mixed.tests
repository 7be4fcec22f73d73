// Makes long runs of every kind of change to both the file system and a plain model of it.
import random
import /core/folders { root }
import /core/kinds { other_kind }
import /skipfs { Error, Options, Query, block_size, regions_of, tree_of }
import /tests/harness/changes { attempt }
import /tests/harness/checks { Capacity, check_change, check_search, new_file_system, take_steps }
import /tests/harness/inputs { Variety, random_file, random_name }
import /tests/harness/model { Change, Model }

fn run(seed: u32, blocks: Int, options: Options, variety: Variety) {
  var rng = random.new(seed), model = Model {}, fs = new_file_system(blocks * block_size, options)
  take_steps(edit fs, edit model, edit rng, variety, 200)
}

test "it agrees with the model on a roomy disk" (seed: u32, capacity: Capacity) {
  set_time_limit(120s)
  run(seed, 1 << 20, Options { region_capacity: capacity, rebuild_after: 4 }, each(Variety.all))
}

test "it agrees with the model when there's room for only a few summaries" (seed: u32) {
  set_time_limit(120s)
  run(seed, 300, Options { region_capacity: 10, rebuild_after: none }, each(Variety.all))
}

test "it agrees with the model on a disk that fills up" (seed: u32) {
  set_time_limit(120s)
  run(seed, 100, Options { region_capacity: 30, summary_percent: 80 }, each(Variety.all))
}

// It starts with blocks of over 64 entries, over 64 regions, and more extensions than there are
// kinds, each of which has code of its own.
test "it agrees with the model on a crowded tree" (seed: u32) {
  set_time_limit(120s)
  var rng = random.new(seed), model = Model {}
  var fs = new_file_system(1 << 32, Options { region_capacity: 12, rebuild_after: each(0, 2) })
  for folder in 0..70 {
    model.apply(:make_folders("/{folder}"))
    fs.make_folders("/{folder}")
    for number in 0..if folder == 0 { 300 } else { 3 } {
      name = "{number}{random_name(edit rng, :wide).last_bytes(12)}"
      check_change(edit fs, edit model, :write("/{folder}/{name}", random_file(edit rng, :wide)))
    }
  }

  var kinds = copy tree_of(fs).kinds
  expect regions_of(fs).order.size() > 64 and kinds.add("a.late") == other_kind
  expect tree_of(fs).pages_under(root).any(page => tree_of(fs).pages.at(page).block.count > 64)
  take_steps(edit fs, edit model, edit rng, :wide, 60)
}

// Subfolders are kept in runs of up to 256, and paths of over 255 bytes aren't remembered.
test "it agrees with the model on a tree that's wide and deep" (seed: u32) {
  set_time_limit(120s)
  var rng = random.new(seed), model = Model {}, fs = new_file_system(1 << 32)
  var folders = List.filled_by(400, number => "/wide/{number}"), deep = "/wide/0"
  for _ in 0..12 {
    deep.add("/{"é".repeat(rng.between(10, 20))}")
    folders.push(deep)
  }

  rng.shuffle(edit folders)
  for folder in folders {
    file = Change.write("{folder}/file", random_file(edit rng, :wide))
    for change in [Change.make_folders(folder), file] {
      expect attempt(edit fs, change) is none
      model.apply(change)
    }
  }

  check_change(edit fs, edit model, :move("/wide", "/moved"))
  for folder in folders { expect fs.list(folder) fails Error { reason: :missing, .. } }
  check_search(edit fs, model, Query { under: "/moved" })
  take_steps(edit fs, edit model, edit rng, :wide, 20)
}
