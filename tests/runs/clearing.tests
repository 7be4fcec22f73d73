// Clears a folder out in any order.
import random
import /skipfs { FileSystem, Options, Query, block_size, check_regions }
import /tests/harness/checks {
  Capacity, check_change, check_contents, check_rebuild, check_search, new_file_system,
}
import /tests/harness/inputs { random_file, random_query }
import /tests/harness/model { Model, Stored }
import /tests/helpers { total_waste }

// For each region, its wasted reads and the paths of its files.
fn records_and_files(edit fs: FileSystem) -> List<(Int, List<Text>)> {
  paths = fs.walk(Query {}).files.map(file => file.path)
  var regions = List<(Int, List<Text>)>(), first = 0
  for report in fs.region_reports() {
    regions.push((report.wasted_reads, copy paths[first..][..report.files]))
    first += report.files
  }

  regions
}

// Removes a file, and checks that each region's wasted reads are still with its other files.
fn check_removal(edit fs: FileSystem, edit model: Model, path: Text) {
  (before, recorded) = (records_and_files(edit fs), total_waste(fs))
  check_change(edit fs, edit model, :remove(path))
  expect not model.files.has(path) and total_waste(fs) <= recorded

  after = records_and_files(edit fs)
  for (wasted_reads, paths) in before {
    if wasted_reads == 0 or paths == [path] { continue }
    heirs = after.filter(((_, held)) => paths.any(each => held.has(each)))
    expect heirs.sum(heir => heir.0) >= wasted_reads
  }
}

test "however a folder is cleared out, it gives its blocks back and keeps its other files" (
  seed: u32,
  capacity: Capacity,
) {
  set_time_limit(120s)
  var rng = random.new(seed), model = Model {}
  options = Options { region_capacity: capacity, rebuild_after: none }
  var fs = new_file_system(each(100, 1 << 20) * block_size, options)
  for folder in ["/in", "/out"] { check_change(edit fs, edit model, :make_folders(folder)) }

  longest = [200, 500, 1020][rng.below(3)]
  var paths = List.filled_by(80, at => "/in/{at.zero_pad(4)}{"n".repeat(rng.below(longest + 1))}")
  if rng.chance(0.5) { rng.shuffle(edit paths) }
  for path in paths {
    file = Stored { ..random_file(edit rng, :wide), size: 1 + rng.below(40), contents: none }
    check_change(edit fs, edit model, :write(path, file))
  }

  // It goes through them in passes, from either end or in no order, and each pass leaves a few.
  while not paths.is_empty() {
    if rng.chance(0.5) { paths.reverse() }
    var left = List<Text>()
    for path in paths {
      match rng.below(4) {
        0 => left.push(path)
        1 => check_change(edit fs, edit model, :move(path, path.replace("/in/", "/out/")))
        else => check_removal(edit fs, edit model, path)
      }

      check_search(edit fs, model, Query { under: "", name: path.cut_last('/').1 })
      check_search(edit fs, model, random_query(edit rng, model, :wide))
      check_regions(fs)
      if rng.chance(0.1) { check_rebuild(edit fs, rng.below(4)) }
    }

    paths = left
  }

  check_contents(edit fs, model)
}
