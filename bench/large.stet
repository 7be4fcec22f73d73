// Times jobs on archives with very many regions, each beside a job that should take about as long.
// It fails if one takes far longer, or if a count is wrong. With the argument `full`, the archives
// are larger, and need 3 GiB of memory.
import skipfs { DiskSize, FileSystem, Options, Query }
import /tests/numbered { Layout, between_sizes }
import ./checking { check, check_pace, time_of }

const layout = Layout {}

// Returns the usage at the end, with a share of 1%.
fn file_past_the_share(
  size: DiskSize,
  capacity: Size,
  folders: Int,
  per_folder: Int,
) -> skipfs.Usage {
  short = Options { detailed_summaries: true, region_capacity: capacity }
  ample = Options { ..short, summary_percent: 2 }
  var usage = FileSystem.new(size).usage()
  check_pace(
    "Filing {folders} folders at 1%, against 2%",
    3,
    () => (
      time_of(() => {
        usage = Layout { per_folder }.archive(folders, size, short).usage()
      }),
      time_of(() => { _ = Layout { per_folder }.archive(folders, size, ample) }),
    ),
  )

  check(usage.summary_bytes == usage.summary_budget, "the share to have run out")
  usage
}

// Returns the reads of five searches, and the file system after them.
fn search_after_a_clear_out(size: DiskSize, folders: Int) -> (List<Int>, FileSystem) {
  var fs = FileSystem.new(size), reads = List<Int>()
  check_pace("The slowest search of {folders} folders, against the first", 25, () => {
    fs = layout.archive(folders, size, Options {})
    for number in 0..75 * folders {
      if number % 100 != 0 { fs.remove(layout.path(number)) }
    }

    reads.clear()
    var times = List<Duration>()
    for _ in 0..5 {
      times.push(time_of(() => {
        found = fs.search(between_sizes)
        check(found.files.is_empty(), "the search to find nothing")
        reads.push(found.reads)
      }))
    }

    (times.max() else never, times[0])
  })

  (reads, fs)
}

// Returns how many calls it took, and the disk's reads by then.
fn rebuild_one_at_a_time(folders: Int) -> (Int, Int) {
  var vague = layout.archive(folders, 1 << 40, Options {}), calls = 0, reads = 0
  for number in 0..folders { vague.remove(layout.path(100 * number)) }
  check_pace("Rebuilding {folders} folders a region at a time, against all at once", 5, () => {
    var by_one = copy vague, at_once = copy vague
    calls = 0
    times = (
      time_of(() => {
        while by_one.rebuild(1) is [_] { calls += 1 }
      }),
      time_of(() => { at_once.rebuild() }),
    )

    check(by_one.usage() == at_once.usage(), "both ways to take the same reads")
    reads = by_one.usage().reads
    times
  })

  (calls, reads)
}

fn search_each_folder(edit fs: FileSystem, folders: Int) {
  for number in 0..folders {
    found = fs.search(Query { ..between_sizes, under: layout.folder(number) })
    check(found.files.is_empty() and found.reads == 1, "one read that finds nothing")
  }
}

fn search_with_nothing_to_rebuild(folders: Int) {
  var at_0 = layout.archive(folders, 1 << 40, Options { rebuild_after: 0 })
  var at_1 = layout.archive(folders, 1 << 40, Options { rebuild_after: 1 })
  check_pace(
    "Searching {folders} folders with a rebuild_after of 0, against 1",
    2,
    () => (
      time_of(() => search_each_folder(edit at_0, folders)),
      time_of(() => search_each_folder(edit at_1, folders)),
    ),
  )
}

fn main() {
  if Env.args().any(arg => arg == "full") {
    _ = file_past_the_share(64 << 30, 16, 500_000, 4)
    _ = file_past_the_share(16 << 30, 512, 3_500_000, 1)
    _ = search_after_a_clear_out(8 << 30, 800_000)
    _ = rebuild_one_at_a_time(200_000)
    search_with_nothing_to_rebuild(200_000)
    return
  }

  usage = file_past_the_share(16 << 30, 16, 125_000, 4)
  check(usage.reads == 571_237 and usage.summary_bytes == 171_798_528, "filing's counts")

  (reads, fs) = search_after_a_clear_out(2 << 30, 200_000)
  check(reads == [200_000, 200_000, 194_816, 114_513, 50_000], "each search's reads")
  check(fs.usage().reads == 36_047_243 and fs.region_reports().size == 20_968, "their rebuilds")

  check(rebuild_one_at_a_time(50_000) == (24_999, 5_174_990), "the rebuilds' counts")
  search_with_nothing_to_rebuild(50_000)
}
