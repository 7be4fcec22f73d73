// A call's time should go by the regions that it touches, however many others there are. This makes
// the same random calls on a small archive and on one that's 32 times as large, with many options
// and histories, and fails if any kind of call is far slower on the large one.
import random
import skipfs { FileSystem, Options, Query, block_size }
import /tests/numbered { between_sizes, size_of }
import ./checking { check, time_of }

const small = 4000
const large = 32 * small

// The large archive doesn't fit in the processor's caches, so it's up to three times as slow.
const max_slowdown = 8

// What happened to an archive after it was filed, with a share that ran out.
type History =
  | nothing
  | cleared_out         // Most regions are vague, and the others are crowded.
  | share_raised        // All are crowded, and there's room for their parts.
  | share_raised_a_bit  // Many are crowded, and there's room for a few of their parts.
  | no_longer_crowded   // They have wasted reads on record, and need no rebuilding.
  | share_was_never_short

data Setup { options: Options, history: History }

type Call =
  | add_folder
  | add_last_folder
  | remove_file
  | remove_folder
  | move_folder
  | search_folder
  | search_name
  | rebuild_one

fn folder(number: Int) -> Text { "/{number.zero_pad(8)}" }

fn add_folder(edit fs: FileSystem, path: Str, files: Int = 8) {
  fs.make_folders(path)
  for file in 0..files {
    fs.write_placeholder("{path}/{file}", size_of(file), Moment.epoch())
  }
}

fn archive(setup: Setup, folders: Int) -> FileSystem {
  summary_percent = if setup.history == :share_was_never_short { 20 } else { 2 }
  var fs = FileSystem.new(8 * folders * block_size, Options { ..setup.options, summary_percent })
  files = if setup.history == :cleared_out { 40 } else { 8 }
  for number in 0..folders { add_folder(edit fs, folder(number), files) }
  match setup.history {
    :nothing | :share_was_never_short => {}
    :cleared_out => for number in 0..folders * 3 / 4 {
      for file in 2..files { fs.remove("{folder(number)}/{file}") }
    }
    :share_raised => fs.set_summary_percent(20)
    :share_raised_a_bit => fs.set_summary_percent(3)
    :no_longer_crowded => {
      fs.set_summary_percent(20)
      _ = fs.search(between_sizes)
      fs.set_summary_percent(2)
    }
  }

  fs
}

// `parent` is one of the archive's first folders. Each step is below `small`, and is used once.
fn make_call(edit fs: FileSystem, call: Call, parent: Str, step: Int) -> Duration {
  path = "{parent}/new-{step}"
  if call is :remove_file | :remove_folder | :move_folder { add_folder(edit fs, path) }
  time_of(() => match call {
    :add_folder => add_folder(edit fs, path)
    :add_last_folder => add_folder(edit fs, folder(large + step))
    :remove_file => fs.remove("{path}/0")
    :remove_folder => fs.remove_folder(path)
    :move_folder => fs.move(path, "{folder(step)}/moved")
    :search_folder => _ = fs.search(Query { ..between_sizes, under: parent })
    :search_name => _ = fs.search(Query { name: "absent", under: parent })
    :rebuild_one => _ = fs.rebuild(1)
  })
}

const rounds = 5
const calls_per_round = small / rounds

// Returns each kind's time in its quickest round. The others may have met a busy machine, or work
// that's only done now and then.
fn time_calls(edit fs: FileSystem, seed: Int) -> List<Duration> {
  var rng = random.new(seed)
  var spent = List.filled(Call.all.size, List.filled(rounds, 0s))
  for step in 0..rounds * calls_per_round {
    call = rng.choice(Call.all) else never
    time = make_call(edit fs, call, folder(rng.below(small)), step)
    spent[Int(call)][step / calls_per_round] += time
  }

  spent.map(times => times.min() else never)
}

// Times the calls that touch every region.
fn time_sweep(edit fs: FileSystem) -> Duration {
  time_of(() => {
    for _ in 0..4 { _ = fs.search(between_sizes) }
    fs.rebuild()
  })
}

// Returns the kinds of call that were far slower on the large archive.
fn slow_calls(setup: Setup, seed: Int) -> List<Text> {
  var few = archive(setup, small), many = archive(setup, large)
  (on_few, on_many) = (time_calls(edit few, seed), time_calls(edit many, seed))
  var slow = Call.all
    .filter(call => on_many[Int(call)] > on_few[Int(call)] * max_slowdown)
    .map(call => "{call}")
  if time_sweep(edit many) > time_sweep(edit few) * (large / small) * max_slowdown {
    slow.push("sweep")
  }

  slow
}

fn main() {
  var rng = random.new(1), failures = 0
  for history in History.all {
    for rebuild_after in [none, some(0), some(1), some(32)] {
      options = Options {
        region_capacity: rng.below(24),
        detailed_summaries: rng.chance(0.5),
        rebuild_after,
      }

      // A busy machine would hardly hold up the same kind of call twice.
      (setup, seed) = (Setup { options, history }, rng.below(1 << 32))
      var slow = slow_calls(setup, seed)
      if slow.is_empty() { continue }
      slow = slow_calls(setup, seed).filter(call => slow.has(call))
      if not slow.is_empty() {
        Console.print("Slow after {history}, with {options}: {slow}")
      }

      failures += slow.size
    }
  }

  check(failures == 0, "no call to slow down with the number of regions")
}
