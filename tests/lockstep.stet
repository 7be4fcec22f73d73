// Makes the same random calls on the package and on its plain version, and fails if they differ in
// any answer, refusal or count. Tests make short runs, and `main` makes long ones.
import random { Rng }
import skipfs { DiskSize, Error, FileSystem, Options, Query, block_size }
import ./plain/file_system as plain

// What kind of run to make.
pub data Setup {
  detailed_summaries: Bool = false,
  changes_share: Bool = false,

  // Whether it starts by filing so much that a share with room for hundreds of summaries runs out.
  is_large: Bool = false,
}

pub data Mismatch { seed: Int, setup: Setup, step: Int, call: Text }

Mismatch is Shown {
  fn text(self) -> Text {
    "with seed {@seed} and {@setup}, step {@step} differs: {@call}"
  }
}

type Call =
  | make_folders(Text)
  | write(Text, Text, Moment)
  | write_placeholder(Text, Size, Moment)
  | remove(Text)
  | remove_folder(Text)
  | move(Text, Text)
  | set_summary_percent(skipfs.Percent)
  | read(Text)
  | stat(Text)
  | list(Text)
  | search(Query)
  | walk(Query)
  | rebuild(Size?)
  | region_reports

type Answer =
  | done
  | refused(Error)
  | contents(List<u8>)
  | stat(skipfs.Stat)
  | listing(skipfs.Listing)
  | found(skipfs.Found)
  | reports(List<skipfs.RegionReport>)

fn fast_answer(edit fs: FileSystem, call: Call) -> Answer {
  match call {
    :make_folders(path) => fs.make_folders(path)
    :write(path, contents, modified) => fs.write(path, contents, modified)
    :write_placeholder(path, size, modified) => fs.write_placeholder(path, size, modified)
    :remove(path) => fs.remove(path)
    :remove_folder(path) => fs.remove_folder(path)
    :move(from, to) => fs.move(from, to)
    :set_summary_percent(percent) => fs.set_summary_percent(percent)
    :read(path) => return :contents(fs.read(path))
    :stat(path) => return :stat(fs.stat(path))
    :list(path) => return :listing(fs.list(path))
    :search(query) => return :found(fs.search(query))
    :walk(query) => return :found(fs.walk(query))
    :rebuild(max_regions) => return :reports(fs.rebuild(max_regions))
    :region_reports => return :reports(fs.region_reports())
  }

  :done
}

fn plain_answer(edit fs: plain.FileSystem, call: Call) -> Answer {
  match call {
    :make_folders(path) => fs.make_folders(path)
    :write(path, contents, modified) => fs.write(path, contents, modified)
    :write_placeholder(path, size, modified) => fs.write_placeholder(path, size, modified)
    :remove(path) => fs.remove(path)
    :remove_folder(path) => fs.remove_folder(path)
    :move(from, to) => fs.move(from, to)
    :set_summary_percent(percent) => fs.set_summary_percent(percent)
    :read(path) => return :contents(fs.read(path))
    :stat(path) => return :stat(fs.stat(path))
    :list(path) => return :listing(fs.list(path))
    :search(query) => return :found(fs.search(query))
    :walk(query) => return :found(fs.walk(query))
    :rebuild(max_regions) => return :reports(fs.rebuild(max_regions))
    :region_reports => return :reports(fs.region_reports())
  }

  :done
}

const common_extensions: List<Text> = ["csv", "CSV", "xlsx", "tar.gz", "gz", "", "markdown", "é"]
const odd_names: List<Text> = [".", "..", "...", ".csv", "a.\u{0}csv", "a.long-markdown", "\u{0}"]

// Makes up calls. It remembers paths that once existed, so many calls are about what has gone.
type Caller {
  rng: Rng,
  name_count: Int,
  extension_count: Int,
  long_name_chance: F64,
  folder_chance: F64,
  changes_share: Bool,
  name_search_chance: F64,  // Filters of names are built late if it's low.
  planned: List<Call>,      // The calls to start with, from the last.
  doomed: List<Text> = [],  // Files to remove one after another.
  folders: List<Text> = [""],
  files: List<Text> = ["/absent"],
  clock: Moment = Moment.epoch(),
}

fn Caller.pick(edit self, choices: [Text]) -> Text { choices[@rng.below(choices.size)] }

fn Caller.extension(edit self) -> Text {
  if @rng.chance(0.6) { @pick(common_extensions) } else { "e{@rng.below(@extension_count)}" }
}

fn Caller.name(edit self) -> Text {
  if @rng.chance(0.01) { return @pick(odd_names) }
  width = if @rng.chance(@long_name_chance) { @rng.below(1030) } else { @rng.below(20) }
  stem = @rng.below(@name_count).zero_pad(width)
  if @rng.chance(0.1) { stem } else { "{stem}.{@extension()}" }
}

fn Caller.folder(edit self) -> Text {
  count = if @rng.chance(0.3) { min(3, @folders.size) } else { @folders.size }
  @folders[@rng.below(count)]
}

fn Caller.file(edit self) -> Text { @files[@rng.below(@files.size)] }

fn Caller.new_file(edit self) -> Text { "{@folder()}/{@name()}" }

fn Caller.new_folder(edit self) -> Text {
  "{@folder()}/{if @rng.chance(0.8) { "{@rng.below(@name_count)}" } else { @name() }}"
}

// Any path at all, which may have extra slashes or lack its first.
fn Caller.anything(edit self) -> Text {
  path = @pick([@folder(), @file(), @new_file(), "{@file()}/x", "{@new_folder()}/x"])
  @pick([path, path, "{path}/", "{path.trim_prefix("/")}", path.replace("/", "//")])
}

fn Caller.moment(edit self) -> Moment {
  match @rng.below(20) {
    0 => @clock + 1us * @rng.between(-(1 << 60), 1 << 60)
    1..=5 => @clock - 24h * @rng.below(2000)
    else => @clock - 24h * @rng.below(3)
  }
}

fn Caller.size(edit self) -> Size {
  @rng.between(0, 1 << @rng.between(0, if @rng.chance(0.02) { 56 } else { 12 }))
}

fn Caller.query(edit self) -> Query {
  var query = Query {}
  if @rng.chance(0.3) {
    query.under = if @rng.chance(0.9) { @folder() } else { @anything() }
  }

  if @rng.chance(@name_search_chance) {
    query.name = if @rng.chance(0.7) { @file().cut_last('/').1 } else { @name() }
  }

  if @rng.chance(0.3) {
    query.extensions = List.filled_by(@rng.below(3), _ => @pick(["", "."]) + @extension())
  }

  if @rng.chance(0.3) { query.min_size = @size() - @rng.below(2) }
  if @rng.chance(0.2) { query.max_size = @size() - @rng.below(2) }
  if @rng.chance(0.3) { query.changed_since = @moment() }
  if @rng.chance(0.3) { query.changed_before = @moment() }
  query
}

// Returns calls that file 2,000 folders of a few files, in no order. The last is to be made first.
fn filing(edit rng: Rng) -> List<Call> {
  var calls = List<Call>()
  for _ in 0..2000 {
    folder = "/{rng.below(1_000_000)}"
    for file in 0..rng.below(8) {
      calls.push(:write_placeholder("{folder}/{file}", rng.below(5000), Moment.epoch()))
    }

    calls.push(:make_folders(folder))
  }

  calls
}

fn Caller.call(edit self) -> Call {
  if @planned.pop() is some(call) { return call }

  // Half are the least there is, which is the likeliest to be less than the summaries take.
  if @changes_share and @rng.chance(0.01) {
    return :set_summary_percent(if @rng.chance(0.5) { 1 } else { 1 + @rng.below(99) })
  }

  if @rng.chance(0.0005) { @doomed = copy @files.last_items(@rng.below(1500)) }
  if @doomed.pop() is some(file) { return :remove(file) }

  @clock += 24h * @rng.below(2)
  if @rng.chance(@folder_chance) {
    return match @rng.below(20) {
      0..=11 => :make_folders(@new_folder())
      12..=13 => :make_folders(@anything())
      14 => :remove_folder(if @rng.chance(0.5) { @folder() } else { @anything() })
      else => :move(@folder(), @new_folder())
    }
  }

  path = if @rng.chance(0.9) { @file() } else { @anything() }
  match @rng.below(200) {
    0..=99 => :write_placeholder(@new_file(), @size(), @moment())
    100..=109 => :write_placeholder(path, @size(), @moment())
    110..=119 => {
      contents = "{@rng.next()}".repeat(@rng.below(3) * 170)
      :write(@pick([path, @new_file()]), contents, @moment())
    }
    120..=149 => :remove(path)
    150..=159 => :move(path, @pick([@new_file(), @anything(), "{path}x"]))
    160..=162 => :read(path)
    163..=165 => :stat(path)
    166 => :list(@pick([@folder(), path]))
    167 => :walk(@query())
    168 => :rebuild(if @rng.chance(0.3) { none } else { @rng.below(4) })
    169 => :region_reports
    else => :search(@query())
  }
}

fn Caller.remember(edit self, call: Call) {
  match call {
    :make_folders(path) => @folders.push(path)
    :write(path, _, _) | :write_placeholder(path, _, _) => @files.push(path)
    :move(from, to) => if @folders.find(from) is some(at) {
      @folders[at] = to
    } else {
      @files.push(to)
    }
    else => {}
  }
}

fn one_of<T: Copy + Owned>(edit rng: Rng, choices: [T]) -> T { choices[rng.below(choices.size)] }

// The seed also chooses the disk, the options, and what the names and the tree are like.
pub fn run(seed: Int, steps: Int, setup: Setup) {
  var rng = random.new(seed)
  var disk_size: DiskSize = block_size * one_of(edit rng, [100, 400, 2000, 1 << 20, 1 << 20])
  var options = Options {
    region_capacity: one_of(edit rng, [0, 20, 100, 512, 3000]),
    summary_percent: one_of(edit rng, [1, 1, 50]),
    rebuild_after: if rng.chance(0.2) { none } else { one_of(edit rng, [0, 1, 4, 32]) },
    detailed_summaries: setup.detailed_summaries,
  }

  if setup.is_large {
    disk_size = block_size * 20_000 * if setup.detailed_summaries { 2 } else { 1 }
    options = Options { ..options, region_capacity: rng.below(20), summary_percent: 1 }
  }

  var caller = Caller {
    planned: if setup.is_large { filing(edit rng) } else { [] },
    name_count: one_of(edit rng, [30, 1_000_000]),
    extension_count: one_of(edit rng, [2, 40, 1000]),
    long_name_chance: one_of(edit rng, [0.0, 0.02, 0.5]),
    folder_chance: one_of(edit rng, [0.002, 0.03, 0.2]),
    name_search_chance: one_of(edit rng, [0.6, 0.6, 0.02]),
    changes_share: setup.changes_share,
    rng,
  }

  var fast = FileSystem.new(disk_size, options), slow = plain.FileSystem.new(disk_size, options)
  for step in 1..=steps {
    call = if step == steps { :region_reports } else { caller.call() }
    answer = fast_answer(edit fast, call) catch error { Answer.refused(error) }
    expected = plain_answer(edit slow, call) catch error { Answer.refused(error) }
    if answer != expected or fast.usage() != slow.usage() {
      fail Mismatch { seed, setup, step, call: "{call}" }
    }

    if answer is :done { caller.remember(call) }
  }
}

// Makes as many long runs as the argument says, with each setup.
fn main() {
  runs = Env.args().first()?.to_int() else panic("give the number of runs")
  for seed in 0..runs {
    for detailed_summaries in [false, true] {
      for changes_share in [false, true] {
        run(seed, 20_000, Setup { detailed_summaries, changes_share })
        if seed % 4 == 0 {
          run(seed, 20_000, Setup { detailed_summaries, changes_share, is_large: true })
        }
      }
    }
  }
}
