// Times an analysts' archive: two million documents arrive, and then it's searched and changed.
// The answers go to standard output, so two builds can be compared, and the times to the log.
// With the argument `detailed`, it turns detailed summaries on.
import random { Rng }
import skipfs { FileSystem, Found, Options, Query }
import splitmix
import time { Date }

const documents = 2_000_000
const companies = 1000
const first_year = 2017
const years = 10

const opening_day = Date { year: first_year, month: 1, day: 1 }.start_of_day()
const closing_day = Date { year: first_year + years, month: 1, day: 1 }.start_of_day()

const topics: List<Text> = ["filing", "report", "memo", "forecast", "call", "model", "prices"]
const kinds: List<Text> = ["pdf", "pdf", "pdf", "docx", "html", "txt", "csv", "xlsx", "pptx", "eml"]

table Task      | times: Int {
  search_season | 500
  search_name   | 5000
  search_kind   | 5000
  rewrite       | 20_000
  remove        | 200_000
  move_file     | 20_000
  move_year     | 2000
  rebuild       | 20
}

// Where a document is filed. Quarters are counted from the opening day.
data Place { company: u16, quarter: u8, is_removed: Bool = false }

type Archive {
  fs: FileSystem,
  rng: Rng = random.new(1),
  places: List<Place> = [],
  is_archived: List<Bool> = List.filled(companies * years, false),  // For each company's year.
  noise: List<u8> = [],                                             // Contents are cut from this.
  files_found: Int = 0,
  digest: u64 = 0,
}

// Names don't arrive in their own order, since each begins with a topic.
fn document_name(number: Int) -> Text {
  var state = u64(number)
  bits = Int(splitmix.next(edit state) >> 32)
  "{topics[bits % 7]}-{number}.{kinds[bits / 7 % 10]}"
}

fn start_of_month(months: Int) -> Moment {
  Date { year: first_year + months / 12, month: 1 + months % 12, day: 1 }.start_of_day()
}

fn Archive.folder_of(self, place: Place) -> Text {
  company = Int(place.company)
  year = Int(place.quarter) / 4
  top = if @is_archived[company * years + year] { "archive" } else { "companies" }
  "/{top}/{company}/{first_year + year}/q{place.quarter % 4 + 1}"
}

fn Archive.path_of(self, number: Int) -> Text {
  "{@folder_of(@places[number])}/{document_name(number)}"
}

fn Archive.write(edit self, path: Str, number: Int, modified: Moment) {
  if number % 100 == 0 {
    @fs.write(path, @noise[@rng.below(50_000)..][..@rng.between(2048, 6144)], modified)
  } else {
    @fs.write_placeholder(path, 1 + @rng.below(1 << @rng.between(10, 25)), modified)
  }
}

fn Archive.receive(edit self) {
  @noise = List.filled_by(60_000, _ => u8(@rng.below(256)))
  gap = (closing_day - opening_day) / documents
  var quarter = 0, next_quarter = start_of_month(3)
  for number in 0..documents {
    modified = opening_day + gap * number
    if modified >= next_quarter {
      quarter += 1
      next_quarter = start_of_month(3 * quarter + 3)
    }

    place = Place { company: u16(@rng.below(companies)), quarter: u8(quarter) }
    @places.push(place)
    folder = @folder_of(place)
    @fs.make_folders(folder)
    @write("{folder}/{document_name(number)}", number, modified)
  }
}

fn Archive.any_document(edit self) -> Int {
  loop {
    number = @rng.below(documents)
    if not @places[number].is_removed { return number }
  }
}

fn Archive.note(edit self, number: Int) { @digest = (@digest *% 1_000_003) +% u64.wrap(number) }

fn Archive.search(edit self, query: Query) {
  found: Found = @fs.search(query)
  @files_found += found.files.size
  for file in found.files { @note(file.path.size + file.size + file.modified.micros()) }
  for count in [found.reads, found.wasted_reads, found.regions_opened, found.regions_skipped] {
    @note(count)
  }
}

fn Archive.move_year(edit self) {
  var at = @rng.below(companies * years)
  while @is_archived[at] { at = @rng.below(companies * years) }
  (company, year) = (at / years, first_year + at % years)
  @fs.make_folders("/archive/{company}")
  @fs.move("/companies/{company}/{year}", "/archive/{company}/{year}")
  @is_archived[at] = true
}

fn Archive.perform(edit self, task: Task, now: Moment) {
  match task {
    :search_season => {
      month = 2 + 3 * @rng.below(4 * years - 1)
      @search(Query {
        extensions: ["xlsx", "csv"],
        min_size: 10_000_000,
        changed_since: start_of_month(month),
        changed_before: start_of_month(month + 3),
      })
    }
    :search_name => @search(Query { name: document_name(@rng.below(documents)) })
    :search_kind => {
      kind = kinds[@rng.below(kinds.size)]
      @search(Query { under: "/companies/{@rng.below(companies)}", extensions: [kind] })
    }
    :rewrite => {
      number = @any_document()
      @write(@path_of(number), number, now)
    }
    :remove => {
      number = @any_document()
      @fs.remove(@path_of(number))
      @places[number].is_removed = true
    }
    :move_file => {
      number = @any_document()
      from = @path_of(number)
      company = (@places[number].company + @rng.between(1, companies - 1)) % companies
      @places[number].company = u16(company)
      @fs.move(from, @path_of(number))
    }
    :move_year => @move_year()
    :rebuild => for region in @fs.rebuild() { @note(region.files + region.wasted_reads) }
  }
}

fn main() {
  options = Options { detailed_summaries: Env.args().any(arg => arg == "detailed") }
  var archive = Archive { fs: FileSystem.new(1 << 40, options) }
  start = Clock.monotonic()
  archive.receive()
  Log.line("receive: {(Clock.monotonic() - start).ms()} ms")

  var tasks = Task.all.flat_map(task => List.filled(task.times, task))
  archive.rng.shuffle(edit tasks)
  var spent = List.filled(Task.all.size, 0s), before = Clock.monotonic()
  for step, task in tasks {
    archive.perform(task, closing_day + 1m * step)
    after = Clock.monotonic()
    spent[Int(task)] += after - before
    before = after
  }

  for task in Task.all { Log.line("{task}: {spent[Int(task)].ms()} ms") }
  Log.line("in all: {(before - start).ms()} ms")
  Console.print("{archive.files_found} files found, with digest {archive.digest.hex(16)}")
  Console.print("{archive.fs.usage()}")
}
