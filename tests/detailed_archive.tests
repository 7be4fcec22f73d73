// What detailed summaries save on ten years of documents, filed in three ways.
import skipfs { DiskSize, FileSystem, Options, Query }
import time
import ./helpers { detailed, is_within_default_capacity, midnight, spring }

type Filing = by_day | by_company_and_quarter | by_company

const extensions: List<Text> = ["pdf", "pdf", "pdf", "docx", "html", "txt", "csv", "xlsx"]

fn draw(edit x: Int) -> Int {
  x = x * 48_271 % 2_147_483_647
  x
}

// It has 200,000 documents, of which one in a hundred has since been corrected.
fn archive(filing: Filing, options: Options, disk_size: DiskSize = 64 << 30) -> FileSystem {
  var fs = FileSystem.new(disk_size, options), x = 1, corrected = List<Text>()
  opening_day = midnight(2017, 1, 1)
  for number in 0..200_000 {
    company = draw(edit x) % 100
    extension = extensions[draw(edit x) % 8]
    size_limit = 1 << (10 + draw(edit x) % 16)
    size = 1 + draw(edit x) % size_limit
    modified = opening_day + 1576s * number
    date = time.date(modified)
    folder = match filing {
      :by_day => "/in/{date}"
      :by_company_and_quarter => "/co/{company}/{date.year}/q{(date.month + 2) / 3}"
      :by_company => "/co/{company}"
    }

    path = "{folder}/doc-{number.zero_pad(6)}.{extension}"
    fs.make_folders(folder)
    fs.write_placeholder(path, size, modified)
    if number % 100 == 0 { corrected.push(path) }
  }

  for path in corrected { fs.write_placeholder(path, 50_000, midnight(2027, 1, 1)) }
  fs.rebuild()
  fs
}

fn ten_springs() -> List<Query> { List.filled_by(10, at => spring(2017 + at)) }

fn ten_weeks(min_size: Int = 0) -> List<Query> {
  List.filled_by(10, at => Query {
    min_size,
    changed_since: midnight(2017 + at, 9, 10),
    changed_before: midnight(2017 + at, 9, 17),
  })
}

const large_workbooks = Query { extensions: ["xlsx"], min_size: 20_000_000 }

// Returns the reads that the searches take, once it has checked what they find.
fn reads_for(edit fs: FileSystem, queries: [Query], files: Int) -> Int {
  var files_found = 0, reads = 0
  for query in queries {
    found = fs.search(query)
    expect found.files == fs.walk(query).files
    files_found += found.files.size
    reads += found.reads
  }

  expect files_found == files
  reads
}

test "filed by day, a corrected file no longer opens its region to every later date" {
  set_time_limit(120s)
  var fs = archive(:by_day, detailed)
  expect reads_for(edit fs, ten_springs(), 881) <= 1800
  expect reads_for(edit fs, ten_weeks(), 3802) <= 700

  fs = archive(:by_day, Options {})
  expect reads_for(edit fs, ten_springs(), 881) == 17_960
  expect reads_for(edit fs, ten_weeks(), 3802) == 19_040
}

test "filed by company and quarter, a spring's large spreadsheets take a quarter of the reads" {
  set_time_limit(120s)
  var fs = archive(:by_company_and_quarter, detailed)
  expect reads_for(edit fs, ten_springs(), 881) <= 5000

  fs = archive(:by_company_and_quarter, Options {})
  expect reads_for(edit fs, ten_springs(), 881) == 19_912
}

test "filed by company alone, searches by any two of kind, size and date skip more" {
  set_time_limit(120s)
  var fs = archive(:by_company, detailed)
  expect reads_for(edit fs, ten_springs(), 881) <= 2700
  expect reads_for(edit fs, ten_weeks(20_000_000), 104) <= 2000
  expect reads_for(edit fs, [large_workbooks], 618) <= 1350

  fs = archive(:by_company, Options {})
  expect reads_for(edit fs, ten_springs(), 881) == 9255
  expect reads_for(edit fs, ten_weeks(20_000_000), 104) == 9669
  expect reads_for(edit fs, [large_workbooks], 618) == 1827
}

test "on a small disk, raising the share and rebuilding saves most of the reads" {
  set_time_limit(120s)
  var fs = archive(:by_company, detailed, 32 << 20)
  expect reads_for(edit fs, ten_springs(), 881) == 18_132

  fs.set_summary_percent(10)
  fs.rebuild()
  expect fs.region_reports().all(is_within_default_capacity)
  expect reads_for(edit fs, ten_springs(), 881) == 2511

  // A rebuild stops splitting once no part is crowded, so it leaves fuller regions than filing
  // does.
  var refiled = archive(:by_company, Options { ..detailed, summary_percent: 10 }, 32 << 20)
  expect reads_for(edit refiled, ten_springs(), 881) == 1822
  expect fs.region_reports().size == 610 and refiled.region_reports().size == 815
}
