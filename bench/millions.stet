// Times the package on millions of documents, and fails if a search differs from a full walk or
// reads too much.
import random { Rng }
import skipfs { FileSystem, Found, Options, Query }
import time { Date }
import /tests/numbered { start_of_2017 }
import ./checking { check, time_of }

const documents = 2_000_000

fn print_time(label: Str, work: fn() fails skipfs.Error) {
  Console.print("{label}: {time_of(work).ms()} ms")
}

// Checks that a search finds what a walk does, with at most this percentage of its reads.
fn compare(edit fs: FileSystem, label: Str, query: Query, max_percent: Int) {
  var found = Found {}, walked = Found {}
  search_time = time_of(() => { found = fs.search(query) })
  walk_time = time_of(() => { walked = fs.walk(query) })
  Console.print(
    "  {label}: {found.files.size} files in {found.reads} reads and {search_time.micros()} us"
      + " (a walk takes {walked.reads} reads and {walk_time.micros()} us)"
  )

  check(found.files == walked.files, "the same files as a walk for {label}")
  check(100 * found.reads <= max_percent * walked.reads, "fewer reads for {label}")
}

const kinds: List<Text> = ["pdf", "pdf", "pdf", "docx", "html", "txt", "csv", "xlsx"]

fn document_name(number: Int) -> Text { "filing-{number}.{kinds[number % kinds.size]}" }

// Documents arrive over ten years, each for a random company, and are filed by company and quarter.
fn receive_documents(edit fs: FileSystem, edit rng: Rng, count: Int) {
  for number in 0..count {
    modified = start_of_2017 + 24h * (3652 * number / count)
    date = time.date(modified)
    folder = "/companies/{rng.below(count / 2000)}/{date.year}/q{(date.month + 2) / 3}"
    fs.make_folders(folder)
    size = 1 + rng.below(1 << rng.between(10, 25))
    fs.write_placeholder("{folder}/{document_name(number)}", size, modified)
  }
}

const large_spring_spreadsheets = Query {
  extensions: ["xlsx", "csv"],
  min_size: 10_000_000,
  changed_since: Date { year: 2024, month: 3, day: 1 }.start_of_day(),
  changed_before: Date { year: 2024, month: 6, day: 1 }.start_of_day(),
}

fn filed_by_company(count: Int) {
  var fs = FileSystem.new(1 << 40), rng = random.new(1)
  print_time(
    "{count} documents, filed by company",
    () => receive_documents(edit fs, edit rng, count),
  )
  usage = fs.usage()
  Console.print(
    "  {usage.used_bytes >> 20} MiB of folders, {usage.summary_bytes >> 10} KiB of summaries"
  )
  compare(edit fs, "large spring spreadsheets", large_spring_spreadsheets, 12)
  compare(edit fs, "a first name", Query { name: document_name(count / 3) }, 1)
  compare(edit fs, "one name", Query { name: document_name(count / 2) }, 1)
  compare(edit fs, "a kind that's absent", Query { extensions: ["pptx"] }, 0)

  fs.make_folders("/archive")
  print_time("Moving each company's 2024", () => {
    for company in fs.list("/companies").folders {
      fs.move("/companies/{company}/2024", "/archive/{company}")
    }
  })

  compare(edit fs, "large spring spreadsheets", large_spring_spreadsheets, 12)
  print_time("Rebuilding", () => { fs.rebuild() })
  compare(edit fs, "large spring spreadsheets", large_spring_spreadsheets, 12)

  print_time("Moving all the companies", () => fs.move("/companies", "/archive/companies"))
  print_time("Removing them", () => fs.remove_folder("/archive/companies"))
  compare(edit fs, "everything left", Query {}, 100)
}

fn in_one_folder(count: Int, disk_size: skipfs.DiskSize, max_percent: Int) {
  var fs = FileSystem.new(disk_size)
  print_time("{count} documents in one folder, on a disk of {disk_size >> 20} MiB", () => {
    for number in 0..count {
      fs.write_placeholder(document_name(number), 1, start_of_2017 + 1s * number)
    }
  })

  check(100 * fs.usage().summary_bytes <= disk_size, "summaries to keep to their share")
  compare(edit fs, "one name", Query { name: document_name(count / 2) }, max_percent)
  compare(edit fs, "a kind that's absent", Query { extensions: ["pptx"] }, 0)
  print_time("Removing them one by one", () => {
    for number in 0..count { fs.remove(document_name(number)) }
  })

  check(fs.usage().used_bytes == skipfs.block_size, "only the root's block to be left")
}

// The summaries' share runs out, and then 99 of every 100 documents are removed, apart from the
// last tenth.
fn cleared_out(count: Int) {
  var fs = FileSystem.new(50 * count)
  for number in 0..count { fs.write_placeholder(number.zero_pad(10), 1, start_of_2017) }
  print_time("Thinning out most of {count} documents", () => {
    for number in 0..count * 9 / 10 {
      if number % 100 != 0 { fs.remove(number.zero_pad(10)) }
    }
  })

  left = fs.walk(Query {})
  check(left.reads <= 1 + 32 * left.files.size / 1024, "the folder to have given its blocks back")
  print_time("Rebuilding", () => { fs.rebuild() })
  check(fs.rebuild().is_empty(), "a second rebuild to have nothing to do")
  compare(edit fs, "one name", Query { name: (count - 1).zero_pad(10) }, 1)
}

// The share starts out generous, falls far below what the summaries take, and is raised again.
fn with_changing_share(count: Int) {
  var fs = FileSystem.new(100 * count, Options { summary_percent: 20, detailed_summaries: true })
  for number in 0..count {
    fs.write_placeholder(number.zero_pad(10), 1, start_of_2017 + 1s * number)
  }

  query = Query { changed_since: start_of_2017 + 24h, changed_before: start_of_2017 + 25h }

  // At 1%, a filter has 2,000 names, and so allows for nearly a quarter of all others.
  for (percent, max_for_name) in [(30, 1), (1, 25), (20, 1)] {
    before = fs.usage()
    print_time("Giving {percent}% to the summaries of {count} documents", () => {
      fs.set_summary_percent(percent)
    })

    after = fs.usage()
    Console.print("  From {before.summary_bytes >> 10} KiB of them to {after.summary_bytes >> 10}")
    check(after.reads == before.reads, "no reads")
    check(
      after.summary_bytes == min(before.summary_bytes, after.summary_budget),
      "just enough joins",
    )
    print_time("Rebuilding", () => { fs.rebuild() })
    compare(edit fs, "one hour", query, 1)
    compare(edit fs, "one name", Query { name: (count / 2).zero_pad(10) }, max_for_name)
  }
}

// Each folder has files of every size and date, so the ranges skip nothing.
fn with_detail(count: Int, disk_size: skipfs.DiskSize, kind_count: Int, max_percent: Int) {
  var fs = FileSystem.new(disk_size, Options { detailed_summaries: true }), rng = random.new(1)
  label = "{count} documents of {kind_count} kinds, in detail, on a disk of {disk_size >> 20} MiB"
  print_time(label, () => {
    for number in 0..count {
      folder = "/companies/{rng.below(count / 2000)}"
      kind = rng.below(kind_count)
      extension = if kind < 2 { ["xlsx", "csv"][kind] } else { "e{kind}" }
      size = 1 + rng.below(1 << rng.between(10, 25))
      modified = start_of_2017 + 24h * rng.below(3652)
      fs.make_folders(folder)
      fs.write_placeholder("{folder}/{number}.{extension}", size, modified)
    }
  })

  check(100 * fs.usage().summary_bytes <= disk_size, "summaries to keep to their share")
  Console.print("  {count / fs.region_reports().size} files in each region")
  compare(edit fs, "large spring spreadsheets", large_spring_spreadsheets, max_percent)
  any_size = Query { ..large_spring_spreadsheets, min_size: 0 }
  compare(edit fs, "spring spreadsheets of any size", any_size, 100)
}

// Every region has dates that are thousands of years apart, and the search is open at one end.
fn with_far_dates(count: Int) {
  var fs = FileSystem.new(1 << 40, Options { detailed_summaries: true }), rng = random.new(1)
  print_time("{count} documents from 36,000 years, in detail", () => {
    for number in 0..count {
      modified = start_of_2017 + 24h * rng.between(-365 * 18_000, 365 * 18_000)
      size = 1 + rng.below(1 << rng.between(10, 25))
      fs.write_placeholder("{number.zero_pad(10)}.e{rng.below(200)}", size, modified)
    }
  })

  query = Query { extensions: ["e7"], min_size: 10_000_000, changed_since: start_of_2017 }
  compare(edit fs, "large files of one kind since 2017", query, 6)
}

fn in_awkward_trees(count: Int) {
  var fs = FileSystem.new(1 << 40)
  print_time("{count} folders side by side", () => {
    for number in 0..count {
      fs.make_folders("/wide/{number}")
      fs.write_placeholder("/wide/{number}/{document_name(number)}", 1, start_of_2017)
    }
  })

  deep = "/deep".repeat(count)
  print_time("{count} folders, one inside another", () => fs.make_folders(deep))
  fs.write_placeholder("{deep}/bottom.xlsx", 1, start_of_2017)
  fs.move("/deep", "/wide/0/deep")
  compare(edit fs, "the deepest file", Query { name: "bottom.xlsx" }, 1)
  print_time("Removing them", () => fs.remove_folder("/wide"))
}

fn in_tiny_file_systems(count: Int) {
  var found = 0
  print_time("{count} file systems of three files", () => {
    for _ in 0..count {
      var fs = FileSystem.new(1 << 20)
      fs.make_folders("/inbox")
      for name in ["a.txt", "b.csv", "c.pdf"] { fs.write("/inbox/{name}", name, start_of_2017) }
      found += fs.search(Query { extensions: ["csv"] }).files.size
      found += fs.search(Query { name: "c.pdf" }).files.size
    }
  })

  check(found == 2 * count, "one file from each search")
}

fn main() {
  in_tiny_file_systems(100_000)
  filed_by_company(documents)
  in_one_folder(documents, 1 << 40, 1)
  in_one_folder(documents, 100 * documents, 6)  // Here the summaries run out of room.
  cleared_out(documents)
  with_changing_share(documents)
  with_detail(documents, 1 << 40, 8, 16)
  with_detail(documents, 1 << 40, 1000, 1)
  with_detail(documents, 200 * documents, 8, 90)  // Here the summaries run out of room.
  with_far_dates(documents)
  in_awkward_trees(documents / 10)
}
