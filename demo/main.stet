// Files three years of documents, and shows what one search costs as the archive changes.
import skipfs { FileSystem, Options, Query }
import time { Date }

const large_spring_spreadsheets = Query {
  extensions: ["xlsx", "csv"],
  min_size: 10_000_000,
  changed_since: Date { year: 2025, month: 3, day: 1 }.start_of_day(),
  changed_before: Date { year: 2025, month: 6, day: 1 }.start_of_day(),
}

// Each day brings 100 reports, and each Monday a large spreadsheet as well.
fn fill(edit fs: FileSystem) {
  for date in Date { year: 2024, month: 1, day: 1 }.through(Date {
    year: 2026,
    month: 12,
    day: 31,
  }) {
    folder = "/inbox/{date.year}/{date.month.zero_pad(2)}/{date.day.zero_pad(2)}"
    modified = date.start_of_day()
    fs.make_folders(folder)
    for number in 0..100 {
      fs.write_placeholder("{folder}/report-{number}.pdf", 80_000, modified)
    }

    if date == date.monday() {
      fs.write_placeholder("{folder}/prices.xlsx", 25_000_000, modified)
    }
  }
}

fn show_search(edit fs: FileSystem, heading: Str) {
  found = fs.search(large_spring_spreadsheets)
  Console.print(
    "{heading}: {found.files.size} files in {found.reads} reads, {found.wasted_reads} of them wasted"
  )
  if found.files.first() is some(file) { Console.print("  The first is {file.path}") }
}

fn main() {
  // Left to itself, a search rebuilds the summaries that waste its reads. This demo does it by
  // hand.
  var fs = FileSystem.new(64 << 30, Options { rebuild_after: none })
  fill(edit fs)
  Console.print("A full walk takes {fs.walk(large_spring_spreadsheets).reads} reads")
  show_search(edit fs, "A search")

  fs.make_folders("/archive")
  fs.move("/inbox/2025/03", "/archive/march")
  show_search(edit fs, "After March is moved")

  for file in fs.search(Query { under: "/inbox/2025/04", extensions: ["xlsx"] }).files {
    fs.remove(file.path)
  }

  show_search(edit fs, "After April's are deleted")
  for region in fs.rebuild() {
    Console.print(
      "Rebuilt the region at {region.first_folder}, which wasted {region.wasted_reads} reads"
    )
  }

  show_search(edit fs, "After rebuilding")
}
