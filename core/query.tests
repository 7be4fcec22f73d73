import ./entries { Metadata }

const noon = Moment.epoch() + 12h

fn accepts(query: Query, name: Str = "a") -> Bool {
  matches(query, Entry { name, metadata: Metadata { size: 10, modified: noon } })
}

test "both ends of a range of sizes are in it" {
  expect accepts(Query { min_size: 10, max_size: 10 })
  expect not accepts(Query { min_size: 11 }) and not accepts(Query { max_size: 9 })
}

test "a period has its start, but not its end" {
  expect accepts(Query { changed_since: noon, changed_before: noon + 1us })
  expect not accepts(Query { changed_since: noon + 1us })
  expect not accepts(Query { changed_before: noon })
}

test "a name has to match exactly" {
  expect accepts(Query { name: "a.txt" }, "a.txt")
  expect not accepts(Query { name: "a.txt" }, each("A.txt", "a.txt2", "a"))
}

test "an extension matches in either case, with or without its dot" {
  query = Query { extensions: ["xlsx", ".CSV", "tar.gz"] }
  expect accepts(query, each("q1.xlsx", "Q1.XLSX", "a.b.csv", ".csv", "old.tar.gz"))
  expect not accepts(query, each("xlsx", "axlsx", "a.xls", "a.csv.bak", "a.gz", "star.gz"))
}

expect not accepts(Query { extensions: [] }, "a.txt")
