import ./entries { Details }

const noon = Moment.epoch() + 12h

fn summary_of(name: Str, size: Size, modified: Moment) -> Summary {
  var summary = Summary.new()
  summary.add(Entry { name, details: Details { size, modified } })
  summary
}

fn two_files() -> Summary {
  var summary = summary_of("a.csv", 10, noon)
  summary.add_all(summary_of("b.PDF", 20, noon + 1h))
  summary
}

// The proofs would allow a summary that rules out nothing, so this is the other half of its job.
test "any one condition is enough to rule a region out" {
  query = each(
    Query { max_size: 9 },
    Query { min_size: 21 },
    Query { min_size: 16, max_size: 15 },
    Query { changed_before: noon },
    Query { changed_since: noon + 1h + 1us },
    Query { name: "c.csv" },
    Query { extensions: ["xlsx", "txt"] },
    Query { extensions: [] },
  )

  expect two_files().rules_out(Probe.of(query))
}

test "a match at the very edge of a summary isn't ruled out" {
  query = each(
    Query { max_size: 10 },
    Query { min_size: 20 },
    Query { changed_before: noon + 1us },
    Query { changed_since: noon + 1h },
    Query { name: "b.PDF" },
    Query { extensions: ["xlsx", ".pdf"] },
  )

  expect not two_files().rules_out(Probe.of(query))
}

expect Summary.new().rules_out(Probe.of(Query {}))
