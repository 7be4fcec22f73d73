import ./entries { Metadata }

const noon = Moment.epoch() + 12h

fn summary_of(name: Str, size: Size, modified: Moment, edit kinds: Kinds) -> Summary {
  var summary = Summary.new()
  kind = kinds.add(name)
  summary.add(Entry { name, metadata: Metadata { size, modified } }, kind, kinds)
  summary
}

fn two_files() -> Summary {
  var kinds = Kinds.new()
  var summary = summary_of("a.csv", 10, noon, edit kinds)
  summary.add_all(summary_of("b.PDF", 20, noon + 1h, edit kinds))
  summary
}

// The proofs would allow a summary that rules out nothing, so this is the other half of its job.
test "any one condition is enough to rule a region out" {
  query = each(
    Query { max_size: 9 },
    Query { min_size: 21 },
    Query { min_size: 16, max_size: 15 },
    Query { changed_before: noon },
    Query { changed_since: noon + 1h + 1us },
    Query { extensions: ["xlsx", "txt"] },
    Query { extensions: [] },
  )

  expect two_files().rules_out(Probe.of(query, 0))
}

test "a match at the very edge of a summary isn't ruled out" {
  query = each(
    Query { max_size: 10 },
    Query { min_size: 20 },
    Query { changed_before: noon + 1us },
    Query { changed_since: noon + 1h },
    Query { extensions: ["xlsx", ".pdf"] },
  )

  expect not two_files().rules_out(Probe.of(query, 0))
}

expect Summary.new().rules_out(Probe.of(Query {}, 0))

test "a summary of far too many names still knows its extensions" {
  var summary = Summary.new()
  kinds = Kinds.new()  // It hasn't numbered any extension.
  metadata = Metadata { size: 1, modified: noon }
  for i in 0..20_000 {
    summary.add(Entry { name: "report-{i}.pdf", metadata }, other_kind, kinds)
  }

  expect not summary.rules_out(Probe.of(Query { extensions: ["PDF"] }, 0))
  expect summary.rules_out(Probe.of(Query { extensions: ["xlsx", "csv", "docx", "pd"] }, 0))
}
