fn filter_of(count: Int) -> NameFilter {
  var filter = NameFilter {}
  for i in 0..count { filter.add(name_key("report-{i}.pdf")) }
  filter
}

test "a full region's filter has all its names, and turns away nearly all others" {
  filter = filter_of(512)
  for i in 0..512 { expect filter.may_have(name_key("report-{i}.pdf")) }

  var false_matches = 0
  for i in 512..20_512 {
    false_matches += Int(filter.may_have(name_key("report-{i}.pdf")))
  }

  expect false_matches < 60  // The theory gives 42.
}

test "joining two filters gives the filter of both sets of keys" {
  var joined = filter_of(10), other = NameFilter {}, both = filter_of(10)
  other.add(name_key("other"))
  both.add(name_key("other"))
  joined.add_all(other)
  expect joined == both
}
