fn filter_of(count: Int) -> Filter {
  var filter = Filter.new()
  for i in 0..count {
    filter.add(name_key("report-{i}.pdf"))
    filter.add(extension_key("report-{i}.pdf"))
  }

  filter
}

test "a full region's filter has all its names, and turns away nearly all others" {
  filter = filter_of(512)
  for i in 0..512 { expect filter.may_have(name_key("report-{i}.pdf")) }

  var false_matches = 0
  for i in 512..20_512 {
    false_matches += Int(filter.may_have(name_key("report-{i}.pdf")))
  }

  expect false_matches < 60  // The theory gives 42.
}

test "a filter with far too many names still knows its extensions" {
  filter = filter_of(20_000)
  expect filter.may_have(extension_key("PDF"))
  expect not filter.may_have(extension_key(each("xlsx", "csv", "docx", "pd")))
}

test "joining two filters gives the filter of both sets of keys" {
  var joined = filter_of(10), other = Filter.new(), both = filter_of(10)
  other.add(name_key("other"))
  both.add(name_key("other"))
  joined.add_all(other)
  expect joined == both
}
