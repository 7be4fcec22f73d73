import ./bloom { name_key }

// Some are so full that they seem to have most names.
fn filter_of(column: Int) -> NameFilter {
  var filter = NameFilter {}
  for number in 0..column * column * 4 { filter.add(name_key("{column}-{number}")) }
  filter
}

test "the table answers as its filters would, one by one" {
  filters = List.filled_by(35, column => filter_of(column))
  var table = NameTable.new()
  for column, filter in filters { table.put(u32(column), filter) }
  for column, filter in filters { expect table.filter_at(u32(column)) == filter }

  for number in 0..100 {
    key = name_key("{number % 35}-{number}")
    expected = List.filled_by(35, at => u32(at)).filter(column => filters[column].may_have(key))
    expect table.columns_with(key) == expected
    for column in 0..35 {
      expect table.may_have(u32(column), key) == filters[column].may_have(key)
    }
  }
}

test "a key is added to just one column" {
  var table = NameTable.new()
  table.widen(20)
  table.add(17, name_key("a"))
  expect table.columns_with(name_key("a")) == [17]
}
