test "a key is in doubt if forgotten names make it up between them" {
  var names = Names.unbuilt(), table = NameTable.new()
  names.catch_up(edit table, 0, Tree.new(1), [])
  for number in 0..2000 {
    names.add(edit table, 0, "gone-{number}")
    names.remove("gone-{number}")
  }

  names.rebuild()
  keys = List.filled_by(100, number => name_key("never-{number}"))
  false_matches = keys.filter(key => table.may_have(0, key))
  expect not false_matches.is_empty() and false_matches.all(key => names.is_in_doubt(key))

  names.catch_up(edit table, 0, Tree.new(1), [])
  expect not keys.any(key => table.may_have(0, key))
}
