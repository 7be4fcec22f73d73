import ./endings { ending_of }

fn plain_ending(name: [u8]) -> u64 {
  extension = name.last_items(8).cut_last('.').1 else return 0
  concat([List.filled(7 - extension.size, u8(0)), ".", extension.lower_ascii()]).load_le64(0)
}

test "the ending that's found a word at a time is the plain one" (stem: List<u8>, rest: List<u8>) {
  name = each(copy stem, concat([stem, ".", rest.first_items(7)]))
  expect ending_of(name) == plain_ending(name)
}

test "every byte is lowered and told from a dot as it should be" {
  stem = each("", "a", "/./", "report.X")
  for byte in 0..256 {
    name = concat([stem, [u8(byte)]])
    expect ending_of(name) == plain_ending(name)
  }
}

test "names share a kind only if their extensions are the same but for case" {
  var kinds = Kinds.new()
  csv = kinds.add("a.csv")
  expect kinds.kind_of(each(".csv", "long report.tar.CSV")) == csv
  expect kinds.key_of(csv) == extension_key("b.CSV")
  expect kinds.add(each("csv", "a.", "a.cs", "a.csv\u{0}", "a.\u{0}csv", "a.csv.gz")) != csv
  expect kinds.add("README") == no_extension and kinds.add("a.markdown") == other_kind
}

test "once the numbers run out, new extensions share one, and old ones keep theirs" {
  var kinds = Kinds.new()
  for number in 1..100 { expect kinds.add("a.{number}") == min(number, other_kind) }
  for number in 1..100 {
    expect kinds.kind_of("b.{number}") == min(number, other_kind)
  }
}
