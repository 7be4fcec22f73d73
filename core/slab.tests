test "items keep their ids, and a removed one's id is used again" {
  var slab = Slab<Text>.new()
  (first, second) = (slab.add("a"), slab.add("b"))
  expect slab.remove(first, "") == "a"
  expect slab.size() == 1 and slab.at(second) == "b"
  expect slab.add("c") == first and slab.at(first) == "c" and slab.size() == 2
}
