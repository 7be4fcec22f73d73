test "any text reads back as it was" (text: Text) { expect ShortText.of(text).str() == text }

test "that holds on both sides of the limit" {
  text = each("a", "é").repeat(each(0, capacity / 2, capacity, capacity + 1))
  expect ShortText.of(text).str() == text
}
