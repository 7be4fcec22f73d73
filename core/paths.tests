import ./errors { Error }

test "extra slashes are ignored" {
  expect names_in(each("/a/b", "a/b", "//a//b/")) == ["a", "b"]
  expect names_in(each("", "/")).is_empty()
}

test "dots are refused only as a whole name" {
  expect names_in(each("/a/../b", "./a", "/a/..")) fails Error { reason: :bad_name, .. }
  expect names_in("/.../.a") == ["...", ".a"]
}

test "a name has to fit in an entry" {
  expect names_in("n".repeat(1024)) succeeds
  expect names_in("n".repeat(1025)) fails Error { reason: :name_too_long, .. }
}

test "a path is cut before its last name only if that name is allowed" {
  expect parent_and_name("/a/b") == ("/a", "b") and parent_and_name(each("/b", "b")) == ("", "b")
  expect parent_and_name(each("", "/", "/a/", "/a/.", "..", "n".repeat(1025))) is none
}
