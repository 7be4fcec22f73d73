test "a message names the path that was refused" {
  reason = each(Reason.all)
  expect reason == :is_root or "{refusal(reason, "/a/b")}".contains("/a/b")
}

expect "{refusal(:is_root, "/")}" == "the root folder can't be removed"
expect "{refusal(:disk_full, "")}" == "the disk has no room for that share"
