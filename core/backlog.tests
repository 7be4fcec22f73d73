test "a number comes out once for all the times that it was added, and can be added again" {
  var backlog = Backlog.new()
  for number in [7, 0, 7] { backlog.add(number) }
  expect backlog.pop() == 0
  backlog.add(0)
  expect backlog.pop() == 0 and backlog.pop() == 7 and backlog.pop() is none
}
