expect plan_joins([7], 0).is_empty()
expect plan_joins([5, 1, 2, 9, 1], 4) == [1, 0, 3, 0]
expect plan_joins([1, 1, 1, 1, 1], 3) == [0, 2, 2]

// These are small, so that many pairs tie.
type Load = Int where 0 <= it <= 5

test "it plans the joins that a look through all the neighbors would" (loads: List<Load>) {
  var groups = List.filled_by(loads.size + 1, at => (at, loads.get(at) else 1))
  planned = plan_joins(groups.map(group => group.1), loads.size)
  expect planned.size == loads.size
  for first in planned {
    pairs = List.filled_by(groups.size - 1, at => groups[at].1 + groups[at + 1].1)
    at = pairs.find_min_by(load => load) else panic("there's a pair for each join")
    expect first == groups[at].0
    groups[at].1 = pairs[at]
    groups.remove(at + 1)
  }
}
