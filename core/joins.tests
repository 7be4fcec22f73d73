expect lightest_first([7], 0).is_empty()
expect lightest_first([5, 1, 2, 9, 1], 4) == [1, 0, 3, 0]
expect lightest_first([1, 1, 1, 1, 1], 3) == [0, 2, 2]

// These are small, so that many pairs tie.
type Load = Int where 0 <= it <= 5

test "it plans the joins that a look through all the neighbors would" (loads: List<Load>) {
  var runs = List.filled_by(loads.size + 1, at => (at, loads.get(at) else 1))
  planned = lightest_first(runs.map(run => run.1), loads.size)
  expect planned.size == loads.size
  for first in planned {
    pairs = List.filled_by(runs.size - 1, at => runs[at].1 + runs[at + 1].1)
    at = pairs.find_min_by(load => load) else panic("there's a pair for each join")
    expect first == runs[at].0
    runs[at].1 = pairs[at]
    runs.remove(at + 1)
  }
}
