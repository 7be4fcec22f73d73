// Plans many joins of neighbors at once, without a look through them all for each.

// A run of items that have been joined. It's known by the position of its first.
data Run { load: Int, previous: Int, next: Int }

// A run and the next, as they were at some time.
data Pair { load: Int, first: Size }

fn is_lighter(a: Pair, b: Pair) -> Bool { (a.load, a.first) < (b.load, b.first) }

// Plans `count` joins of items with these loads. Each is of the two neighbors that are then the
// lightest together, or the earliest of those. For each join in turn, it returns where the first
// item of the two is in `loads`.
pub fn lightest_first(loads: [Int], count: Size) -> List<Size> {
  require count < loads.size
  claim result.size == count

  var runs =
    List.filled_by(loads.size, at => Run { load: loads[at], previous: at - 1, next: at + 1 })
  var pairs = Heap<Pair>(), firsts = List<Size>()
  for first in 0..runs.size { offer(edit pairs, runs, first) }

  while firsts.size < count {
    pair = pairs.pop(is_lighter) else panic("every two neighbors are in the heap")

    // A pair stays in the heap when one of its runs is joined to another.
    if pair_at(runs, pair.first) != pair { continue }
    join(edit runs, pair.first)
    firsts.push(pair.first)
    offer(edit pairs, runs, pair.first)
    offer(edit pairs, runs, runs[pair.first].previous)
  }

  firsts
}

fn pair_at(runs: [Run], first: Int) -> Pair? {
  run = try runs.get(first)
  Pair { load: run.load + (try runs.get(run.next)).load, first }
}

fn offer(edit pairs: Heap<Pair>, runs: [Run], first: Int) {
  if pair_at(runs, first) is some(pair) { pairs.push(pair, is_lighter) }
}

// Has a run take in the next, which is left with no neighbor to pair with.
fn join(edit runs: [Run], first: Size) {
  second = runs[first].next
  next = replace(edit runs[second].next, runs.size)
  runs[first].load += runs[second].load
  runs[first].next = next
  if next < runs.size { runs[next].previous = first }
}
