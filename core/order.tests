import random

fn id(number: Int) -> RegionId { RegionId { number: u32(number) } }

test "it agrees with a plain list, as regions come, go and move by ones and by hundreds" (
  seed: u32,
) {
  var rng = random.new(seed), order = Order.of(id(0)), list: List<RegionId> = [id(0)]
  var spare = List.filled_by(1500, number => id(number + 1))
  for _ in 0..60 {
    most = [1, 40, 700][rng.below(3)]
    from = if rng.chance(0.2) { list.size } else { rng.below(list.size + 1) }
    to = min(from + rng.below(2) * rng.between(0, most), list.size)
    added = spare.split_off(spare.size - min(rng.between(0, most), spare.size))
    expect order.between(from, to) == list[from..to]

    spare.extend(list[from..to])
    list.replace_range(from, to, added)
    order.replace_range(from, to, added)
    expect order.all() == list and order.size() == list.size
    for at, each in list {
      expect order.at(at) == each and order.position_of(each) == at
    }

    expect list.is_empty() or order.runs.all(run => 0 < run.size <= 2 * run_size(1501))
  }
}

// There are few weights, so that many pairs tie.
test "it finds the pair that a look through them all would, as regions come, go and change" (
  seed: u32,
) {
  var rng = random.new(seed), order = Order.of(id(0)), weights: List<Int> = [5]
  for _ in 0..100 {
    // Each change is at the edge of a run as often as not.
    edge = order.starts[rng.below(order.starts.size)] - rng.below(2)
    at = (if rng.chance(0.5) { edge } else { rng.below(order.size()) }).clamp(0, order.size() - 1)
    most = if rng.chance(0.1) { 400 } else { 1 }
    if rng.chance(0.5) {
      added = List.filled_by(rng.between(0, most), number => id(weights.size + number))
      for _ in added { weights.push(rng.between(3, 9)) }
      order.replace_range(at, min(at + rng.between(0, most / 2 + 1), order.size() - 1), added)
    } else {
      weight = rng.below(10)
      if weight < replace(edit weights[order.at(at).number], weight) {
        order.reconsider(order.at(at))
      }
    }

    list = order.all().map(each => weights[each.number])
    pairs = List.filled_by(list.size - 1, first => list[first] + list[first + 1])
    lightest = pairs.find_min_by(weight => weight) else continue
    expect order.best_pair((a, b) => (weights[a.number] + weights[b.number], 0)) == lightest
  }
}
