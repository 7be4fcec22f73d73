import random

fn id(number: Int) -> RegionId { RegionId { number: u32(number) } }

test "it agrees with a plain list, as regions come, go and move by ones and by hundreds" (
  seed: u32,
) {
  var rng = random.new(seed), order = Order.of(id(0)), list: List<RegionId> = [id(0)]
  var spare = List.filled_by(1500, number => id(number + 1))
  for _ in 0..60 {
    most = [1, 40, 700][rng.below(3)]
    from = if rng.chance(0.2) { list.size } else { rng.below(list.size + 1) }
    to = min(from + rng.below(2) * rng.between(0, most), list.size)
    added = spare.split_off(spare.size - min(rng.between(0, most), spare.size))
    expect order.between(from, to) == list[from..to]

    spare.extend(list[from..to])
    list.replace_range(from, to, added)
    order.replace_range(from, to, added)
    expect order.all() == list and order.size() == list.size
    for at, each in list {
      expect order.at(at) == each and order.position_of(each) == at
    }

    expect list.is_empty() or order.runs.all(run => 0 < run.size <= 2 * run_size(1501))
  }
}
