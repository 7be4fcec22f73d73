// The regions in tree order. They're kept in short runs, so that finding, adding or removing one
// doesn't go through all the others. Nor does finding the two neighbors with the lowest rank.
// regions/share.stet says how they're ranked.
import ./regions { RegionId }
import ./tournament { Tournament }

// How many regions a new run should have. A change goes through one run and the list of runs, so
// this keeps both near the square root of the number of regions.
fn run_size(regions: Size) -> Size { regions.isqrt() / 2 + 1 }

// How poor a choice two neighbors would be to join, and then a number to break ties. A real rank is
// between `unknown` and `no_pair`.
pub type Rank = (Int, Int)

const unknown: Rank = (Int.min_value(), 0)
const no_pair: Rank = (Int.max_value(), 0)

pub type Order {
  pub readonly ids: ProofOnly<List<RegionId>>,
  runs: List<List<RegionId>>,
  starts: List<Size>,  // The place where each run begins, and then where the last one ends.
  run_of: List<u32>,   // For each region in the order, by its number.

  // For each run, a rank that none of its regions is below, when it's paired with the next region.
  floors: Tournament<Rank> = Tournament.new(no_pair),
  has_ranked: Bool = false,  // Until then, each floor is unknown.
}
  claim @starts.size == @runs.size + 1 and @runs.size > 0
  claim @starts[0] == 0 and @starts[@runs.size] == @ids.size
  claim every run in 0..@runs.size { is_stretch(@runs[run], @ids, @starts[run], @starts[run + 1]) }

spec fn is_stretch(run: [RegionId], ids: [RegionId], from: Int, to: Int) -> Bool {
  0 <= from
    and from + run.size == to
    and to <= ids.size
    and every at, id in run { ids[from + at] == id }
}

pub fn Order.of(only: RegionId) -> Order {
  claim result.ids == [only]

  run_of = List.filled(Int(only.number) + 1, u32(0))
  Order { ids: proof_only([only]), runs: [[only]], starts: [0, 1], run_of }
}

pub inline fn Order.size(self) -> Size {
  claim result == @ids.size

  @starts[@runs.size]
}

// Returns the run that has a place. The place after the end counts as the last run's.
fn Order.run_at(self, at: Size) -> Size {
  claim result < @runs.size and @starts[result] <= at
  claim result == @runs.size - 1 or at < @starts[result + 1]

  @starts[1..@runs.size].partition_point(start => start <= at)
}

pub fn Order.at(self, at: Size) -> RegionId {
  claim at < @ids.size and result == @ids[at]

  run = @run_at(at)
  @runs[run][at - @starts[run]]
}

pub fn Order.position_of(self, id: RegionId) -> Size {
  claim result < @ids.size and @ids[result] == id

  run = @run_of[id.number]
  @starts[run] + (@runs[run].find(id) else panic("every region is in the order"))
}

// Returns the regions at these places.
pub fn Order.between(self, from: Size, to: Size) -> List<RegionId> {
  require from <= to <= @size()
  claim result == @ids[from..to]

  var ids = List<RegionId>(), run = @run_at(from)
  ids.reserve(to - from)
  while ids.size < to - from {
    start = @starts[run]
    ids.extend(@runs[run][from + ids.size - start..min(to, @starts[run + 1]) - start])
    run += 1
  }

  ids
}

pub fn Order.all(self) -> List<RegionId> { @between(0, @size()) }

// Puts regions in place of those from `from` up to `to`. They mustn't be elsewhere in the order.
pub fn Order.replace_range(edit self, from: Size, to: Size, ids: [RegionId]) {
  require from <= to <= @size()
  claim @ids == (old @ids)[..from] + ids + (old @ids)[to..]

  (run, growth) = (@run_at(from), ids.size - (to - from))
  (size, ideal) = (@runs[run].size + growth, run_size(@size()))
  if to > @starts[run + 1] or size > 2 * ideal or 4 * size < ideal {
    // Taking in the neighbors leaves enough for a run, however few are left of these.
    (first, end) = (max(run - 1, 0), min(@run_at(to) + 2, @runs.size))
    return @replace_runs(
      first,
      end,
      @between(@starts[first], from) + ids + @between(to, @starts[end]),
    )
  }

  start = @starts[run]
  @runs[run].replace_range(from - start, to - start, copy ids)
  shift(edit @starts[run + 1..], growth)
  assign(edit @run_of, ids, run)
  @ids = proof_only(@ids[..from] + ids + @ids[to..])
  @forget_floors(run, from == start)
}

// Replaces the runs from `first` up to `end` with runs of about equal size that have these regions.
fn Order.replace_runs(edit self, first: Size, end: Size, ids: [RegionId]) {
  require first < end <= @runs.size
  claim @ids == (old @ids)[..(old @starts)[first]] + ids + (old @ids)[(old @starts)[end]..]

  (from, to) = (@starts[first], @starts[end])
  count = max(ids.size / run_size(@size() + ids.size - (to - from)), 1)
  cuts = even_cuts(ids.size, count)
  prove every run in 0..=first { @starts[run] <= from }
  prove every run in end..=@runs.size { to <= @starts[run] }

  runs = List.filled_by(count, part => copy ids[cuts[part]..cuts[part + 1]])
  @runs.replace_range(first, end, runs)
  shift(edit @starts[end..], ids.size - (to - from))
  @starts.replace_range(first, end, List.filled_by(count, part => from + cuts[part]))
  @ids = proof_only(@ids[..from] + ids + @ids[to..])

  if first + count != end { renumber(edit @run_of, u32(end), u32(first + count)) }
  for run in first..first + count { assign(edit @run_of, @runs[run], run) }

  var floors = List.filled_by(@runs.size - count + end - first, run => @floors.key(run))
  floors.replace_range(first, end, List.filled(count, unknown))
  @floors.reset(floors)
}

// Notes that a region may now rank lower with either neighbor. A rise needs no note.
pub inline fn Order.reconsider(edit self, id: RegionId) {
  if not @has_ranked { return }
  run = @run_of[id.number]
  @forget_floors(run, @runs[run][0] == id)
}

// A run's first region is also in the last pair of the run before.
fn Order.forget_floors(edit self, run: Size, is_about_first: Bool) {
  @floors.set(run, unknown)
  if is_about_first and run > 0 { @floors.set(run - 1, unknown) }
}

// Returns the place of the first two neighbors that have the lowest rank. There have to be two.
// It remembers the ranks, so a region has to be reconsidered whenever one of its own may fall.
pub inline fn Order.best_pair(edit self, rank_of: fn(RegionId, RegionId) -> Rank) -> Size {
  @has_ranked = true
  loop {
    run = @floors.least_below(no_pair) else panic("there are two regions")
    ids = @between(@starts[run], min(@starts[run + 1] + 1, @size()))
    var best = 0, lowest = no_pair
    for at in 0..ids.size - 1 {
      rank = rank_of(ids[at], ids[at + 1])
      if rank < lowest { (best, lowest) = (at, rank) }
    }

    if lowest == @floors.key(run) { return @starts[run] + best }
    @floors.set(run, lowest)
  }
}

// Returns the edges of `count` parts of about equal size.
fn even_cuts(size: Size, count: Size) -> List<Size> {
  require count > 0
  claim result.size == count + 1 and result[0] == 0 and result[count] == size

  List.filled_by(count + 1, part => part * size / count)
}

simd fn shift(edit places: [Size], distance: Int) {
  claim every at, place in places { place == (old places)[at] + distance }

  for edit place in places { place += distance }
}

// The runs from `was` on now have the numbers from `now` on.
simd fn renumber(edit run_of: [u32], was: u32, now: u32) {
  for edit run in run_of {
    run = if run >= was { run - was + now } else { run }
  }
}

fn assign(edit run_of: List<u32>, ids: [RegionId], run: Size) {
  for id in ids {
    run_of.grow_to(Int(id.number) + 1, 0)
    run_of[id.number] = u32(run)
  }
}
