// Keeps the summaries to their share of the disk. While they don't fit, the two neighbors with the
// least load between them are joined, or the earliest two of those.
//
// That one rule is carried out in two ways, for speed.
// - `keep_to_share` makes the few joins that follow a split or a cut. It asks the order for each
//   pair, which looks again at just the runs of regions that have changed.
// - `set_share` may have to join nearly every region, and going through a run for each join would
//   take nearly twice as long. So it plans them all at once, which starts with a look at every
//   region.
part of regions

// The bytes of the disk that are set aside for summaries, with room for at least one of either
// kind. A caller sees it as `Usage.summary_budget`.
pub type Share = Int where it >= summary_size(true)

// What the summaries of all the regions that exist take on the disk. A filter of names has the same
// size whatever is in it.
pub spec fn Regions.stored_size(self) -> Int {
  @order.ids.sum(id => if @by_id.has(id) {
    @by_id.at(id).summary.stored(NameFilter {}).size()
  } else {
    0
  })
}

pub fn Regions.summary_bytes(self) -> Int {
  claim result == @by_id.size() * summary_size(@is_detailed)
  claim if @aside.is_empty() { result == @stored_size() }

  @roster.size * summary_size(@is_detailed)
}

pub fn Regions.fits_share(self) -> Bool { @summary_bytes() <= @share }

// Whether the share has no room for another summary.
spec fn Regions.is_full(self) -> Bool { (@by_id.size() + 1) * summary_size(@is_detailed) > @share }

// Joins the lightest neighbors until the summaries fit.
//
// Any regions that have just been `rebuilt` stay clean. So a join that would spoil one comes last,
// and if it has to be made, the two are rebuilt as one. Nothing else is read.
fn Regions.keep_to_share(edit self, edit tree: Tree, take rebuilt: Set<RegionId> = Set()) {
  proved require every id in rebuilt { @is_fresh(id) }
  claim @fits_share() and ((old self).fits_share() or @is_full())
  claim if (old rebuilt).is_empty() { identical(tree, old tree) }
  claim every page: PageId {
    if (any id in old rebuilt { (old self).holds(id, page) }) {
      any id: RegionId { @holds(id, page) and @is_fresh(id) }
    }
  }

  claim if (every id: RegionId { not (old self).is_due(id, 0) }) {
    every id: RegionId { not @is_due(id, 0) }
  }

  claim if (old self).cover(old tree) { @cover(tree) }

  while not @fits_share() {
    invariant (old self).fits_share() or @is_full()
    invariant if (old rebuilt).is_empty() { rebuilt.is_empty() and identical(tree, old tree) }
    invariant every id in rebuilt { @is_fresh(id) or not @by_id.has(id) }
    invariant every page: PageId {
      if (any id in old rebuilt { (old self).holds(id, page) }) {
        any id in rebuilt { @holds(id, page) }
      }
    }

    invariant if (every id: RegionId { not (old self).is_due(id, 0) }) {
      every id: RegionId { not @is_due(id, 0) }
    }

    limit = @load_limit()
    at = @order.best_pair((id, next) => rank_of_join(@by_id, rebuilt, limit, id, next))
    if @load_with_next(at) > limit {
      panic("the limit is twice what an average region would hold")
    }

    // So the join makes no region crowded.
    prove @fits_with_next(at)

    (id, next) = (@order.at(at), @order.at(at + 1))
    is_spoiled = would_spoil(@by_id, rebuilt, id, next)
    if rebuilt.has(next) { rebuilt.add(id) }
    @join_with_next(tree, at)
    if is_spoiled {
      @rebuild(edit tree, id)
      @order.reconsider(id)  // It's clean now, so it would spoil neither neighbor.
    }
  }

  // The order remembers ranks, and these regions are spared only during this call.
  for id in rebuilt {
    if @exists(id) { @order.reconsider(id) }
  }
}

// Two neighbors rank by their load. If they fit in the limit but would spoil a rebuilt region, they
// count as just over it. That puts them after all the others that fit and before any that don't,
// with their real load to break ties. No other rank depends on the limit, so the order can remember
// those while it changes.
inline fn rank_of_join(
  by_id: Slab<Region>,
  rebuilt: Set<RegionId>,
  limit: Int,
  id: RegionId,
  next: RegionId,
) -> Rank {
  load = by_id.at(id).load() + by_id.at(next).load()
  if load <= limit and would_spoil(by_id, rebuilt, id, next) { (limit, load) } else { (load, 0) }
}

// Whether joining two regions would undo the rebuilding of one.
inline fn would_spoil(
  by_id: Slab<Region>,
  rebuilt: Set<RegionId>,
  id: RegionId,
  next: RegionId,
) -> Bool {
  // The first test spares most joins the others.
  not rebuilt.is_empty()
    and not (by_id.at(id).is_clean() and by_id.at(next).is_clean())
    and (rebuilt.has(id) or rebuilt.has(next))
}

spec fn Regions.fits_with_next(self, at: Size) -> Bool {
  at + 1 < @order.ids.size
    and @by_id.has(@order.ids[at])
    and @by_id.has(@order.ids[at + 1])
    and @by_id.at(@order.ids[at]).load() + @by_id.at(@order.ids[at + 1]).load() <= @load_limit()
}

// Changes the share, and joins regions only if their summaries don't fit. This reads nothing.
pub fn Regions.set_share(edit self, tree: Tree, share: Share) {
  claim @share == share and @fits_share() and @has_joined_just_enough(old self)
  claim if (old self).cover(tree) { @cover(tree) }

  @share = share
  if @fits_share() { return }

  ids = @order.all()
  excess = @roster.size - share / summary_size(@is_detailed)
  for done, first in plan_joins(ids.map(id => @by_id.at(id).load()), excess) {
    invariant @roster.size == old @roster.size - done

    @join_with_next(tree, @order.position_of(ids[first]))
  }
}

// Whether only the share is new since an earlier state, if the summaries that it had would fit. If
// not, there have to be as many as there's room for.
pub spec fn Regions.has_joined_just_enough(self, earlier: Regions) -> Bool {
  if earlier.summary_bytes() <= @share {
    identical(self, Regions { ..earlier, share: @share })
  } else {
    @is_full()
  }
}

// Neighbors that a plan has joined so far. A group is known by the position of its first.
data Group { load: Int, previous: Int, next: Int }

// A group and the next, as they were at some time.
data Pair { load: Int, first: Size }

fn is_lighter(a: Pair, b: Pair) -> Bool { (a.load, a.first) < (b.load, b.first) }

// Plans `count` joins of regions with these loads. For each join in turn, it returns where the
// first region of the two is in `loads`.
fn plan_joins(loads: [Int], count: Size) -> List<Size> {
  require count < loads.size
  claim result.size == count

  var groups =
    List.filled_by(loads.size, at => Group { load: loads[at], previous: at - 1, next: at + 1 })
  var pairs = Heap<Pair>(), firsts = List<Size>()
  for first in 0..groups.size { offer_pair(edit pairs, groups, first) }

  while firsts.size < count {
    pair = pairs.pop(is_lighter) else panic("every two neighbors are in the heap")

    // A pair stays in the heap when one of its groups is joined to another.
    if pair_at(groups, pair.first) != pair { continue }
    join_groups(edit groups, pair.first)
    firsts.push(pair.first)
    offer_pair(edit pairs, groups, pair.first)
    offer_pair(edit pairs, groups, groups[pair.first].previous)
  }

  firsts
}

fn pair_at(groups: [Group], first: Int) -> Pair? {
  group = try groups.get(first)
  Pair { load: group.load + (try groups.get(group.next)).load, first }
}

fn offer_pair(edit pairs: Heap<Pair>, groups: [Group], first: Int) {
  if pair_at(groups, first) is some(pair) { pairs.push(pair, is_lighter) }
}

// Has a group take in the next, which is left with no neighbor to pair with.
fn join_groups(edit groups: [Group], first: Size) {
  second = groups[first].next
  next = replace(edit groups[second].next, groups.size)
  groups[first].load += groups[second].load
  groups[first].next = next
  if next < groups.size { groups[next].previous = first }
}
