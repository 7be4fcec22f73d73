// Lines up the regions that need rebuilding, so that taking the worst few doesn't go through them
// all. It knows each by its position in the roster.
import ./backlog { Backlog }
import ./tournament { Tournament }

pub type Load = Int where it >= 0

// A region needs rebuilding while the most that one should hold is below its `threshold`.
pub data Standing { wasted_reads: Size, threshold: Load }

pub inline fn Standing.is_due(self, limit: Int, min_waste: Int) -> Bool {
  limit < @threshold and @wasted_reads >= min_waste
}

const not_waiting = 1

// The keys are negated, so that the least is the greatest.
pub type Queue {
  // The wasted reads of the regions that may need rebuilding.
  waiting: Tournament<Int> = Tournament.new(not_waiting),

  // The thresholds of the others, which may come to need it without changing, if the limit falls.
  resting: Tournament<Int> = Tournament.new(0),

  // The regions to look at again. A search asks only for those that have wasted `urgent_waste`
  // reads, so it leaves the others to a rebuild.
  urgent_waste: Size?,
  urgent: Backlog = Backlog.new(),
  changed: Backlog = Backlog.new(),
}
  claim @waiting.blank == not_waiting and @resting.blank == 0

// Whether the queue would give a region its turn, if it stood like this.
pub spec fn Queue.tracks(self, at: Size, standing: Standing) -> Bool {
  @has_filed(at, standing)
    or @urgent.has(at)
    or (@changed.has(at) and not @is_urgent(standing.wasted_reads))
}

inline fn Queue.is_urgent(self, wasted_reads: Size) -> Bool {
  @urgent_waste is some(least) and wasted_reads >= least
}

spec fn Queue.has_filed(self, at: Size, standing: Standing) -> Bool {
  standing.threshold == 0
    or @waiting.key(at) == -standing.wasted_reads
    or (@waiting.key(at) == not_waiting and @resting.key(at) <= -standing.threshold)
}

pub fn Queue.new(urgent_waste: Size?) -> Queue { Queue { urgent_waste } }

// Notes that a position has another region, or one with other wasted reads or a higher threshold.
pub inline fn Queue.reconsider(edit self, at: Size, wasted_reads: Size) {
  claim every threshold: Load { @tracks(at, Standing { wasted_reads, threshold }) }
  claim every other: Size {
    every standing: Standing {
      if (old self).tracks(other, standing) { @tracks(other, standing) }
    }
  }

  if @is_urgent(wasted_reads) { @urgent.add(at) } else { @changed.add(at) }
}

inline fn Queue.file(edit self, at: Size, standing: Standing, limit: Load) {
  is_waiting = standing.is_due(limit, 0)
  @waiting.set(at, if is_waiting { -standing.wasted_reads } else { not_waiting })
  @resting.set(at, if is_waiting { 0 } else { -standing.threshold })
}

// Looks again at the regions that have changed or been passed by the limit, so that each one that's
// due is waiting.
fn Queue.catch_up(edit self, limit: Load, min_waste: Size, standing_at: pure fn(Size) -> Standing) {
  proved require every at: Size { @tracks(at, standing_at(at)) }
  claim every at: Size { @tracks(at, standing_at(at)) }
  claim every at: Size {
    if standing_at(at).is_due(limit, min_waste) {
      @waiting.key(at) == -standing_at(at).wasted_reads
    }
  }

  while not @is_urgent(min_waste) and @changed.pop() is some(at) {
    @file(at, standing_at(at), limit)
  }

  while (@urgent.pop() else @resting.least_below(-limit)) is some(at) {
    invariant every each: Size { @tracks(each, standing_at(each)) }

    @file(at, standing_at(at), limit)
  }
}

// Returns the positions of up to `count` regions that are due, with the worst first. Ties go by
// position. They stay in the queue until they've been rebuilt.
pub fn Queue.worst(
  edit self,
  limit: Load,
  min_waste: Size,
  count: Size,
  standing_at: pure fn(Size) -> Standing,
) -> List<Size> {
  proved require every at: Size { @tracks(at, standing_at(at)) }
  claim every at: Size { @tracks(at, standing_at(at)) }
  claim result.size <= count and every at in result { standing_at(at).is_due(limit, min_waste) }
  claim every j in 0..result.size {
    every i in 0..j {
      result[i] != result[j]
        and standing_at(result[i]).wasted_reads >= standing_at(result[j]).wasted_reads
    }
  }

  claim every other: Size {
    if standing_at(other).is_due(limit, min_waste) and not result.has(other) {
      result.size == count and every at in result {
        standing_at(at).wasted_reads >= standing_at(other).wasted_reads
      }
    }
  }

  @catch_up(limit, min_waste, standing_at)
  var worst = List<Size>()
  while worst.size < count and @waiting.least_below(1 - min_waste) is some(at) {
    invariant worst.size <= count and every each in worst {
      standing_at(each).is_due(limit, min_waste) and @waiting.key(each) == not_waiting
    }

    invariant every other: Size {
      if standing_at(other).is_due(limit, min_waste) and not worst.has(other) {
        @waiting.key(other) == -standing_at(other).wasted_reads and every each in worst {
          standing_at(each).wasted_reads >= standing_at(other).wasted_reads
        }
      }
    }

    standing = standing_at(at)
    if standing.is_due(limit, min_waste) {
      worst.push(at)
      @waiting.set(at, not_waiting)
      @reconsider(at, standing.wasted_reads)
    } else {
      @file(at, standing, limit)
    }
  }

  worst
}
