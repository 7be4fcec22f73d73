// These are small, so that regions often tie and cross the limit.
type Small = Int where 0 <= it <= 5
type Position = Int where 0 <= it < 12

type Step = change(Position, Small, Small) | lighten(Position) | worst(Small, Small, Small)

test "it gives the regions that a look through them all would" (
  urgent_waste: Small?,
  steps: List<Step>,
) {
  var queue = Queue.new(urgent_waste)
  var standings = List.filled(12, Standing { wasted_reads: 0, threshold: 0 })
  for step in steps {
    match step {
      :change(at, wasted_reads, threshold) => {
        standings[at] = Standing { wasted_reads, threshold }
        queue.reconsider(at, wasted_reads)
      }
      :lighten(at) => standings[at].threshold /= 2
      :worst(limit, min_waste, count) => {
        due = List.filled_by(12, at => at).filter(at => {
          standings[at].threshold > limit and standings[at].wasted_reads >= min_waste
        })

        worst = queue.worst(limit, min_waste, count, at => standings[at]).map(at => Int(at))
        expect worst == due.sorted_by(at => -standings[at].wasted_reads).first_items(count)
      }
    }
  }
}
