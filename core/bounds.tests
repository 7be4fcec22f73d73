test "a range of dates has the bucket of each date in it" (date: Moment, before: u32, after: u32) {
  scale = each(0, 1, 1 << 12, 1 << 17, 1 << 26)
  var bounds = Bounds {}
  bounds.add(0, date, 0)
  dates = Range { low: date.micros() - scale * before, high: date.micros() + scale * after }
  expect (bounds.buckets & buckets_in(dates)) != 0
}

expect buckets_in(Range {}) == 0
expect buckets_in(Range { low: -1, high: 0 }) == (u64(1) << 63) | 1
expect buckets_in(Range { low: Int.min_value(), high: Int.max_value() }) == u64.max_value()
