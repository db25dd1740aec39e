// Stretches of a recording's time.

// The end is the first instant after the period.
pub data Period { start_ms: Size, end_ms: Size } where start_ms < end_ms

pub fn Period.length_ms(self) -> Size { @end_ms - @start_ms }

// Whether each period is over before the next begins.
pub spec fn in_order(periods: [Period]) -> Bool {
  every later in 0..periods.size {
    every earlier in 0..later { periods[earlier].end_ms <= periods[later].start_ms }
  }
}

// How much of this period is inside any of the others. It only looks at those that it overlaps.
pub fn Period.time_in(self, others: [Period]) -> Size {
  proved require in_order(others)

  skipped = others.partition_point(other => other.end_ms <= @start_ms)
  var total_ms = 0
  for other in others[skipped..] {
    if other.start_ms >= @end_ms { break }
    total_ms += min(other.end_ms, @end_ms) - max(other.start_ms, @start_ms)
  }

  total_ms
}
