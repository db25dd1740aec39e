// Periods of a recording's time, such as a turn's or an excused span's.
import ./levels { block_ms }

// Times count from the start of the tracks. The end is the first instant after the period.
pub data Period { start_ms: Size, end_ms: Size } where start_ms < end_ms

pub fn Period.length_ms(self) -> Size { @end_ms - @start_ms }

pub spec fn Period.has(self, ms: Int) -> Bool { @start_ms <= ms < @end_ms }

// The blocks that a period has any part of.
pub fn Period.first_block(self) -> Size { @start_ms / block_ms }
pub fn Period.end_block(self) -> Size { @end_ms.ceil_div(block_ms) }

// How much of one of its blocks is inside the period.
pub spec fn Period.ms_in(self, block: Int) -> Int {
  min((block + 1) * block_ms, @end_ms) - max(block * block_ms, @start_ms)
}

pub spec fn total_ms(periods: [Period]) -> Int { periods.sum(each => each.end_ms - each.start_ms) }

pub spec fn overlap_ms(a: Period, b: Period) -> Int {
  max(min(a.end_ms, b.end_ms) - max(a.start_ms, b.start_ms), 0)
}

pub spec fn Period.shared_ms(self, others: [Period]) -> Int {
  others.sum(other => overlap_ms(self, other))
}

// How much of all the periods is inside any of the others.
pub spec fn total_shared_ms(periods: [Period], others: [Period]) -> Int {
  periods.sum(each => each.shared_ms(others))
}

// Whether each period is over before the next begins.
pub spec fn in_order(periods: [Period]) -> Bool {
  every later in 0..periods.size {
    every earlier in 0..later { periods[earlier].end_ms <= periods[later].start_ms }
  }
}

// How much of this period is inside any of the others. It only looks at those that it overlaps.
pub fn Period.time_in(self, others: [Period]) -> Size {
  proved require in_order(others)
  claim result == @shared_ms(others) and result <= @length_ms()

  skipped = others.partition_point(other => other.end_ms <= @start_ms)
  var inside_ms = 0
  for at in skipped..others.size {
    invariant inside_ms == @shared_ms(others[..at])
    invariant inside_ms <= @length_ms()
      and (inside_ms == 0 or (at > 0 and inside_ms <= others[at - 1].end_ms - @start_ms))

    other = others[at]
    if other.start_ms >= @end_ms { break }
    inside_ms += min(other.end_ms, @end_ms) - max(other.start_ms, @start_ms)
  }

  inside_ms
}

// Shared time is the same from either side.
pub proof fn sharing_is_mutual(a: [Period], b: [Period]) {
  claim total_shared_ms(a, b) == total_shared_ms(b, a)

  sum_by_rows_or_columns(a, b, (x, y) => overlap_ms(x, y), x => x.shared_ms(b), y => y.shared_ms(a))
}
