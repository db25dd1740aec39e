type ShortMs = Int where 0 <= it <= 12

test "the time in other periods is the milliseconds that they share" (
  start_ms: u8,
  more_ms: u8,
  steps: List<(ShortMs, ShortMs)>,
) {
  var others = List<Period>(), end_ms = 0
  for (gap_ms, extra_ms) in steps {
    others.push(Period { start_ms: end_ms + gap_ms, end_ms: end_ms + gap_ms + extra_ms + 1 })
    end_ms += gap_ms + extra_ms + 1
  }

  moments = List.filled_by(Int(more_ms) + 1, at => start_ms + at)
  expect Period { start_ms, end_ms: start_ms + moments.size }.time_in(others)
    == moments.count(ms => others.any(other => other.start_ms <= ms < other.end_ms))
}
