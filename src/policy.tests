test "time is rounded up to the step" {
  policy = Policy { threshold_ms: 0, step_ms: 1000, cap_ms: none }
  expect [0, 1, 1000, 1001].map(ms => policy.due_ms(ms)) == [0, 1000, 1000, 2000]
}

test "reaching the threshold earns all of the time, and the cap comes after rounding" {
  policy = Policy { threshold_ms: 5000, step_ms: 15_000, cap_ms: 40_000 }
  expect [4999, 5000, 16_000, 31_000, 90_000].map(ms => policy.due_ms(ms))
    == [0, 15_000, 30_000, 40_000, 40_000]
}

fn limited_to(limit_ms: Size) -> Policy {
  Policy { threshold_ms: 0, step_ms: 1000, cap_ms: none, total_cap_ms: limit_ms }
}

test "the longest extension is shortened until they all fit" {
  losses: List<Size> = [5200, 9500, 1300, 0]
  expect limited_to(18_000).extensions(losses) == [6000, 10_000, 2000, 0]
  expect limited_to(17_999).extensions(losses) == [6000, 9000, 2000, 0]
  expect limited_to(15_500).extensions(losses) == [6000, 7000, 2000, 0]
  expect limited_to(10_000).extensions(losses) == [4000, 4000, 2000, 0]
  expect limited_to(0).extensions(losses) == [0, 0, 0, 0]
  expect limited_to(0).extensions([]).is_empty()
}

test "a capped extension is shortened to a multiple of the step" {
  policy = Policy { threshold_ms: 0, step_ms: 2000, cap_ms: 7500, total_cap_ms: 14_999 }
  expect policy.extensions([9500]) == [7500]
  expect policy.extensions([9500, 9000]) == [7500, 6000]
}

test "in a tie the turn that lost least is shortened first, wherever it's listed" {
  expect limited_to(11_000).extensions([5200, 5201]) == [5000, 6000]
  expect limited_to(11_000).extensions([5201, 5200]) == [6000, 5000]
  expect limited_to(11_000).extensions([5200, 9500, 1300]) == [4000, 5000, 2000]
}

test "turns that lost the same time are shortened together" {
  expect limited_to(11_000).extensions([5200, 5200]) == [5000, 5000]
  expect limited_to(1999).extensions([5200, 5200]) == [0, 0]
  expect limited_to(17_000).extensions([5200, 9500, 5200]) == [5000, 6000, 5000]
}

test "the finest and the coarsest steps are limited too" {
  fine = Policy { ..limited_to(3001), step_ms: 1 }
  expect fine.extensions([1 << 50, 1 << 40, 1000]) == [1001, 1000, 1000]

  coarse = Policy { ..limited_to(1 << 53), step_ms: 1 << 53 }
  losses = List.filled_by(2000, at => Size(2000 - at))
  expect coarse.extensions(losses) == [1 << 53] + List.filled(1999, 0)
}
