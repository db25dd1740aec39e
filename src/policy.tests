test "time is rounded up to the step" {
  policy = Policy { threshold_ms: 0, step_ms: 1000, cap_ms: none }
  expect [0, 1, 1000, 1001].map(ms => policy.due_ms(ms)) == [0, 1000, 1000, 2000]
}

test "reaching the threshold earns all of the time, and the cap comes after rounding" {
  policy = Policy { threshold_ms: 5000, step_ms: 15_000, cap_ms: 40_000 }
  expect [4999, 5000, 16_000, 31_000, 90_000].map(ms => policy.due_ms(ms))
    == [0, 15_000, 30_000, 40_000, 40_000]
}
