// The board's policy on giving time back.

pub data Policy {
  threshold_ms: Size,  // A turn with less interrupted time than this earns nothing.
  step_ms: StepMs,     // Extensions are rounded up to a multiple of this.
  cap_ms: Size?,
}

pub type StepMs = Size where it > 0

pub fn Policy.due_ms(self, interrupted_ms: Size) -> Int {
  claim result >= 0
  claim if interrupted_ms == 0 or interrupted_ms < @threshold_ms { result == 0 }
  claim if @cap_ms is some(cap) { result <= cap }
  claim result % @step_ms == 0 or result == @cap_ms

  // Nobody is left short unless the policy says so, and nobody gains a whole step.
  claim result >= interrupted_ms or interrupted_ms < @threshold_ms or result == @cap_ms
  claim result < interrupted_ms + @step_ms

  if interrupted_ms < @threshold_ms { return 0 }
  rounded = interrupted_ms.round_up(@step_ms)
  if @cap_ms is some(cap) { min(rounded, cap) } else { rounded }
}

pub proof fn longer_never_earns_less(policy: Policy, shorter_ms: Size, longer_ms: Size) {
  require shorter_ms <= longer_ms

  claim policy.due_ms(shorter_ms) <= policy.due_ms(longer_ms)
}
