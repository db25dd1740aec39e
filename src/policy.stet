// The board's policy on giving time back.

pub data Policy {
  threshold_ms: Size,  // A turn with less interrupted time than this earns nothing.
  step_ms: StepMs,     // Extensions are rounded up to a multiple of this.
  cap_ms: Size?,
  total_cap_ms: Size? = none,  // The most that a meeting's extensions may add up to.
}

pub type StepMs = Size where it > 0

pub fn Policy.due_ms(self, interrupted_ms: Size) -> Int {
  claim result >= 0
  claim if interrupted_ms == 0 or interrupted_ms < @threshold_ms { result == 0 }
  claim if @cap_ms is some(cap) { result <= cap }
  claim result % @step_ms == 0 or result == @cap_ms

  // Nobody is left short unless the policy says so, and nobody gains a whole step.
  claim result >= interrupted_ms or interrupted_ms < @threshold_ms or result == @cap_ms
  claim result < interrupted_ms + @step_ms

  if interrupted_ms < @threshold_ms { return 0 }
  rounded = interrupted_ms.round_up(@step_ms)
  if @cap_ms is some(cap) { min(rounded, cap) } else { rounded }
}

pub proof fn longer_never_earns_less(policy: Policy, shorter_ms: Size, longer_ms: Size) {
  require shorter_ms <= longer_ms

  claim policy.due_ms(shorter_ms) <= policy.due_ms(longer_ms)
}

// Returns each turn's extension, given the time that each lost.
//
// The longest extension is shortened a step at a time until they all fit in the total cap. In a
// tie, the turn that lost least goes first, and turns that lost the same time go together.
// Otherwise equal losses could earn unequal extensions, or a longer one earn less.
pub fn Policy.extensions(self, losses: [Size]) -> List<Int> {
  due = losses.map(lost_ms => @due_ms(lost_ms))
  limit_ms = @total_cap_ms else return due
  if fits(due, limit_ms) { return due }

  // There can be millions of steps, so this searches for the round in which the shortening stops,
  // and then for how far that round gets.
  (some(longest_ms), some(worst_ms)) = (due.max(), losses.max()) else panic("no turns always fit")
  steps = longest_ms.ceil_div(@step_ms)
    .partition_point(count => { fits(@shortened(losses, count * @step_ms, 0), limit_ms) })

  floor_ms = steps * @step_ms
  spared_from_ms =
    (worst_ms + 1).partition_point(ms => { not fits(@shortened(losses, floor_ms, ms), limit_ms) })

  @shortened(losses, floor_ms, spared_from_ms)
}

// The extensions partway through the round that shortens the longest to `floor_ms`. Turns that lost
// at least `spared_from_ms` haven't been reached, so they may still have one more step.
fn Policy.shortened(self, losses: [Size], floor_ms: Int, spared_from_ms: Int) -> List<Int> {
  losses.map(lost_ms => {
    min(@due_ms(lost_ms), if lost_ms < spared_from_ms { floor_ms } else { floor_ms + @step_ms })
  })
}

// With a huge rounding step, the total can be too large for an Int.
fn fits(extensions: [Int], limit_ms: Size) -> Bool { extensions.sum(ms => i128(ms)) <= limit_ms }
