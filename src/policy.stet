// The board's policy on giving time back.
part policy_proofs

pub data Policy {
  threshold_ms: Size,  // A turn with less interrupted time than this earns nothing.
  step_ms: StepMs,     // Extensions are rounded up to a multiple of this.
  cap_ms: Size?,
  total_cap_ms: Size? = none,  // The most that a meeting's extensions may add up to.
}

pub type StepMs = Size where it > 0

pub fn Policy.due_ms(self, interrupted_ms: Size) -> Int {
  claim result >= 0
  claim if interrupted_ms == 0 or interrupted_ms < @threshold_ms { result == 0 }
  claim if @cap_ms is some(cap) { result <= cap }
  claim result % @step_ms == 0 or result == @cap_ms

  // Nobody is left short unless the policy says so, and nobody gains a whole step.
  claim result >= interrupted_ms or interrupted_ms < @threshold_ms or result == @cap_ms
  claim result < interrupted_ms + @step_ms

  if interrupted_ms < @threshold_ms { return 0 }
  rounded = interrupted_ms.round_up(@step_ms)
  if @cap_ms is some(cap) { min(rounded, cap) } else { rounded }
}

pub proof fn longer_never_earns_less(policy: Policy, shorter_ms: Size, longer_ms: Size) {
  require shorter_ms <= longer_ms

  claim policy.due_ms(shorter_ms) <= policy.due_ms(longer_ms)
}

// Returns each turn's extension, given the time that each lost.
//
// The longest extension is shortened a step at a time until they all fit in the total cap. In a
// tie, the turn that lost least goes first, and turns that lost the same time go together.
// Otherwise equal losses could earn unequal extensions, or a longer one earn less.
pub fn Policy.extensions(self, losses: [Size]) -> List<Int> {
  // Nobody gets more than they're due, and if all that's due fits, everybody gets just that.
  claim result.size == losses.size and every at, ms in result { 0 <= ms <= @due_ms(losses[at]) }
  claim if @allows(losses.sum(lost_ms => @due_ms(lost_ms))) {
    every at, ms in result { ms == @due_ms(losses[at]) }
  }

  // The extensions never add up to more than the limit.
  claim @allows(result.sum())

  // Equal losses earn equal extensions, and a longer one never earns less.
  claim every a in 0..losses.size {
    every b in 0..losses.size {
      if losses[a] <= losses[b] { result[a] <= result[b] }
    }
  }

  // An extension is only shortened to a multiple of the step, when it's the longest, and while they
  // don't fit.
  claim every at, ms in result {
    if ms < @due_ms(losses[at]) {
      ms % @step_ms == 0
        and every other in result { other <= ms + @step_ms }
        and not @allows(@total_before(losses, losses[at], ms))
    }
  }

  limit_ms = @total_cap_ms else return losses.map(lost_ms => @due_ms(lost_ms))
  worst_ms = losses.max() else return []

  // There can be millions of steps, so this searches for the round in which the shortening stops,
  // and then for how far that round gets.
  rounds = @due_ms(worst_ms).ceil_div(@step_ms)
  steps = rounds.partition_point(count => @total_ms(losses, count * @step_ms, 0) <= limit_ms)
  floor_ms = steps * @step_ms
  spared_from_ms = (worst_ms + 1).partition_point(ms => @total_ms(losses, floor_ms, ms) > limit_ms)

  // They fit at that point, and didn't just before it unless nothing is shortened.
  proof round_ends_as_next_begins(self, losses, worst_ms, floor_ms)
  prove @allows(@total_before(losses, spared_from_ms, floor_ms))
  prove steps == rounds or not @allows(@total_before(losses, spared_from_ms - 1, floor_ms))
  prove steps < rounds or every lost_ms in losses { @due_ms(lost_ms) <= floor_ms }
  prove floor_ms % @step_ms == 0 and (floor_ms + @step_ms) % @step_ms == 0
  proof earlier_totals_are_larger(self, losses, floor_ms, spared_from_ms)
  losses.map(lost_ms => @shortened_ms(lost_ms, floor_ms, spared_from_ms))
}

pub spec fn Policy.allows(self, total_ms: Int) -> Bool {
  limit_ms = @total_cap_ms else return true
  total_ms <= limit_ms
}

// What the extensions add up to just before a turn that lost `lost_ms` is shortened to `to_ms`.
// Those that lost less have been shortened to that already.
pub spec fn Policy.total_before(self, losses: [Size], lost_ms: Int, to_ms: Int) -> Int {
  losses.sum(other => min(@due_ms(other), if other < lost_ms { to_ms } else { to_ms + @step_ms }))
}

// An extension partway through the round that shortens the longest to `floor_ms`. Turns that lost
// at least `spared_from_ms` haven't been reached, so they may still have one more step.
fn Policy.shortened_ms(self, lost_ms: Size, floor_ms: Int, spared_from_ms: Int) -> Int {
  due_ms = @due_ms(lost_ms)
  if due_ms <= floor_ms { return due_ms }
  if lost_ms < spared_from_ms { floor_ms } else { min(due_ms, floor_ms + @step_ms) }
}

// What they add up to then. With a huge rounding step, that can be too large for an Int.
fn Policy.total_ms(self, losses: [Size], floor_ms: Int, spared_from_ms: Int) -> i128 {
  claim result == @total_before(losses, spared_from_ms, floor_ms)

  losses.sum(lost_ms => i128(@shortened_ms(lost_ms, floor_ms, spared_from_ms)))
}
