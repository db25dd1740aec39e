// Compares the total cap with a plain version, which shortens the extensions one step at a time.
import random { Rng }
import ./policy { Policy }

pub fn shortened(losses: [Size], due: [Int], step_ms: Int, limit_ms: Int) -> List<Int> {
  var extensions = copy due
  while extensions.sum() > limit_ms {
    turns = List.filled_by(losses.size, at => at)
    next = turns.min_by(at => (-extensions[at], losses[at])) else panic("no turns always fit")
    lower_ms = (extensions[next] - 1) / step_ms * step_ms
    for at, lost_ms in losses {
      if lost_ms == losses[next] { extensions[at] = lower_ms }
    }
  }

  extensions
}

// The times are small, so that many of them tie.
fn any_meeting(edit rng: Rng) -> (Policy, List<Size>) {
  losses = List.filled_by(rng.between(1, 8), _ => Size(rng.below(20)))
  cap_ms: Size? = if rng.below(2) == 0 { none } else { rng.below(20) }
  (Policy { threshold_ms: rng.below(5), step_ms: rng.between(1, 6), cap_ms }, losses)
}

test "the extensions match the plain version's, under every limit" (seed: u32) {
  var rng = random.new(seed)
  (unlimited, losses) = any_meeting(edit rng)
  due = losses.map(lost_ms => unlimited.due_ms(lost_ms))
  expect unlimited.extensions(losses) == due
  for limit_ms in 0..=due.sum() + 1 {
    expect Policy { ..unlimited, total_cap_ms: limit_ms }.extensions(losses)
      == shortened(losses, due, unlimited.step_ms, limit_ms)
  }
}

test "excusing one turn's time never lengthens its extension, or shortens another's" (seed: u32) {
  var rng = random.new(seed)
  (unlimited, losses) = any_meeting(edit rng)
  var left = copy losses
  left[0] = rng.between(0, losses[0])
  for limit_ms in 0..=losses.sum(lost_ms => unlimited.due_ms(lost_ms)) {
    rules = Policy { ..unlimited, total_cap_ms: limit_ms }
    (before, after) = (rules.extensions(losses), rules.extensions(left))
    expect after[0] <= before[0]
    for at in 1..losses.size { expect after[at] >= before[at] }
  }
}
