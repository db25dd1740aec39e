// Shows that the search for where the shortening stops finds the first point at which it fits.
part of policy

proof fn round_ends_as_next_begins(policy: Policy, losses: [Size], worst_ms: Int, floor_ms: Int) {
  require every lost_ms in losses { lost_ms <= worst_ms }
  claim policy.total_before(losses, worst_ms + 1, floor_ms)
    == policy.total_before(losses, 0, floor_ms - policy.step_ms)
  claim if floor_ms == 0 { policy.total_before(losses, worst_ms + 1, floor_ms) <= 0 }
}

proof fn earlier_totals_are_larger(
  policy: Policy,
  losses: [Size],
  floor_ms: Int,
  spared_from_ms: Int,
) {
  claim every lost_ms in losses {
    policy.total_before(losses, lost_ms, floor_ms + policy.step_ms)
        >= policy.total_before(losses, spared_from_ms - 1, floor_ms)
      and (lost_ms >= spared_from_ms
        or policy.total_before(losses, lost_ms, floor_ms)
          >= policy.total_before(losses, spared_from_ms - 1, floor_ms))
  }

  claim policy.total_before(losses, spared_from_ms - 1, floor_ms)
    <= losses.sum(lost_ms => policy.due_ms(lost_ms))
}
