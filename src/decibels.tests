fn check(power: F64) { expect level(power).decibels() == plain_level(power) }

test "silence and full scale match the plain version" {
  check(each(0.0, 0.5, 1.0, full_scale_power))
}

// A logarithm's rounding could only put levels out of order this close to where they change.
test "the floats around each change of level match the plain version" {
  for power in louder_from[..level_count - 1] {
    for bits in power.bits() - 200..power.bits() + 200 { check(F64.from_bits(bits)) }
  }
}

test "both ends of each bucket match the plain version" {
  for bucket in 0..bucket_count {
    bits = (first_bucket + u64(bucket)) << bucket_shift
    check(F64.from_bits(bits - 1))
    check(F64.from_bits(bits))
  }
}

test "any power matches the plain version" (fraction: u32, halvings: u8) {
  check(F64(fraction) / F64(4 << Int(halvings % 32)))
}
