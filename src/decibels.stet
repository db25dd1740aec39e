// Converts a power, which is a mean of squared samples, to a level.

// A level relative to the loudest possible sound, or the difference between two levels.
pub type Decibels = Decimal(1)

// The level of samples that stay within one step of zero, as a switched-off microphone's do.
pub const muted: Decibels = -90.3

const full_scale_power = 32_768.0 * 32_768.0

// The number of levels from muted up to full scale.
pub const level_count = 1 - muted.units

// A block's level, as lists hold it: the number of 0.1 dB steps above muted.
pub type Level = distinct u16 where Int(it) < level_count

pub fn Level.decibels(self) -> Decibels { muted + Decibels.units(Int(self)) }

pub fn to_level(decibels: Decibels) -> Level {
  require muted <= decibels <= 0.0

  Level(u16((decibels - muted).units))
}

// The plain version, which defines the answer. The tables below are built from it.
fn plain_level(power: F64) -> Decibels {
  if power <= 1.0 { return muted }
  tenths = (100.0 * (power / full_scale_power).log10()).round()
  Decibels.units(tenths.to_int() else panic("a power between 1 and 2^30 has a logarithm"))
}

// A bucket is the powers that have the same exponent and first six bits of fraction. It's narrower
// than 0.1 dB, so it holds at most two levels.
const bucket_shift = 52 - 6
const first_bucket = 1.0.bits() >> bucket_shift
const bucket_count = Int((full_scale_power.bits() >> bucket_shift) - first_bucket) + 1

// The lowest level in each bucket.
const bucket_levels: List<Level> = List.filled_by(bucket_count, bucket => {
  to_level(plain_level(F64.from_bits((first_bucket + u64(bucket)) << bucket_shift)))
})

// For each level from muted up, the least power that's louder.
const louder_from: List<F64> =
  List.filled_by(level_count, step => { least_power_above(muted + Decibels.units(step)) })

// Bisects the floats, whose bits are in the same order as their values.
fn least_power_above(limit: Decibels) -> F64 {
  var low = 1.0.bits(), high = (2.0 * full_scale_power).bits()
  while high - low > 1 {
    middle = low + (high - low) / 2
    if plain_level(F64.from_bits(middle)) > limit { high = middle } else { low = middle }
  }

  F64.from_bits(high)
}

// Gives the plain version's answer without taking a logarithm.
pub inline fn level(power: F64) -> Level {
  require 0.0 <= power <= full_scale_power

  bucket = if power < 1.0 { 0 } else { Int((power.bits() >> bucket_shift) - first_bucket) }
  lowest = bucket_levels[bucket]
  Level(u16(lowest) + u16(power >= louder_from[Int(lowest)]))
}
