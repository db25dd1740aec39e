// Test helpers that make voices, and what microphones around a room record of them.
import random { Rng }

pub const rate = 1000     // A sample is a millisecond.
pub const noise_db = -70  // About how loud the room's noise is, before any gain.

pub type LeakageDb = Int where -35 <= it <= -14
pub type GainDb = Int where -10 <= it <= 10
pub type DelayMs = Int where 0 <= it <= 60

fn amplitude(db: Int) -> F64 { 10.0.pow(F64(db) / 20.0) }

// Syllables of noise with varying length and loudness, from the start to the end of each remark.
pub fn voice(edit rng: Rng, remarks: [(Int, Int)], length_ms: Size) -> List<F64> {
  var samples = List.filled(length_ms, 0.0)
  for (start, end) in remarks {
    var at = start
    while at < end {
      syllable_end = min(at + rng.between(100, 300), end)
      loudness = 1000.0 * amplitude(rng.between(-4, 4))
      for i in at..syllable_end { samples[i] = loudness * rng.normal() }
      at = syllable_end + rng.below(40)
    }
  }

  samples
}

// A voice as it's heard on the other side of the room.
pub fn across_room(sound: [F64], leakage_db: Int, delay_ms: Size) -> List<F64> {
  leakage = amplitude(leakage_db)
  var leaked = List.filled(sound.size, 0.0)
  for at in 0..sound.size {
    if at >= delay_ms { leaked[at] = leakage * sound[at - delay_ms] }
    if at >= 70 { leaked[at] += 0.5 * leaked[at - 70] }  // The far wall's echo.
  }

  leaked
}

// What a microphone records of the sounds that reach it, and the room's noise.
pub fn recorded(edit rng: Rng, sounds: [List<F64>], gain_db: Int) -> List<i16> {
  gain = amplitude(gain_db)
  List.filled_by(sounds[0].size, at => {
    var sample = 0.0
    for sound in sounds { sample += sound[at] }
    i16((gain * (sample + 10.0 * rng.normal())).to_int_clamped(-32_768, 32_767))
  })
}
