// Turns samples into one loudness level for each 20 ms block. Everything later works on levels.
import ./decibels { Level }
import ./energy

pub const block_ms = 20
pub const blocks_per_second = 1000 / block_ms

// A span is 200 ms. Spans are compared by their loudest blocks, which vary far less than single
// blocks do when the sound is a low rumble or has crossed a room.
pub const blocks_per_span = 10

// Samples per second. A block needs at least one, and a WAV header holds the rate in 32 bits.
pub type Rate = Int where blocks_per_second <= it < 1 << 32

fn block_level(pcm: [u8]) -> Level {
  require pcm.size % 2 == 0, 0 < pcm.size <= energy.max_block_bytes

  decibels.level(F64(energy.block_energy(pcm)) / F64(pcm.size / 2))
}

// Appends the level of each block of `pcm`, which has to begin on a whole second of its track. If
// 20 ms isn't a whole number of samples, blocks differ by one sample, so that they never drift.
pub fn add_levels(edit levels: List<Level>, pcm: [u8], rate: Rate) {
  require pcm.size % 2 == 0

  sample_count = pcm.size / 2
  for block in 0..(sample_count * blocks_per_second).ceil_div(rate) {
    start = block * rate / blocks_per_second
    end = min((block + 1) * rate / blocks_per_second, sample_count)
    levels.push(block_level(pcm[2 * start..2 * end]))
  }
}

// The level of the loudest block in each span. The last span may be short.
pub simd fn span_peaks(levels: [Level]) -> List<Level> {
  whole = levels.size / blocks_per_span
  var peaks = List.filled_by(whole, span => {
    blocks = levels[span * blocks_per_span..][..blocks_per_span]
    var peak = blocks[0]
    for at in 1..blocks_per_span { peak = max(peak, blocks[at]) }
    peak
  })

  if levels[whole * blocks_per_span..].max() is some(peak) { peaks.push(peak) }
  peaks
}
