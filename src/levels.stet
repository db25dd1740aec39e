// Turns samples into one loudness level for each 20 ms block. Everything later works on levels.
import ./decibels { Level }
import ./energy

pub const block_ms = 20
pub const blocks_per_second = 1000 / block_ms

// A frame is 200 ms. Frames are compared by their loudest blocks, which vary far less than single
// blocks do when the sound is a low rumble or has crossed a room.
pub const blocks_per_frame = 10

// Each core takes up to this much at a time, which is 200 seconds.
pub const frames_per_piece = 1000
const blocks_per_piece = frames_per_piece * blocks_per_frame

// Powers become levels this many at a time, so that their table lookups overlap.
const batch_blocks = 64

// Samples per second. A block needs at least one, and a WAV header holds the rate in 32 bits.
pub type Rate = Int where blocks_per_second <= it < 1 << 32

// The blocks from `first` up to `end`.
pub data Blocks { first: Size, end: Size } where first <= end

pub spec fn Blocks.has(self, block: Int) -> Bool { @first <= block < @end }

// Whether the runs are in order, and none is empty or overlaps another.
pub spec fn are_apart(runs: [Blocks]) -> Bool {
  every later, run in runs {
    run.first < run.end and every earlier in 0..later { runs[earlier].end <= run.first }
  }
}

pub fn Blocks.pieces(self) -> List<Blocks> {
  claim are_apart(result) and every piece in result { @first <= piece.first and piece.end <= @end }
  claim every block in @first..@end {
    any piece in result { piece.has(block) }
  }

  var pieces = List<Blocks>()
  for first in @first..@end by blocks_per_piece {
    pieces.push(Blocks { first, end: min(first + blocks_per_piece, @end) })
  }

  pieces
}

// If 20 ms isn't a whole number of samples, blocks differ by one sample, so that they never drift.
pub fn first_sample(block: Size, rate: Rate) -> Size { block * rate / blocks_per_second }

// The last block may be short.
pub fn block_count(sample_count: Size, rate: Rate) -> Size {
  (sample_count * blocks_per_second).ceil_div(rate)
}

// Fills `found` with the levels of the blocks from `first` on. `pcm` holds just their samples.
pub simd fn measure(pcm: [u8], rate: Rate, first: Size, edit found: [Level]) {
  origin = first_sample(first, rate)
  var energies = [0; batch_blocks], sizes = [1; batch_blocks], start: Size = 0
  for done in 0..found.size by batch_blocks {
    count = min(batch_blocks, found.size - done)
    for at in 0..count {
      end = min(first_sample(first + done + at + 1, rate) - origin, pcm.size / 2)
      (energies[at], sizes[at]) = (energy.block_energy(pcm[2 * start..2 * end]), end - start)
      start = end
    }

    var powers = [0.0; batch_blocks]
    for at in 0..batch_blocks { powers[at] = F64(energies[at]) / F64(sizes[at]) }
    for at in 0..count { found[done + at] = decibels.level(powers[at]) }
  }
}

pub spec fn is_peak(peak: Level, levels: [Level], first: Int, end: Int) -> Bool {
  require 0 <= first, end <= levels.size

  (every at in first..end { levels[at] <= peak }) and any at in first..end { levels[at] == peak }
}

// The level of the loudest block in each frame. The last frame may be short.
pub simd fn frame_peaks(levels: [Level]) -> List<Level> {
  claim result.size == levels.size.ceil_div(blocks_per_frame)
  claim every frame, peak in result {
    is_peak(
      peak,
      levels,
      frame * blocks_per_frame,
      min((frame + 1) * blocks_per_frame, levels.size),
    )
  }

  whole = levels.size / blocks_per_frame
  var peaks = List.filled_by(whole, frame => {
    blocks = levels[frame * blocks_per_frame..][..blocks_per_frame]
    var peak = blocks[0]
    for at in 1..blocks_per_frame { peak = max(peak, blocks[at]) }
    peak
  })

  if levels[whole * blocks_per_frame..].max() is some(peak) { peaks.push(peak) }
  peaks
}
