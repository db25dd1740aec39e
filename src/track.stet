// One microphone's recording, and its background level.
import ./levels { Decibels, block_ms }

// A span is 200 ms. Spans are compared by their loudest blocks, which vary far less than single
// blocks do when the sound is a low rumble or has crossed a room.
const blocks_per_span = 10

// The background is at least the level that the quietest 1 in 50 spans stay under.
const quiet_share = 50

// Five seconds that are this even and this quiet are noise, since speech rises and falls more.
const steady_spans = 25
const steady_range: Decibels = 6.0
const loudest_steady_noise: Decibels = -45.0

// How far above the background a block has to be to count as sound.
const sound_margin: Decibels = 10.0

pub data Track { levels: List<Decibels>, length_ms: Size, background: Decibels }
  where length_ms <= levels.size * block_ms

pub fn Track.new(take block_levels: List<Decibels>, length_ms: Size) -> Track {
  require block_levels.size > 0, length_ms <= block_levels.size * block_ms

  Track { background: background_level(block_levels), levels: block_levels, length_ms }
}

pub fn Track.is_sound(self, level: Decibels) -> Bool { level >= @background + sound_margin }

// The level of the loudest block in each span.
pub fn span_peaks(block_levels: [Decibels]) -> List<Decibels> {
  block_levels.chunks(blocks_per_span).filter_map(span => span.max())
}

// The quietest moments alone would mislead if a microphone was off for a while, or a fan came on
// later, since the room's noise would then pass for speech. So steady noise raises the level.
fn background_level(block_levels: [Decibels]) -> Decibels {
  require block_levels.size > 0

  peaks = span_peaks(block_levels)
  var background = peaks.sorted()[peaks.size / quiet_share]
  for end in steady_spans..=peaks.size {
    if steady_noise(peaks[end - steady_spans..end]) is some(noise) {
      background = max(background, noise)
    }
  }

  background
}

// Returns the level of these spans, if they hold nothing but steady noise.
fn steady_noise(peaks: [Decibels]) -> Decibels? {
  (low, high) = (try peaks.min(), try peaks.max())
  if high - low <= steady_range and low <= loudest_steady_noise { low } else { none }
}
