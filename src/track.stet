// One microphone's recording, and its background level.
import ./decibels { Decibels, Level, muted }
import ./levels { block_ms, span_peaks }
import ./packed_levels { PackedLevels }

// The background is at least the level that the quietest 1 in 50 spans stay under.
const quiet_share = 50

// Five seconds that are this even and this quiet may be noise.
const steady_spans = 25
const steady_range: Decibels = 6.0
const loudest_steady_noise: Decibels = -45.0

// How far above the background a block has to be to count as sound.
const sound_margin: Decibels = 10.0

// The levels of a run of blocks.
pub data Excerpt { first: Size, levels: PackedLevels }

pub fn Excerpt.end(self) -> Int { @first + @levels.size }

// The excerpts are in order, and don't overlap.
pub data Track { excerpts: List<Excerpt>, block_count: Size, length_ms: Size, background: Decibels }
  where length_ms <= block_count * block_ms, muted <= background <= 0.0

pub fn Track.new(take excerpts: List<Excerpt>, block_count: Size, length_ms: Size) -> Track {
  require block_count > 0, length_ms <= block_count * block_ms

  var track = Track { excerpts, block_count, length_ms, background: muted }
  track.background = quietest_level(track.levels(0, block_count))
  track
}

// Returns the levels of the blocks from `first` to `end`, which the excerpts have to hold.
pub fn Track.levels(self, first: Size, end: Size) -> List<Level> {
  require first <= end

  var found = List<Level>()
  found.reserve(end - first)
  for excerpt in @excerpts[@excerpts.partition_point(each => each.end() <= first)..] {
    if excerpt.first >= end { break }
    (from, to) = (max(first, excerpt.first), min(end, excerpt.end()))
    excerpt.levels.unpack(from - excerpt.first, to - excerpt.first, edit found)
  }

  if found.size != end - first { panic("the blocks that are asked for have been measured") }
  found
}

pub fn Track.sound_from(self) -> Decibels { @background + sound_margin }

pub fn Track.is_sound(self, level: Decibels) -> Bool { level >= @sound_from() }

fn quietest_level(block_levels: [Level]) -> Decibels {
  require block_levels.size > 0

  peaks = span_peaks(block_levels)
  peaks.sorted()[peaks.size / quiet_share].decibels()
}

// The quietest moments mislead if a microphone was off for a while, or a fan came on later, since
// the room's noise would then pass for speech. So steady noise raises a track's background. It only
// counts when no microphone hears anything else, because faint leakage can be just as steady.
pub fn allow_for_steady_noise(edit podium: Track, edit board: [Track]) {
  var is_idle = podium.steady_noise().map(noise => noise is not none)
  for each in board {
    noises = each.steady_noise()
    is_idle.truncate(noises.size)  // Tracks may differ in length.
    for at, edit idle in is_idle { idle = idle and noises[at] is not none }
  }

  podium.background = podium.loudest_noise(is_idle)
  for edit each in board { each.background = each.loudest_noise(is_idle) }
}

fn Track.loudest_noise(self, is_idle: [Bool]) -> Decibels {
  noises = @steady_noise()
  var loudest = @background
  for at, idle in is_idle {
    if idle and noises[at] is some(noise) { loudest = max(loudest, noise) }
  }

  loudest
}

// For each span, the level of the five seconds that it begins, if they may be steady noise.
fn Track.steady_noise(self) -> List<Decibels?> {
  peaks = span_peaks(@levels(0, @block_count)).map(Level.decibels)
  var noises = List<Decibels?>()
  for end in steady_spans..=peaks.size { noises.push(@noise_level(peaks[end - steady_spans..end])) }
  noises
}

fn Track.noise_level(self, peaks: [Decibels]) -> Decibels? {
  (low, high) = (try peaks.min(), try peaks.max())
  is_quiet = low <= loudest_steady_noise or not @is_sound(low)
  if is_quiet and high - low <= steady_range { low } else { none }
}
