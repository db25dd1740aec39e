// The plain version of src/background.stet, which looks at every span of every track.
import ./decibels { Decibels }
import ./plain_sources { Track, span_peaks }

const quiet_share = 50
const steady_spans = 25
const steady_range: Decibels = 6.0
const loudest_steady_noise: Decibels = -45.0

// Takes the podium's levels, and then the board's.
pub fn tracks(heard: [List<Decibels>]) -> List<Track> {
  var found = heard.map(levels => Track { levels, background: quietest_level(levels) })
  var podium = found.remove(0)
  allow_for_steady_noise(edit podium, edit found)
  [podium] + found
}

pub fn quietest_level(levels: [Decibels]) -> Decibels {
  peaks = span_peaks(levels)
  peaks.sorted()[peaks.size / quiet_share]
}

fn allow_for_steady_noise(edit podium: Track, edit board: [Track]) {
  var is_idle = steady_noise(podium).map(noise => noise is not none)
  for each in board {
    noises = steady_noise(each)
    is_idle.truncate(noises.size)  // Tracks may differ in length.
    for at, edit idle in is_idle { idle = idle and noises[at] is not none }
  }

  podium.background = loudest_noise(podium, is_idle)
  for edit each in board { each.background = loudest_noise(each, is_idle) }
}

fn loudest_noise(track: Track, is_idle: [Bool]) -> Decibels {
  noises = steady_noise(track)
  var loudest = track.background
  for at, idle in is_idle {
    if idle and noises[at] is some(noise) { loudest = max(loudest, noise) }
  }

  loudest
}

fn steady_noise(track: Track) -> List<Decibels?> {
  peaks = span_peaks(track.levels)
  var noises = List<Decibels?>()
  for end in steady_spans..=peaks.size {
    noises.push(noise_level(track, peaks[end - steady_spans..end]))
  }

  noises
}

fn noise_level(track: Track, peaks: [Decibels]) -> Decibels? {
  (low, high) = (try peaks.min(), try peaks.max())
  is_quiet = low <= loudest_steady_noise or not track.is_sound(low)
  if is_quiet and high - low <= steady_range { low } else { none }
}
