// The plain version of src/background.stet, which looks at every frame of every track.
import ./decibels { Decibels, muted }
import ./plain_sources { Track, frame_peaks }

const quiet_share = 50
const steady_frames = 25
const pause_frames = 5
const steady_range: Decibels = 6.0
const loudest_steady_noise: Decibels = -45.0

// Takes the podium's levels, and then the board's.
pub fn tracks(heard: [List<Decibels>]) -> List<Track> {
  var found = heard.map(levels => Track { levels, background: quietest_level(levels) })
  var podium = found.remove(0)
  allow_for_steady_noise(edit podium, edit found)
  all = [podium] + found
  all.map(each => {
    if each.background != muted { return each }
    Track { ..each, background: pauses(each, all).min() else muted }
  })
}

// A track's background if nobody talks in the second from `start_ms`.
pub fn given_quiet(track: Track, start_ms: Int) -> Decibels {
  var overlapping = List<Decibels>()
  for block, level in track.levels {
    if 20 * block < start_ms + 1000 and start_ms < 20 * (block + 1) { overlapping.push(level) }
  }

  if overlapping.has(muted) { return track.background }
  overlapping.max() else panic("the second was recorded")
}

// The loudest frame of each second in which the track has steady noise, and none has any more.
fn pauses(track: Track, all: [Track]) -> List<Decibels> {
  peaks = frame_peaks(track.levels)
  var is_lull = peaks.map(peak => peak != muted)
  for each in all {
    heard = frame_peaks(each.levels)
    is_lull.truncate(heard.size)
    for at, edit lull in is_lull {
      may_be_noise = each.background == muted and heard[at] <= loudest_steady_noise
      lull = lull and (may_be_noise or not each.is_sound(heard[at]))
    }
  }

  var found = List<Decibels>()
  for end in pause_frames..=is_lull.size {
    second = peaks[end - pause_frames..end].sorted()
    (low, high) = (second[0], second[pause_frames - 1])
    if not is_lull[end - pause_frames..end].has(false) and high - low <= steady_range {
      found.push(high)
    }
  }

  found
}

pub fn quietest_level(levels: [Decibels]) -> Decibels {
  peaks = frame_peaks(levels)
  peaks.sorted()[peaks.size / quiet_share]
}

fn allow_for_steady_noise(edit podium: Track, edit board: [Track]) {
  var is_idle = steady_noise(podium).map(noise => noise is not none)
  for each in board {
    noises = steady_noise(each)
    is_idle.truncate(noises.size)  // Tracks may differ in length.
    for at, edit idle in is_idle { idle = idle and noises[at] is not none }
  }

  podium.background = loudest_noise(podium, is_idle)
  for edit each in board { each.background = loudest_noise(each, is_idle) }
}

fn loudest_noise(track: Track, is_idle: [Bool]) -> Decibels {
  noises = steady_noise(track)
  var loudest = track.background
  for at, idle in is_idle {
    if idle and noises[at] is some(noise) { loudest = max(loudest, noise) }
  }

  loudest
}

fn steady_noise(track: Track) -> List<Decibels?> {
  peaks = frame_peaks(track.levels)
  var noises = List<Decibels?>()
  for end in steady_frames..=peaks.size {
    noises.push(noise_level(track, peaks[end - steady_frames..end]))
  }

  noises
}

fn noise_level(track: Track, peaks: [Decibels]) -> Decibels? {
  (low, high) = (try peaks.min(), try peaks.max())
  is_quiet = low <= loudest_steady_noise or not track.is_sound(low)
  if is_quiet and high - low <= steady_range { low } else { none }
}
