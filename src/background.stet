// Finds each track's background level. The answer is exact, but of the blocks that aren't kept, it
// only measures enough to be sure of it, and it remembers what it has measured.
import cores
import ./census { Census, Floor }
import ./decibels { Decibels, Level, muted }
import ./excerpts { Excerpts }
import ./levels { Blocks, blocks_per_frame }
import ./peaks { Peaks }
import ./track { sound_margin }

// A window of five seconds that's this even and this quiet may be noise.
const window_frames = 25
const steady_range: Decibels = 6.0
const loudest_steady_noise: Decibels = -45.0

// A pause of one second has to do for a microphone that's muted in every such window.
const pause_frames = 5

const level_step: Decibels = 0.1

// A core searches this much of every track at a time. The last window that begins in a region runs
// into the next, so up to a tenth of the frames may be measured twice.
const region_frames = 10 * window_frames

// Whether loud noise is idle can depend on a microphone's exact floor, which may not be known yet.
type Noise = level(Decibels) | needs_floor(microphone: Size)

// A background is at least its track's floor. That misleads if a microphone was off for a while, or
// a fan came on later, since the room's noise would then pass for speech. So steady noise raises
// it, but only in a window that's idle on every microphone, as faint leakage can be just as steady.
//
// `measure(microphone, blocks)` returns levels that the microphone's excerpts don't have.
pub fn find<E: Copy>(
  tracks: [Excerpts],
  measure: concurrent fn(Size, Blocks) -> List<Level> fails E,
) -> List<Decibels> {
  microphones: List<Size> = List.filled_by(tracks.size, at => at)
  var censuses = cores.map(tracks, Census.new)

  // Whatever the search finds, a floor has to be sought at least this far. Doing that first has a
  // noisy room read in long runs, and not a frame at a time.
  for at, edit census in censuses {
    census.seek_floor(loudest_steady_noise, blocks => measure(at, blocks))
  }

  noises = loudest_noises(edit censuses, microphones, measure)
  var found = List<Decibels>()
  for at, edit census in censuses {
    census.seek_floor(noises[at], blocks => measure(at, blocks))
    found.push(max(census.floor().at_most, noises[at]))
  }

  pauses =
    quietest_pauses(edit censuses, microphones.filter(at => found[at] == muted), found, measure)
  microphones.map(at => pauses[at] else found[at])
}

// A core's share of the search: the frames from `first` to `end`, which all of the tracks have.
data Region { first: Size, end: Size }

// Divides the meeting so that each window of `size` frames is in one region. A round's regions
// are searched at once, and can skip whatever the earlier rounds have ruled out. So the first
// rounds are short, and later ones are longer, to keep the cores busy.
fn rounds(censuses: [Census], size: Size) -> List<List<Region>> {
  frame_count = censuses.map(each => each.peaks.end()).min() else 0
  var found: List<List<Region>> = [[]]
  for first in 0..frame_count by region_frames {
    if found[found.size - 1].size == found.size * cores.count() { found.push([]) }
    end = min(first + region_frames + size - 1, frame_count)
    found[found.size - 1].push(Region { first, end })
  }

  found
}

// Calls `look` for each microphone in each region. A look may need any track, so the cores divide
// the time and not the microphones. Then what one look measures is there for all the others.
fn search<R: Copy + Owned, E: Copy>(
  edit censuses: [Census],
  round: [Region],
  microphones: [Size],
  look: concurrent fn(edit [Peaks], Size) -> R fails E,
) -> List<(Size, R)> {
  searched = cores.map(round, region => {
    var tracks = censuses.map(each => each.peaks.part(region.first, region.end))
    var answers = List<(Size, R)>()
    for at in microphones { answers.push((at, look(edit tracks, at))) }
    (tracks, answers)
  })

  var found = List<(Size, R)>()
  for (tracks, answers) in take searched {
    for at, part in tracks { censuses[at].add(part) }
    found.append(answers)
  }

  found
}

// The highest level of noise on each microphone in any idle window.
fn loudest_noises<E: Copy>(
  edit censuses: [Census],
  microphones: [Size],
  measure: concurrent fn(Size, Blocks) -> List<Level> fails E,
) -> List<Decibels> {
  var noises = List.filled(censuses.size, muted)
  for round in rounds(censuses, window_frames) {
    // Each try either finishes the round or makes one more floor exact. The first nearly always
    // finishes.
    loop {
      floors = censuses.map(each => each.floor())
      found = search(edit censuses, round, microphones, (edit tracks, at) => {
        loudest_noise(edit tracks, floors, at, noises[at], measure)
      })

      var needed: Size? = none
      for (microphone, noise) in found {
        match noise {
          :level(level) => noises[microphone] = max(noises[microphone], level)
          :needs_floor(at) => needed = needed else at
        }
      }

      at = needed else break
      censuses[at].seek_floor(muted, blocks => measure(at, blocks))
    }
  }

  noises
}

// The loudest level that may be noise, on a microphone that's known to get as quiet as `floor`.
fn noise_limit(floor: Decibels) -> Decibels {
  max(loudest_steady_noise, floor + sound_margin - level_step)
}

// The highest level of noise on one microphone in a region's idle windows, or `so_far` if that's
// higher. A window's level is that of its quietest frame, so one frame that's no louder than the
// best so far rules out 25 windows.
fn loudest_noise<E>(
  edit tracks: [Peaks],
  floors: [Floor],
  microphone: Size,
  so_far: Decibels,
  measure: fn(Size, Blocks) -> List<Level> fails E,
) -> Noise {
  var loudest = so_far, start = tracks[microphone].first, suspect = microphone
  while start + window_frames <= tracks[microphone].end() {
    window = judge_window(floors, microphone, loudest, start, suspect, (at, frame) => {
      tracks[at].get(frame, blocks => measure(at, blocks))
    })

    match window {
      :ruled_out(through, on) => (start, suspect) = (through + 1, on)
      :idle(:needs_floor(at)) => return :needs_floor(at)
      :idle(:level(level)) => (loudest, start) = (level, start + 1)
    }
  }

  :level(loudest)
}

// A window that's ruled out takes with it all those that begin up to the frame `through`.
type Window = idle(Noise) | ruled_out(through: Size, microphone: Size)

// Whether the window at `start` is idle on every microphone, and over `loudest` on `microphone`. It
// begins with `suspect`, since whatever ruled out the last window is likely to go on.
fn judge_window<E>(
  floors: [Floor],
  microphone: Size,
  loudest: Decibels,
  start: Size,
  suspect: Size,
  peak: fn(Size, Size) -> Decibels fails E,
) -> Window {
  var noise = muted, unsure: Size? = none
  for tried in 0..floors.size {
    at = (suspect + tried) % floors.size
    least = if at == microphone { loudest + level_step } else { muted }
    most = noise_limit(floors[at].at_most)

    // Going backward, the first frame that doesn't fit rules out as many windows as it can.
    var low: Decibels = 0.0, high = muted
    for frame in reverse start..start + window_frames {
      level = peak(at, frame)
      (low, high) = (min(low, level), max(high, level))
      if low < least or high > min(low, most) + steady_range { return :ruled_out(frame, at) }
    }

    if low > most { return :ruled_out(start, at) }
    if at == microphone { noise = low }
    if low > loudest_steady_noise and not floors[at].is_exact { unsure = at }
  }

  :idle(if unsure is some(at) { :needs_floor(at) } else { :level(noise) })
}

// The noise on each of these microphones in the quietest pause for which it was on, if there's one.
// Without this, the room's noise would pass for speech whenever a muted microphone was switched on.
// A pause is too short to tell noise from a murmur, which is why the loudest one isn't used.
fn quietest_pauses<E: Copy>(
  edit censuses: [Census],
  microphones: [Size],
  backgrounds: [Decibels],
  measure: concurrent fn(Size, Blocks) -> List<Level> fails E,
) -> List<Decibels?> {
  var pauses = List<Decibels?>.filled(censuses.size, none)
  if microphones.is_empty() { return pauses }
  for round in rounds(censuses, pause_frames) {
    found = search(edit censuses, round, microphones, (edit tracks, at) => {
      quietest_pause(edit tracks, backgrounds, at, pauses[at], measure)
    })

    for (at, pause) in found {
      if pause is some(level) { pauses[at] = min(level, pauses[at] else level) }
    }
  }

  pauses
}

// The noise on one microphone in a region's quietest pause, or `so_far` if that's quieter.
fn quietest_pause<E>(
  edit tracks: [Peaks],
  backgrounds: [Decibels],
  microphone: Size,
  so_far: Decibels?,
  measure: fn(Size, Blocks) -> List<Level> fails E,
) -> Decibels? {
  var quietest = so_far, start = tracks[microphone].first
  while start + pause_frames <= tracks[microphone].end() {
    most = quietest.map(level => level - level_step) else loudest_steady_noise
    pause = judge_pause(backgrounds, microphone, most, start, (at, frame) => {
      tracks[at].get(frame, blocks => measure(at, blocks))
    })

    match pause {
      :ruled_out(through) => start = through + 1
      :level(level) => (quietest, start) = (level, start + 1)
    }
  }

  quietest
}

// A pause's level is that of its loudest frame, since the microphone may be on for part of another.
type Pause = level(Decibels) | ruled_out(through: Size)

// Whether the frames from `start` are steady noise of at most `most` on `microphone`, and no other
// has sound. One whose own noise is unknown may have anything that could be noise.
fn judge_pause<E>(
  backgrounds: [Decibels],
  microphone: Size,
  most: Decibels,
  start: Size,
  peak: fn(Size, Size) -> Decibels fails E,
) -> Pause {
  var low: Decibels = 0.0, high = muted
  for frame in reverse start..start + pause_frames {
    level = peak(microphone, frame)
    (low, high) = (min(low, level), max(high, level))
    if low == muted or high > min(most, low + steady_range) { return :ruled_out(frame) }
  }

  for at, background in backgrounds {
    limit = if background == muted {
      loudest_steady_noise
    } else {
      background + sound_margin - level_step
    }

    for frame in reverse start..start + pause_frames {
      if peak(at, frame) > limit { return :ruled_out(frame) }
    }
  }

  :level(high)
}
