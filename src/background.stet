// Finds each track's background level. The answer is exact, but of the blocks that aren't kept, it
// only measures enough to be sure of it.
import cores
import ./census { Census }
import ./decibels { Decibels, Level, muted }
import ./excerpts { Excerpts }
import ./levels { Blocks, blocks_per_span }
import ./track { sound_margin }

// A window of five seconds that's this even and this quiet may be noise.
const window_spans = 25
const steady_range: Decibels = 6.0
const loudest_steady_noise: Decibels = -45.0

// A pause of one second has to do for a microphone that's muted in every such window.
const pause_spans = 5

const level_step: Decibels = 0.1

// What's known of a track's floor.
data Floor { at_most: Decibels, is_exact: Bool }

// Whether loud noise is idle can depend on a microphone's exact floor, which may not be known yet.
type Noise = level(Decibels) | needs_floor(microphone: Size)

// A background is at least its track's floor. That misleads if a microphone was off for a while, or
// a fan came on later, since the room's noise would then pass for speech. So steady noise raises
// it, but only in a window that's idle on every microphone, as faint leakage can be just as steady.
//
// `measure(microphone, blocks)` returns levels that the microphone's excerpts don't have.
pub fn find<E: Copy>(
  tracks: [Excerpts],
  measure: concurrent fn(Size, Blocks) -> List<Level> fails E,
) -> List<Decibels> {
  microphones = List.filled_by(tracks.size, at => at)
  censuses = cores.map(tracks, Census.new)
  var floors =
    censuses.map(each => Floor { at_most: each.highest_floor(), is_exact: each.is_complete() })
  var noises = List<Decibels>()

  // Each round either finishes or makes one more floor exact. The first nearly always finishes.
  while noises.size < tracks.size {
    unfinished = microphones[noises.size..]
    for noise in cores.map(unfinished, at => loudest_noise(tracks, floors, at, measure)) {
      match noise {
        :level(level) => noises.push(level)
        :needs_floor(at) => {
          floor = censuses[at].floor_or(muted, blocks => measure(at, blocks))
          floors[at] = Floor { at_most: floor, is_exact: true }
          break
        }
      }
    }
  }

  found = microphones.map(at => {
    if floors[at].is_exact { return max(floors[at].at_most, noises[at]) }
    censuses[at].floor_or(noises[at], blocks => measure(at, blocks))
  })

  cores.map(microphones, at => {
    if found[at] == muted { quietest_pause(tracks, found, at, measure) } else { found[at] }
  })
}

// The number of spans that all of the tracks have.
fn shared_spans(tracks: [Excerpts]) -> Size {
  tracks.map(each => each.block_count.ceil_div(blocks_per_span)).min() else 0
}

// The loudest level that may be noise, on a microphone that's known to get as quiet as `floor`.
fn noise_limit(floor: Decibels) -> Decibels {
  max(loudest_steady_noise, floor + sound_margin - level_step)
}

// The highest level of noise on one microphone in any idle window. A window's level is that of its
// quietest span, so one span that's no louder than the best so far rules out 25 windows.
fn loudest_noise<E>(
  tracks: [Excerpts],
  floors: [Floor],
  microphone: Size,
  measure: fn(Size, Blocks) -> List<Level> fails E,
) -> Noise {
  span_count = shared_spans(tracks)
  var peaks = tracks.map(each => Peaks { track: each })
  var loudest = muted, start: Size = 0
  while start + window_spans <= span_count {
    window = judge(floors, microphone, loudest, start, (at, span) => {
      peaks[at].get(span, blocks => measure(at, blocks))
    })

    match window {
      :ruled_out(through) => start = through + 1
      :idle(:needs_floor(at)) => return :needs_floor(at)
      :idle(:level(level)) => (loudest, start) = (level, start + 1)
    }
  }

  :level(loudest)
}

// A window that's ruled out takes with it all those that begin up to the span `through`.
type Window = idle(Noise) | ruled_out(through: Size)

// Whether the window at `start` is idle on every microphone, and over `loudest` on `microphone`.
fn judge<E>(
  floors: [Floor],
  microphone: Size,
  loudest: Decibels,
  start: Size,
  peak: fn(Size, Size) -> Decibels fails E,
) -> Window {
  var noise: Noise = :level(muted)
  for turn in 0..floors.size {
    at = (microphone + turn) % floors.size
    least = if at == microphone { loudest + level_step } else { muted }
    most = noise_limit(floors[at].at_most)

    // Going backward, the first span that doesn't fit rules out as many windows as it can.
    var low: Decibels = 0.0, high = muted
    for span in reverse start..start + window_spans {
      level = peak(at, span)
      (low, high) = (min(low, level), max(high, level))
      if low < least or high > min(low, most) + steady_range { return :ruled_out(span) }
    }

    if low > most { return :ruled_out(start) }
    if at == microphone { noise = :level(low) }
    if low > loudest_steady_noise and not floors[at].is_exact { noise = :needs_floor(at) }
  }

  :idle(noise)
}

// A microphone's noise in the quietest pause for which it was on, or `muted` if there's none.
// Without this, the room's noise would pass for speech whenever a muted microphone was switched on.
// A pause is too short to tell noise from a murmur, which is why the loudest one isn't used.
fn quietest_pause<E>(
  tracks: [Excerpts],
  backgrounds: [Decibels],
  microphone: Size,
  measure: fn(Size, Blocks) -> List<Level> fails E,
) -> Decibels {
  span_count = shared_spans(tracks)
  var peaks = tracks.map(each => Peaks { track: each })
  var quietest = muted, most = loudest_steady_noise, start: Size = 0
  while start + pause_spans <= span_count {
    pause = judge_pause(backgrounds, microphone, most, start, (at, span) => {
      peaks[at].get(span, blocks => measure(at, blocks))
    })

    match pause {
      :ruled_out(through) => start = through + 1
      :level(level) => (quietest, most, start) = (level, level - level_step, start + 1)
    }
  }

  quietest
}

// A pause's level is that of its loudest span, since the microphone may be on for part of another.
type Pause = level(Decibels) | ruled_out(through: Size)

// Whether the spans from `start` are steady noise of at most `most` on `microphone`, and no other
// has sound. One whose own noise is unknown may have anything that could be noise.
fn judge_pause<E>(
  backgrounds: [Decibels],
  microphone: Size,
  most: Decibels,
  start: Size,
  peak: fn(Size, Size) -> Decibels fails E,
) -> Pause {
  var low: Decibels = 0.0, high = muted
  for span in reverse start..start + pause_spans {
    level = peak(microphone, span)
    (low, high) = (min(low, level), max(high, level))
    if low == muted or high > min(most, low + steady_range) { return :ruled_out(span) }
  }

  for at, background in backgrounds {
    limit = if background == muted {
      loudest_steady_noise
    } else {
      background + sound_margin - level_step
    }

    for span in reverse start..start + pause_spans {
      if peak(at, span) > limit { return :ruled_out(span) }
    }
  }

  :level(high)
}

// A track's span peaks. It remembers a window's worth, since windows overlap.
type Peaks {
  track: read Excerpts,
  recent: [(Size, Decibels)?; window_spans] = [none; window_spans],
}

fn Peaks.get<E>(edit self, span: Size, measure: fn(Blocks) -> List<Level> fails E) -> Decibels {
  if @recent[span % window_spans] is some((remembered, peak)) and remembered == span { return peak }

  first = span * blocks_per_span
  blocks = Blocks { first, end: min(first + blocks_per_span, @track.block_count) }
  found = @track.levels(blocks) else measure(blocks)
  loudest = found.max() else panic("a span has a block")
  @recent[span % window_spans] = (span, loudest.decibels())
  loudest.decibels()
}
