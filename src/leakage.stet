// Measures how loudly a board microphone hears the speaker.
import ./decibels { Decibels, Level, muted, to_level }
import ./levels { blocks_per_frame, frame_peaks }
import ./periods { Period }
import ./sound_rules as rules
import ./track { Track }

// A frame is a sample of leakage only if the podium leads by at least this much.
const sample_lead: Decibels = 6.0

// Sound is never leakage unless its source leads by at least this much.
pub const least_lead: Decibels = 3.0

pub spec fn are_levels(found: [Level], track: Track, turn: Period) -> Bool {
  found.size == turn.end_block() - turn.first_block()
    and every at, level in found { level == track.kept.level(turn.first_block() + at) }
}

pub spec fn are_peaks(found: [Level], track: Track, turn: Period) -> Bool {
  found.size == rules.frame_count(turn) and every frame, peak in found {
    peak.decibels().units
      == rules.peak(track, rules.frame_first(turn, frame), rules.frame_end(turn, frame))
  }
}

// Leakage is measured again for each turn, because more of a voice leaks when the speaker stands
// back from the podium. Crosstalk can only raise a sample, so this goes by their lower quartile.
pub fn measure(
  podium: Track,
  podium_peaks: [Level],
  board: Track,
  heard: [Level],
  turn: Period,
) -> Decibels {
  proved require are_peaks(podium_peaks, podium, turn) and are_levels(heard, board, turn)
  claim result.units == rules.leakage(podium, board, turn)

  (gain, board_peaks) = (extra_gain(podium, board), frame_peaks(heard))
  muted_up_to = to_level(board.muted_up_to())
  var samples = List<i16>(), with_sound = List<i16>()
  samples.reserve(podium_peaks.size)
  with_sound.reserve(podium_peaks.size)
  for frame, peak in podium_peaks {
    invariant samples.map(each => Int(each)) == rules.leakage_samples(podium, board, turn, frame)
    invariant with_sound.map(each => Int(each))
      == rules.samples_with_sound(podium, board, turn, frame)

    (source, leaked) = (peak.decibels(), board_peaks[frame].decibels())
    podium_leads = podium.is_sound(source) and leaked - gain <= source - sample_lead
    if podium_leads and was_on(heard, frame, muted_up_to) {
      sample = i16((leaked - source).units)
      samples.push(sample)
      if board.is_sound(leaked) { with_sound.push(sample) }
    }
  }

  if samples.is_empty() {
    gain - least_lead  // Assume the most leakage that there can be.
  } else if 2 * with_sound.size > samples.size {
    lower_quartile(with_sound)  // What it didn't hear may be papers, and not a voice.
  } else {
    lower_quartile(samples)
  }
}

// A microphone that's muted for part of a frame may miss the loudest of the leakage.
fn was_on(heard: [Level], frame: Size, muted_up_to: Level) -> Bool {
  first = frame * blocks_per_frame
  heard[first..min(first + blocks_per_frame, heard.size)].all(level => level > muted_up_to)
}

// Takes differences between levels, in tenths. Bisecting their range is much quicker than a sort.
simd fn lower_quartile(tenths: [i16]) -> Decibels {
  claim result.units == rules.lower_quartile(tenths.map(each => Int(each)), -903)

  spec samples = tenths.map(each => Int(each))
  var low = i16(muted.units), high = i16(-muted.units)
  while low < high {
    invariant -903 <= low <= high <= 903
    invariant rules.lower_quartile(samples, -903) == rules.lower_quartile(samples, low)
    invariant high == 903 or samples.count(each => each <= Int(high)) > samples.size / 4

    middle = low + (high - low) / 2
    if tenths.count(each => each <= middle) > tenths.size / 4 {
      high = middle
    } else {
      prove every value in Int(low)..Int(middle) + 1 {
        samples.count(each => each <= value) <= samples.size / 4
      }

      prove every value in Int(low)..Int(middle) + 2 {
        rules.lower_quartile(samples, value) == rules.lower_quartile(samples, low)
      }

      low = middle + 1
    }
  }

  Decibels.units(low)
}

// How far a board microphone is turned up beyond the podium's. It's negative if it's turned down.
pub fn extra_gain(podium: Track, board: Track) -> Decibels {
  claim result.units == rules.extra_gain(podium, board)

  if board.given_gain is some(gain) { Decibels(gain) } else { guessed_gain(podium, board) }
}

// This goes by the room's noise in each microphone. A quieter background isn't taken as less gain,
// since a hissing podium microphone looks the same, and its speaker's leakage would then pass for
// the board's own speech.
fn guessed_gain(podium: Track, board: Track) -> Decibels {
  if podium.background == muted { return 0.0 }  // The podium has no noise to compare with.
  max(board.background - podium.background, 0.0)
}
