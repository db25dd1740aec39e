// The rules on leakage and direct sound, which src/leakage.stet and src/hearing.stet are proved to
// follow. Levels here are in tenths of a decibel. The numbers are written out again, so that a slip
// in one of the code's constants is caught.
import ./board_sound { BoardSound }
import ./periods { Period }
import ./track { Track }

pub spec fn level(track: Track, block: Int) -> Int {
  claim -903 <= result <= 0

  Int(track.kept.level(block)) - 903
}

pub spec fn is_sound(track: Track, tenths: Int) -> Bool { tenths >= track.background.units + 100 }

// Digital silence, or a faint hiss that's 10 dB under the background.
pub spec fn is_muted(track: Track, tenths: Int) -> Bool {
  tenths == -903 or (tenths <= -750 and tenths <= track.background.units - 100)
}

pub spec fn extra_gain(podium: Track, microphone: Track) -> Int {
  if microphone.given_gain is some(gain) { return 10 * gain }
  if podium.background.units == -903 { return 0 }
  max(microphone.background.units - podium.background.units, 0)
}

// The loudest of the podium's blocks from `start` to this one, less 0.6 dB for each block since.
pub spec fn echo(podium: Track, start: Int, block: Int) -> Int {
  decreases block + 1 - start
  claim -903 <= result <= 0

  if block < start {
    -903
  } else {
    max(echo(podium, start, block - 1) - 6, level(podium, block))
  }
}

// A turn's frames are counted from its first block, and the last may be short.
pub spec fn frame_first(turn: Period, frame: Int) -> Int { turn.first_block() + 10 * frame }

pub spec fn frame_end(turn: Period, frame: Int) -> Int {
  min(frame_first(turn, frame + 1), turn.end_block())
}

pub spec fn frame_count(turn: Period) -> Int {
  (turn.end_block() - turn.first_block()).ceil_div(10)
}

// The level of the loudest block from `first` to `end`.
pub spec fn peak(track: Track, first: Int, end: Int) -> Int {
  decreases end - first
  claim -903 <= result <= 0
  claim every block in first..end { level(track, block) <= result }
  claim end <= first or any block in first..end { level(track, block) == result }

  if end <= first { -903 } else { max(peak(track, first, end - 1), level(track, end - 1)) }
}

pub spec fn frame_peak(track: Track, turn: Period, frame: Int) -> Int {
  peak(track, frame_first(turn, frame), frame_end(turn, frame))
}

// A frame measures leakage if the podium has sound and leads by 6 dB, and the microphone is never
// muted.
pub spec fn measures_leakage(podium: Track, microphone: Track, turn: Period, frame: Int) -> Bool {
  source = frame_peak(podium, turn, frame)
  is_sound(podium, source)
    and frame_peak(microphone, turn, frame) - extra_gain(podium, microphone) <= source - 60
    and every block in frame_first(turn, frame)..frame_end(turn, frame) {
      not is_muted(microphone, level(microphone, block))
    }
}

// How the microphone compares with the podium's, in each of the turn's first frames that measures
// its leakage.
pub spec fn leakage_samples(podium: Track, microphone: Track, turn: Period, frames: Int) -> [Int] {
  decreases frames

  if frames <= 0 { return [] }
  earlier = leakage_samples(podium, microphone, turn, frames - 1)
  sample = frame_peak(microphone, turn, frames - 1) - frame_peak(podium, turn, frames - 1)
  if measures_leakage(podium, microphone, turn, frames - 1) { earlier + [sample] } else { earlier }
}

// Those of the same samples whose frames hold sound on the microphone.
pub spec fn samples_with_sound(
  podium: Track,
  microphone: Track,
  turn: Period,
  frames: Int,
) -> [Int] {
  decreases frames

  if frames <= 0 { return [] }
  earlier = samples_with_sound(podium, microphone, turn, frames - 1)
  leaked = frame_peak(microphone, turn, frames - 1)
  if measures_leakage(podium, microphone, turn, frames - 1) and is_sound(microphone, leaked) {
    earlier + [leaked - frame_peak(podium, turn, frames - 1)]
  } else {
    earlier
  }
}

// The least value from `low` up that more than a quarter of the samples don't exceed.
pub spec fn lower_quartile(samples: [Int], low: Int) -> Int {
  decreases 903 - low

  if low >= 903 or samples.count(each => each <= low) > samples.size / 4 { return low }
  lower_quartile(samples, low + 1)
}

// How loudly a microphone hears the speaker during a turn, relative to the podium's. If over half
// of the samples have sound, the rest are left out.
pub spec fn leakage(podium: Track, microphone: Track, turn: Period) -> Int {
  opaque

  samples = leakage_samples(podium, microphone, turn, frame_count(turn))
  with_sound = samples_with_sound(podium, microphone, turn, frame_count(turn))
  if samples.size == 0 { return extra_gain(podium, microphone) - 30 }
  lower_quartile(if 2 * with_sound.size > samples.size { with_sound } else { samples }, -903)
}

// The podium's echo in a block of a turn. Nothing is left of a sound after 151 blocks.
pub spec fn echo_in(podium: Track, turn: Period, block: Int) -> Int {
  echo(podium, max(turn.first_block() - 151, 0), block)
}

// Whether a microphone has sound that's over its leakage by more than `margin`, or is less than
// 3 dB under the podium's echo, allowing for gain.
pub spec fn exceeds_leakage(
  podium: Track,
  microphone: Track,
  turn: Period,
  block: Int,
  margin: Int,
) -> Bool {
  lead = level(microphone, block) - echo_in(podium, turn, block)
  is_sound(microphone, level(microphone, block))
    and (lead > leakage(podium, microphone, turn) + margin
      or lead > extra_gain(podium, microphone) - 30)
}

// Sound is direct if it's 9 dB over the leakage. For the next 300 ms of the turn, 3 dB is enough.
pub spec fn hears_direct(podium: Track, microphone: Track, turn: Period, block: Int) -> Bool {
  exceeds_leakage(podium, microphone, turn, block, 30)
    and any earlier in max(block - 15, turn.first_block())..block + 1 {
      exceeds_leakage(podium, microphone, turn, earlier, 90)
    }
}

// Direct sound on one microphone is enough. Leakage stays leakage, however many hear it.
pub spec fn board_sound(podium: Track, board: [Track], turn: Period, block: Int) -> BoardSound {
  if any each in board { hears_direct(podium, each, turn, block) } { return :direct }
  if any each in board { is_sound(each, level(each, block)) } { :leakage } else { :quiet }
}

// How long the board heard this kind of sound for, in a turn's blocks before `end`.
pub spec fn time_with(
  sound: BoardSound,
  podium: Track,
  board: [Track],
  turn: Period,
  end: Int,
) -> Int {
  decreases end

  if end <= turn.first_block() { return 0 }
  time_with(sound, podium, board, turn, end - 1)
    + if board_sound(podium, board, turn, end - 1) == sound { turn.ms_in(end - 1) } else { 0 }
}

// Whether the board's own sound fills the time from `from_ms` to `to_ms`, which is inside the turn.
pub spec fn board_talks(
  podium: Track,
  board: [Track],
  turn: Period,
  from_ms: Int,
  to_ms: Int,
) -> Bool {
  turn.start_ms <= from_ms < to_ms <= turn.end_ms
    and every block in from_ms / 20..to_ms.ceil_div(20) {
      board_sound(podium, board, turn, block) == :direct
    }
}

// The next three rules have to hold however leakage is measured.

// However much leakage was measured, a member who's about as loud as the speaker is heard.
pub proof fn loud_talk_is_direct(
  podium: Track,
  board: [Track],
  member: Size,
  turn: Period,
  block: Size,
) {
  require member < board.size, block >= turn.first_block()
  require is_sound(board[member], level(board[member], block))
  require every earlier in 0..block + 1 {
    level(board[member], block) - extra_gain(podium, board[member])
      > level(podium, earlier) - 6 * (block - earlier) - 30
  }

  claim board_sound(podium, board, turn, block) == :direct

  spec start = max(turn.first_block() - 151, 0)
  spec bound = level(board[member], block) - extra_gain(podium, board[member]) + 30
  prove every at in start..block + 1 { echo(podium, start, at) < bound + 6 * (block - at) }
}

// Speakers can't interrupt themselves. Here a microphone has nothing but noise and the podium's
// sound, which is `loss` softer there, or up to 9 dB less than that, and always 3 dB softer.
pub proof fn steady_leakage_is_never_direct(
  podium: Track,
  microphone: Track,
  turn: Period,
  loss: Int,
) {
  require every block in turn.first_block()..turn.end_block() {
    (is_muted(microphone, level(microphone, block))
        or level(microphone, block) >= level(podium, block) - loss)
      and (not is_sound(microphone, level(microphone, block))
        or level(microphone, block)
          <= level(podium, block) + min(90 - loss, extra_gain(podium, microphone) - 30))
  }

  claim every block in turn.first_block()..turn.end_block() {
    not hears_direct(podium, microphone, turn, block)
  }

  prove every frames in 0..frame_count(turn) + 1 {
    every sample in leakage_samples(podium, microphone, turn, frames) { -loss <= sample <= 903 }
  }

  prove every frames in 0..frame_count(turn) + 1 {
    every sample in samples_with_sound(podium, microphone, turn, frames) { -loss <= sample <= 903 }
  }

  spec samples = leakage_samples(podium, microphone, turn, frame_count(turn))
  spec with_sound = samples_with_sound(podium, microphone, turn, frame_count(turn))
  if samples.size > 0 { quartile_is_at_least(samples, -903, -loss) }
  if with_sound.size > 0 { quartile_is_at_least(with_sound, -903, -loss) }
}

// Nor can they by making a noise that only the podium's microphone hears. Here the leakage is just
// as steady, but only in the frames that hold sound on the microphone, which are over half of those
// that measure it. The podium may have anything in the rest.
pub proof fn podium_noise_never_makes_leakage_direct(
  podium: Track,
  microphone: Track,
  turn: Period,
  loss: Int,
) {
  require 2 * samples_with_sound(podium, microphone, turn, frame_count(turn)).size
    > leakage_samples(podium, microphone, turn, frame_count(turn)).size
  require every frame in 0..frame_count(turn) {
    not is_sound(microphone, frame_peak(microphone, turn, frame))
      or frame_peak(microphone, turn, frame) >= frame_peak(podium, turn, frame) - loss
  }

  require every block in turn.first_block()..turn.end_block() {
    not is_sound(microphone, level(microphone, block))
      or level(microphone, block)
        <= level(podium, block) + min(90 - loss, extra_gain(podium, microphone) - 30)
  }

  claim every block in turn.first_block()..turn.end_block() {
    not hears_direct(podium, microphone, turn, block)
  }

  prove every frames in 0..frame_count(turn) + 1 {
    every sample in samples_with_sound(podium, microphone, turn, frames) { -loss <= sample <= 903 }
  }

  quartile_is_at_least(samples_with_sound(podium, microphone, turn, frame_count(turn)), -903, -loss)
}

proof fn quartile_is_at_least(samples: [Int], low: Int, least: Int) {
  require least <= 903, every sample in samples { sample >= least }
  decreases 903 - low
  claim lower_quartile(samples, low) >= least

  if low < 903 { quartile_is_at_least(samples, low + 1, least) }
}
