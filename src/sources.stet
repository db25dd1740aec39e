// Works out where the sound in each block of a turn came from, by comparing the microphones.
import ./decibels { Decibels, muted }
import ./levels { block_ms }
import ./track { Track, span_peaks }
import ./turns { Turn }

// Leakage arrives late and lingers, so it's compared with an echo of its source, which fades by
// this much in each block. That's 60 dB in two seconds, as in a gym.
const echo_fade: Decibels = 0.6

// After this many blocks, nothing is left of even the loudest sound's echo.
const echo_blocks = (-muted).units.ceil_div(echo_fade.units)

// A span is a sample of leakage only if the podium leads by at least this much.
const sample_lead: Decibels = 6.0

// How much louder than its measured level leakage may get, as the speaker moves or changes pitch.
const leakage_margin: Decibels = 9.0

// The margin is narrower just after a microphone's sound has passed the wide one. Otherwise the
// softer syllables of someone who talks over the speaker would be taken for leakage.
const talking_margin: Decibels = 3.0
const talking_blocks = 300 / block_ms

// Sound is never leakage unless its source leads by at least this much.
const least_lead: Decibels = 3.0

// What the board's microphones heard. It's `direct` if any of them heard a sound of its own.
pub type BoardSound = quiet | leakage | direct

pub data Block {
  ms: BlockMs,  // This is less than a whole block where the turn starts or ends inside one.
  board: BoardSound,
  podium_is_direct: Bool,
}

type BlockMs = Int where 0 < it <= block_ms

// A board microphone, as it compares with the podium's during one turn.
type Microphone {
  track: read Track,
  extra_gain: Decibels,
  leakage: Decibels,        // How loudly it hears the speaker, relative to the podium's microphone.
  talking_until: Size = 0,  // The narrow margin applies before this block.
}

pub fn classify(podium: Track, board: [Track], turn: Turn) -> List<Block> {
  require turn.end_ms <= podium.length_ms, board.all(each => turn.end_ms <= each.length_ms)
  claim result.sum(block => block.ms) == turn.end_ms - turn.start_ms

  (first, end) = (turn.start_ms / block_ms, turn.end_ms.ceil_div(block_ms))
  var microphones = board.map(each => calibrate(podium, each, first, end))
  var blocks = List<Block>(), podium_echo = echo_before(podium, first), board_echo = muted
  for at in first..end {
    invariant blocks.sum(block => block.ms)
      == min(max(at * block_ms, turn.start_ms), turn.end_ms) - turn.start_ms

    level = podium.levels[at].decibels()
    podium_echo = next_echo(podium_echo, level)
    for edit microphone in microphones { microphone.notice_talk(at, podium_echo) }
    board_echo = next_echo(board_echo, loudest_direct(microphones, at, podium_echo))
    blocks.push(Block {
      ms: min((at + 1) * block_ms, turn.end_ms) - max(at * block_ms, turn.start_ms),
      board: board_sound(microphones, at, podium_echo),
      podium_is_direct: podium.is_sound(level) and level > board_echo - least_lead,
    })
  }

  blocks
}

// Leakage is measured again for each turn, because more of a voice leaks when the speaker stands
// back from the podium. Crosstalk can only raise a sample, so this goes by their lower quartile.
fn calibrate(podium: Track, board: Track, first: Size, end: Size) -> Microphone {
  gain = extra_gain(podium, board)
  board_peaks = span_peaks(board.levels[first..end])
  var samples = List<Decibels>()
  for span, source in span_peaks(podium.levels[first..end]) {
    leaked = board_peaks[span]
    if podium.is_sound(source) and leaked != muted and leaked - gain <= source - sample_lead {
      samples.push(leaked - source)
    }
  }

  // With no samples, assume the most leakage that there can be.
  leakage = samples.sorted().get(samples.size / 4) else (gain - least_lead)
  Microphone { track: board, extra_gain: gain, leakage }
}

// How far a board microphone is turned up beyond the podium's, judging by the room's noise in each.
// A quieter background isn't taken as less gain, since a hissing podium microphone looks the same,
// and its speaker's leakage would then pass for the board's own speech.
fn extra_gain(podium: Track, board: Track) -> Decibels {
  if podium.background == muted { return 0.0 }  // The podium has no noise to compare with.
  max(board.background - podium.background, 0.0)
}

fn next_echo(echo: Decibels, level: Decibels) -> Decibels { max(echo - echo_fade, level) }

fn echo_before(podium: Track, block: Size) -> Decibels {
  var echo = muted
  for level in podium.levels[..block].last_items(echo_blocks) {
    echo = next_echo(echo, level.decibels())
  }

  echo
}

fn Microphone.exceeds_leakage(self, at: Size, podium_echo: Decibels, margin: Decibels) -> Bool {
  @track.levels[at].decibels() > podium_echo + min(@leakage + margin, @extra_gain - least_lead)
}

fn Microphone.notice_talk(edit self, at: Size, podium_echo: Decibels) {
  if @track.is_sound(@track.levels[at].decibels())
      and @exceeds_leakage(at, podium_echo, leakage_margin) {
    @talking_until = at + 1 + talking_blocks
  }
}

fn Microphone.sound(self, at: Size, podium_echo: Decibels) -> BoardSound {
  if not @track.is_sound(@track.levels[at].decibels()) { return :quiet }
  margin = if at < @talking_until { talking_margin } else { leakage_margin }
  if @exceeds_leakage(at, podium_echo, margin) { :direct } else { :leakage }
}

fn board_sound(microphones: [Microphone], at: Size, podium_echo: Decibels) -> BoardSound {
  // Leakage doesn't add up to direct sound, however many microphones hear it.
  claim (result == :direct) == microphones.any(each => each.sound(at, podium_echo) == :direct)
  claim (result == :quiet) == microphones.all(each => each.sound(at, podium_echo) == :quiet)

  var heard: BoardSound = :quiet
  for microphone in microphones {
    match microphone.sound(at, podium_echo) {
      :direct => return :direct
      :leakage => heard = :leakage
      :quiet => {}
    }
  }

  heard
}

// The level of the board's own sound, at the podium's gain.
fn loudest_direct(microphones: [Microphone], at: Size, podium_echo: Decibels) -> Decibels {
  var loudest = muted
  for microphone in microphones {
    if microphone.sound(at, podium_echo) == :direct {
      loudest = max(loudest, microphone.track.levels[at].decibels() - microphone.extra_gain)
    }
  }

  loudest
}
