// The plain version of src/sources.stet and the steps that it calls. It goes through a turn one
// block at a time.
import ./board_sound { Block, BoardSound }
import ./decibels { Decibels, muted }
import ./levels { block_ms }
import ./periods { Period }
import ./sources { Sources }

const echo_fade: Decibels = 0.6
const echo_blocks = (-muted).units.ceil_div(echo_fade.units)
const sample_lead: Decibels = 6.0
const leakage_margin: Decibels = 9.0
const talking_margin: Decibels = 3.0
const talking_blocks = 300 / block_ms
const least_lead: Decibels = 3.0

pub data Track { levels: List<Decibels>, background: Decibels, given_gain: Decibels? = none }

pub fn Track.is_sound(self, level: Decibels) -> Bool { level >= @background + 10.0 }

fn Track.is_muted(self, level: Decibels) -> Bool {
  level == muted or (level <= -75.0 and level <= @background - 10.0)
}

pub fn frame_peaks(levels: [Decibels]) -> List<Decibels> {
  levels.chunks(10).filter_map(frame => frame.max())
}

type Microphone {
  track: read Track,
  extra_gain: Decibels,
  leakage: Decibels,
  talking_until: Size = 0,
}

pub fn classify(podium: Track, board: [Track], turn: Period, min_interruption_ms: Size) -> Sources {
  (first, end) = (turn.start_ms / block_ms, turn.end_ms.ceil_div(block_ms))
  var microphones = board.map(each => calibrate(podium, each, first, end))
  var blocks = List<Block>(), podium_echo = echo_before(podium, first), own = List<Decibels>()
  for at in first..end {
    podium_echo = next_echo(podium_echo, podium.levels[at])
    for edit microphone in microphones { microphone.notice_talk(at, podium_echo) }
    own.push(loudest_direct(microphones, at, podium_echo))
    blocks.push(Block {
      ms: u8(min((at + 1) * block_ms, turn.end_ms) - max(at * block_ms, turn.start_ms)),
      board: board_sound(microphones, at, podium_echo),
      loudest: loudest_place(microphones, at, podium_echo),
    })
  }

  board_talks = board_talk(blocks, min_interruption_ms)
  voice = podium.levels[first..end]
  var has_voice = voice.map(level => podium.is_sound(level))
  hide_voice(edit has_voice, blocks, board_talks, voice, own)
  Sources(blocks, has_voice, board_talks, min_interruption_ms)
}

// First groups the blocks that have direct sound, and then judges each group.
pub fn board_talk(blocks: [Block], min_sound_ms: Size) -> List<Bool> {
  var groups = List<List<Int>>(), previous: Int? = none
  for at, block in blocks {
    if block.board != :direct { continue }
    is_near = previous is some(last) and blocks[last + 1..at].sum(each => Int(each.ms)) <= 300
    if is_near { groups[groups.size - 1].push(at) } else { groups.push([at]) }
    previous = at
  }

  groups.retain(group => group.sum(at => Int(blocks[at].ms)) >= min_sound_ms)
  List.filled_by(blocks.size, at => groups.any(group => group[0] <= at <= group[group.size - 1]))
}

// Each block of the board's own sound hides any voice that's 3 dB under its echo. If it isn't part
// of an interruption, it does so only until 100 ms after that sound has ended.
fn hide_voice(
  edit has_voice: [Bool],
  blocks: [Block],
  board_talks: [Bool],
  voice: [Decibels],
  own: [Decibels],
) {
  for source in 0..blocks.size {
    if blocks[source].board != :direct { continue }
    var echo = own[source], after_ms = 0
    for at in source..blocks.size {
      if after_ms > 0 or blocks[at].board != :direct { after_ms += block_ms }
      if echo < muted or (after_ms > 100 and not board_talks[source]) { break }
      if voice[at] <= echo - least_lead { has_voice[at] = false }
      echo -= echo_fade
    }
  }
}

fn calibrate(podium: Track, board: Track, first: Size, end: Size) -> Microphone {
  gain = extra_gain(podium, board)
  board_peaks = frame_peaks(board.levels[first..end])
  var measuring = List<(Decibels, Bool)>()
  for frame, source in frame_peaks(podium.levels[first..end]) {
    leaked = board_peaks[frame]
    blocks = board.levels[first..end][10 * frame..].first_items(10)
    was_on = not blocks.any(level => board.is_muted(level))
    if podium.is_sound(source) and was_on and leaked - gain <= source - sample_lead {
      holds_sound = blocks.any(level => board.is_sound(level))
      measuring.push((leaked - source, holds_sound))
    }
  }

  if measuring.count(frame => frame.1) > measuring.size / 2 { measuring.retain(frame => frame.1) }
  samples = measuring.map(frame => frame.0)
  leakage = samples.sorted().get(samples.size / 4) else (gain - least_lead)
  Microphone { track: board, extra_gain: gain, leakage }
}

fn extra_gain(podium: Track, board: Track) -> Decibels {
  if board.given_gain is some(gain) { return gain }
  if podium.background == muted { return 0.0 }
  max(board.background - podium.background, 0.0)
}

fn next_echo(echo: Decibels, level: Decibels) -> Decibels { max(echo - echo_fade, level) }

fn echo_before(podium: Track, block: Size) -> Decibels {
  var echo = muted
  for level in podium.levels[..block].last_items(echo_blocks) { echo = next_echo(echo, level) }
  echo
}

fn Microphone.exceeds_leakage(self, at: Size, podium_echo: Decibels, margin: Decibels) -> Bool {
  @track.levels[at] > podium_echo + min(@leakage + margin, @extra_gain - least_lead)
}

fn Microphone.notice_talk(edit self, at: Size, podium_echo: Decibels) {
  if @track.is_sound(@track.levels[at]) and @exceeds_leakage(at, podium_echo, leakage_margin) {
    @talking_until = at + 1 + talking_blocks
  }
}

fn Microphone.sound(self, at: Size, podium_echo: Decibels) -> BoardSound {
  if not @track.is_sound(@track.levels[at]) { return :quiet }
  margin = if at < @talking_until { talking_margin } else { leakage_margin }
  if @exceeds_leakage(at, podium_echo, margin) { :direct } else { :leakage }
}

fn board_sound(microphones: [Microphone], at: Size, podium_echo: Decibels) -> BoardSound {
  var heard: BoardSound = :quiet
  for microphone in microphones {
    match microphone.sound(at, podium_echo) {
      :direct => return :direct
      :leakage => heard = :leakage
      :quiet => {}
    }
  }

  heard
}

fn loudest_direct(microphones: [Microphone], at: Size, podium_echo: Decibels) -> Decibels {
  var loudest = muted
  for microphone in microphones {
    if microphone.sound(at, podium_echo) == :direct {
      loudest = max(loudest, microphone.track.levels[at] - microphone.extra_gain)
    }
  }

  loudest
}

fn loudest_place(microphones: [Microphone], at: Size, podium_echo: Decibels) -> u32? {
  var direct = List<(Decibels, u32)>()
  for place, microphone in microphones {
    if microphone.sound(at, podium_echo) == :direct {
      direct.push((microphone.extra_gain - microphone.track.levels[at], u32(place)))
    }
  }

  direct.sorted().first()?.1
}
