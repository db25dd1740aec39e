// Works out where the sound in each block of a turn came from, by comparing the microphones.
import ./decibels { Decibels, Level, muted, to_level }
import ./levels { block_ms, blocks_per_frame, frame_peaks }
import ./periods { Period }
import ./sound_rules as rules
import ./tally
import ./time_rules
import ./track { Track }

// Leakage arrives late and lingers, so it's compared with an echo of its source, which fades by
// this much in each block. That's 60 dB in two seconds, as in a gym.
const echo_fade: Decibels = 0.6

// After this many blocks, nothing is left of even the loudest sound's echo.
pub const echo_blocks = (-muted).units.ceil_div(echo_fade.units)

// Board sound that's too brief to interrupt hides the speaker for only this long after it ends.
const brief_echo_blocks = 100 / block_ms

// A frame is a sample of leakage only if the podium leads by at least this much.
const sample_lead: Decibels = 6.0

// How much louder than its measured level leakage may get, as the speaker moves or changes pitch.
const leakage_margin: Decibels = 9.0

// The margin is narrower just after a microphone's sound has passed the wide one. Otherwise the
// softer syllables of someone who talks over the speaker would be taken for leakage.
const talking_margin: Decibels = 3.0
const talking_blocks = 300 / block_ms

// Sound is never leakage unless its source leads by at least this much.
const least_lead: Decibels = 3.0

// What the board's microphones heard. It's `direct` if any of them heard a sound of its own.
pub type BoardSound = quiet | leakage | direct

pub data Block {
  ms: BlockMs,  // This is less than a whole block where the turn starts or ends inside one.
  board: BoardSound,
  podium_is_direct: Bool,
  loudest: Place? = none,  // The microphone with the loudest direct sound, allowing for gain.
}

type BlockMs = u8 where 0 < it <= block_ms

// A microphone's position among the board's tracks.
pub type Place = u32

// A board microphone, as it compares with the podium's during one turn.
type Microphone {
  sound_from: Decibels,
  extra_gain: Decibels,
  leakage: Decibels,  // How loudly it hears the speaker, relative to the podium's microphone.
}

// What the board's microphones heard in each block of a turn.
type Hearing {
  sounds: List<BoardSound>,

  // The level of the board's own sound at the podium's gain, in tenths. It isn't a Level, since a
  // gain can put it over full scale, or under digital silence.
  loudest_direct: List<i16>,
  loudest: List<Place?>,
}

// Classifying a turn takes its own levels, and the podium's for as long before it as an echo lasts.
pub spec fn has_levels(podium: Track, board: [Track], turn: Period) -> Bool {
  podium.kept.keeps(max(turn.first_block() - echo_blocks, 0), turn.end_block())
    and every each in board { each.kept.keeps(turn.first_block(), turn.end_block()) }
}

pub spec fn are_blocks_of(blocks: [Block], podium: Track, board: [Track], turn: Period) -> Bool {
  blocks.size == turn.end_block() - turn.first_block() and every at, block in blocks {
    block.board == rules.board_sound(podium, board, turn, turn.first_block() + at)
      and block.ms == turn.ms_in(turn.first_block() + at)
  }
}

pub fn classify(
  podium: Track,
  board: [Track],
  turn: Period,
  min_interruption_ms: Size,
) -> List<Block> {
  require turn.end_ms <= podium.length_ms, board.all(each => turn.end_ms <= each.length_ms)
  proved require has_levels(podium, board, turn)
  claim result.sum(block => Int(block.ms)) == turn.end_ms - turn.start_ms

  // Each of the turn's blocks has what the rules say that the board heard.
  claim are_blocks_of(result, podium, board, turn)

  // The podium's sound is the speaker's voice, unless the board's own sound may hide it.
  claim every at, block in result {
    has_sound = rules.is_sound(podium, rules.level(podium, turn.first_block() + at))
    block.podium_is_direct == has_sound
      or (has_sound and time_rules.may_hide_voice(result, min_interruption_ms, at))
  }

  (first, end) = (turn.first_block(), turn.end_block())
  hearing = hear_board(podium, board, turn)
  var blocks = List<Block>()
  blocks.reserve(end - first)
  for at in first..end {
    invariant blocks.sum(block => Int(block.ms))
      == min(max(at * block_ms, turn.start_ms), turn.end_ms) - turn.start_ms
    invariant blocks.size == at - first and every i, block in blocks {
      block.board == hearing.sounds[i] and block.ms == turn.ms_in(first + i)
    }

    blocks.push(Block {
      ms: u8(min((at + 1) * block_ms, turn.end_ms) - max(at * block_ms, turn.start_ms)),
      board: hearing.sounds[at - first],
      podium_is_direct: false,
      loudest: hearing.loudest[at - first],
    })
  }

  podium_levels = podium.levels(first, end)
  hiding = board_echoes(blocks, hearing.loudest_direct, min_interruption_ms)
  spec unmarked = blocks
  for at, edit block in blocks {
    level = podium_levels[at].decibels()
    block.podium_is_direct = podium.is_sound(level) & (level > hiding[at] - least_lead)
  }

  proof time_rules.hiding_ignores_the_podium(unmarked, blocks, min_interruption_ms)
  blocks
}

// The echo of the board's own sound in each block, which the speaker's voice has to stand out from.
// An interruption's fades away. That of any other unbroken sound is cut off soon after it ends.
fn board_echoes(
  blocks: [Block],
  loudest_direct: [i16],
  min_interruption_ms: Size,
) -> List<Decibels> {
  claim result.size == blocks.size and every at, echo in result {
    echo == muted or time_rules.may_hide_voice(blocks, min_interruption_ms, at)
  }

  interrupts = tally.board_talk(blocks, min_interruption_ms)
  var found = List.filled(blocks.size, muted), lasting = muted, brief = muted
  for at, block in blocks {
    invariant lasting == muted or any earlier in 0..at { interrupts[earlier] }

    level = Decibels.units(loudest_direct[at])
    lasting = next_echo(lasting, if interrupts[at] { level } else { muted })
    found[at] = max(found[at], lasting)
    if interrupts[at] or block.board != :direct {
      brief = muted
      continue
    }

    brief = next_echo(brief, level)
    for later in at..min(at + 1 + brief_echo_blocks, blocks.size) {
      found[later] = max(found[later], brief - echo_fade * (later - at))
    }
  }

  found
}

fn hear_board(podium: Track, board: [Track], turn: Period) -> Hearing {
  proved require has_levels(podium, board, turn)
  claim result.sounds.size == turn.end_block() - turn.first_block()
  claim every at, sound in result.sounds {
    sound == rules.board_sound(podium, board, turn, turn.first_block() + at)
  }

  (first, end) = (turn.first_block(), turn.end_block())
  podium_peaks = frame_peaks(podium.levels(first, end))
  podium_echoes = echoes(podium, first, end)
  var hearing = Hearing {
    sounds: List.filled(end - first, BoardSound.quiet),
    loudest_direct: List.filled(end - first, i16(muted.units)),
    loudest: List.filled(end - first, none),
  }

  for done, each in board {
    invariant hearing.sounds.size == end - first and every at, sound in hearing.sounds {
      (sound == :direct)
        == any i in 0..done { rules.hears_direct(podium, board[i], turn, first + at) }
    }

    invariant every at, sound in hearing.sounds {
      (sound != :quiet)
        == any i in 0..done { rules.is_sound(board[i], rules.level(board[i], first + at)) }
    }

    heard = each.levels(first, end)
    microphone = calibrate(podium, podium_peaks, each, heard, turn)
    prove every at in 0..heard.size {
      microphone.exceeds_leakage(heard[at], podium_echoes[at], leakage_margin)
          == rules.exceeds_leakage(podium, each, turn, first + at, 90)
        and microphone.exceeds_leakage(heard[at], podium_echoes[at], talking_margin)
          == rules.exceeds_leakage(podium, each, turn, first + at, 30)
    }

    microphone.mark_sound(heard, edit hearing.sounds)
    microphone.mark_direct(
      Place(done),
      heard,
      podium_echoes,
      edit hearing.sounds,
      edit hearing.loudest_direct,
      edit hearing.loudest,
    )
  }

  hearing
}

spec fn are_levels(found: [Level], track: Track, turn: Period) -> Bool {
  found.size == turn.end_block() - turn.first_block()
    and every at, level in found { level == track.kept.level(turn.first_block() + at) }
}

spec fn are_peaks(found: [Level], track: Track, turn: Period) -> Bool {
  found.size == rules.frame_count(turn) and every frame, peak in found {
    peak.decibels().units
      == rules.peak(track, rules.frame_first(turn, frame), rules.frame_end(turn, frame))
  }
}

// Leakage is measured again for each turn, because more of a voice leaks when the speaker stands
// back from the podium. Crosstalk can only raise a sample, so this goes by their lower quartile.
fn calibrate(
  podium: Track,
  podium_peaks: [Level],
  board: Track,
  heard: [Level],
  turn: Period,
) -> Microphone {
  proved require are_peaks(podium_peaks, podium, turn) and are_levels(heard, board, turn)
  claim result.sound_from.units == board.background.units + 100
  claim result.extra_gain.units == rules.extra_gain(podium, board)
  claim result.leakage.units == rules.leakage(podium, board, turn)

  (gain, board_peaks) = (extra_gain(podium, board), frame_peaks(heard))
  muted_up_to = to_level(board.muted_up_to())
  var samples = List<i16>(), with_sound = List<i16>()
  samples.reserve(podium_peaks.size)
  with_sound.reserve(podium_peaks.size)
  for frame, peak in podium_peaks {
    invariant samples.map(each => Int(each)) == rules.leakage_samples(podium, board, turn, frame)
    invariant with_sound.map(each => Int(each))
      == rules.samples_with_sound(podium, board, turn, frame)

    (source, leaked) = (peak.decibels(), board_peaks[frame].decibels())
    podium_leads = podium.is_sound(source) and leaked - gain <= source - sample_lead
    if podium_leads and was_on(heard, frame, muted_up_to) {
      sample = i16((leaked - source).units)
      samples.push(sample)
      if board.is_sound(leaked) { with_sound.push(sample) }
    }
  }

  leakage = if samples.is_empty() {
    gain - least_lead  // Assume the most leakage that there can be.
  } else if 2 * with_sound.size > samples.size {
    lower_quartile(with_sound)  // What it didn't hear may be papers, and not a voice.
  } else {
    lower_quartile(samples)
  }

  Microphone { sound_from: board.sound_from(), extra_gain: gain, leakage }
}

// A microphone that's muted for part of a frame may miss the loudest of the leakage.
fn was_on(heard: [Level], frame: Size, muted_up_to: Level) -> Bool {
  first = frame * blocks_per_frame
  heard[first..min(first + blocks_per_frame, heard.size)].all(level => level > muted_up_to)
}

// Takes differences between levels, in tenths. Bisecting their range is much quicker than a sort.
simd fn lower_quartile(tenths: [i16]) -> Decibels {
  claim result.units == rules.lower_quartile(tenths.map(each => Int(each)), -903)

  spec samples = tenths.map(each => Int(each))
  var low = i16(muted.units), high = i16(-muted.units)
  while low < high {
    invariant -903 <= low <= high <= 903
    invariant rules.lower_quartile(samples, -903) == rules.lower_quartile(samples, low)
    invariant high == 903 or samples.count(each => each <= Int(high)) > samples.size / 4

    middle = low + (high - low) / 2
    if tenths.count(each => each <= middle) > tenths.size / 4 {
      high = middle
    } else {
      prove every value in Int(low)..Int(middle) + 1 {
        samples.count(each => each <= value) <= samples.size / 4
      }

      prove every value in Int(low)..Int(middle) + 2 {
        rules.lower_quartile(samples, value) == rules.lower_quartile(samples, low)
      }

      low = middle + 1
    }
  }

  Decibels.units(low)
}

// How far a board microphone is turned up beyond the podium's. It's negative if it's turned down.
fn extra_gain(podium: Track, board: Track) -> Decibels {
  if board.given_gain is some(gain) { Decibels(gain) } else { guessed_gain(podium, board) }
}

// This goes by the room's noise in each microphone. A quieter background isn't taken as less gain,
// since a hissing podium microphone looks the same, and its speaker's leakage would then pass for
// the board's own speech.
fn guessed_gain(podium: Track, board: Track) -> Decibels {
  if podium.background == muted { return 0.0 }  // The podium has no noise to compare with.
  max(board.background - podium.background, 0.0)
}

fn next_echo(echo: Decibels, level: Decibels) -> Decibels { max(echo - echo_fade, level) }

// The podium's echo in each block from `first` to `end`.
fn echoes(podium: Track, first: Size, end: Size) -> List<Level> {
  proved require first <= end and podium.kept.keeps(max(first - echo_blocks, 0), end)
  claim result.size == end - first and every at, echo in result {
    echo.decibels().units == rules.echo(podium, max(first - echo_blocks, 0), first + at)
  }

  start = max(first - echo_blocks, 0)
  var found = podium.levels(start, end), echo = muted
  for at, edit level in found {
    invariant echo.units == rules.echo(podium, start, start + at - 1)
    invariant every i in 0..at {
      found[i].decibels().units == rules.echo(podium, start, start + i)
    }

    echo = next_echo(echo, level.decibels())
    level = to_level(echo)
  }

  found.remove_range(0, first - start)
  found
}

// Any sound is leakage until it's found to be direct.
simd fn Microphone.mark_sound(self, heard: [Level], edit sounds: [BoardSound]) {
  require sounds.size == heard.size, muted <= @sound_from <= 10.0

  // Leakage doesn't add up to direct sound, however many microphones hear it.
  claim every at, level in heard {
    sounds[at]
      == if (old sounds)[at] == :quiet and level.decibels() >= @sound_from {
        :leakage
      } else {
        (old sounds)[at]
      }
  }

  sound_from = u16((@sound_from - muted).units)
  for at, level in heard {
    is_first_sound = (sounds[at] == :quiet) & (u16(level) >= sound_from)
    sounds[at] = if is_first_sound { :leakage } else { sounds[at] }
  }
}

// How far this microphone's sound may be over the podium's echo, and still be leakage.
fn Microphone.most_leakage(self, margin: Decibels) -> Decibels {
  min(@leakage + margin, @extra_gain - least_lead)
}

spec fn Microphone.exceeds_leakage(self, level: Level, echo: Level, margin: Decibels) -> Bool {
  most = min(@leakage.units + margin.units, @extra_gain.units - least_lead.units)
  level.decibels() >= @sound_from and Int(level) > Int(echo) + most
}

// Whether any of the last blocks before `end`, back to `first`, passed the wide margin.
spec fn Microphone.was_loud(self, heard: [Level], echoes: [Level], first: Int, end: Int) -> Bool {
  require echoes.size == heard.size, end <= heard.size

  any at in max(first, 0)..end { @exceeds_leakage(heard[at], echoes[at], leakage_margin) }
}

spec fn Microphone.is_direct(self, heard: [Level], echoes: [Level], at: Int) -> Bool {
  require echoes.size == heard.size, 0 <= at < heard.size

  @exceeds_leakage(heard[at], echoes[at], talking_margin)
    and @was_loud(heard, echoes, at - talking_blocks, at + 1)
}

fn Microphone.mark_direct(
  self,
  place: Place,
  heard: [Level],
  podium_echoes: [Level],
  edit sounds: [BoardSound],
  edit loudest_direct: [i16],
  edit loudest: [Place?],
) {
  require podium_echoes.size == heard.size,
    sounds.size == heard.size,
    loudest_direct.size == heard.size,
    loudest.size == heard.size

  // Sound is direct if it passes the wide margin, and never unless it passes the narrow one.
  claim every at, level in heard {
    if @exceeds_leakage(level, podium_echoes[at], leakage_margin) { sounds[at] == :direct }
  }

  claim every at, level in heard {
    sounds[at] == (old sounds)[at]
      or (sounds[at] == :direct and @exceeds_leakage(level, podium_echoes[at], talking_margin))
  }

  claim every at in 0..heard.size {
    sounds[at] == if @is_direct(heard, podium_echoes, at) { :direct } else { (old sounds)[at] }
  }

  (wide, narrow) = (@most_leakage(leakage_margin), @most_leakage(talking_margin))
  var talking_until = 0  // The narrow margin applies before this block.
  for at in 0..heard.size {
    spec last_loud = talking_until - 1 - talking_blocks

    invariant talking_until == 0
      or (0 <= last_loud < at
        and @exceeds_leakage(heard[last_loud], podium_echoes[last_loud], leakage_margin))
    invariant not @was_loud(heard, podium_echoes, last_loud + 1, at)

    level = heard[at].decibels()
    lead = level - podium_echoes[at].decibels()

    // This takes one branch, which is seldom taken, where `and` would follow every word and pause.
    if (level >= @sound_from) & (lead > narrow) {
      if lead > wide { talking_until = at + 1 + talking_blocks }
      if at < talking_until {
        sounds[at] = :direct

        // A tie stays with the microphone that was marked first.
        own = i16((level - @extra_gain).units)
        if loudest[at] is none or own > loudest_direct[at] {
          (loudest[at], loudest_direct[at]) = (place, own)
        }
      }
    }
  }
}
