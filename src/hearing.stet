// Marks the sound at the board's microphones as leakage from the podium, or as the board's own.
import ./board_sound { Block, BoardSound, Place }
import ./decibels { Decibels, Level, muted }
import ./echoes { echo_blocks }
import ./leakage { are_levels, are_peaks, least_lead }
import ./levels { block_ms, frame_peaks }
import ./periods { Period }
import ./sound_rules as rules
import ./track { Track }

// How much louder than its measured level leakage may get, as the speaker moves or changes pitch.
const leakage_margin: Decibels = 9.0

// The margin is narrower just after a microphone's sound has passed the wide one. Otherwise the
// softer syllables of someone who talks over the speaker would be taken for leakage.
const talking_margin: Decibels = 3.0
const talking_blocks = 300 / block_ms

// A board microphone, as it compares with the podium's during one turn.
type Microphone {
  sound_from: Decibels,
  extra_gain: Decibels,
  leakage: Decibels,  // How loudly it hears the speaker, relative to the podium's microphone.
}

// What the board's microphones heard in each block of a turn.
pub data Hearing {
  blocks: List<Block>,

  // The level of the board's own sound at the podium's gain, in tenths. It isn't a Level, since a
  // gain can put it over full scale, or under digital silence.
  loudest_direct: List<i16>,
}

// Hearing a turn takes its own levels, and the podium's for as long before it as an echo lasts.
pub spec fn has_levels(podium: Track, board: [Track], turn: Period) -> Bool {
  podium.kept.keeps(max(turn.first_block() - echo_blocks, 0), turn.end_block())
    and every each in board { each.kept.keeps(turn.first_block(), turn.end_block()) }
}

pub spec fn are_blocks_of(blocks: [Block], podium: Track, board: [Track], turn: Period) -> Bool {
  blocks.size == turn.end_block() - turn.first_block() and every at, block in blocks {
    block.board == rules.board_sound(podium, board, turn, turn.first_block() + at)
      and block.ms == turn.ms_in(turn.first_block() + at)
  }
}

pub fn hear_board(podium: Track, board: [Track], turn: Period) -> Hearing {
  proved require has_levels(podium, board, turn)
  claim are_blocks_of(result.blocks, podium, board, turn)
  claim result.blocks.sum(block => Int(block.ms)) == turn.end_ms - turn.start_ms

  (first, end) = (turn.first_block(), turn.end_block())
  podium_peaks = frame_peaks(podium.levels(first, end))
  podium_echoes = echoes.of_podium(podium, first, end)
  var sounds = List.filled(end - first, BoardSound.quiet)
  var loudest_direct = List.filled(end - first, i16(muted.units))
  var loudest = List<Place?>.filled(end - first, none)
  for done, each in board {
    invariant sounds.size == end - first and every at, sound in sounds {
      (sound == :direct)
        == any i in 0..done { rules.hears_direct(podium, board[i], turn, first + at) }
    }

    invariant every at, sound in sounds {
      (sound != :quiet)
        == any i in 0..done { rules.is_sound(board[i], rules.level(board[i], first + at)) }
    }

    heard = each.levels(first, end)
    microphone = calibrate(podium, podium_peaks, each, heard, turn)
    prove every at in 0..heard.size {
      microphone.exceeds_leakage(heard[at], podium_echoes[at], leakage_margin)
          == rules.exceeds_leakage(podium, each, turn, first + at, 90)
        and microphone.exceeds_leakage(heard[at], podium_echoes[at], talking_margin)
          == rules.exceeds_leakage(podium, each, turn, first + at, 30)
    }

    microphone.mark_sound(heard, edit sounds)
    microphone.mark_direct(
      Place(done),
      heard,
      podium_echoes,
      edit sounds,
      edit loudest_direct,
      edit loudest,
    )
  }

  Hearing { blocks: blocks_of(turn, sounds, loudest), loudest_direct }
}

fn blocks_of(turn: Period, sounds: [BoardSound], loudest: [Place?]) -> List<Block> {
  require sounds.size == turn.end_block() - turn.first_block(), loudest.size == sounds.size
  claim result.sum(block => Int(block.ms)) == turn.end_ms - turn.start_ms
  claim result.size == sounds.size and every at, block in result {
    block.board == sounds[at] and block.ms == turn.ms_in(turn.first_block() + at)
  }

  (first, end) = (turn.first_block(), turn.end_block())
  var blocks = List<Block>()
  blocks.reserve(end - first)
  for at in first..end {
    invariant blocks.sum(block => Int(block.ms))
      == min(max(at * block_ms, turn.start_ms), turn.end_ms) - turn.start_ms

    blocks.push(Block {
      ms: u8(min((at + 1) * block_ms, turn.end_ms) - max(at * block_ms, turn.start_ms)),
      board: sounds[at - first],
      loudest: loudest[at - first],
    })
  }

  blocks
}

fn calibrate(
  podium: Track,
  podium_peaks: [Level],
  board: Track,
  heard: [Level],
  turn: Period,
) -> Microphone {
  proved require are_peaks(podium_peaks, podium, turn) and are_levels(heard, board, turn)
  claim result.sound_from.units == board.background.units + 100
  claim result.extra_gain.units == rules.extra_gain(podium, board)
  claim result.leakage.units == rules.leakage(podium, board, turn)

  Microphone {
    sound_from: board.sound_from(),
    extra_gain: leakage.extra_gain(podium, board),
    leakage: leakage.measure(podium, podium_peaks, board, heard, turn),
  }
}

// Any sound is leakage until it's found to be direct.
simd fn Microphone.mark_sound(self, heard: [Level], edit sounds: [BoardSound]) {
  require sounds.size == heard.size, muted <= @sound_from <= 10.0

  // Leakage doesn't add up to direct sound, however many microphones hear it.
  claim every at, level in heard {
    sounds[at]
      == if (old sounds)[at] == :quiet and level.decibels() >= @sound_from {
        :leakage
      } else {
        (old sounds)[at]
      }
  }

  sound_from = u16((@sound_from - muted).units)
  for at, level in heard {
    is_first_sound = (sounds[at] == :quiet) & (u16(level) >= sound_from)
    sounds[at] = if is_first_sound { :leakage } else { sounds[at] }
  }
}

// How far this microphone's sound may be over the podium's echo, and still be leakage.
fn Microphone.most_leakage(self, margin: Decibels) -> Decibels {
  min(@leakage + margin, @extra_gain - least_lead)
}

spec fn Microphone.exceeds_leakage(self, level: Level, echo: Level, margin: Decibels) -> Bool {
  most = min(@leakage.units + margin.units, @extra_gain.units - least_lead.units)
  level.decibels() >= @sound_from and Int(level) > Int(echo) + most
}

// Whether any of the last blocks before `end`, back to `first`, passed the wide margin.
spec fn Microphone.was_loud(self, heard: [Level], echoes: [Level], first: Int, end: Int) -> Bool {
  require echoes.size == heard.size, end <= heard.size

  any at in max(first, 0)..end { @exceeds_leakage(heard[at], echoes[at], leakage_margin) }
}

spec fn Microphone.is_direct(self, heard: [Level], echoes: [Level], at: Int) -> Bool {
  require echoes.size == heard.size, 0 <= at < heard.size

  @exceeds_leakage(heard[at], echoes[at], talking_margin)
    and @was_loud(heard, echoes, at - talking_blocks, at + 1)
}

fn Microphone.mark_direct(
  self,
  place: Place,
  heard: [Level],
  podium_echoes: [Level],
  edit sounds: [BoardSound],
  edit loudest_direct: [i16],
  edit loudest: [Place?],
) {
  require podium_echoes.size == heard.size,
    sounds.size == heard.size,
    loudest_direct.size == heard.size,
    loudest.size == heard.size

  // Just the sound that passes the wide margin, or the narrow one soon after that, becomes direct.
  claim every at in 0..heard.size {
    sounds[at] == if @is_direct(heard, podium_echoes, at) { :direct } else { (old sounds)[at] }
  }

  (wide, narrow) = (@most_leakage(leakage_margin), @most_leakage(talking_margin))
  var talking_until = 0  // The narrow margin applies before this block.
  for at in 0..heard.size {
    spec last_loud = talking_until - 1 - talking_blocks

    invariant talking_until == 0
      or (0 <= last_loud < at
        and @exceeds_leakage(heard[last_loud], podium_echoes[last_loud], leakage_margin))
    invariant not @was_loud(heard, podium_echoes, last_loud + 1, at)

    level = heard[at].decibels()
    lead = level - podium_echoes[at].decibels()

    // This takes one branch, which is seldom taken, where `and` would follow every word and pause.
    if (level >= @sound_from) & (lead > narrow) {
      if lead > wide { talking_until = at + 1 + talking_blocks }
      if at < talking_until {
        sounds[at] = :direct

        // A tie stays with the microphone that was marked first.
        own = i16((level - @extra_gain).units)
        if loudest[at] is none or own > loudest_direct[at] {
          (loudest[at], loudest_direct[at]) = (place, own)
        }
      }
    }
  }
}
