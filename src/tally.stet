// Divides a turn's time into speaking, silent, interrupted and excused.
import ./sources { Block }
import ./time_rules as rules

// A gap of up to this long is part of speech, as between two words.
const max_gap_ms = 300

// Less sound than this at the podium is a click or a bump.
const min_speech_ms = 100

pub type Category = speaking | silent | interrupted

pub data Tally {
  speaking_ms: Size = 0,
  silent_ms: Size = 0,
  interrupted_ms: Size = 0,
  excused_ms: Size = 0,
}

// The time that the sound showed to be interrupted, before any was excused.
pub spec fn Tally.heard_ms(self) -> Int { @interrupted_ms + @excused_ms }

pub fn Tally.excuse(edit self, ms: Size) {
  require ms <= @interrupted_ms

  @interrupted_ms -= ms
  @excused_ms += ms
}

// A stretch of the board's sound is ignored if it adds up to less than `min_interruption_ms`.
pub fn count(blocks: [Block], min_interruption_ms: Size) -> Tally {
  // The categories add up to the turn's length.
  claim result.speaking_ms + result.silent_ms + result.interrupted_ms
    == blocks.sum(block => Int(block.ms))
  claim result.excused_ms == 0

  // None of the interrupted time is leakage, and there's none unless the board made a sound.
  claim result.interrupted_ms
    <= blocks.sum(block => if block.board == :leakage { 0 } else { Int(block.ms) })
  claim if blocks.all(block => block.board != :direct) { result.interrupted_ms == 0 }

  // All of the time that the rules call interrupted or speaking is counted, and no more.
  claim result.interrupted_ms == rules.interrupted_ms(blocks, min_interruption_ms, blocks.size)
  claim result.speaking_ms == rules.speaking_ms(blocks, min_interruption_ms, blocks.size)

  categories = categorize(blocks, min_interruption_ms)
  var tally = Tally {}
  for at, block in blocks {
    invariant tally.interrupted_ms == rules.interrupted_ms(blocks, min_interruption_ms, at)
    invariant tally.speaking_ms == rules.speaking_ms(blocks, min_interruption_ms, at)

    match categories[at] {
      :speaking => tally.speaking_ms += block.ms
      :silent => tally.silent_ms += block.ms
      :interrupted => tally.interrupted_ms += block.ms
    }
  }

  tally
}

pub fn categorize(blocks: [Block], min_interruption_ms: Size) -> List<Category> {
  claim result.size == blocks.size

  // Leakage from the podium is never an interruption, even between a board member's words.
  claim every at, block in blocks {
    if block.board == :leakage { result[at] != :interrupted }
  }

  claim if blocks.all(block => block.board != :direct) { not result.has(:interrupted) }
  claim every at, found in result {
    (found == :interrupted) == rules.is_interrupted(blocks, min_interruption_ms, at)
      and (found == :speaking) == rules.is_speaking(blocks, min_interruption_ms, at)
  }

  board_talks = board_talk(blocks, min_interruption_ms)
  speaker_talks = talking(blocks, min_speech_ms, block => block.podium_is_direct)
  List.filled_by(blocks.size, at => {
    category(board_talks[at], blocks[at].board, blocks[at].podium_is_direct, speaker_talks[at])
  })
}

// Says of each block whether it's within a stretch of the board's talk that's long enough to count.
pub fn board_talk(blocks: [Block], min_interruption_ms: Size) -> List<Bool> {
  talking(blocks, min_interruption_ms, block => block.board == :direct)
}

table category(
  board_talks: Bool,
  board: sources.BoardSound,
  podium_is_direct: Bool,
  speaker_talks: Bool,
) -> Category {
  true | :direct | _     | _     => :interrupted
  true | :quiet  | false | _     => :interrupted  // a gap in the board's words that the speaker didn't use
  _    | _       | _     | true  => :speaking
  _    | _       | _     | false => :silent
}

// Says of each block whether it's within a stretch of talk. A stretch joins sounds across short
// gaps, and has at least `min_sound_ms` of sound, so that a row of clicks doesn't soon become one.
fn talking(blocks: [Block], min_sound_ms: Size, has_sound: pure fn(Block) -> Bool) -> List<Bool> {
  claim result.size == blocks.size
  claim if result.has(true) { blocks.any(block => has_sound(block)) }
  claim every at, is_marked in result {
    is_marked == rules.is_talk(blocks, has_sound, min_sound_ms, at)
  }

  var marks = List.filled(blocks.size, false), unmarked_from = 0, sound_ms = 0, gap_ms = 0
  spec var start = 0
  for at, block in blocks {
    invariant marks.size == blocks.size
      and sound_ms >= 0
      and gap_ms == rules.gap_ms(blocks, has_sound, at)

    // If there's talk going on, it began at `start`.
    invariant sound_ms == 0
      or (rules.goes_on(blocks, has_sound, start, at)
        and sound_ms
          == rules.sound_ms(blocks, has_sound, at) - rules.sound_ms(blocks, has_sound, start)
        and start <= unmarked_from <= at
        and every i in start..unmarked_from { marks[i] })
    invariant every first in 0..at {
      if rules.goes_on(blocks, has_sound, first, at) { sound_ms > 0 and start <= first }
    }

    // The marks are just those of the stretches that have ended so far.
    invariant every i, is_marked in marks {
      if is_marked { rules.is_talk(blocks, has_sound, min_sound_ms, i) }
    }

    invariant every end in 0..at + 1 {
      every first in 0..end {
        if rules.is_stretch(blocks, has_sound, min_sound_ms, first, end) {
          every i in first..end { marks[i] }
        }
      }
    }

    if not has_sound(block) {
      gap_ms += block.ms
      if gap_ms > max_gap_ms { sound_ms = 0 }
      continue
    }

    if sound_ms == 0 {
      unmarked_from = at
      spec start = at
    }

    (sound_ms, gap_ms) = (sound_ms + block.ms, 0)
    if sound_ms >= min_sound_ms {
      marks[unmarked_from..at + 1].fill(true)
      unmarked_from = at + 1
    }
  }

  marks
}
