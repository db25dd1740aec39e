// Joins a turn's sounds into stretches of talk.
import ./board_sound { Block }
import ./time_rules as rules

// A gap of up to this long is part of speech, as between two words.
const max_gap_ms = 300

// Less sound than this at the podium is a click or a bump.
const min_speech_ms = 100

// Says of each block whether it's within a stretch of the board's talk that's long enough to count.
pub fn of_board(blocks: [Block], min_interruption_ms: Size) -> List<Bool> {
  claim rules.marks_board_talk(result, blocks, min_interruption_ms)

  talking(blocks, min_interruption_ms, blocks.map(block => block.board == :direct))
}

// Says of each block whether it's within a stretch of the speaker's talk.
pub fn of_speaker(blocks: [Block], has_voice: [Bool]) -> List<Bool> {
  talking(blocks, min_speech_ms, has_voice)
}

// Says of each block whether it's within a stretch of talk. A stretch joins sounds across short
// gaps, and has at least `min_sound_ms` of sound, so that a row of clicks doesn't soon become one.
fn talking(blocks: [Block], min_sound_ms: Size, has_sound: [Bool]) -> List<Bool> {
  require has_sound.size == blocks.size
  claim result.size == blocks.size
  claim if result.has(true) { has_sound.has(true) }
  claim every at, is_marked in result {
    is_marked == rules.is_talk(blocks, has_sound, min_sound_ms, at)
  }

  var marks = List.filled(blocks.size, false), unmarked_from = 0, sound_ms = 0, gap_ms = 0
  spec var start = 0
  for at, block in blocks {
    invariant marks.size == blocks.size
      and sound_ms >= 0
      and gap_ms == rules.gap_ms(blocks, has_sound, at)

    // If there's talk going on, it began at `start`.
    invariant sound_ms == 0
      or (rules.goes_on(blocks, has_sound, start, at)
        and sound_ms
          == rules.sound_ms(blocks, has_sound, at) - rules.sound_ms(blocks, has_sound, start)
        and start <= unmarked_from <= at
        and every i in start..unmarked_from { marks[i] })
    invariant every first in 0..at {
      if rules.goes_on(blocks, has_sound, first, at) { sound_ms > 0 and start <= first }
    }

    // The marks are just those of the stretches that have ended so far.
    invariant every i, is_marked in marks {
      if is_marked { rules.is_talk(blocks, has_sound, min_sound_ms, i) }
    }

    invariant every end in 0..at + 1 {
      every first in 0..end {
        if rules.is_stretch(blocks, has_sound, min_sound_ms, first, end) {
          every i in first..end { marks[i] }
        }
      }
    }

    if not has_sound[at] {
      gap_ms += block.ms
      if gap_ms > max_gap_ms { sound_ms = 0 }
      continue
    }

    if sound_ms == 0 {
      unmarked_from = at
      spec start = at
    }

    (sound_ms, gap_ms) = (sound_ms + block.ms, 0)
    if sound_ms >= min_sound_ms {
      marks[unmarked_from..at + 1].fill(true)
      unmarked_from = at + 1
    }
  }

  marks
}
