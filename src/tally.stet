// Divides a turn's time into speaking, silent and interrupted.
import ./sources { Block }

// A gap of up to this long is part of speech, as between two words.
const max_gap_ms = 300

// Less sound than this at the podium is a click or a bump.
const min_speech_ms = 100

type Category = speaking | silent | interrupted

pub data Tally { speaking_ms: Size = 0, silent_ms: Size = 0, interrupted_ms: Size = 0 }

// A stretch of the board's sound is ignored if it adds up to less than `min_interruption_ms`.
pub fn count(blocks: [Block], min_interruption_ms: Size) -> Tally {
  // The categories add up to the turn's length.
  claim result.speaking_ms + result.silent_ms + result.interrupted_ms
    == blocks.sum(block => Int(block.ms))

  // None of the interrupted time is leakage, and there's none unless the board made a sound.
  claim result.interrupted_ms
    <= blocks.sum(block => if block.board == :leakage { 0 } else { Int(block.ms) })
  claim if blocks.all(block => block.board != :direct) { result.interrupted_ms == 0 }

  categories = categorize(blocks, min_interruption_ms)
  var tally = Tally {}
  for at, block in blocks {
    match categories[at] {
      :speaking => tally.speaking_ms += block.ms
      :silent => tally.silent_ms += block.ms
      :interrupted => tally.interrupted_ms += block.ms
    }
  }

  tally
}

fn categorize(blocks: [Block], min_interruption_ms: Size) -> List<Category> {
  claim result.size == blocks.size

  // Leakage from the podium is never an interruption, even between a board member's words.
  claim every at, block in blocks {
    if block.board == :leakage { result[at] != :interrupted }
  }

  claim if blocks.all(block => block.board != :direct) { not result.has(:interrupted) }

  board_talks = talking(blocks, min_interruption_ms, block => block.board == :direct)
  speaker_talks = talking(blocks, min_speech_ms, block => block.podium_is_direct)
  List.filled_by(blocks.size, at => {
    category(board_talks[at], blocks[at].board, blocks[at].podium_is_direct, speaker_talks[at])
  })
}

table category(
  board_talks: Bool,
  board: sources.BoardSound,
  podium_is_direct: Bool,
  speaker_talks: Bool,
) -> Category {
  true | :direct | _     | _     => :interrupted
  true | :quiet  | false | _     => :interrupted  // a gap in the board's words that the speaker didn't use
  _    | _       | _     | true  => :speaking
  _    | _       | _     | false => :silent
}

// Says of each block whether it's within a stretch of talk. A stretch joins sounds across short
// gaps, and has at least `min_sound_ms` of sound, so that a row of clicks doesn't soon become one.
fn talking(blocks: [Block], min_sound_ms: Size, has_sound: pure fn(Block) -> Bool) -> List<Bool> {
  claim result.size == blocks.size
  claim if result.has(true) { blocks.any(block => has_sound(block)) }

  var marks = List.filled(blocks.size, false), unmarked_from = 0, sound_ms = 0, gap_ms = 0
  for at, block in blocks {
    if not has_sound(block) {
      gap_ms += block.ms
      if gap_ms > max_gap_ms { sound_ms = 0 }
      continue
    }

    if sound_ms == 0 { unmarked_from = at }
    (sound_ms, gap_ms) = (sound_ms + block.ms, 0)
    if sound_ms >= min_sound_ms {
      marks[unmarked_from..at + 1].fill(true)
      unmarked_from = at + 1
    }
  }

  marks
}
