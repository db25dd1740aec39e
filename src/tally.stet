// Divides a turn's time into speaking, silent, interrupted and excused.
import ./board_sound { Block, BoardSound }
import ./talk
import ./time_rules as rules

pub type Category = speaking | silent | interrupted

pub data Tally {
  speaking_ms: Size = 0,
  silent_ms: Size = 0,
  interrupted_ms: Size = 0,
  excused_ms: Size = 0,
}

// The time that the sound showed to be interrupted, before any was excused.
pub spec fn Tally.heard_ms(self) -> Int { @interrupted_ms + @excused_ms }

pub fn Tally.excuse(edit self, ms: Size) {
  require ms <= @interrupted_ms

  @interrupted_ms -= ms
  @excused_ms += ms
}

// A stretch of the board's sound is ignored if it adds up to less than `min_interruption_ms`.
pub fn count(blocks: [Block], min_interruption_ms: Size) -> Tally {
  // The categories add up to the turn's length.
  claim result.speaking_ms + result.silent_ms + result.interrupted_ms
    == blocks.sum(block => Int(block.ms))
  claim result.excused_ms == 0

  // None of the interrupted time is leakage, and there's none unless the board made a sound.
  claim result.interrupted_ms
    <= blocks.sum(block => if block.board == :leakage { 0 } else { Int(block.ms) })
  claim if blocks.all(block => block.board != :direct) { result.interrupted_ms == 0 }

  // All of the time that the rules call interrupted or speaking is counted, and no more.
  claim result.interrupted_ms == rules.interrupted_ms(blocks, min_interruption_ms, blocks.size)
  claim result.speaking_ms == rules.speaking_ms(blocks, min_interruption_ms, blocks.size)

  categories = categorize(blocks, min_interruption_ms)
  var tally = Tally {}
  for at, block in blocks {
    invariant tally.interrupted_ms == rules.interrupted_ms(blocks, min_interruption_ms, at)
    invariant tally.speaking_ms == rules.speaking_ms(blocks, min_interruption_ms, at)

    match categories[at] {
      :speaking => tally.speaking_ms += block.ms
      :silent => tally.silent_ms += block.ms
      :interrupted => tally.interrupted_ms += block.ms
    }
  }

  tally
}

pub fn categorize(blocks: [Block], min_interruption_ms: Size) -> List<Category> {
  claim result.size == blocks.size

  // Leakage from the podium is never an interruption, even between a board member's words.
  claim every at, block in blocks {
    if block.board == :leakage { result[at] != :interrupted }
  }

  claim if blocks.all(block => block.board != :direct) { not result.has(:interrupted) }
  claim every at, found in result {
    (found == :interrupted) == rules.is_interrupted(blocks, min_interruption_ms, at)
      and (found == :speaking) == rules.is_speaking(blocks, min_interruption_ms, at)
  }

  board_talks = talk.of_board(blocks, min_interruption_ms)
  speaker_talks = talk.of_speaker(blocks)
  List.filled_by(blocks.size, at => {
    category(board_talks[at], blocks[at].board, blocks[at].podium_is_direct, speaker_talks[at])
  })
}

table category(
  board_talks: Bool,
  board: BoardSound,
  podium_is_direct: Bool,
  speaker_talks: Bool,
) -> Category {
  true | :direct | _     | _     => :interrupted
  true | :quiet  | false | _     => :interrupted  // a gap in the board's words that the speaker didn't use
  _    | _       | _     | true  => :speaking
  _    | _       | _     | false => :silent
}
