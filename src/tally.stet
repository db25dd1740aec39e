// Divides a turn's time into speaking, silent, interrupted and excused.
import ./board_sound { BoardSound }
import ./sources { Sources }
import ./talk
import ./time_rules as rules

pub type Category = speaking | silent | interrupted

pub data Tally {
  speaking_ms: Size = 0,
  silent_ms: Size = 0,
  interrupted_ms: Size = 0,
  excused_ms: Size = 0,
}

// The time that the sound showed to be interrupted, before any was excused.
pub spec fn Tally.heard_ms(self) -> Int { @interrupted_ms + @excused_ms }

pub fn Tally.excuse(edit self, ms: Size) {
  require ms <= @interrupted_ms

  @interrupted_ms -= ms
  @excused_ms += ms
}

pub fn count(heard: Sources) -> Tally {
  // The categories add up to the turn's length.
  claim result.speaking_ms + result.silent_ms + result.interrupted_ms
    == heard.blocks.sum(block => Int(block.ms))
  claim result.excused_ms == 0

  // None of the interrupted time is leakage, and there's none unless the board made a sound.
  claim result.interrupted_ms
    <= heard.blocks.sum(block => if block.board == :leakage { 0 } else { Int(block.ms) })
  claim if heard.blocks.all(block => block.board != :direct) { result.interrupted_ms == 0 }

  // All of the time that the rules call interrupted or speaking is counted, and no more.
  claim result.interrupted_ms == rules.interrupted_ms(heard, heard.blocks.size)
  claim result.speaking_ms == rules.speaking_ms(heard, heard.blocks.size)

  categories = categorize(heard)
  var tally = Tally {}
  for at, block in heard.blocks {
    invariant tally.interrupted_ms == rules.interrupted_ms(heard, at)
    invariant tally.speaking_ms == rules.speaking_ms(heard, at)

    match categories[at] {
      :speaking => tally.speaking_ms += block.ms
      :silent => tally.silent_ms += block.ms
      :interrupted => tally.interrupted_ms += block.ms
    }
  }

  tally
}

pub fn categorize(heard: Sources) -> List<Category> {
  claim result.size == heard.blocks.size

  // Leakage from the podium is never an interruption, even between a board member's words.
  claim every at, block in heard.blocks {
    if block.board == :leakage { result[at] != :interrupted }
  }

  claim if heard.blocks.all(block => block.board != :direct) { not result.has(:interrupted) }
  claim every at, found in result {
    (found == :interrupted) == rules.is_interrupted(heard, at)
      and (found == :speaking) == rules.is_speaking(heard, at)
  }

  speaker_talks = talk.of_speaker(heard.blocks, heard.has_voice)
  List.filled_by(speaker_talks.size, at => {
    if is_interrupted(heard, at) { return :interrupted }
    if speaker_talks[at] { :speaking } else { :silent }
  })
}

pub fn is_interrupted(heard: Sources, at: Size) -> Bool {
  require at < heard.blocks.size
  claim result == rules.is_interrupted(heard, at)

  interrupts(heard.board_talks[at], heard.blocks[at].board, heard.has_voice[at])
}

table interrupts(board_talks: Bool, board: BoardSound, has_voice: Bool) -> Bool {
  true | :direct | _     => true
  true | :quiet  | false => true  // a gap in the board's words that the speaker didn't use
  _    | _       | _     => false
}
