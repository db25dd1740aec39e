// Works out where the sound in each block of a turn came from, by comparing the microphones.
import ./board_sound { Block }
import ./hearing { are_blocks_of, has_levels, hear_board }
import ./periods { Period }
import ./sound_rules
import ./speaker_voice
import ./talk
import ./time_rules
import ./track { Track }

// Each list has an item for each of the turn's blocks.
pub type Sources {
  pub readonly blocks: List<Block>,
  pub readonly has_voice: List<Bool>,    // Whether the podium has the speaker's own voice.
  pub readonly board_talks: List<Bool>,  // Whether the board talks, for long enough to count.
  pub readonly min_interruption_ms: Size,
} where has_voice.size == blocks.size, board_talks.size == blocks.size
  claim time_rules.marks_board_talk(@board_talks, @blocks, @min_interruption_ms)

pub fn Sources.new(
  take blocks: List<Block>,
  take has_voice: List<Bool>,
  take board_talks: List<Bool>,
  min_interruption_ms: Size,
) -> Sources {
  proved require time_rules.marks_board_talk(board_talks, blocks, min_interruption_ms)

  Sources { blocks, has_voice, board_talks, min_interruption_ms }
}

pub fn classify(podium: Track, board: [Track], turn: Period, min_interruption_ms: Size) -> Sources {
  require turn.end_ms <= podium.length_ms, board.all(each => turn.end_ms <= each.length_ms)
  proved require has_levels(podium, board, turn)
  claim result.min_interruption_ms == min_interruption_ms
  claim result.blocks.sum(block => Int(block.ms)) == turn.end_ms - turn.start_ms

  // Each of the turn's blocks has what the rules say that the board heard.
  claim are_blocks_of(result.blocks, podium, board, turn)

  // The podium's sound is the speaker's voice, unless the board's own sound may hide it.
  claim every at, has_voice in result.has_voice {
    has_sound = sound_rules.is_sound(podium, sound_rules.level(podium, turn.first_block() + at))
    has_voice == has_sound
      or (has_sound and time_rules.may_hide_voice(result.blocks, min_interruption_ms, at))
  }

  heard = hear_board(podium, board, turn)
  board_talks = talk.of_board(heard.blocks, min_interruption_ms)
  has_voice = speaker_voice.find(podium, turn, heard, board_talks)
  Sources(heard.blocks, has_voice, board_talks, min_interruption_ms)
}
