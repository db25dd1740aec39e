// Works out where the sound in each block of a turn came from, by comparing the microphones.
import ./board_sound { Block }
import ./decibels { Decibels, muted }
import ./echoes { echo_fade, next_echo }
import ./hearing { has_levels, hear_board }
import ./leakage { least_lead }
import ./levels { block_ms }
import ./periods { Period }
import ./sound_rules as rules
import ./talk
import ./time_rules
import ./track { Track }

// Board sound that's too brief to interrupt hides the speaker for only this long after it ends.
const brief_echo_blocks = 100 / block_ms

pub spec fn are_blocks_of(blocks: [Block], podium: Track, board: [Track], turn: Period) -> Bool {
  blocks.size == turn.end_block() - turn.first_block() and every at, block in blocks {
    block.board == rules.board_sound(podium, board, turn, turn.first_block() + at)
      and block.ms == turn.ms_in(turn.first_block() + at)
  }
}

pub fn classify(
  podium: Track,
  board: [Track],
  turn: Period,
  min_interruption_ms: Size,
) -> List<Block> {
  require turn.end_ms <= podium.length_ms, board.all(each => turn.end_ms <= each.length_ms)
  proved require has_levels(podium, board, turn)
  claim result.sum(block => Int(block.ms)) == turn.end_ms - turn.start_ms

  // Each of the turn's blocks has what the rules say that the board heard.
  claim are_blocks_of(result, podium, board, turn)

  // The podium's sound is the speaker's voice, unless the board's own sound may hide it.
  claim every at, block in result {
    has_sound = rules.is_sound(podium, rules.level(podium, turn.first_block() + at))
    block.podium_is_direct == has_sound
      or (has_sound and time_rules.may_hide_voice(result, min_interruption_ms, at))
  }

  (first, end) = (turn.first_block(), turn.end_block())
  hearing = hear_board(podium, board, turn)
  var blocks = List<Block>()
  blocks.reserve(end - first)
  for at in first..end {
    invariant blocks.sum(block => Int(block.ms))
      == min(max(at * block_ms, turn.start_ms), turn.end_ms) - turn.start_ms
    invariant blocks.size == at - first and every i, block in blocks {
      block.board == hearing.sounds[i] and block.ms == turn.ms_in(first + i)
    }

    blocks.push(Block {
      ms: u8(min((at + 1) * block_ms, turn.end_ms) - max(at * block_ms, turn.start_ms)),
      board: hearing.sounds[at - first],
      podium_is_direct: false,
      loudest: hearing.loudest[at - first],
    })
  }

  podium_levels = podium.levels(first, end)
  hiding = board_echoes(blocks, hearing.loudest_direct, min_interruption_ms)
  spec unmarked = blocks
  for at, edit block in blocks {
    level = podium_levels[at].decibels()
    block.podium_is_direct = podium.is_sound(level) & (level > hiding[at] - least_lead)
  }

  proof time_rules.hiding_ignores_the_podium(unmarked, blocks, min_interruption_ms)
  blocks
}

// The echo of the board's own sound in each block, which the speaker's voice has to stand out from.
// An interruption's fades away. That of any other unbroken sound is cut off soon after it ends.
fn board_echoes(
  blocks: [Block],
  loudest_direct: [i16],
  min_interruption_ms: Size,
) -> List<Decibels> {
  claim result.size == blocks.size and every at, echo in result {
    echo == muted or time_rules.may_hide_voice(blocks, min_interruption_ms, at)
  }

  interrupts = talk.of_board(blocks, min_interruption_ms)
  var found = List.filled(blocks.size, muted), lasting = muted, brief = muted
  for at, block in blocks {
    invariant lasting == muted or any earlier in 0..at { interrupts[earlier] }

    level = Decibels.units(loudest_direct[at])
    lasting = next_echo(lasting, if interrupts[at] { level } else { muted })
    found[at] = max(found[at], lasting)
    if interrupts[at] or block.board != :direct {
      brief = muted
      continue
    }

    brief = next_echo(brief, level)
    for later in at..min(at + 1 + brief_echo_blocks, blocks.size) {
      found[later] = max(found[later], brief - echo_fade * (later - at))
    }
  }

  found
}
