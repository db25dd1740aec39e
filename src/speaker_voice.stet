// Decides when the podium's sound is the speaker's voice, and when the board's own sound hides it.
import ./board_sound { Block }
import ./decibels { Decibels, muted }
import ./echoes { echo_fade, next_echo }
import ./hearing { Hearing }
import ./leakage { least_lead }
import ./levels { block_ms }
import ./periods { Period }
import ./track { Track }

// Board sound that's too brief to interrupt hides the speaker for only this long after it ends.
const brief_echo_blocks = 100 / block_ms

// Says of each of the turn's blocks whether it has the speaker's voice.
pub fn find(podium: Track, turn: Period, heard: Hearing, board_talks: [Bool]) -> List<Bool> {
  proved require podium.kept.keeps(turn.first_block(), turn.end_block())

  podium_levels = podium.levels(turn.first_block(), turn.end_block())
  hiding = board_echoes(heard.blocks, heard.loudest_direct, board_talks)
  List.filled_by(hiding.size, at => {
    level = podium_levels[at].decibels()
    podium.is_sound(level) & (level > hiding[at] - least_lead)
  })
}

// The echo of the board's own sound in each block, which the speaker's voice has to stand out from.
// An interruption's fades away. That of any other unbroken sound is cut off soon after it ends.
fn board_echoes(blocks: [Block], loudest_direct: [i16], board_talks: [Bool]) -> List<Decibels> {
  require board_talks.size == blocks.size
  claim result.size == blocks.size and every at, echo in result {
    echo == muted
      or (any earlier in max(at - brief_echo_blocks, 0)..at + 1 {
        blocks[earlier].board == :direct
      })
      or any earlier in 0..at + 1 { board_talks[earlier] }
  }

  var found = List.filled(blocks.size, muted), lasting = muted, brief = muted
  for at, block in blocks {
    invariant lasting == muted or any earlier in 0..at { board_talks[earlier] }

    level = Decibels.units(loudest_direct[at])
    lasting = next_echo(lasting, if board_talks[at] { level } else { muted })
    found[at] = max(found[at], lasting)
    if board_talks[at] or block.board != :direct {
      brief = muted
      continue
    }

    brief = next_echo(brief, level)
    for later in at..min(at + 1 + brief_echo_blocks, blocks.size) {
      found[later] = max(found[later], brief - echo_fade * (later - at))
    }
  }

  found
}
