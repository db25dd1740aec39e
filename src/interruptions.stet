// Says when a turn was interrupted, and on which tracks to listen.
import ./levels { block_ms }
import ./periods { Period }
import ./sources { Block, Place }
import ./tally
import ./turns { Turn }

// Interrupted time on both sides of a gap of up to this long is one interruption.
const max_gap_ms = 1000

pub data Interruption {
  parts: Parts,         // The interrupted time, in order and without the gaps.
  tracks: List<Place>,  // Where to listen, best first.
  excused_ms: Size,     // How much of the parts the clerk has ruled out.
}

type Parts = List<Period> where it.size > 0

pub fn Interruption.start_ms(self) -> Size { @parts[0].start_ms }
pub fn Interruption.end_ms(self) -> Size { @parts[@parts.size - 1].end_ms }

// The time that's left after excusing.
pub fn Interruption.interrupted_ms(self) -> Int {
  @parts.sum(part => part.length_ms()) - @excused_ms
}

// `blocks` are the turn's. The result is in order of time.
pub fn find(
  turn: Turn,
  blocks: [Block],
  min_interruption_ms: Size,
  excused: [Period],
) -> List<Interruption> {
  proved require periods.in_order(excused)

  join(interrupted_time(turn, blocks, min_interruption_ms)).map(parts => {
    Interruption {
      parts,
      tracks: tracks_to_hear(turn, blocks, parts),
      excused_ms: parts.sum(part => part.time_in(excused)),
    }
  })
}

// Each period is an unbroken run of interrupted blocks.
fn interrupted_time(turn: Turn, blocks: [Block], min_interruption_ms: Size) -> List<Period> {
  categories = tally.categorize(blocks, min_interruption_ms)
  var found = List<Period>(), end_ms = turn.start_ms
  for at, block in blocks {
    start_ms = end_ms
    end_ms += block.ms
    if categories[at] != :interrupted { continue }
    if found.last()?.end_ms == start_ms {
      found[found.size - 1].end_ms = end_ms
    } else {
      found.push(Period { start_ms, end_ms })
    }
  }

  found
}

fn join(parts: [Period]) -> List<Parts> {
  var runs = List<Parts>()
  for at, part in parts {
    if at > 0 and part.start_ms - parts[at - 1].end_ms <= max_gap_ms {
      runs[runs.size - 1].push(part)
    } else {
      runs.push([part])
    }
  }

  runs
}

// The track with the most credit, and any other with a quarter of it all. A track is credited with
// the time in which its direct sound is the loudest.
fn tracks_to_hear(turn: Turn, blocks: [Block], parts: [Period]) -> List<Place> {
  var credits = Map<Place, Int>()
  for part in parts {
    for at in part.start_ms / block_ms..part.end_ms.ceil_div(block_ms) {
      block = blocks[at - turn.first_block()]
      if block.loudest is some(place) { credits.get_or_insert(place, 0) += block.ms }
    }
  }

  total_ms = credits.values().sum()
  var tracks = List<Place>()
  for credit in credits.entry_list().sorted_by(each => (-each.value, each.key)) {
    if tracks.is_empty() or 4 * credit.value >= total_ms { tracks.push(credit.key) }
  }

  tracks
}
