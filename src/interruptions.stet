// Says when a turn was interrupted, and on which tracks to listen.
import ./board_sound { Block, Place }
import ./levels { block_ms }
import ./periods { Period }
import ./sources { Sources }
import ./tally
import ./time_rules

// Interrupted time on both sides of a gap of up to this long is one interruption.
const max_gap_ms = 1000

pub data Interruption {
  parts: Parts,         // The interrupted time, in order and without the gaps.
  tracks: List<Place>,  // Where to listen, best first.
  excused_ms: Size,     // How much of the parts the clerk has ruled out.
}

type Parts = List<Period> where it.size > 0

pub fn Interruption.start_ms(self) -> Size { @parts[0].start_ms }
pub fn Interruption.end_ms(self) -> Size { @parts[@parts.size - 1].end_ms }

pub spec fn Interruption.heard_ms(self) -> Int { periods.total_ms(@parts) }

// The time that's left after excusing.
pub fn Interruption.interrupted_ms(self) -> Int {
  claim result == @heard_ms() - @excused_ms

  @parts.sum(part => part.length_ms()) - @excused_ms
}

pub spec fn parts_of(found: [Interruption]) -> [Period] { found.flat_map(each => each.parts) }

spec fn fill(blocks: [Block], turn: Period) -> Bool {
  blocks.size == turn.end_block() - turn.first_block()
    and every at, block in blocks { block.ms == turn.ms_in(turn.first_block() + at) }
}

pub spec fn are_inside(parts: [Period], turn: Period) -> Bool {
  periods.in_order(parts) and every part in parts {
    turn.start_ms <= part.start_ms and part.end_ms <= turn.end_ms
  }
}

// Whether the parts hold each millisecond that the rules call interrupted, once, and no other.
pub spec fn is_interrupted_time(parts: [Period], turn: Period, heard: Sources) -> Bool {
  fill(heard.blocks, turn)
    and are_inside(parts, turn)
    and periods.total_ms(parts) == time_rules.interrupted_ms(heard, heard.blocks.size)
    and every ms in turn.start_ms..turn.end_ms {
      (any part in parts { part.has(ms) })
        == time_rules.is_interrupted(heard, ms / 20 - turn.first_block())
    }
}

// Whether no gap within a run is over a second, and every gap between runs is.
pub spec fn are_joined(runs: [Parts]) -> Bool {
  (every run in runs {
    every at in 1..run.size { run[at].start_ms - run[at - 1].end_ms <= 1000 }
  })
    and every at in 1..runs.size {
      runs[at][0].start_ms - runs[at - 1][runs[at - 1].size - 1].end_ms > 1000
    }
}

// `heard` is the turn's. The result is in order of time.
pub fn find(turn: Period, heard: Sources, excused: [Period]) -> List<Interruption> {
  proved require fill(heard.blocks, turn) and periods.in_order(excused)
  claim is_interrupted_time(parts_of(result), turn, heard)
  claim are_joined(result.map(each => each.parts))
  claim every each in result {
    each.excused_ms == periods.total_shared_ms(each.parts, excused)
  }

  runs = join(interrupted_time(turn, heard))
  found = runs.map(parts => Interruption {
    parts,
    tracks: tracks_to_hear(turn, heard.blocks, parts),
    excused_ms: excused_time(parts, excused),
  })

  proof flat_map_same(found, each => each.parts, runs, run => run)
  found
}

fn excused_time(parts: [Period], excused: [Period]) -> Size {
  proved require periods.in_order(excused)
  claim result == periods.total_shared_ms(parts, excused) and result <= periods.total_ms(parts)

  var excused_ms = 0
  for part in parts { excused_ms += part.time_in(excused) }
  excused_ms
}

// Each period is an unbroken run of interrupted blocks.
fn interrupted_time(turn: Period, heard: Sources) -> List<Period> {
  proved require fill(heard.blocks, turn)
  claim is_interrupted_time(result, turn, heard)

  var found = List<Period>(), end_ms = turn.start_ms
  for at, block in heard.blocks {
    invariant end_ms == min(max((turn.first_block() + at) * 20, turn.start_ms), turn.end_ms)
    invariant are_inside(found, turn) and every part in found { part.end_ms <= end_ms }
    invariant periods.total_ms(found) == time_rules.interrupted_ms(heard, at)
    invariant every ms in turn.start_ms..end_ms {
      (any part in found { part.has(ms) })
        == time_rules.is_interrupted(heard, ms / 20 - turn.first_block())
    }

    start_ms = end_ms
    end_ms += block.ms
    if not tally.is_interrupted(heard, at) { continue }
    if found.last()?.end_ms == start_ms {
      found[found.size - 1].end_ms = end_ms
    } else {
      found.push(Period { start_ms, end_ms })
    }
  }

  found
}

fn join(parts: [Period]) -> List<Parts> {
  claim result.flat_map(run => run) == parts and are_joined(result)

  var runs = List<Parts>()
  for at, part in parts {
    invariant runs.flat_map(run => run) == parts[..at] and are_joined(runs)
    invariant if at == 0 { runs.is_empty() } else { runs.last()?.last() == parts[at - 1] }

    if at > 0 and part.start_ms - parts[at - 1].end_ms <= max_gap_ms {
      runs[runs.size - 1].push(part)
    } else {
      runs.push([part])
    }
  }

  runs
}

// The track with the most credit, and any other with a quarter of it all. A track is credited with
// the time in which its direct sound is the loudest.
fn tracks_to_hear(turn: Period, blocks: [Block], parts: [Period]) -> List<Place> {
  var credits = Map<Place, Int>()
  for part in parts {
    for at in part.start_ms / block_ms..part.end_ms.ceil_div(block_ms) {
      block = blocks[at - turn.first_block()]
      if block.loudest is some(place) { credits.get_or_insert(place, 0) += block.ms }
    }
  }

  total_ms = credits.values().sum()
  var tracks = List<Place>()
  for credit in credits.entry_list().sorted_by(each => (-each.value, each.key)) {
    if tracks.is_empty() or 4 * credit.value >= total_ms { tracks.push(credit.key) }
  }

  tracks
}
