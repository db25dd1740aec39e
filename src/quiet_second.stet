// A second in which the clerk says that nobody talks.
import ./decibels { Decibels, Level, muted }
import ./levels { Blocks, block_ms }
import ./timecode

pub data QuietSecond { start_ms: Size }

pub QuietSecond is Shown {
  fn text(self) -> Text { timecode.format(@start_ms) }
}

pub QuietSecond is FromText {
  misfit = "has to be a time such as 95.5, 1:35 or 0:01:35.500"

  fn read(text: Str) -> QuietSecond? { QuietSecond { start_ms: try timecode.parse(text) } }
}

pub fn QuietSecond.end_ms(self) -> Int { @start_ms + 1000 }

pub fn QuietSecond.blocks(self) -> Blocks {
  // These are all the blocks that overlap the second, and no others.
  claim every block: Int {
    result.has(block) == (20 * block < @start_ms + 1000 and @start_ms < 20 * (block + 1))
  }

  Blocks { first: @start_ms / block_ms, end: @end_ms().ceil_div(block_ms) }
}

// The background that a track's levels in those blocks show. A muted microphone shows none.
pub fn background(heard: [Level]) -> Decibels? {
  claim (result is none) == (heard.is_empty() or any level in heard { level.decibels() == -90.3 })
  claim if result is some(found) {
    (any level in heard { level.decibels() == found })
      and every level in heard { level.decibels() <= found }
  }

  if heard.any(level => level.decibels() == muted) { return none }
  heard.max()?.decibels()
}
