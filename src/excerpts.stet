// The parts of a track whose levels are kept in memory.
import ./decibels { Level }
import ./levels { Blocks }
import ./packed_levels { PackedLevels }

// The levels of a run of whole spans.
pub data Excerpt { first: Size, levels: PackedLevels }

pub fn Excerpt.end(self) -> Size { @first + @levels.size }

// The excerpts are in order, and don't overlap. `block_count` is the whole track's.
pub data Excerpts { list: List<Excerpt>, block_count: Size }

// Returns the levels of some blocks, or none unless all of them are kept.
pub fn Excerpts.levels(self, blocks: Blocks) -> List<Level>? {
  var found = List<Level>(), at = blocks.first
  for excerpt in @list[@list.partition_point(each => each.end() <= blocks.first)..] {
    if at == blocks.end or at < excerpt.first { break }
    end = min(blocks.end, excerpt.end())
    found.reserve(blocks.end - at)
    excerpt.levels.unpack(at - excerpt.first, end - excerpt.first, edit found)
    at = end
  }

  if at == blocks.end { found } else { none }
}

// The blocks that aren't kept.
pub fn Excerpts.gaps(self) -> List<Blocks> {
  var gaps = List<Blocks>(), first = 0
  for excerpt in @list {
    if first < excerpt.first { gaps.push(Blocks { first, end: excerpt.first }) }
    first = excerpt.end()
  }

  if first < @block_count { gaps.push(Blocks { first, end: @block_count }) }
  gaps
}
