// The parts of a track whose levels are kept in memory.
import ./decibels { Level }
import ./levels { Blocks }
import ./packed_levels { PackedLevels }

// The levels of a run of whole frames.
pub data Excerpt { first: Size, levels: PackedLevels }

pub fn Excerpt.end(self) -> Int { @first + @levels.size }

pub spec fn Excerpt.has(self, block: Int) -> Bool { @first <= block < @first + @levels.size }

pub spec fn in_order(list: [Excerpt]) -> Bool {
  every later in 0..list.size {
    every earlier in 0..later {
      list[earlier].first + list[earlier].levels.size <= list[later].first
    }
  }
}

// `block_count` is the whole track's.
pub type Excerpts { pub readonly list: List<Excerpt>, pub readonly block_count: Size }
  // The excerpts are in order, and don't overlap.
  claim in_order(@list)

pub fn Excerpts.new(take list: List<Excerpt>, block_count: Size) -> Excerpts {
  proved require in_order(list)

  Excerpts { list, block_count }
}

// Whether all of the blocks from `first` to `end` are kept.
pub spec fn Excerpts.keeps(self, first: Int, end: Int) -> Bool {
  every block in first..end {
    any excerpt in @list { excerpt.has(block) }
  }
}

// A kept block's level. Any other block counts as muted.
pub spec fn Excerpts.level(self, block: Int) -> Level {
  opaque

  claim every excerpt in @list {
    if excerpt.has(block) { result == excerpt.levels.level(block - excerpt.first) }
  }

  at = @list.find_where(each => each.has(block)) else return Level(0)
  @list[at].levels.level(block - @list[at].first)
}

// Returns the levels of some blocks, or none unless all of them are kept.
pub fn Excerpts.levels(self, blocks: Blocks) -> List<Level>? {
  claim if @keeps(blocks.first, blocks.end) { result is not none }
  claim if result is some(kept) {
    kept.size == blocks.end - blocks.first
      and every at, level in kept { level == @level(blocks.first + at) }
  }

  var found = List<Level>(), at = blocks.first
  skipped = @list.partition_point(each => each.end() <= blocks.first)
  for done, excerpt in @list[skipped..] {
    invariant blocks.first <= at <= blocks.end and found.size == at - blocks.first
    invariant at == blocks.end
      or every i in 0..skipped + done { @list[i].first + @list[i].levels.size <= at }

    if at == blocks.end or at < excerpt.first { break }
    end = min(blocks.end, excerpt.end())
    found.reserve(blocks.end - at)
    excerpt.levels.unpack(at - excerpt.first, end - excerpt.first, edit found)
    at = end
  }

  if at == blocks.end { found } else { none }
}
