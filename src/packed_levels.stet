// A list of levels that takes 10 bits for each. These lists are most of the program's memory.
import ./decibels { Level, level_count, muted, to_level }

const group_size = 64
const lanes = group_size / 4

// The low 8 bits of each level, and the top 2 bits of four levels in each byte of `high`.
type Group { low: [u8; group_size], high: [u8; lanes] }

spec fn Group.step(self, at: Int) -> Int {
  require 0 <= at < group_size

  256 * Int((@high[at % lanes] >> (2 * (at / lanes))) & 3) + Int(@low[at])
}

pub type PackedLevels { groups: List<Group>, pub readonly size: Size }
  where size <= groups.size * group_size
  // Ten bits can hold more than a level, but these never do.
  claim every group in @groups {
    every at in 0..group_size { group.step(at) < level_count }
  }

pub spec fn PackedLevels.level(self, at: Int) -> Level {
  require 0 <= at < @size

  Level(u16(@groups[at / group_size].step(at % group_size)))
}

pub simd fn PackedLevels.new(levels: [Level]) -> PackedLevels {
  claim result.size == levels.size and every at, level in levels { result.level(at) == level }

  var groups = List<Group>()
  groups.reserve(levels.size.ceil_div(group_size))
  for group in 0..levels.size.ceil_div(group_size) {
    part = levels[group * group_size..].first_items(group_size)
    var padded = [to_level(muted); group_size]
    padded[..part.size].copy_from(part)
    groups.push(pack(padded))
  }

  PackedLevels { groups, size: levels.size }
}

// Appends the levels from `first` to `end` to `found`.
pub simd fn PackedLevels.unpack(self, first: Size, end: Size, edit found: List<Level>) {
  require first <= end <= @size
  claim found.size == old found.size + end - first and (old found).is_prefix_of(found)
  claim every at in first..end { found[old found.size + at - first] == @level(at) }

  for group in first / group_size..end.ceil_div(group_size) {
    spec done = min(max(group * group_size, first), end)

    invariant found.size == old found.size + done - first and (old found).is_prefix_of(found)
    invariant every at in first..done { found[old found.size + at - first] == @level(at) }

    origin = group * group_size
    levels = @groups[group].levels()
    found.extend(levels[max(first - origin, 0)..min(end - origin, group_size)])
  }
}

inline fn pack(levels: [Level; group_size]) -> Group {
  claim every at in 0..group_size { result.step(at) == Int(levels[at]) }

  var low = [u8(0); group_size], high = [u8(0); lanes]
  for at in 0..group_size { low[at] = u8.wrap(levels[at]) }
  for row in 0..4 {
    for lane in 0..lanes {
      high[lane] |= u8(u16(levels[row * lanes + lane]) >> 8) << (2 * row)
    }
  }

  Group { low, high }
}

inline fn Group.levels(self) -> [Level; group_size] {
  proved require every at in 0..group_size { @step(at) < level_count }
  claim every at in 0..group_size { Int(result[at]) == @step(at) }
  claim never panics

  var steps = [u16(0); group_size], high = [u16(0); lanes]
  for lane in 0..lanes { high[lane] = u16(@high[lane]) << 8 }
  for row in 0..4 {
    for lane in 0..lanes {
      steps[row * lanes + lane] =
        ((high[lane] >> (2 * row)) & 0x300) | u16(@low[row * lanes + lane])
    }
  }

  var levels = [to_level(muted); group_size]
  for at in 0..group_size { levels[at] = Level(steps[at]) }
  levels
}
