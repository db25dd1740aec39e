// A list of levels that takes 10 bits for each. These lists are most of the program's memory.
import ./decibels { Level, muted, to_level }

const group_size = 64
const lanes = group_size / 4

// The low 8 bits of each level, and the top 2 bits of four levels in each byte of `high`.
type Group { low: [u8; group_size], high: [u8; lanes] }

pub type PackedLevels { groups: List<Group>, pub readonly size: Size }
  where size <= groups.size * group_size

pub simd fn PackedLevels.new(levels: [Level]) -> PackedLevels {
  var groups = List<Group>()
  groups.reserve(levels.size.ceil_div(group_size))
  for part in levels.chunks(group_size) {
    var padded = [to_level(muted); group_size]
    padded[..part.size].copy_from(part)
    groups.push(pack(padded))
  }

  PackedLevels { groups, size: levels.size }
}

// Appends the levels from `first` to `end` to `found`.
pub simd fn PackedLevels.unpack(self, first: Size, end: Size, edit found: List<Level>) {
  require first <= end <= @size

  for group in first / group_size..end.ceil_div(group_size) {
    origin = group * group_size
    levels = @groups[group].levels()
    found.extend(levels[max(first - origin, 0)..min(end - origin, group_size)])
  }
}

inline fn pack(levels: [Level; group_size]) -> Group {
  var low = [u8(0); group_size], high = [u8(0); lanes]
  for at in 0..group_size { low[at] = u8.wrap(levels[at]) }
  for row in 0..4 {
    for lane in 0..lanes {
      high[lane] |= u8(u16(levels[row * lanes + lane]) >> 8) << (2 * row)
    }
  }

  Group { low, high }
}

inline fn Group.levels(self) -> [Level; group_size] {
  var steps = [u16(0); group_size], high = [u16(0); lanes]
  for lane in 0..lanes { high[lane] = u16(@high[lane]) << 8 }
  for row in 0..4 {
    for lane in 0..lanes {
      steps[row * lanes + lane] =
        ((high[lane] >> (2 * row)) & 0x300) | u16(@low[row * lanes + lane])
    }
  }

  var levels = [to_level(muted); group_size]
  for at in 0..group_size { levels[at] = Level(steps[at]) }
  levels
}
