import ./decibels { level_count }

fn unpacked(levels: [Level], first: Size, end: Size) -> List<Level> {
  var found = List<Level>()
  PackedLevels(levels).unpack(first, end, edit found)
  found
}

test "every level comes back from every place in a group" {
  for shift in 0..group_size {
    levels = List.filled_by(level_count + shift, at => Level(u16(max(at - shift, 0))))
    expect unpacked(levels, 0, levels.size) == levels
  }
}

test "any part of a list comes back" (size: u8, a: u8, b: u8) {
  levels = List.filled_by(size, at => Level(u16(at * 389 % level_count)))
  (first, end) = (min(min(a, b), size), min(max(a, b), size))
  expect unpacked(levels, first, end) == levels[first..end]
}
