// Finds a track's floor, which is the level that its quietest 1 in 50 frames stay under.
import cores
import ./decibels { Decibels, Level, level_count, muted }
import ./excerpts { Excerpts }
import ./levels { Blocks }
import ./peaks { Peaks }

const quiet_share = 50

// All the peaks that have been measured on a track, and how many of them are at each level.
pub type Census { pub readonly peaks: Peaks, counts: List<Size> }

// What's known of a track's floor. More frames can only lower it.
pub data Floor { at_most: Decibels, is_exact: Bool }

// Counts the frames that are kept.
pub fn Census.new(track: Excerpts) -> Census {
  var census = Census { peaks: Peaks(track), counts: List.filled(level_count, 0) }
  for known in census.peaks.known {
    if known is some(peak) { census.counts[Int(peak)] += 1 }
  }

  census
}

// Counts any of the part's peaks that are new.
pub fn Census.add(edit self, part: Peaks) {
  for at, known in part.known {
    if known is some(peak) and @peaks.known[part.first + at] is none { @counts[Int(peak)] += 1 }
  }

  @peaks.add(part)
}

pub fn Census.floor(self) -> Floor {
  frame_count = @peaks.known.size
  var quieter = 0
  for step, count in @counts {
    quieter += count
    if quieter > frame_count / quiet_share {
      is_exact = step == 0 or @counts.sum() == frame_count
      return Floor { at_most: muted + Decibels.units(step), is_exact }
    }
  }

  Floor { at_most: 0.0, is_exact: false }
}

// Measures more of the track, until the floor is exact or is known to be at most `low_enough`.
pub fn Census.seek_floor<E: Copy>(
  edit self,
  low_enough: Decibels,
  measure: concurrent fn(Blocks) -> List<Level> fails E,
) {
  for round in @peaks.unfinished_parts().chunks(cores.count()) {
    if @floor().at_most <= low_enough { return }
    for part in cores.map(round, each => each.finished(measure)) { @add(part) }
  }
}
