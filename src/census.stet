// Finds a track's floor, which is the level that its quietest 1 in 50 spans stay under.
import cores
import ./decibels { Decibels, Level, level_count, muted }
import ./excerpts { Excerpts }
import ./levels { Blocks, blocks_per_span, span_peaks }

const quiet_share = 50

// How many of a track's spans peak at each level, apart from those that are still `uncounted`.
pub type Census { counts: List<Size>, floor_rank: Size, uncounted: List<Blocks> }

// Counts the spans that are kept.
pub fn Census.new(track: Excerpts) -> Census {
  var census = Census {
    counts: List.filled(level_count, 0),
    floor_rank: track.block_count.ceil_div(blocks_per_span) / quiet_share,
    uncounted: track.gaps().flat_map(gap => gap.pieces()),
  }

  var found = List<Level>()
  for excerpt in track.list {
    found.clear()
    excerpt.levels.unpack(0, excerpt.levels.size, edit found)
    census.add(span_peaks(found))
  }

  census
}

fn Census.add(edit self, peaks: [Level]) {
  for peak in peaks { @counts[Int(peak)] += 1 }
}

pub fn Census.is_complete(self) -> Bool { @uncounted.is_empty() }

// The floor is at most this, since more spans can only lower it. It's exact in a complete census.
pub fn Census.highest_floor(self) -> Decibels {
  var quieter = 0
  for step, count in @counts {
    quieter += count
    if quieter > @floor_rank { return muted + Decibels.units(step) }
  }

  0.0
}

type FloorIsLower {}

// Returns the floor, or `least` if that's higher. It stops measuring as soon as it knows that.
pub fn Census.floor_or<E: Copy>(
  self,
  least: Decibels,
  measure: concurrent fn(Blocks) -> List<Level> fails E,
) -> Decibels {
  if @highest_floor() <= least { return least }
  complete = cores.fold(
    @uncounted,
    :any_order,
    self,
    piece => span_peaks(measure(piece)),
    (edit census, take peaks) => {
      census.add(peaks)
      if census.highest_floor() <= least { fail FloorIsLower {} }
    },
  ) catch FloorIsLower(_) {
    return least
  }

  complete.highest_floor()
}
