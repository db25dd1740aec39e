// The peaks of a run of one track's frames. Each is measured only when it's first needed.
import ./decibels { Decibels, Level }
import ./excerpts { Excerpts }
import ./levels { Blocks, blocks_per_frame, frame_peaks, frames_per_piece }

// `known` begins at the frame `first`. `block_count` is the whole track's.
pub type Peaks { pub readonly first: Size, pub readonly known: List<Level?>, block_count: Size }

// All of a track's frames, of which those that are kept are known.
pub fn Peaks.new(track: Excerpts) -> Peaks {
  known = List<Level?>.filled(track.block_count.ceil_div(blocks_per_frame), none)
  var peaks = Peaks { first: 0, known, block_count: track.block_count }, found = List<Level>()
  for excerpt in track.list {
    found.clear()
    excerpt.levels.unpack(0, excerpt.levels.size, edit found)
    peaks.note(excerpt.first / blocks_per_frame, found)
  }

  peaks
}

pub fn Peaks.end(self) -> Size { @first + @known.size }

// A copy of the frames from `first` to `end`, for one core to work on.
pub fn Peaks.part(self, first: Size, end: Size) -> Peaks {
  Peaks { first, known: copy @known[first - @first..end - @first], block_count: @block_count }
}

// Takes in what's known of a part.
pub fn Peaks.add(edit self, part: Peaks) {
  for at, edit peak in @known[part.first - @first..part.end() - @first] {
    peak = peak else part.known[at]
  }
}

pub fn Peaks.get<E>(
  edit self,
  frame: Size,
  measure: fn(Blocks) -> List<Level> fails E,
) -> Decibels {
  if @known[frame - @first] is none { @note(frame, measure(@blocks(frame, frame + 1))) }
  (@known[frame - @first] else panic("a frame has a block")).decibels()
}

// Parts that hold all the unknown frames, and are each a fair amount of work for a core.
pub fn Peaks.unfinished_parts(self) -> List<Peaks> {
  var parts = List<Peaks>()
  for first in @first..@end() by frames_per_piece {
    part = @part(first, min(first + frames_per_piece, @end()))
    if part.known.has(none) { parts.push(part) }
  }

  parts
}

// Measures each run of unknown frames at once.
pub fn Peaks.finished<E>(take self, measure: fn(Blocks) -> List<Level> fails E) -> Peaks {
  var first = @first
  while @known[first - @first..].find(none) is some(skipped) {
    first += skipped
    rest = @known[first - @first..]
    end = first + (rest.find_where(peak => peak is not none) else rest.size)
    @note(first, measure(@blocks(first, end)))
    first = end
  }

  self
}

fn Peaks.blocks(self, first: Size, end: Size) -> Blocks {
  Blocks { first: first * blocks_per_frame, end: min(end * blocks_per_frame, @block_count) }
}

// `found` has the levels of whole frames, from the frame `first` on.
fn Peaks.note(edit self, first: Size, found: [Level]) {
  for at, peak in frame_peaks(found) { @known[first - @first + at] = peak }
}
