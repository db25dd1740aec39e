// The peaks of a run of one track's spans. Each is measured only when it's first needed.
import ./decibels { Decibels, Level }
import ./excerpts { Excerpts }
import ./levels { Blocks, blocks_per_span, span_peaks, spans_per_piece }

// `known` begins at the span `first`. `block_count` is the whole track's.
pub type Peaks { pub readonly first: Size, pub readonly known: List<Level?>, block_count: Size }

// All of a track's spans, of which those that are kept are known.
pub fn Peaks.new(track: Excerpts) -> Peaks {
  known = List<Level?>.filled(track.block_count.ceil_div(blocks_per_span), none)
  var peaks = Peaks { first: 0, known, block_count: track.block_count }, found = List<Level>()
  for excerpt in track.list {
    found.clear()
    excerpt.levels.unpack(0, excerpt.levels.size, edit found)
    peaks.note(excerpt.first / blocks_per_span, found)
  }

  peaks
}

pub fn Peaks.end(self) -> Size { @first + @known.size }

// A copy of the spans from `first` to `end`, for one core to work on.
pub fn Peaks.part(self, first: Size, end: Size) -> Peaks {
  Peaks { first, known: copy @known[first - @first..end - @first], block_count: @block_count }
}

// Takes in what's known of a part.
pub fn Peaks.add(edit self, part: Peaks) {
  for at, edit peak in @known[part.first - @first..part.end() - @first] {
    peak = peak else part.known[at]
  }
}

pub fn Peaks.get<E>(edit self, span: Size, measure: fn(Blocks) -> List<Level> fails E) -> Decibels {
  if @known[span - @first] is none { @note(span, measure(@blocks(span, span + 1))) }
  (@known[span - @first] else panic("a span has a block")).decibels()
}

// Parts that hold all the unknown spans, and are each a fair amount of work for a core.
pub fn Peaks.unfinished_parts(self) -> List<Peaks> {
  var parts = List<Peaks>()
  for first in @first..@end() by spans_per_piece {
    part = @part(first, min(first + spans_per_piece, @end()))
    if part.known.has(none) { parts.push(part) }
  }

  parts
}

// Measures each run of unknown spans at once.
pub fn Peaks.finished<E>(take self, measure: fn(Blocks) -> List<Level> fails E) -> Peaks {
  var first = @first
  while @known[first - @first..].find(none) is some(skipped) {
    first += skipped
    rest = @known[first - @first..]
    end = first + (rest.find_where(peak => peak is not none) else rest.size)
    @note(first, measure(@blocks(first, end)))
    first = end
  }

  self
}

fn Peaks.blocks(self, first: Size, end: Size) -> Blocks {
  Blocks { first: first * blocks_per_span, end: min(end * blocks_per_span, @block_count) }
}

// `found` has the levels of whole spans, from the span `first` on.
fn Peaks.note(edit self, first: Size, found: [Level]) {
  for at, peak in span_peaks(found) { @known[first - @first + at] = peak }
}
