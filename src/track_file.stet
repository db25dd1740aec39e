// Reads a track's file on all cores, and keeps only its levels.
import cores
import io
import ./decibels { Level }
import ./levels { Rate }
import ./track { Track }
import ./wav { Layout }

pub table Problem | message: Str {
  not_a_file      | "a track has to be an ordinary file"
  other_format    | "the track is neither plain WAV nor headerless PCM"
  needs_rate      | "the track has no WAV header, so give its sample rate with --rate"
  half_sample     | "the track ends in the middle of a 16-bit sample"
  empty           | "the track has no samples"
}

// The first bytes of other sound files, which would be loud noise if they were read as samples.
const other_formats = ["RIFF", "RIFX", "RF64", "BW64", "FORM", "caff", "fLaC", "OggS", "ID3"]

// Each core takes this much of a track at a time.
const seconds_per_piece = 60

// `raw_rate` is the sample rate to use if the file has no header.
pub fn read(path: Path, raw_rate: Rate?) -> Track {
  file = io.open(path)
  layout = find_layout(file, raw_rate)
  if layout.size == 0 { fail Problem.empty }

  pieces = cores.map(split(layout), piece => read_levels(file, piece))
  Track(pieces.flat_map(piece => piece), layout.size / 2 * 1000 / layout.rate)
}

fn find_layout(file: io.File, raw_rate: Rate?) -> Layout {
  if file.stat().kind is not :file { fail Problem.not_a_file }
  size = file.size()
  head = file.read_exact(0, min(size, wav.riff_header_size)) else fail file.error(:changed)
  if wav.is_wav(head) {
    return wav.find_samples(size, (at, count) => file.read_exact(at, count))
  }

  if other_formats.any(signature => head.starts_with(signature)) { fail Problem.other_format }
  rate = raw_rate else fail Problem.needs_rate
  if size % 2 != 0 { fail Problem.half_sample }
  Layout { offset: 0, size, rate }
}

fn split(whole: Layout) -> List<Layout> {
  piece_size = seconds_per_piece * whole.bytes_per_second()
  var pieces = List<Layout>()
  for at in 0..whole.size by piece_size {
    pieces.push(Layout {
      ..whole,
      offset: whole.offset + at,
      size: min(piece_size, whole.size - at),
    })
  }

  pieces
}

// Reads a second at a time, so that the samples are still in the cache when they're summed.
fn read_levels(file: io.File, piece: Layout) -> List<Level> {
  step = piece.bytes_per_second()
  var buffer = List.filled(min(step, piece.size), u8(0)), found = List<Level>()
  for at in 0..piece.size by step {
    size = min(step, piece.size - at)
    if file.read_at(piece.offset + at, edit buffer[..size]) < size { fail file.error(:changed) }
    levels.add_levels(edit found, buffer[..size], piece.rate)
  }

  found
}
