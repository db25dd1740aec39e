// An open track, whose levels are measured as they're asked for.
import cores
import io
import ./decibels { Level, muted, to_level }
import ./levels { Blocks, Rate, block_ms, blocks_per_second, first_sample }
import ./wav { Layout }

pub table Problem | message: Str {
  not_a_file      | "a track has to be an ordinary file"
  other_format    | "the track is neither plain WAV nor headerless PCM"
  needs_rate      | "the track has no WAV header, so give its sample rate with --rate"
  half_sample     | "the track ends in the middle of a 16-bit sample"
  empty           | "the track has no samples"
}

// The first bytes of other sound files, which would be loud noise if they were read as samples.
const other_formats = [
  "RIFF", "RIFX", "RF64", "BW64", "FORM", "caff", "fLaC", "OggS", "ID3", "riff", ".snd",
]

// A read is about this large, so that its samples are still in the cache when they're summed.
const read_bytes = 128 << 10

// Two tracks are compared in this many places before they're compared throughout.
const spot_checks = 64

pub type TrackFile { file: io.File, layout: Layout }

// `raw_rate` is the sample rate to use if the file has no header.
pub fn open(path: Path, raw_rate: Rate?) -> TrackFile {
  file = io.open(path)
  layout = find_layout(file, raw_rate)
  if layout.size == 0 { fail Problem.empty }
  TrackFile { file, layout }
}

fn find_layout(file: io.File, raw_rate: Rate?) -> Layout {
  if file.stat().kind is not :file { fail Problem.not_a_file }
  size = file.size()
  head = file.read_exact(0, min(size, wav.riff_header_size)) else fail file.error(:changed)
  if wav.is_wav(head) {
    return wav.find_samples(size, (at, count) => file.read_exact(at, count))
  }

  if is_other_format(head) { fail Problem.other_format }
  rate = raw_rate else fail Problem.needs_rate
  if size % 2 != 0 { fail Problem.half_sample }
  Layout { offset: 0, size, rate }
}

fn is_other_format(head: [u8]) -> Bool {
  is_mp4 = head.size >= 4 and head[4..].starts_with("ftyp")
  is_mp4 or other_formats.any(signature => head.starts_with(signature))
}

pub fn TrackFile.length_ms(self) -> Size {
  // It has every whole millisecond that was recorded, and no more.
  claim result * @layout.rate <= @layout.size / 2 * 1000 < (result + 1) * @layout.rate

  @layout.size / 2 * 1000 / @layout.rate
}

pub fn TrackFile.block_count(self) -> Size {
  claim @length_ms() <= result * block_ms

  levels.block_count(@layout.size / 2, @layout.rate)
}

pub fn TrackFile.measure(self, blocks: Blocks) -> List<Level> {
  require blocks.end <= @block_count()
  claim if succeeds { result.size == blocks.end - blocks.first }

  Blocks { first, end } = blocks
  step = max(read_bytes * blocks_per_second / (2 * @layout.rate), 1)
  var found = List.filled(end - first, to_level(muted)), buffer = List<u8>()
  for block in first..end by step {
    next = min(block + step, end)
    (at, size) = (@position(block), @position(next) - @position(block))
    buffer.grow_to(size, 0)
    if @file.read_at(at, edit buffer[..size]) < size { fail @file.error(:changed) }
    levels.measure(buffer[..size], @layout.rate, block, edit found[block - first..next - first])
  }

  found
}

// Where a block begins in the file, or where the samples end.
fn TrackFile.position(self, block: Size) -> Size {
  @layout.offset + min(2 * first_sample(block, @layout.rate), @layout.size)
}

type Difference {}

// Whether two tracks have the same length, and the same level in every block.
pub fn sound_the_same(a: TrackFile, b: TrackFile) -> Bool {
  count = a.block_count()
  if a.length_ms() != b.length_ms() or count != b.block_count() { return false }

  // Different microphones nearly always differ in the first place that's tried.
  for first in 0..count by count.ceil_div(spot_checks) {
    spot = Blocks { first, end: first + 1 }
    if a.measure(spot) != b.measure(spot) { return false }
  }

  // Failing stops the other cores too.
  _ = cores.map(Blocks { first: 0, end: count }.pieces(), piece => {
    if a.measure(piece) != b.measure(piece) { fail Difference {} }
    true
  }) catch Difference(_) {
    return false
  }

  true
}
