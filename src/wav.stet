// Finds the samples in a WAV file.
import ./levels { Rate }

// Where a file's 16-bit samples are, in bytes, and how fast they were recorded.
pub data Layout { offset: Size, size: Size, rate: Rate } where size % 2 == 0

pub table Problem | message: Str {
  cut_short       | "the WAV file is cut short"
  damaged         | "the WAV header is damaged"
  not_16_bit_pcm  | "the samples aren't 16-bit PCM"
  not_mono        | "the track isn't mono: give each microphone its own file"
}

pub const riff_header_size = 12
const chunk_header_size = 8
const basic_format_size = 16
const extensible_format_size = 40
const pcm_tag = 1
const extensible_tag = 0xfffe

pub fn is_wav(head: [u8]) -> Bool {
  head.size >= riff_header_size and head.starts_with("RIFF") and head[8..].starts_with("WAVE")
}

// `read_at(offset, size)` returns those bytes of the file, or none if it ends first.
pub fn find_samples<E>(file_size: Size, read_at: fn(Int, Int) -> List<u8>? fails E) -> Layout {
  // The samples that it finds are all inside the file.
  claim if succeeds { result.offset + result.size <= file_size }

  var at = riff_header_size, rate: Rate? = none
  loop {
    header = read_at(at, chunk_header_size) else fail Problem.cut_short

    // A chunk's name is text. Without this test, silence would read as a row of empty chunks.
    if not header[..4].all(byte => byte is ' '..='~') { fail Problem.damaged }

    offset = at + chunk_header_size
    size = Int(header.load_le32(4))
    if size > file_size - offset { fail Problem.cut_short }

    if header.starts_with("fmt ") {
      format = read_at(offset, min(size, extensible_format_size)) else fail Problem.cut_short
      rate = parse_format(format)
    } else if header.starts_with("data") {
      if size % 2 != 0 { fail Problem.damaged }
      return Layout { offset, size, rate: rate else fail Problem.damaged }
    }

    at = offset + size.round_up(2)  // A chunk of odd size is followed by a byte of padding.
  }
}

// Returns the sample rate, if the "fmt " chunk describes one channel of 16-bit PCM.
fn parse_format(format: [u8]) -> Rate {
  if format.size < basic_format_size { fail Problem.damaged }
  var tag = format.load_le16(0)
  if tag == extensible_tag { tag = format.le16(24) else fail Problem.damaged }
  channels = format.load_le16(2)
  bits = format.load_le16(14)

  if tag != pcm_tag or bits != 16 { fail Problem.not_16_bit_pcm }
  if channels != 1 { fail Problem.not_mono }
  Rate.of(format.load_le32(4)) else fail Problem.damaged
}
