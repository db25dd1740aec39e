// Test helpers that make sound.
import random { Rng }
import ./decibels { Decibels, Level, muted, to_level }
import ./excerpts { Excerpt, Excerpts }
import ./levels { Rate, block_ms }
import ./packed_levels { PackedLevels }
import ./plain_background
import ./track { Track }

pub fn to_pcm(samples: [i16]) -> List<u8> {
  var pcm = List<u8>()
  for sample in samples { pcm.put_le16(u16.wrap(sample)) }
  pcm
}

// Each amplitude is held for its milliseconds.
pub fn held_pcm(parts: [(i16, Int)], rate: Int) -> List<u8> {
  to_pcm(parts.flat_map(((amplitude, ms)) => List.filled(ms * rate / 1000, amplitude)))
}

pub fn levels_in(samples: [i16], rate: Rate) -> List<Level> {
  var found = List.filled(levels.block_count(samples.size, rate), to_level(muted))
  levels.measure(to_pcm(samples), rate, 0, edit found)
  found
}

pub fn plain_levels(samples: [i16], rate: Int) -> List<Decibels> {
  List.filled_by((samples.size * 50).ceil_div(rate), at => {
    block = samples[at * rate / 50..min((at + 1) * rate / 50, samples.size)]
    power = F64(block.sum(sample => Int(sample) * Int(sample))) / F64(block.size)
    tenths = (100.0 * (max(power, 1.0) / F64(1 << 30)).log10()).round()
    Decibels.units(tenths.to_int() else panic("a level is finite"))
  })
}

pub fn chunk(id: Str, body: [u8]) -> List<u8> {
  concat([id, u32(body.size).le_bytes(), body, List.filled(body.size % 2, u8(0))])
}

pub fn wav_format(rate: u32, channels: u16 = 1, bits: u16 = 16, tag: u16 = 1) -> List<u8> {
  sample_bytes = channels * bits / 8
  var body = List<u8>()
  body.put_le16(tag)
  body.put_le16(channels)
  body.put_le32(rate)
  body.put_le32(rate * sample_bytes)
  body.put_le16(sample_bytes)
  body.put_le16(bits)
  body
}

pub fn riff(chunks: [u8]) -> List<u8> { chunk("RIFF", concat(["WAVE", chunks])) }

pub fn wav_file(format: [u8], pcm: [u8]) -> List<u8> {
  riff(chunk("fmt ", format) + chunk("data", pcm))
}

// The blocks of a level that's held for a while.
pub fn held(level: Decibels, ms: Size) -> List<Decibels> { List.filled(ms / block_ms, level) }

// Divides a track into excerpts of three seconds, and keeps those whose numbers pass `is_kept`.
pub fn excerpts_of(heard: [Level], is_kept: fn(Int) -> Bool) -> Excerpts {
  var list = List<Excerpt>()
  for at, part in heard.chunks(150) {
    if is_kept(at) {
      list.push(Excerpt { first: 150 * at, levels: PackedLevels(part) })
    }
  }

  Excerpts(list, heard.size)
}

pub fn whole_track(heard: [Level], background: Decibels) -> Track {
  Track { kept: excerpts_of(heard, _ => true), length_ms: heard.size * block_ms, background }
}

// A track whose background is its quietest level.
pub fn track_with(heard: [Decibels]) -> Track {
  whole_track(heard.map(to_level), plain_background.quietest_level(heard))
}

// The room's noise, with sounds of any loudness, and now and then a mute.
pub fn any_samples(edit rng: Rng, blocks: Size) -> List<i16> {
  room = rng.between(2, 1 << rng.between(2, 8))
  var samples = List.filled(50, i16(room))
  while samples.size < blocks {
    loudness = match rng.below(8) {
      0 => 0
      1..=3 => room
      else => rng.below(1 << rng.between(5, 15))
    }

    for _ in 0..rng.between(1, 100) { samples.push(i16(rng.between(loudness * 3 / 4, loudness))) }
  }

  samples.truncate(blocks)
  samples
}

pub fn printed_seconds(ms: Int) -> Text { "{ms / 1000}.{(ms % 1000).zero_pad(3)}s" }
