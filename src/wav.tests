import ./signals { chunk, riff, to_pcm, wav_file, wav_format }

fn layout_of(file: [u8]) -> Layout {
  find_samples(file.size, (at, size) => file.slice(at, at + size).map(bytes => copy bytes))
}

expect is_wav(wav_file(wav_format(8000), ""))
expect not is_wav("RIFF")
expect not is_wav("RIFF....AVI ")

expect layout_of(wav_file(wav_format(8000), "abcd")) == Layout { offset: 44, size: 4, rate: 8000 }

test "other chunks are skipped, with their padding" {
  before = chunk("bext", "odd") + chunk("fmt ", wav_format(48_000))
  file = riff(before + chunk("data", "ab") + chunk("LIST", "notes"))
  expect layout_of(file) == Layout { offset: 56, size: 2, rate: 48_000 }
}

test "an extensible header is judged by its subformat" {
  start = wav_format(8000, tag: 0xfffe) + List.filled(8, u8(0))
  rest = List.filled(15, u8(0))
  expect layout_of(wav_file(start + [1] + rest, "ab")).rate == 8000
  expect layout_of(wav_file(start + [3] + rest, "ab")) fails :not_16_bit_pcm
  expect layout_of(wav_file(start, "ab")) fails :damaged
}

test "samples of another kind are refused" {
  expect layout_of(wav_file(wav_format(8000, channels: 2), "abcd")) fails :not_mono
  expect layout_of(wav_file(wav_format(8000, bits: 24), "abcdef")) fails :not_16_bit_pcm
  expect layout_of(wav_file(wav_format(8000, tag: 3), "abcd")) fails :not_16_bit_pcm
}

test "a damaged header is refused" {
  expect layout_of(wav_file(wav_format(0), "ab")) fails :damaged
  expect layout_of(wav_file(wav_format(8000), "abc")) fails :damaged
  expect layout_of(wav_file("short", "ab")) fails :damaged
  expect layout_of(riff(chunk("data", "ab"))) fails :damaged
}

test "a file that's cut anywhere is refused" {
  file = wav_file(wav_format(8000), "abcd")
  for size in 0..file.size { expect layout_of(file[..size]) fails :cut_short }
}

test "changed bytes never lead outside the file" (changes: List<(u8, u8)>) {
  var file = wav_file(wav_format(8000), "abcd")
  for (position, byte) in changes { file[Int(position) % file.size] = byte }
  layout = layout_of(file) catch _ { return }
  expect layout.offset + layout.size <= file.size
}

// How many reads it takes to refuse a file that has `rest` where its "data" chunk should be.
fn reads_to_refuse(rest: [u8]) -> Int {
  file = riff(concat([chunk("fmt ", wav_format(8000)), rest]))
  var reads = 0
  _ = find_samples(file.size, (at, size) => {
    reads += 1
    file.slice(at, at + size).map(bytes => copy bytes)
  }) catch _ {
    return reads
  }

  panic("a file with no samples is refused")
}

test "a file that a crash left full of zeros is refused at once" {
  expect reads_to_refuse(List.filled(80_000, u8(0))) == 3
}

test "a quiet room's samples never pass for chunks" (samples: List<i8>) {
  pcm = to_pcm(samples.map(each => i16(each)) + List.filled(200, i16(0)))
  expect reads_to_refuse(pcm) == 3
}
