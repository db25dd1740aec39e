// Audits generated files, and compares everything that's found with the plain versions' answers.
import io
import random { Rng }
import system { FakeDisk }
import ./decibels { Decibels }
import ./plain_background
import ./plain_sources
import ./signals { plain_levels, to_pcm, wav_file, wav_format }
import ./sources

with Fs, Disk, FileInfo, FileControl = FakeDisk.new()

fn runs_for(times: [(Size, Size)], lead_blocks: Size) -> List<(Size, Size)> {
  listed = times.map(((start_ms, end_ms)) => Period { start_ms, end_ms })
  needed_runs(listed, lead_blocks, 1005).map(run => (run.first, run.end))
}

test "runs are whole frames inside the track, and join across short gaps" {
  times: List<(Size, Size)> = [(399, 1001), (2199, 3000), (4000, 5000), (19_000, 20_090)]
  expect runs_for(times, 0) == [(10, 150), (200, 250), (950, 1005)]
  expect runs_for(times, 151) == [(0, 250), (790, 1005)]
}

// Noise whose loudness changes between scenes. Most are as quiet as the room, so some are idle.
fn any_samples(edit rng: Rng, scene_ms: [Int], rate: Int) -> List<i16> {
  room = rng.between(0, 400)
  var samples = List<i16>()
  for ms in scene_ms {
    peak = if rng.below(3) == 0 { rng.below(1 << rng.between(8, 15)) } else { room + rng.below(50) }
    for _ in 0..(ms * rate).ceil_div(1000) { samples.push(i16(rng.between(-peak, peak))) }
  }

  samples
}

fn any_turns(edit rng: Rng, length_ms: Int) -> List<Period> {
  cuts = List.filled_by(2 * rng.between(1, 4), _ => rng.between(0, length_ms)).sorted()
  cuts.chunks(2).filter_map(cut => {
    if cut[0] < cut[1] { Period { start_ms: cut[0], end_ms: cut[1] } } else { none }
  })
}

fn check_meeting(edit rng: Rng, scene_ms: [Int], rates: [Int], listed: [Period]) {
  var files = List<TrackFile>(), heard = List<List<Decibels>>()
  for at, rate in rates {
    samples = any_samples(edit rng, scene_ms + [rng.below(500)], rate)
    Fs.files["{at}.wav"] = wav_file(wav_format(u32(rate)), to_pcm(samples))
    files.push(track_file.open("./{at}.wav", none))
    heard.push(plain_levels(samples, rate))
  }

  (tracks, plain) = (measure(files, listed), plain_background.tracks(heard))
  expect ([tracks.podium] + tracks.board).map(each => each.background)
    == plain.map(each => each.background)
  for turn in listed {
    expect sources.classify(tracks.podium, tracks.board, turn, 300)
      == plain_sources.classify(plain[0], plain[1..], turn, 300)
  }
}

test "generated meetings match the plain version" (seed: u32) {
  var rng = random.new(seed)
  scene_ms = List.filled_by(rng.between(1, 6), _ => rng.between(1, 9000))
  rates = List.filled_by(rng.between(2, 3), _ => rng.between(50, 400))
  listed = any_turns(edit rng, scene_ms.sum())
  check_meeting(edit rng, scene_ms, rates, listed)
}

test "a turn and a gap that each take several pieces match the plain version" {
  var rng = random.new(1)
  listed = [Period { start_ms: 230_010, end_ms: 450_007 }]
  check_meeting(edit rng, List.filled(76, 6000), [75, 110], listed)
}

test "a turn that takes several reads matches the plain version" {
  var rng = random.new(1)
  listed = [Period { start_ms: 210, end_ms: 6900 }]
  check_meeting(edit rng, List.filled(7, 1000), [11_025, 22_051], listed)
}

test "a track that's cut short after it was opened isn't taken for silence" {
  Fs.files["cut.raw"] = List.filled(2000, u8(1))
  file = track_file.open("./cut.raw", 100)
  io.open_to_write("./cut.raw").resize(1998)
  expect measure([file], [Period { start_ms: 0, end_ms: 10_000 }]) fails io.Error {
    reason: :changed,
    ..,
  }
}
