import random { Rng }
import ./decibels { to_level }
import ./levels { block_ms }
import ./plain_background
import ./signals { excerpts_of, held, track_with }

// Words and short gaps, for 12 seconds.
fn speech(level: Decibels) -> List<Decibels> {
  List.filled(15, held(level, 600) + held(level - 12.0, 200)).flat_map(word => word)
}

// `is_kept(microphone, excerpt)` chooses the excerpts that are in memory.
fn find_with(heard: [List<Decibels>], is_kept: fn(Int, Int) -> Bool) -> List<Decibels> {
  levels = heard.map(each => each.map(to_level))
  tracks =
    List.filled_by(heard.size, at => excerpts_of(levels[at], excerpt => is_kept(at, excerpt)))
  find(tracks, (at, blocks) => copy levels[at][blocks.first..blocks.end])
}

fn backgrounds(first: [Decibels], second: [Decibels]) -> (Decibels, Decibels) {
  heard: List<List<Decibels>> = [first, second]
  found = find_with(heard, (_, _) => true)
  expect find_with(heard, (_, _) => false) == found
  (found[0], found[1])
}

// The background of a track beside one that has nothing but a loud hiss.
fn background_level(heard: [Decibels]) -> Decibels {
  backgrounds(heard, held(-40.0, heard.size * block_ms)).0
}

expect background_level([-60.0]) == -60.0

test "a short pause is enough to show the background" {
  expect background_level(speech(-20.0) + held(-62.0, 600) + speech(-25.0)) == -62.0
}

test "a dropout doesn't lower the background" {
  expect background_level(speech(-20.0) + held(muted, 200) + held(-40.0, 2000)) == -40.0
}

test "time with the microphone or the fan off doesn't lower the background" {
  off = each(muted, Decibels(-75))
  expect background_level(held(off, 61_000) + held(-52.0, 5000) + speech(-20.0)) == -52.0
}

test "a muted microphone's background is its quietest pause of a second" {
  off = held(muted, 2000)
  expect background_level(off + held(-50.0, 1000) + speech(-20.0) + held(-60.0, 1000) + off)
    == -60.0
  expect background_level(off + held(-45.0, 1000)) == -45.0
  expect background_level(off + held(-60.0, 800) + off) == muted
}

// These are the times that README.md gives. They hold enough whole frames wherever they start.
test "a quiet 1.2 s shows a muted microphone's noise, and 5.2 s if the mute hisses" {
  (off, quiet_ms) = each((muted, 1200), (Decibels(-80), 5200))
  before = held(off, 2000 + block_ms * each(0..levels.blocks_per_frame))
  heard = before + held(-60.0, quiet_ms) + held(off, 2000)
  talk = held(-20.0, before.size * block_ms) + held(-60.0, quiet_ms) + held(-20.0, 2000)
  expect backgrounds(talk, heard) == (-60.0, -60.0)
}

test "a pause may vary by 6 dB" {
  start = held(muted, 2000) + held(-60.0, 800)
  expect background_level(start + held(-54.0, 200)) == -54.0
  expect background_level(start + held(-53.9, 200)) == muted
}

test "a gated microphone's speech or leakage isn't a pause" {
  off = held(muted, 2000)
  expect background_level(off + held(-44.9, 1000) + speech(-50.0)) == muted
  expect backgrounds(off + held(-50.0, 2000), held(-70.0, 2000) + held(-30.0, 2000))
    == (muted, -70.0)
}

test "a pause may have anything short of sound on the other microphones" {
  late = held(muted, 2000) + held(-60.0, 1000)
  expect backgrounds(late, held(-70.0, 2000) + held(-60.1, 1000)) == (-60.0, -70.0)
  expect backgrounds(late, held(muted, 2000) + held(-45.0, 1000)) == (-60.0, -45.0)
  expect backgrounds(late, held(muted, 2000) + held(-44.9, 1000)) == (muted, muted)
}

// Talk at a microphone whose noise is known, and how much softer it is at one that's often muted.
data Remark { over_noise_db: SoundDb, loss_db: SoundDb, frames: RemarkFrames }
type SoundDb = Int where 10 <= it <= 45
type NoiseDb = Int where -90 <= it <= -45

// Any longer, and an even sound may be a fan.
type RemarkFrames = Int where 1 <= it < window_frames

test "leakage is never a muted microphone's noise" (noise_db: NoiseDb, remarks: List<Remark>) {
  noise = Decibels(noise_db)
  var source = held(noise, 1000), leaked = held(muted, 1000)
  for remark in remarks {
    talk = noise + Decibels(remark.over_noise_db)
    leakage = max(talk - Decibels(remark.loss_db), muted)
    source += held(talk, 200 * remark.frames) + held(noise, 1000)
    leaked += held(leakage, 200 * remark.frames) + held(muted, 1000)
  }

  expect backgrounds(source, leaked) == (noise, muted)
  expect backgrounds(leaked, source) == (muted, noise)
}

test "neither faint speech nor a loud, even sound is background" {
  expect background_level(held(-80.0, 2000) + speech(-50.0) + held(-20.0, 10_000)) == -80.0
}

test "a fan raises both backgrounds, though the tracks differ in length" {
  long = held(-75.0, 2000) + held(-52.0, 9000)
  short = held(-70.0, 2000) + held(-50.0, 5000)
  expect backgrounds(long, short) == (-52.0, -50.0)
  expect backgrounds(short, long) == (-50.0, -52.0)
}

test "faint, even leakage isn't background" {
  source = held(-70.0, 2000) + held(-28.0, 8000)
  leaked = held(-70.0, 2000) + held(-46.0, 8000)
  expect backgrounds(source, leaked) == (-70.0, -70.0)
  expect backgrounds(leaked, source) == (-70.0, -70.0)
}

test "a rumble whose blocks vary widely isn't sound" {
  rumble = List.filled_by(200, block => Decibels(-55 - block * 7 % 15))
  track = track_with(rumble)
  expect not rumble.any(level => track.is_sound(level))
}

test "sound begins 10 dB above the background" {
  track = track_with(held(-60.0, 1000))
  expect track.is_sound(-50.0) and not track.is_sound(-50.1)
}

test "loud, even noise is background if it's within 10 dB of the floor" {
  for (noise, expected) in [(Decibels(-30.1), Decibels(-30.1)), (-30.0, -40.0)] {
    expect background_level(held(-40.0, 1000) + held(noise, 5000)) == expected
  }
}

// A scene is a few seconds at about one level, which is often near a limit on steady noise.
fn any_track(edit rng: Rng, scene_frames: [Int]) -> List<Decibels> {
  base = [-903, -700, -560, -500, -450, -300][rng.below(6)]
  has_mute_button = rng.below(3) == 0
  var heard = List<Decibels>()
  for frames in scene_frames {
    if has_mute_button and rng.below(2) == 0 {
      heard.extend(held(muted, 200 * frames))
      continue
    }

    low = base + if rng.below(8) == 0 { rng.below(300) } else { rng.below(110) }
    spread = [0, 10, 30, 60, 61, 70][rng.below(6)]
    for _ in 0..frames {
      heard.extend(held(Decibels.units(min(low + rng.between(0, spread), 0)), 200))
    }
  }

  heard.truncate(max(heard.size - rng.below(30), 1))
  heard
}

test "generated tracks match the plain version, whichever parts are kept" (seed: u32) {
  var rng = random.new(seed)
  for _ in 0..5 {
    scene_frames = List.filled_by(rng.between(1, 8), _ => rng.between(1, 60))
    heard = List.filled_by(rng.between(2, 3), _ => any_track(edit rng, scene_frames))
    share_kept = rng.below(5)
    expect find_with(heard, (_, _) => rng.below(4) < share_kept)
      == plain_background.tracks(heard).map(each => each.background)
  }
}

test "long tracks match the plain version too" (seed: u32) {
  var rng = random.new(seed)
  scene_frames = List.filled_by(rng.between(20, 50), _ => rng.between(1, 60))
  heard = List.filled_by(2, _ => any_track(edit rng, scene_frames))
  share_kept = rng.below(4)
  expect find_with(heard, (_, _) => rng.below(4) < share_kept)
    == plain_background.tracks(heard).map(each => each.background)
}

test "a window or a pause is found wherever it lies between two regions" {
  off = held(muted, 200 * each(region_frames - window_frames..region_frames + 1))
  expect background_level(off + held(-52.0, 5000) + held(muted, 200) + held(-60.0, 1000)) == -52.0
  expect background_level(off + held(-60.0, 1000) + held(muted, 5000)) == -60.0
}

locked type Meter { blocks: Size = 0 }

port Reads {
  add(blocks: Size)
}

Meter is Reads {
  fn add(edit self, blocks: Size) { @blocks += blocks }
}

// How many blocks are measured to find the backgrounds, for each 100 that the tracks have.
fn percent_read(heard: [List<Decibels>], is_kept: fn(Int, Int) -> Bool) -> Int {
  levels = heard.map(each => each.map(to_level))
  tracks =
    List.filled_by(heard.size, at => excerpts_of(levels[at], excerpt => is_kept(at, excerpt)))
  with Reads = Meter {} {
    _ = find(tracks, (at, blocks) => {
      Reads.add(blocks.end - blocks.first)
      copy levels[at][blocks.first..blocks.end]
    })

    100 * Reads.blocks / heard.sum(each => each.size)
  }
}

// The members take turns to talk for 24 s, and the only long quiet is at the end.
fn room_with(microphones: Size, noise: Decibels) -> List<List<Decibels>> {
  List.filled_by(microphones, at => {
    var heard = List<Decibels>()
    for remark in 0..microphones {
      heard += if remark == at { speech(-20.0) + speech(-20.0) } else { held(noise + 2.0, 24_000) }
      heard += held(noise, 1400)
    }

    heard + held(noise, 20_000)
  })
}

test "no tracks are read much more than once, whichever parts are kept" (seed: u32) {
  var rng = random.new(seed)
  scene_frames = List.filled_by(rng.between(1, 8), _ => rng.between(1, 300))
  heard = List.filled_by(rng.between(2, 6), _ => any_track(edit rng, scene_frames))
  share_kept = rng.below(4)
  expect percent_read(heard, (_, _) => rng.below(4) < share_kept) <= 110
}

test "a noisy room's tracks are read about once" {
  expect percent_read(room_with(13, -42.0), (_, _) => false) <= 110
}

test "little is read of a long meeting in a quiet room, with one turn" {
  heard = room_with(3, -60.0).map(each => List.filled(100, each).flat_map(part => part))
  expect percent_read(heard, (_, excerpt) => excerpt < 60) <= 25
}
