import ./decibels { muted }
import ./signals { held, track_with }

// Words and short gaps, for 12 seconds.
fn speech(level: Decibels) -> List<Decibels> {
  List.filled(15, held(level, 600) + held(level - 12.0, 200)).flat_map(word => word)
}

fn backgrounds(first: [Decibels], second: [Decibels]) -> (Decibels, Decibels) {
  var podium = track_with(first), board = [track_with(second)]
  allow_for_steady_noise(edit podium, edit board)
  (podium.background, board[0].background)
}

// The background of a track beside one that has nothing but a loud hiss.
fn background_level(heard: [Decibels]) -> Decibels {
  backgrounds(heard, held(-40.0, heard.size * block_ms)).0
}

expect background_level([-60.0]) == -60.0

test "a short pause is enough to show the background" {
  expect background_level(speech(-20.0) + held(-62.0, 600) + speech(-25.0)) == -62.0
}

test "a dropout doesn't lower the background" {
  expect background_level(speech(-20.0) + held(muted, 200) + held(-40.0, 2000)) == -40.0
}

test "time with the microphone or the fan off doesn't lower the background" {
  off = each(muted, Decibels(-75))
  expect background_level(held(off, 61_000) + held(-52.0, 5000) + speech(-20.0)) == -52.0
}

test "neither faint speech nor a loud, even sound is background" {
  expect background_level(held(-80.0, 2000) + speech(-50.0) + held(-20.0, 10_000)) == -80.0
}

test "a fan raises both backgrounds, though the tracks differ in length" {
  long = held(-75.0, 2000) + held(-52.0, 9000)
  short = held(-70.0, 2000) + held(-50.0, 5000)
  expect backgrounds(long, short) == (-52.0, -50.0)
  expect backgrounds(short, long) == (-50.0, -52.0)
}

test "faint, even leakage isn't background" {
  source = held(-70.0, 2000) + held(-28.0, 8000)
  leaked = held(-70.0, 2000) + held(-46.0, 8000)
  expect backgrounds(source, leaked) == (-70.0, -70.0)
  expect backgrounds(leaked, source) == (-70.0, -70.0)
}

test "a rumble whose blocks vary widely isn't sound" {
  rumble = List.filled_by(200, block => Decibels(-55 - block * 7 % 15))
  track = track_with(rumble)
  expect not rumble.any(level => track.is_sound(level))
}

test "sound begins 10 dB above the background" {
  track = track_with(held(-60.0, 1000))
  expect track.is_sound(-50.0) and not track.is_sound(-50.1)
}
