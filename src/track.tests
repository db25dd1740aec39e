import ./levels { muted }
import ./signals { held }

// Words and short gaps, for 12 seconds.
fn speech(level: Decibels) -> List<Decibels> {
  List.filled(15, held(level, 600) + held(level - 12.0, 200)).flat_map(word => word)
}

expect background_level([-60.0]) == -60.0

test "a short pause is enough to show the background" {
  expect background_level(speech(-20.0) + held(-62.0, 600) + speech(-25.0)) == -62.0
}

test "a dropout doesn't lower the background" {
  expect background_level(speech(-20.0) + held(muted, 200) + held(-40.0, 2000)) == -40.0
}

test "time with the microphone or the fan off doesn't lower the background" {
  off = each(muted, Decibels(-75))
  expect background_level(held(off, 61_000) + held(-52.0, 5000) + speech(-20.0)) == -52.0
}

test "neither faint speech nor a loud, even sound is background" {
  expect background_level(held(-80.0, 2000) + speech(-50.0) + held(-20.0, 10_000)) == -80.0
}

test "a rumble whose blocks vary widely isn't sound" {
  rumble = List.filled_by(200, block => Decibels(-55 - block * 7 % 15))
  track = Track(rumble, 4000)
  expect not rumble.any(level => track.is_sound(level))
}

test "sound begins 10 dB above the background" {
  track = Track(held(-60.0, 1000), 1000)
  expect track.is_sound(-50.0) and not track.is_sound(-50.1)
}
