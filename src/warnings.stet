// The signs that a track's noise or gain may have been guessed wrongly.
import ./decibels { Decibels, muted }
import ./track { Track }

const loudest_usual_background: Decibels = -50.0
const unlike_from: Decibels = 10.0

// A track's warnings are printed in this order, each after the track's name.
pub table Warning | text: Str {
  unknown_noise   | "was muted or dead, so its noise is unknown and times may be wrong."
  loud_background | "has a loud background, so soft talk may be missed. See --quiet-at."
  guessed_gain    | "has a background unlike the podium's, so its gain is a guess. See --gains."
}

// `recorded` may be the podium's own track.
pub fn about(recorded: Track, podium: Track) -> List<Warning> {
  spec level = recorded.background.units
  spec podium_level = podium.background.units

  // Each is given exactly when its condition holds, in the tenths that the report shows.
  claim result.has(:unknown_noise) == (level == -903)
  claim result.has(:loud_background) == (level > -500)
  claim result.has(:guessed_gain)
    == (recorded.given_gain is none
      and min(level, podium_level) > -903
      and not (podium_level - 100 < level < podium_level + 100))

  Warning.all.filter(warning => match warning {
    :unknown_noise => recorded.background == muted
    :loud_background => recorded.background > loudest_usual_background
    :guessed_gain =>
      recorded.given_gain is none and are_unlike(recorded.background, podium.background)
  })
}

fn are_unlike(a: Decibels, b: Decibels) -> Bool {
  a != muted and b != muted and (a - b).abs() >= unlike_from
}
