// Runs the real main on meetings whose noise or gain is guessed wrongly.
import random { Rng }
import server/scenarios { CommandResult }
import ./commands {
  list_row, refusal, rows_of, run_audit, too_noisy, track_names, usage_refusal, write_any_tracks,
  write_track,
}
import ./decibels { Decibels }
import ./main
import ./periods { Period }
import ./plain_background
import ./plain_sources
import ./signals { printed_seconds }
import ./tally
import ./timecode
import ./turns { Turn }

// A fan runs at the chair's microphone before Ann's turn. The chair talks softly for 4 s of it.
fn after_a_fan(options: Str) -> CommandResult {
  write_track("podium.raw", [(10, 12_000), (2048, 4000), (30, 4000)])
  write_track("chair.raw", [(120, 6000), (10, 6000), (100, 4000), (300, 4000)])
  run_audit("Ann,12,20", options)
}

test "a fan's background is warned of" with scenarios {
  expected = """
    Speaker        Start  Length  Speaking  Silent  Interrupted  Extension
    Ann      0:00:12.000  8.000s    4.000s  4.000s       0.000s     0.000s

    An interruption is at least 0.300s of the board's own sound.
    Interrupted time is given back, rounded up to a multiple of 1.000s.

    Microphone  Track            Length  Background
    podium      podium.raw  0:00:20.000    -70.3 dB
    board       chair.raw   0:00:20.000    -48.7 dB

    Warning: chair.raw has a loud background, so soft talk may be missed. See --quiet-at.
    Warning: chair.raw has a background unlike the podium's, so its gain is a guess. See --gains.

    """
  scenarios.run(main.main, autostart: false, () => {
    expect after_a_fan("") == CommandResult { stdout: expected }
  })
}

test "a quiet second shows the soft talk that a fan hid" with scenarios {
  expected = """
    Speaker        Start  Length  Speaking  Silent  Interrupted  Extension
    Ann      0:00:12.000  8.000s    4.000s  0.000s       4.000s     4.000s

    An interruption is at least 0.300s of the board's own sound.
    Interrupted time is given back, rounded up to a multiple of 1.000s.
    The second from 0:00:08.000 was given as quiet.

    Microphone  Track            Length  Background
    podium      podium.raw  0:00:20.000    -70.3 dB
    board       chair.raw   0:00:20.000    -70.3 dB

    """
  scenarios.run(main.main, autostart: false, () => {
    expect after_a_fan("--quiet-at=0:08") == CommandResult { stdout: expected }
  })
}

// The chair's microphone is noisy, but has the podium's gain. The chair takes 9 s of Bo's 10 s.
fn with_a_noisy_chair(options: Str) -> CommandResult {
  write_track("podium.raw", [(10, 6000), (2048, 1000), (512, 9000)])
  write_track("chair.raw", [(120, 6000), (512, 1000), (2048, 9000)])
  run_audit("Bo,6,16", options)
}

test "a noisy microphone whose gain is given isn't taken to be turned up" with scenarios {
  expected = """
    Speaker        Start   Length  Speaking  Silent  Interrupted  Extension
    Bo       0:00:06.000  10.000s    1.000s  0.000s       9.000s     9.000s

    An interruption is at least 0.300s of the board's own sound.
    Interrupted time is given back, rounded up to a multiple of 1.000s.
    The board's gains were given as 0 dB.

    Microphone  Track            Length  Background
    podium      podium.raw  0:00:16.000    -70.3 dB
    board       chair.raw   0:00:16.000    -48.7 dB

    Warning: chair.raw has a loud background, so soft talk may be missed. See --quiet-at.

    """
  scenarios.run(main.main, autostart: false, () => {
    expect with_a_noisy_chair("--gains=0") == CommandResult { stdout: expected }
  })
}

test "long crosstalk is heard on a microphone that's given less gain" with scenarios {
  expected = """
    Speaker        Start   Length  Speaking  Silent  Interrupted  Extension
    Cy       0:00:06.000  10.000s    2.000s  0.000s       8.000s     8.000s

    An interruption is at least 0.300s of the board's own sound.
    Interrupted time is given back, rounded up to a multiple of 1.000s.
    The board's gains were given as 0 dB, -10 dB.

    Microphone  Track            Length  Background
    podium      podium.raw  0:00:16.000    -70.3 dB
    board       spare.raw   0:00:16.000    -90.3 dB
    board       chair.raw   0:00:16.000    -70.3 dB

    Warning: spare.raw was muted or dead, so its noise is unknown and times may be wrong.

    """
  scenarios.run(main.main, autostart: false, () => {
    write_track("podium.raw", [(10, 6000), (8000, 10_000)])
    write_track("spare.raw", [(0, 16_000)])
    write_track("chair.raw", [(10, 6000), (256, 2000), (2560, 8000)])
    expect run_audit("Cy,6,16", "--gains=0,-10", "podium.raw spare.raw chair.raw")
      == CommandResult { stdout: expected }
  })
}

test "a quiet second shows the loud room that digital silence hid" with scenarios {
  expected = """
    Speaker        Start  Length  Speaking  Silent  Interrupted  Extension
    Di       0:00:06.000  6.000s    4.000s  2.000s       0.000s     0.000s

    An interruption is at least 0.300s of the board's own sound.
    Interrupted time is given back, rounded up to a multiple of 1.000s.
    The second from 0:00:03.500 was given as quiet.
    The board's gains were given as 0 dB.

    Microphone  Track            Length  Background
    podium      podium.raw  0:00:12.000    -42.1 dB
    board       chair.raw   0:00:12.000    -42.1 dB

    Warning: podium.raw has a loud background, so soft talk may be missed. See --quiet-at.
    Warning: chair.raw has a loud background, so soft talk may be missed. See --quiet-at.

    """
  scenarios.run(main.main, autostart: false, () => {
    write_track("podium.raw", [(256, 8000), (8000, 4000)])
    write_track("chair.raw", [(0, 3000), (256, 4600), (270, 400), (800, 4000)])
    expect run_audit("Di,6,12", "--gains=0 --quiet-at=3.5") == CommandResult { stdout: expected }
  })
}

test "a quiet second's loudest block counts, unless the track is muted in it" with scenarios {
  expected = """
    Speaker        Start  Length  Speaking  Silent  Interrupted  Extension
    Ed       0:00:08.000  4.000s    2.000s  0.000s       2.000s     2.000s

    An interruption is at least 0.300s of the board's own sound.
    Interrupted time is given back, rounded up to a multiple of 1.000s.
    The second from 0:00:00.010 was given as quiet.

    Microphone  Track            Length  Background
    podium      podium.raw  0:00:12.000    -62.4 dB
    board       chair.raw   0:00:12.000    -70.3 dB

    """
  scenarios.run(main.main, autostart: false, () => {
    write_track("podium.raw", [(20, 1000), (25, 20), (10, 6980), (2048, 4000)])
    write_track("chair.raw", [(40, 500), (0, 500), (10, 7000), (100, 2000), (4096, 2000)])
    expect run_audit("Ed,8,12", "--quiet-at=0.01") == CommandResult { stdout: expected }
  })
}

test "a muted microphone's noise shows in 1.2 s of quiet" with scenarios {
  expected = """
    Speaker        Start   Length  Speaking  Silent  Interrupted  Extension
    Ann      0:00:04.000  17.000s   15.000s  2.000s       0.000s     0.000s

    An interruption is at least 0.300s of the board's own sound.
    Interrupted time is given back, rounded up to a multiple of 1.000s.

    Microphone  Track            Length  Background
    podium      podium.raw  0:00:21.000    -70.3 dB
    board       chair.raw   0:00:21.000    -64.3 dB

    """
  scenarios.run(main.main, autostart: false, () => {
    write_track("podium.raw", [(10, 4000), (2560, 11_000), (10, 2000), (2560, 4000)])
    write_track("chair.raw", [
      (0, 2020),
      (20, 1200),
      (0, 9780),
      (256, 2000),
      (20, 800),
      (0, 1200),
      (256, 4000),
    ])
    expect run_audit("Ann,4,21") == CommandResult { stdout: expected }
  })
}

test "a member who was unmuted while someone spoke softly is still heard" with scenarios {
  scenarios.run(main.main, autostart: false, () => {
    write_track("podium.raw", [(5, 20_000), (160, 3000), (5, 27_000), (8000, 30_000), (5, 10_000)])
    write_track("chair.raw", [(0, 20_000), (40, 3000), (0, 35_000), (7000, 7000), (0, 25_000)])
    expect rows_of(run_audit("Bo,50,80")) == ["Bo 0:00:50.000 30.000s 23.000s 0.000s 7.000s 7.000s"]
  })
}

test "gains are refused unless there's one for each board track" with scenarios {
  scenarios.run(main.main, autostart: false, () => {
    refused = usage_refusal("--gains needs one gain for each board track")
    expect with_a_noisy_chair("--gains=0,0") == refused
    expect run_audit("Bo,6,16", "--gains=0", "podium.raw chair.raw chair.raw") == refused
  })
}

test "a gain is refused unless it's whole decibels from -40 to 40" with scenarios {
  gains = each("", "41", "-41", "1.5", "1.0", "3dB", " 3", "0,", ",0", "-", "9".repeat(30))
  scenarios.run(main.main, autostart: false, () => {
    expect with_a_noisy_chair("'--gains={gains}'")
      == usage_refusal("--gains has to be whole decibels from -40 to 40, as in 0,-10")
  })
}

test "a gain may have either sign, even as a separate argument" with scenarios {
  (gain, stated) = each(("-40", "-40"), ("+40", "40"), ("-0", "0"))
  scenarios.run(main.main, autostart: false, () => {
    expect with_a_noisy_chair("--gains {gain}").stdout.contains("were given as {stated} dB.\n")
  })
}

test "a quiet second has to fit in every track" with scenarios {
  scenarios.run(main.main, autostart: false, () => {
    message = "--quiet-at names a second that runs past a track's end at"
    expect with_a_noisy_chair("--quiet-at=15.001") == refusal("{message} 0:00:16.000")
    expect with_a_noisy_chair("--quiet-at=72057594037927.936") == refusal("{message} 0:00:16.000")
    expect with_a_noisy_chair("--quiet-at=15").exit_code == 0

    write_track("short.raw", [(10, 15_980)])
    for tracks in ["short.raw chair.raw", "podium.raw short.raw chair.raw"] {
      expect run_audit("Bo,6,8", "--quiet-at=15", tracks) == refusal("{message} 0:00:15.980")
    }
  })
}

test "a quiet second is refused unless it's written as a turn's time is" with scenarios {
  start = each("", "-1", "8s", "0:8", "1.2345", "1,2", "soon", "9".repeat(30))
  scenarios.run(main.main, autostart: false, () => {
    expect with_a_noisy_chair("--quiet-at={start}")
      == usage_refusal("--quiet-at has to be a time such as 95.5, 1:35 or 0:01:35.500")
  })
}

const or_loud_second = ", or --quiet-at may name a loud second"

test "the quiet second's background decides whether a track is too noisy" with scenarios {
  scenarios.run(main.main, autostart: false, () => {
    write_track("podium.raw", [(10, 100_000)])
    write_track("chair.raw", [(10, 1000), (20_000, 99_000)])
    expect run_audit("Ann,0,1") == refusal("chair.raw: {too_noisy}")
    expect run_audit("Ann,0,1", "--quiet-at=0").exit_code == 0

    write_track("chair.raw", [(10, 99_980), (20_000, 20)])
    expect run_audit("Ann,0,1").exit_code == 0
    expect run_audit("Ann,0,1", "--quiet-at=99")
      == refusal("chair.raw: {too_noisy}{or_loud_second}")
  })
}

// Steady noises. Alone or in pairs, they fall on both sides of each limit on a warning.
table Noise | amplitude: i16 | level: Decibels {
  dead      | 0              | -90.3
  dithered  | 1              | -90.3
  faintest  | 2              | -84.3
  soft      | 33             | -59.9
  not_loud  | 104            | -50.0
  just_loud | 105            | -49.9
  louder    | 324            | -40.1
  loudest   | 328            | -40.0
}

// The podium's comes first.
type Noises = List<Noise> where 2 <= it.size <= 5

// The parts of a report, which blank lines divide.
fn sections_of(outcome: CommandResult) -> List<Text> {
  expect outcome.exit_code == 0 and outcome.stderr.is_empty()
  text = outcome.stdout.strip_suffix("\n") else panic("a report ends with a whole line")
  text.split_text("\n\n").map(section => "{section}")
}

fn check_warnings(sections: [Text], backgrounds: [Decibels], has_gains: Bool) {
  var lines = List<Text>()
  for at, background in backgrounds {
    start = "Warning: {at}.raw"
    if background == -90.3 {
      lines.push("{start} was muted or dead, so its noise is unknown and times may be wrong.")
    }

    if background > -50.0 {
      lines.push("{start} has a loud background, so soft talk may be missed. See --quiet-at.")
    }

    (low, high) = (min(background, backgrounds[0]), max(background, backgrounds[0]))
    if not has_gains and low != -90.3 and high >= low + 10.0 {
      lines.push(
        "{start} has a background unlike the podium's, so its gain is a guess. See --gains."
      )
    }
  }

  expect sections[3..] == if lines.is_empty() { List<Text>() } else { [lines.join("\n")] }
}

fn check_noises(noises: [Noise]) {
  // The lengths differ, so that no track is the same as the podium's.
  for at, noise in noises { write_track("{at}.raw", [(noise.amplitude, 1000 + 20 * at)]) }
  sections = sections_of(run_audit("Ann,0,1", "", track_names(noises.size)))
  check_warnings(sections, noises.map(noise => noise.level), has_gains: false)
}

test "each warning begins exactly at its limit" with scenarios {
  scenarios.run(main.main, autostart: false, () => {
    for podium in Noise.all {
      for board in Noise.all { check_noises([podium, board]) }
    }
  })
}

test "every track gets its own warnings, in order" (noises: Noises) with scenarios {
  scenarios.run(main.main, autostart: false, () => check_noises(noises))
}

test "a track's name can't break a warning's line" with scenarios {
  scenarios.run(main.main, autostart: false, () => {
    write_track("podium.raw", [(10, 1000)])
    write_track("a\nb\u{1b}.raw", [(0, 1000)])
    expect sections_of(run_audit("Ann,0,1", "", "podium.raw 'a\nb\u{1b}.raw'"))[3]
      .starts_with("Warning: a\u{fffd}b\u{fffd}.raw was muted or dead")
  })
}

const meeting_ms = 12_000

// Audits a generated meeting, and compares the report with the plain versions' answers.
fn check_meeting(edit rng: Rng, board_size: Size, quiet_ms: Size?, gains: List<Gain>?) {
  var tracks = write_any_tracks(edit rng, board_size + 1, meeting_ms)
  var options = "--cap=1m", stated: List<Text> = ["No extension is longer than 60.000s."]
  if quiet_ms is some(start) {
    for edit each in tracks { each.background = plain_background.given_quiet(each, start) }
    options.add(" --quiet-at={timecode.format(start)}")
    stated.push("The second from {timecode.format(start)} was given as quiet.")
  }

  if gains is some(given) {
    for at, gain in given { tracks[at + 1].given_gain = Decibels(gain) }
    options.add(" --gains={given.map(gain => "{gain}").join(",")}")
    stated.push("The board's gains were given as {given.map(gain => "{gain} dB").join(", ")}.")
  }

  middle = rng.between(1, meeting_ms - 1)
  listed = [
    Turn { speaker: "Ann", period: Period { start_ms: 0, end_ms: middle } },
    Turn {
      speaker: "Bo",
      period: Period { start_ms: rng.between(middle, meeting_ms - 1), end_ms: meeting_ms },
    },
  ]

  rows = listed.map(turn => list_row(turn.speaker, turn.period))
  outcome = run_audit(rows.join("\n"), options, track_names(tracks.size))
  if tracks.find_where(each => each.background > -10.0) is some(at) {
    hint = if quiet_ms is none { "" } else { or_loud_second }
    expect outcome == refusal("{at}.raw: {too_noisy}{hint}")
    return
  }

  sections = sections_of(outcome)
  check_times(sections[0], tracks, listed)
  expect sections[1].lines()[2..].join("\n") == stated.join("\n")
  backgrounds = tracks.map(each => each.background)
  expect sections[2].lines()[1..].map(row => "{row.words().list()[3]}")
    == backgrounds.map(level => "{level}")
  check_warnings(sections, backgrounds, has_gains: gains is not none)
}

fn check_times(findings: Str, tracks: [plain_sources.Track], listed: [Turn]) {
  for at, turn in listed {
    times = tally.count(plain_sources.classify(tracks[0], tracks[1..], turn.period, 300))
    expect findings.lines()[at + 1].words().list()[3..6].join(" ")
      == [times.speaking_ms, times.silent_ms, times.interrupted_ms].map(printed_seconds).join(" ")
  }
}

type Gain = Int where -40 <= it <= 40
type Gains = List<Gain> where 1 <= it.size <= 3

test "each microphone is judged by the gain that's stated for it" (gains: Gains, seed: u32)
    with scenarios {
  scenarios.run(main.main, autostart: false, () => {
    var rng = random.new(seed)
    check_meeting(edit rng, gains.size, none, gains)
  })
}

test "with no option, each microphone is judged by the guesses" (seed: u32) with scenarios {
  scenarios.run(main.main, autostart: false, () => {
    var rng = random.new(seed)
    board_size = rng.between(1, 3)
    check_meeting(edit rng, board_size, none, none)
  })
}

type QuietMs = Int where 0 <= it <= meeting_ms - 1000

test "each track is judged by its own quiet second" (start_ms: QuietMs, gains: Gains, seed: u32)
    with scenarios {
  scenarios.run(main.main, autostart: false, () => {
    var rng = random.new(seed)
    check_meeting(edit rng, gains.size, start_ms, none)
    check_meeting(edit rng, gains.size, start_ms, gains)
  })
}
