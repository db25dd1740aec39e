// Runs the real main on meetings whose noise or gain is guessed wrongly.
import server/scenarios { CommandResult, run_command, write_file }
import ./decibels { Decibels }
import ./main
import ./signals { to_pcm }

// At 50 samples a second, a sample is a block. Each amplitude is held for its number of blocks.
fn samples_of(parts: [(i16, Int)]) -> List<i16> {
  parts.flat_map(((amplitude, blocks)) => List.filled(blocks, amplitude))
}

fn write_track(name: Str, parts: [(i16, Int)]) { write_file(name, to_pcm(samples_of(parts))) }

fn run_audit(turn: Str, options: Str, tracks: Str = "podium.raw chair.raw") -> CommandResult {
  write_file("turns.csv", "speaker,start,end\n{turn}\n")
  run_command("--rate=50 {options} turns.csv {tracks}")
}

// A fan runs at the chair's microphone before Ann's turn. The chair talks softly for 4 s of it.
fn after_a_fan(options: Str) -> CommandResult {
  write_track("podium.raw", [(10, 600), (2048, 200), (30, 200)])
  write_track("chair.raw", [(120, 300), (10, 300), (100, 200), (300, 200)])
  run_audit("Ann,12,20", options)
}

test "a fan's background is warned of" with scenarios {
  expected = """
    Speaker        Start  Length  Speaking  Silent  Interrupted  Extension
    Ann      0:00:12.000  8.000s    4.000s  4.000s       0.000s     0.000s

    An interruption is at least 0.300s of the board's own sound.
    Interrupted time is given back, rounded up to a multiple of 1.000s.

    Microphone  Track            Length  Background
    podium      podium.raw  0:00:20.000    -70.3 dB
    board       chair.raw   0:00:20.000    -48.7 dB

    Warning: chair.raw has a loud background, so soft talk may be missed. See --quiet-at.
    Warning: chair.raw has a background unlike the podium's, so its gain is a guess. See --gains.

    """
  scenarios.run(main.main, autostart: false, () => {
    expect after_a_fan("") == CommandResult { stdout: expected }
  })
}

// The chair's microphone is noisy, but has the podium's gain. The chair takes 9 s of Bo's 10 s.
fn with_a_noisy_chair(options: Str) -> CommandResult {
  write_track("podium.raw", [(10, 300), (2048, 50), (512, 450)])
  write_track("chair.raw", [(120, 300), (512, 50), (2048, 450)])
  run_audit("Bo,6,16", options)
}

test "a noisy microphone whose gain is given isn't taken to be turned up" with scenarios {
  expected = """
    Speaker        Start   Length  Speaking  Silent  Interrupted  Extension
    Bo       0:00:06.000  10.000s    1.000s  0.000s       9.000s     9.000s

    An interruption is at least 0.300s of the board's own sound.
    Interrupted time is given back, rounded up to a multiple of 1.000s.
    The board's gains were given as 0 dB.

    Microphone  Track            Length  Background
    podium      podium.raw  0:00:16.000    -70.3 dB
    board       chair.raw   0:00:16.000    -48.7 dB

    Warning: chair.raw has a loud background, so soft talk may be missed. See --quiet-at.

    """
  scenarios.run(main.main, autostart: false, () => {
    expect with_a_noisy_chair("--gains=0") == CommandResult { stdout: expected }
  })
}

test "long crosstalk is heard on a microphone that's given less gain" with scenarios {
  expected = """
    Speaker        Start   Length  Speaking  Silent  Interrupted  Extension
    Cy       0:00:06.000  10.000s    2.000s  0.000s       8.000s     8.000s

    An interruption is at least 0.300s of the board's own sound.
    Interrupted time is given back, rounded up to a multiple of 1.000s.
    The board's gains were given as 0 dB, -10 dB.

    Microphone  Track            Length  Background
    podium      podium.raw  0:00:16.000    -70.3 dB
    board       spare.raw   0:00:16.000    -90.3 dB
    board       chair.raw   0:00:16.000    -70.3 dB

    Warning: spare.raw was muted or dead, so its noise is unknown and times may be wrong.

    """
  scenarios.run(main.main, autostart: false, () => {
    write_track("podium.raw", [(10, 300), (8000, 500)])
    write_track("spare.raw", [(0, 800)])
    write_track("chair.raw", [(10, 300), (256, 100), (2560, 400)])
    expect run_audit("Cy,6,16", "--gains=0,-10", "podium.raw spare.raw chair.raw")
      == CommandResult { stdout: expected }
  })
}

// Steady noises. Alone or in pairs, they fall on both sides of each limit on a warning.
table Noise | amplitude: i16 | level: Decibels {
  dead      | 0              | -90.3
  dithered  | 1              | -90.3
  faintest  | 2              | -84.3
  soft      | 33             | -59.9
  not_loud  | 104            | -50.0
  just_loud | 105            | -49.9
  louder    | 324            | -40.1
  loudest   | 328            | -40.0
}

// The podium's comes first.
type Noises = List<Noise> where 2 <= it.size <= 5

fn track_names(count: Size) -> Text { List.filled_by(count, at => "{at}.raw").join(" ") }

// The parts of a report, which blank lines divide.
fn sections_of(outcome: CommandResult) -> List<Text> {
  expect outcome.exit_code == 0 and outcome.stderr.is_empty()
  text = outcome.stdout.strip_suffix("\n") else panic("a report ends with a whole line")
  text.split_text("\n\n").map(section => "{section}")
}

fn check_warnings(sections: [Text], backgrounds: [Decibels]) {
  var lines = List<Text>()
  for at, background in backgrounds {
    start = "Warning: {at}.raw"
    if background == -90.3 {
      lines.push("{start} was muted or dead, so its noise is unknown and times may be wrong.")
    }

    if background > -50.0 {
      lines.push("{start} has a loud background, so soft talk may be missed. See --quiet-at.")
    }

    (low, high) = (min(background, backgrounds[0]), max(background, backgrounds[0]))
    if low != -90.3 and high >= low + 10.0 {
      lines.push(
        "{start} has a background unlike the podium's, so its gain is a guess. See --gains."
      )
    }
  }

  expect sections[3..] == if lines.is_empty() { List<Text>() } else { [lines.join("\n")] }
}

fn check_noises(noises: [Noise]) {
  // The lengths differ, so that no track is the same as the podium's.
  for at, noise in noises { write_track("{at}.raw", [(noise.amplitude, 50 + at)]) }
  sections = sections_of(run_audit("Ann,0,1", "", track_names(noises.size)))
  check_warnings(sections, noises.map(noise => noise.level))
}

test "each warning begins exactly at its limit" with scenarios {
  scenarios.run(main.main, autostart: false, () => {
    for podium in Noise.all {
      for board in Noise.all { check_noises([podium, board]) }
    }
  })
}

test "every track gets its own warnings, in order" (noises: Noises) with scenarios {
  scenarios.run(main.main, autostart: false, () => check_noises(noises))
}

test "a track's name can't break a warning's line" with scenarios {
  scenarios.run(main.main, autostart: false, () => {
    write_track("podium.raw", [(10, 50)])
    write_track("a\nb\u{1b}.raw", [(0, 50)])
    expect sections_of(run_audit("Ann,0,1", "", "podium.raw 'a\nb\u{1b}.raw'"))[3]
      .starts_with("Warning: a\u{fffd}b\u{fffd}.raw was muted or dead")
  })
}
