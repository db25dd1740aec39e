// Runs the real main as a clerk does to settle a complaint.
import server/scenarios { CommandResult, run_command, write_file }
import ./main
import ./signals { to_pcm }

// At 50 samples a second, a sample is a block. Each amplitude is held for its milliseconds.
fn write_track(name: Str, parts: [(i16, Int)]) {
  write_file(name, to_pcm(parts.flat_map(((amplitude, ms)) => List.filled(ms / 20, amplitude))))
}

fn run_audit(rows: Str, options: Str, board: Str = "chair.raw") -> CommandResult {
  write_file("turns.csv", "speaker,start,end\n{rows}\n")
  run_command("--rate=50 {options} turns.csv podium.raw {board}")
}

const ann_and_bo = "Ann,2,12.01\nBo,12.01,16"

// The chair talks from 4 to 5 s, 6 to 7 s, 8.02 to 9 s and 11 to 14 s, and coughs at 5.4 s.
fn with_a_busy_chair(
  options: Str,
  rows: Str = ann_and_bo,
  name: Str = "chair.raw",
) -> CommandResult {
  write_track("podium.raw", [(10, 2000), (2048, 14_000)])
  write_track(name, [
    (10, 2000),
    (100, 2000),
    (4096, 1000),
    (100, 400),
    (4096, 100),
    (100, 500),
    (4096, 1000),
    (100, 1020),
    (4096, 980),
    (100, 2000),
    (4096, 3000),
    (100, 2000),
  ])

  run_audit(rows, options, "'{name}'")
}

test "each interruption is listed within its own turn" with scenarios {
  expected = """
    Speaker        Start   Length  Speaking  Silent  Interrupted  Extension
    Ann      0:00:02.000  10.010s    5.720s  0.300s       3.990s     4.000s
    Bo       0:00:12.010   3.990s    1.900s  0.100s       1.990s     2.000s

    Speaker        Start          End  Interrupted  Tracks
    Ann      0:00:04.000  0:00:07.000       2.000s  chair.raw
    Ann      0:00:08.020  0:00:09.000       0.980s  chair.raw
    Ann      0:00:11.000  0:00:12.010       1.010s  chair.raw
    Bo       0:00:12.010  0:00:14.000       1.990s  chair.raw

    An interruption is at least 0.300s of the board's own sound.
    Interrupted time is given back, rounded up to a multiple of 1.000s.

    Microphone  Track            Length  Background
    podium      podium.raw  0:00:16.000    -70.3 dB
    board       chair.raw   0:00:16.000    -70.3 dB

    """
  scenarios.run(main.main, autostart: false, () => {
    expect with_a_busy_chair("--details") == CommandResult { stdout: expected }
  })
}

test "each interruption names the tracks to hear it on" with scenarios {
  expected = """
    Speaker        Start   Length  Speaking  Silent  Interrupted  Extension
    Cy       0:00:02.000  18.000s    7.120s  0.880s      10.000s    10.000s

    Speaker        Start          End  Interrupted  Tracks
    Cy       0:00:04.000  0:00:08.000       4.000s  vice.raw, chair.raw
    Cy       0:00:10.000  0:00:14.000       4.000s  chair.raw
    Cy       0:00:16.000  0:00:18.000       2.000s  chair.raw, vice.raw

    An interruption is at least 0.300s of the board's own sound.
    Interrupted time is given back, rounded up to a multiple of 1.000s.
    The board's gains were given as 0 dB, 10 dB.

    Microphone  Track            Length  Background
    podium      podium.raw  0:00:20.000    -70.3 dB
    board       chair.raw   0:00:20.000    -70.3 dB
    board       vice.raw    0:00:20.000    -70.3 dB

    """
  scenarios.run(main.main, autostart: false, () => {
    write_track("podium.raw", [(10, 2000), (1024, 18_000)])
    write_track("chair.raw", [
      (10, 2000),
      (50, 2000),
      (1024, 3000),
      (4096, 1000),
      (50, 2000),
      (4096, 3020),
      (1024, 980),
      (50, 3000),
      (4096, 1000),
      (50, 2000),
    ])

    write_track("vice.raw", [
      (10, 2000),
      (120, 2000),
      (12_288, 3000),
      (8192, 1000),
      (120, 2000),
      (8192, 3020),
      (12_288, 980),
      (120, 2000),
      (12_288, 1000),
      (120, 3000),
    ])

    expect run_audit("Cy,2,20", "--details --gains=0,10", "chair.raw vice.raw")
      == CommandResult { stdout: expected }
  })
}

test "the report says so if there are no interruptions" with scenarios {
  expected = """
    Speaker        Start  Length  Speaking  Silent  Interrupted  Extension
    Di       0:00:02.000  2.000s    2.000s  0.000s       0.000s     0.000s
    Ed       0:00:05.000  1.000s    1.000s  0.000s       0.000s     0.000s

    No interruptions were found.

    An interruption is at least 0.300s of the board's own sound.
    Interrupted time is given back, rounded up to a multiple of 1.000s.

    Microphone  Track            Length  Background
    podium      podium.raw  0:00:16.000    -70.3 dB
    board       chair.raw   0:00:16.000    -70.3 dB

    """
  scenarios.run(main.main, autostart: false, () => {
    expect with_a_busy_chair("--details", "Di,2,4\nEd,5,6") == CommandResult { stdout: expected }
  })
}

test "a track's name can't break an interruption's line, or end it in a space" with scenarios {
  scenarios.run(main.main, autostart: false, () => {
    output = with_a_busy_chair("--details", "Ann,2,5", name: "a\nb.raw ").stdout
    expect output.lines()[4] == "Ann      0:00:04.000  0:00:05.000       1.000s  a\u{fffd}b.raw"
  })
}
