// Runs the real main as a clerk does to settle a complaint.
import server/scenarios { CommandResult, write_file }
import ./commands { refusal, run_audit, write_spans, write_track }
import ./main

const ann_and_bo = "Ann,2,12.01\nBo,12.01,16"

// The chair talks from 4 to 5 s, 6 to 7 s, 8.02 to 9 s and 11 to 14 s, and coughs at 5.4 s.
fn with_a_busy_chair(
  options: Str,
  rows: Str = ann_and_bo,
  name: Str = "chair.raw",
) -> CommandResult {
  write_track("podium.raw", [(10, 2000), (2048, 14_000)])
  write_track(name, [
    (10, 2000),
    (100, 2000),
    (4096, 1000),
    (100, 400),
    (4096, 100),
    (100, 500),
    (4096, 1000),
    (100, 1020),
    (4096, 980),
    (100, 2000),
    (4096, 3000),
    (100, 2000),
  ])

  run_audit(rows, options, "podium.raw '{name}'")
}

test "each interruption is listed within its own turn" with scenarios {
  expected = """
    Speaker        Start   Length  Speaking  Silent  Interrupted  Extension
    Ann      0:00:02.000  10.010s    5.720s  0.300s       3.990s     4.000s
    Bo       0:00:12.010   3.990s    1.900s  0.100s       1.990s     2.000s

    Speaker        Start          End  Interrupted  Tracks
    Ann      0:00:04.000  0:00:07.000       2.000s  chair.raw
    Ann      0:00:08.020  0:00:09.000       0.980s  chair.raw
    Ann      0:00:11.000  0:00:12.010       1.010s  chair.raw
    Bo       0:00:12.010  0:00:14.000       1.990s  chair.raw

    An interruption is at least 0.300s of the board's own sound.
    Interrupted time is given back, rounded up to a multiple of 1.000s.

    Microphone  Track            Length  Background
    podium      podium.raw  0:00:16.000    -70.3 dB
    board       chair.raw   0:00:16.000    -70.3 dB

    """
  scenarios.run(main.main, autostart: false, () => {
    expect with_a_busy_chair("--details") == CommandResult { stdout: expected }
  })
}

test "each interruption names the tracks to hear it on" with scenarios {
  expected = """
    Speaker        Start   Length  Speaking  Silent  Interrupted  Extension
    Cy       0:00:02.000  18.000s    7.120s  0.880s      10.000s    10.000s

    Speaker        Start          End  Interrupted  Tracks
    Cy       0:00:04.000  0:00:08.000       4.000s  vice.raw, chair.raw
    Cy       0:00:10.000  0:00:14.000       4.000s  chair.raw
    Cy       0:00:16.000  0:00:18.000       2.000s  chair.raw, vice.raw

    An interruption is at least 0.300s of the board's own sound.
    Interrupted time is given back, rounded up to a multiple of 1.000s.
    The board's gains were given as 0 dB, 10 dB.

    Microphone  Track            Length  Background
    podium      podium.raw  0:00:20.000    -70.3 dB
    board       chair.raw   0:00:20.000    -70.3 dB
    board       vice.raw    0:00:20.000    -70.3 dB

    """
  scenarios.run(main.main, autostart: false, () => {
    write_track("podium.raw", [(10, 2000), (1024, 18_000)])
    write_track("chair.raw", [
      (10, 2000),
      (50, 2000),
      (1024, 3000),
      (4096, 1000),
      (50, 2000),
      (4096, 3020),
      (1024, 980),
      (50, 3000),
      (4096, 1000),
      (50, 2000),
    ])

    write_track("vice.raw", [
      (10, 2000),
      (120, 2000),
      (12_288, 3000),
      (8192, 1000),
      (120, 2000),
      (8192, 3020),
      (12_288, 980),
      (120, 2000),
      (12_288, 1000),
      (120, 3000),
    ])

    expect run_audit("Cy,2,20", "--details --gains=0,10", "podium.raw chair.raw vice.raw")
      == CommandResult { stdout: expected }
  })
}

test "the report says so if there are no interruptions" with scenarios {
  expected = """
    Speaker        Start  Length  Speaking  Silent  Interrupted  Extension
    Di       0:00:02.000  2.000s    2.000s  0.000s       0.000s     0.000s
    Ed       0:00:05.000  1.000s    1.000s  0.000s       0.000s     0.000s

    No interruptions were found.

    An interruption is at least 0.300s of the board's own sound.
    Interrupted time is given back, rounded up to a multiple of 1.000s.

    Microphone  Track            Length  Background
    podium      podium.raw  0:00:16.000    -70.3 dB
    board       chair.raw   0:00:16.000    -70.3 dB

    """
  scenarios.run(main.main, autostart: false, () => {
    expect with_a_busy_chair("--details", "Di,2,4\nEd,5,6") == CommandResult { stdout: expected }
  })
}

test "a track's name can't break an interruption's line, or end it in a space" with scenarios {
  scenarios.run(main.main, autostart: false, () => {
    output = with_a_busy_chair("--details", "Ann,2,5", name: "a\nb.raw ").stdout
    expect output.lines()[4] == "Ann      0:00:04.000  0:00:05.000       1.000s  a\u{fffd}b.raw"
  })
}

test "excused time is on the record, and the threshold goes by what's left" with scenarios {
  expected = """
    Speaker        Start   Length  Speaking  Silent  Interrupted  Excused  Extension
    Ann      0:00:02.000  10.010s    5.720s  0.300s       3.095s   0.895s     4.000s
    Bo       0:00:12.010   3.990s    1.900s  0.100s       0.500s   1.490s     0.000s

          Start          End  Excused  Reason
    0:00:04.005  0:00:04.900   0.895s  Gavel
    0:00:12.010  0:00:13.500   1.490s  Answer, as asked

    An interruption is at least 0.300s of the board's own sound.
    Interrupted time is given back, rounded up to a multiple of 1.000s.
    A turn that lost less than 2.000s earns nothing.

    Microphone  Track            Length  Background
    podium      podium.raw  0:00:16.000    -70.3 dB
    board       chair.raw   0:00:16.000    -70.3 dB

    """
  scenarios.run(main.main, autostart: false, () => {
    write_file(
      "excused.csv",
      "Reason,Start,End,By\n\"Answer, as asked\",0:12.010,0:13.5,clerk\n,,,\nGavel,4.005,4.9,clerk\n",
    )

    expect with_a_busy_chair("--excuse=excused.csv --threshold=2s")
      == CommandResult { stdout: expected }
  })
}

test "excused interruptions stay listed, and idle spans are warned of" with scenarios {
  expected = """
    Speaker        Start  Length  Speaking  Silent  Interrupted  Excused  Extension
    Flo      0:00:02.000  9.000s    5.000s  0.000s       1.100s   2.900s     2.000s
    Gus      0:00:11.500  2.500s    1.900s  0.100s       0.100s   0.400s     1.000s

    Speaker        Start          End  Interrupted  Excused  Tracks
    Flo      0:00:04.000  0:00:06.000       0.000s   2.000s  chair.raw
    Flo      0:00:09.000  0:00:11.000       1.100s   0.900s  chair.raw
    Gus      0:00:11.500  0:00:12.000       0.100s   0.400s  chair.raw

          Start          End  Excused  Reason
    0:00:00.000  0:00:01.000   0.000s  Gavel
    0:00:04.000  0:00:06.000   2.000s  Applause
    0:00:06.000  0:00:07.000   0.000s  Paper
    0:00:10.100  0:00:11.900   1.300s  Point of order

    An interruption is at least 0.300s of the board's own sound.
    Interrupted time is given back, rounded up to a multiple of 1.000s.

    Microphone  Track            Length  Background
    podium      podium.raw  0:00:14.000    -70.3 dB
    board       spare.raw   0:00:14.000    -90.3 dB
    board       chair.raw   0:00:14.000    -70.3 dB
    board       vice.raw    0:00:14.000    -70.3 dB

    Warning: spare.raw was muted or dead, so its noise is unknown and times may be wrong.
    Warning: nothing was excused from 0:00:00.000 to 0:00:01.000.
    Warning: nothing was excused from 0:00:06.000 to 0:00:07.000.

    """
  scenarios.run(main.main, autostart: false, () => {
    write_track("podium.raw", [
      (10, 2000),
      (2048, 2000),
      (1024, 2000),
      (2048, 3000),
      (256, 1000),
      (10, 200),
      (256, 1800),
      (2048, 2000),
    ])
    write_track("spare.raw", [(0, 14_000)])
    for (name, talk) in [("chair.raw", i16(4096)), ("vice.raw", 1024)] {
      write_track(name, [
        (10, 2000),
        (100, 2000),
        (1024, 2000),
        (100, 3000),
        (talk, 1000),
        (10, 200),
        (talk, 1800),
        (100, 2000),
      ])
    }

    write_spans("4,6,Applause\n6,7,Paper\n10.1,11.9,Point of order\n0,1,Gavel")
    expect run_audit(
      "Flo,2,11\nGus,11.5,14",
      "--excuse=excused.csv --details",
      "podium.raw spare.raw chair.raw vice.raw",
    ) == CommandResult { stdout: expected }
  })
}

test "a wrong list of spans is refused, with its name and line" with scenarios {
  options = each("--excuse=excused.csv", "--excuse=excused.csv --details")
  scenarios.run(main.main, autostart: false, () => {
    expect with_a_busy_chair(options) == refusal("excused.csv: no such file or folder")
    write_spans("4,6.001,Gavel\n6,7,Applause")
    expect with_a_busy_chair(options)
      == refusal("excused.csv: line 3: the span starts before the one on line 2 has ended")
    write_spans("4,5, ")
    expect with_a_busy_chair(options) == refusal("excused.csv: line 2: the span has no reason")
    write_spans("11,16.001,Applause")
    expect with_a_busy_chair(options)
      == refusal("excused.csv: line 2: the span runs past a track's end at 0:00:16.000")

    write_spans("11,16,Applause")
    expect with_a_busy_chair(options).exit_code == 0
    write_track("short.raw", [(10, 15_980)])
    expect run_audit("Ann,2,5", options, "podium.raw short.raw chair.raw")
      == refusal("excused.csv: line 2: the span runs past a track's end at 0:00:15.980")
  })
}

test "a reason can't break its line, or end it in a space" with scenarios {
  (cell, shown) = each(
    ("\"Two\nlines\"", "  Two\u{fffd}lines"),
    ("Gavel \u{200e}", "  Gavel"),
    ("Gavel\u{a0}", "  Gavel"),
    ("\u{200e}", ""),
  )

  scenarios.run(main.main, autostart: false, () => {
    write_spans("4,5,{cell}")
    expect with_a_busy_chair("--excuse=excused.csv").stdout.lines()[5]
      == "0:00:04.000  0:00:05.000   1.000s{shown}"
  })
}
