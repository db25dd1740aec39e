// Runs the real main with a limit on the extensions that one meeting gives out.
import server/scenarios { CommandResult, run_command }
import ./commands { not_a_length, run_audit, usage_refusal, write_spans, write_track }
import ./main

const four_turns = "Ann,2,12\nBo,12,28\nCy,28,36\nDi,36,40"

// The chair talks from 4 to 9.2 s, 14 to 23.5 s and 30 to 31.3 s.
fn with_three_remarks(options: Str, rows: Str = four_turns) -> CommandResult {
  write_track("podium.raw", [(10, 2000), (2048, 38_000)])
  write_track("chair.raw", [
    (10, 2000),
    (100, 2000),
    (4096, 5200),
    (100, 4800),
    (4096, 9500),
    (100, 6500),
    (4096, 1300),
    (100, 8700),
  ])

  run_audit(rows, options)
}

// A whole report, given what comes before its table of tracks.
fn report_of(top: Str) -> CommandResult {
  tracks = """
    Microphone  Track            Length  Background
    podium      podium.raw  0:00:40.000    -70.3 dB
    board       chair.raw   0:00:40.000    -70.3 dB
    """
  CommandResult { stdout: "{top}\n\n{tracks}\n" }
}

test "what's due is shown and given if it just fits" with scenarios {
  expected = """
    Speaker        Start   Length  Speaking  Silent  Interrupted      Due  Extension
    Ann      0:00:02.000  10.000s    4.700s  0.100s       5.200s   6.000s     6.000s
    Bo       0:00:12.000  16.000s    6.400s  0.100s       9.500s  10.000s    10.000s
    Cy       0:00:28.000   8.000s    6.600s  0.100s       1.300s   2.000s     2.000s
    Di       0:00:36.000   4.000s    4.000s  0.000s       0.000s   0.000s     0.000s

    An interruption is at least 0.300s of the board's own sound.
    Interrupted time is given back, rounded up to a multiple of 1.000s.
    The extensions add up to at most 18.000s.
    """
  scenarios.run(main.main, autostart: false, () => {
    expect with_three_remarks("--total-cap=18s") == report_of(expected)
  })
}

test "only the longest extension is shortened if that's enough" with scenarios {
  expected = """
    Speaker        Start   Length  Speaking  Silent  Interrupted      Due  Extension
    Ann      0:00:02.000  10.000s    4.700s  0.100s       5.200s   6.000s     6.000s
    Bo       0:00:12.000  16.000s    6.400s  0.100s       9.500s  10.000s     7.000s
    Cy       0:00:28.000   8.000s    6.600s  0.100s       1.300s   2.000s     2.000s
    Di       0:00:36.000   4.000s    4.000s  0.000s       0.000s   0.000s     0.000s

    An interruption is at least 0.300s of the board's own sound.
    Interrupted time is given back, rounded up to a multiple of 1.000s.
    The extensions add up to at most 15.500s.
    """
  scenarios.run(main.main, autostart: false, () => {
    expect with_three_remarks("--total-cap=15500ms") == report_of(expected)
  })
}

test "the second longest is shortened once the longest is down to it" with scenarios {
  expected = """
    Speaker        Start   Length  Speaking  Silent  Interrupted      Due  Extension
    Ann      0:00:02.000  10.000s    4.700s  0.100s       5.200s   6.000s     4.000s
    Bo       0:00:12.000  16.000s    6.400s  0.100s       9.500s  10.000s     4.000s
    Cy       0:00:28.000   8.000s    6.600s  0.100s       1.300s   2.000s     2.000s
    Di       0:00:36.000   4.000s    4.000s  0.000s       0.000s   0.000s     0.000s

    An interruption is at least 0.300s of the board's own sound.
    Interrupted time is given back, rounded up to a multiple of 1.000s.
    The extensions add up to at most 10.000s.
    """
  scenarios.run(main.main, autostart: false, () => {
    expect with_three_remarks("--total-cap=10s") == report_of(expected)
  })
}

test "the limit comes after the threshold, rounding and cap" with scenarios {
  expected = """
    Speaker        Start   Length  Speaking  Silent  Interrupted     Due  Extension
    Ann      0:00:02.000  10.000s    4.700s  0.100s       5.200s  6.000s     6.000s
    Bo       0:00:12.000  16.000s    6.400s  0.100s       9.500s  7.500s     6.000s
    Cy       0:00:28.000   8.000s    6.600s  0.100s       1.300s  0.000s     0.000s
    Di       0:00:36.000   4.000s    4.000s  0.000s       0.000s  0.000s     0.000s

    An interruption is at least 0.300s of the board's own sound.
    Interrupted time is given back, rounded up to a multiple of 2.000s.
    A turn that lost less than 2.000s earns nothing.
    No extension is longer than 7.500s.
    The extensions add up to at most 13.000s.
    The second from 0:00:00.000 was given as quiet.
    """
  scenarios.run(main.main, autostart: false, () => {
    expect with_three_remarks(
      "--total-cap=13s --cap=7500ms --round-up=2s --threshold=2s --quiet-at=0"
    ) == report_of(expected)
  })
}

test "the limit may be zero" with scenarios {
  expected = """
    Speaker        Start   Length  Speaking  Silent  Interrupted      Due  Extension
    Bo       0:00:12.000  16.000s    6.400s  0.100s       9.500s  10.000s     0.000s

    An interruption is at least 0.300s of the board's own sound.
    Interrupted time is given back, rounded up to a multiple of 1.000s.
    The extensions add up to at most 0.000s.
    """
  scenarios.run(main.main, autostart: false, () => {
    expect with_three_remarks("--total-cap=0s", "Bo,12,28") == report_of(expected)
  })
}

test "excusing leaves more of the limit for other turns" with scenarios {
  expected = """
    Speaker        Start   Length  Speaking  Silent  Interrupted  Excused     Due  Extension
    Ann      0:00:02.000  10.000s    4.700s  0.100s       5.200s   0.000s  6.000s     5.000s
    Bo       0:00:12.000  16.000s    6.400s  0.100s       3.000s   6.500s  3.000s     3.000s
    Cy       0:00:28.000   8.000s    6.600s  0.100s       1.300s   0.000s  2.000s     2.000s
    Di       0:00:36.000   4.000s    4.000s  0.000s       0.000s   0.000s  0.000s     0.000s

    Speaker        Start          End  Interrupted  Excused  Tracks
    Ann      0:00:04.000  0:00:09.200       5.200s   0.000s  chair.raw
    Bo       0:00:14.000  0:00:23.500       3.000s   6.500s  chair.raw
    Cy       0:00:30.000  0:00:31.300       1.300s   0.000s  chair.raw

          Start          End  Excused  Reason
    0:00:17.000  0:00:24.000   6.500s  Answer

    An interruption is at least 0.300s of the board's own sound.
    Interrupted time is given back, rounded up to a multiple of 1.000s.
    The extensions add up to at most 10.000s.
    """
  scenarios.run(main.main, autostart: false, () => {
    write_spans("17,24,Answer")
    expect with_three_remarks("--total-cap=10s --details --excuse=excused.csv")
      == report_of(expected)
  })
}

test "a tie goes by the time that was lost, and equal losses earn the same" with scenarios {
  (bo_ends, bo_gets) = each(("19.2", "5.000s"), ("19.201", "6.000s"))
  scenarios.run(main.main, autostart: false, () => {
    output = with_three_remarks("--total-cap=11s", "Ann,2,12\nBo,12,{bo_ends}").stdout
    expect output.lines()[1].words().list()[6..] == ["6.000s", "5.000s"]
    expect output.lines()[2].words().list()[6..] == ["6.000s", bo_gets]
  })
}

test "a wrong limit is refused just as a wrong cap is" with scenarios {
  time = each("-1s", "1500us", "soon", "15", "", "99999999999999h")
  problem = if time == "1500us" {
    ": has to be zero or more whole milliseconds"
  } else {
    " {not_a_length}"
  }

  scenarios.run(main.main, autostart: false, () => {
    for option in ["--cap", "--total-cap"] {
      expect with_three_remarks("{option}={time}") == usage_refusal("{option}{problem}")
    }
  })
}

test "the help describes the limit" with scenarios {
  scenarios.run(main.main, autostart: false, () => {
    expect run_command("--help").stdout.contains("--total-cap TIME")
  })
}
