// Takes one small meeting through the whole command: its lists, its tracks and its policy.
import server/scenarios { CommandResult, run_command, write_file }
import ./commands { refusal, run_audit, write_spans, write_track }
import ./main

const podium: List<(i16, Int)> = [(10, 2000), (2560, 19_000)]

// The chair talks from 4 to 6 s, 10 to 11.98 s and 16 to 18 s.
const chair: List<(i16, Int)> = [
  (10, 2000),
  (256, 2000),
  (4096, 2000),
  (256, 4000),
  (4096, 1980),
  (256, 4020),
  (4096, 2000),
  (256, 3000),
]

const three_turns = "Ann,2,8\nBo,8,14\nAnn,14,21"
const two_turns = "Ann,2,11\nBo,11,21"

fn with_tracks(scene: fn()) {
  scenarios.run(main.main, autostart: false, () => {
    write_track("podium.raw", podium)
    write_track("chair.raw", chair)
    scene()
  })
}

test "someone who speaks twice gets a row for each turn, however the list is laid out"
    with scenarios {
  expected = """
    Speaker        Start  Length  Speaking  Silent  Interrupted  Extension
    Ann      0:00:02.000  6.000s    3.980s  0.020s       2.000s     2.000s
    Bo       0:00:08.000  6.000s    4.000s  0.020s       1.980s     2.000s
    Ann      0:00:14.000  7.000s    4.980s  0.020s       2.000s     2.000s

    An interruption is at least 0.300s of the board's own sound.
    Interrupted time is given back, rounded up to a multiple of 1.000s.

    Microphone  Track            Length  Background
    podium      podium.wav  0:00:21.000    -70.3 dB
    board       chair.wav   0:00:21.000    -70.3 dB

    """
  with_tracks(() => {
    write_track("podium.wav", podium)
    write_track("chair.wav", chair)
    write_file(
      "turns.csv",
      "Topic, End ,SPEAKER,Start\nBuses,0:21,Ann,0:00:14\n,,,\nBudget,8,Ann,2\n,14, Bo ,8.000\n",
    )
    expect run_command("turns.csv podium.wav chair.wav") == CommandResult { stdout: expected }
  })
}

test "talk that's one block too brief is neither counted nor listed" with scenarios {
  expected = """
    Speaker        Start  Length  Speaking  Silent  Interrupted  Extension
    Ann      0:00:02.000  6.000s    3.980s  0.020s       2.000s     2.000s
    Bo       0:00:08.000  6.000s    4.000s  2.000s       0.000s     0.000s
    Ann      0:00:14.000  7.000s    4.980s  0.020s       2.000s     2.000s

    Speaker        Start          End  Interrupted  Tracks
    Ann      0:00:04.000  0:00:06.000       2.000s  chair.raw
    Ann      0:00:16.000  0:00:18.000       2.000s  chair.raw

    An interruption is at least 2.000s of the board's own sound.
    Interrupted time is given back, rounded up to a multiple of 1.000s.

    Microphone  Track            Length  Background
    podium      podium.raw  0:00:21.000    -70.3 dB
    board       chair.raw   0:00:21.000    -70.3 dB

    """
  with_tracks(() => {
    expect run_audit(three_turns, "--min-interruption=2s --details")
      == CommandResult { stdout: expected }
  })
}

test "turns that lost the same time lose a step together, though that leaves some unused"
    with scenarios {
  expected = """
    Speaker        Start  Length  Speaking  Silent  Interrupted     Due  Extension
    Ann      0:00:02.000  6.000s    3.980s  0.020s       2.000s  2.000s     1.000s
    Bo       0:00:08.000  6.000s    4.000s  0.020s       1.980s  2.000s     1.000s
    Ann      0:00:14.000  7.000s    4.980s  0.020s       2.000s  2.000s     1.000s

    An interruption is at least 0.300s of the board's own sound.
    Interrupted time is given back, rounded up to a multiple of 1.000s.
    The extensions add up to at most 4.000s.

    Microphone  Track            Length  Background
    podium      podium.raw  0:00:21.000    -70.3 dB
    board       chair.raw   0:00:21.000    -70.3 dB

    """
  with_tracks(() => {
    expect run_audit(three_turns, "--total-cap=4s") == CommandResult { stdout: expected }
  })
}

test "an overlap names the earlier turn by its speaker, and a span by its line" with scenarios {
  with_tracks(() => {
    expect run_audit("Bo,10.999,21\nAnn,2,11")
      == refusal("turns.csv: line 2: the turn starts before Ann's has ended")
    write_spans("4.999,6,Gavel\n\n4,5,Answer")
    expect run_audit(two_turns, "--excuse=excused.csv")
      == refusal("excused.csv: line 2: the span starts before the one on line 4 has ended")
  })
}

test "the last board track is checked as the first is" with scenarios {
  with_tracks(() => {
    write_track("vice.raw", [(10, 20_980)])
    expect run_audit(two_turns, "", "podium.raw chair.raw vice.raw")
      == refusal("turns.csv: line 3: the turn runs past a track's end at 0:00:20.980")
    write_track("copy.raw", podium)
    expect run_audit(two_turns, "", "podium.raw chair.raw copy.raw")
      == refusal("copy.raw: the track is the same as the podium's")
  })
}
