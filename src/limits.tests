// The known limits that README.md gives. Most have a meeting that's judged rightly, and then a
// similar one that isn't. The wrong answers aren't wanted, so change them if they improve.
import random
import server/scenarios { write_file }
import ./commands { rows_of, run_audit, write_track }
import ./halls { Hall, Seat }
import ./main
import ./signals { to_pcm, wav_file, wav_format }
import ./voices

// Checks the speaking, silent and interrupted time of a turn from 0:50 to 1:20.
fn check_times(podium: [(i16, Int)], chair: [(i16, Int)], expected: Str) {
  scenarios.run(main.main, autostart: false, () => {
    write_track("podium.raw", podium)
    write_track("chair.raw", chair)
    expect rows_of(run_audit("Bo,50,80"))[0].words().list()[3..6].join(" ") == expected
  })
}

test "known limit: a fan before the turn hides a soft member" with scenarios {
  podium = [(i16(10), 50_000), (2000, 20_000), (30, 10_000), (10, 10_000)]
  rest: List<(i16, Int)> = [(10, 44_000), (200, 20_000), (300, 10_000), (10, 10_000)]
  check_times(podium, [(10, 6000)] + rest, "20.000s 0.180s 9.820s")  // Bo's echo covers 0.18 s.
  check_times(podium, [(150, 6000)] + rest, "20.000s 10.000s 0.000s")
}

test "known limit: a noisy board microphone is taken to be turned up" with scenarios {
  podium = [(i16(10), 50_000), (2000, 3000), (400, 27_000), (10, 10_000)]
  check_times(podium, [(10, 50_000), (400, 3000), (2000, 27_000)], "3.000s 0.000s 27.000s")
  check_times(podium, [(150, 50_000), (400, 3000), (2000, 27_000)], "30.000s 0.000s 0.000s")
}

test "known limit: a mixer that turns a microphone up interrupts the speaker" with scenarios {
  podium = [(i16(10), 50_000), (8000, 30_000)]
  check_times(podium, [(10, 50_000), (800, 10_000), (800, 20_000)], "30.000s 0.000s 0.000s")
  check_times(podium, [(10, 50_000), (140, 10_000), (800, 20_000)], "10.000s 0.000s 20.000s")
}

test "known limit: digital silence hides a loud background" with scenarios {
  podium = [(i16(200), 60_000), (8000, 20_000)]
  check_times(podium, [(200, 3000), (200, 57_000), (800, 20_000)], "20.000s 10.000s 0.000s")
  check_times(podium, [(0, 3000), (200, 57_000), (800, 20_000)], "20.000s 0.000s 10.000s")
}

test "known limit: soft crosstalk for over three quarters of a turn is missed" with scenarios {
  podium = [(i16(10), 50_000), (8000, 30_000)]
  check_times(podium, [(10, 50_000), (250, 8000), (2500, 22_000)], "8.000s 0.000s 22.000s")
  check_times(podium, [(10, 50_000), (250, 7000), (2500, 23_000)], "30.000s 0.000s 0.000s")
}

// Levels can't tell the meetings of the next two tests apart.

test "known limit: soft crosstalk for over half a turn is missed where nothing leaks"
    with scenarios {
  (talk_ms, times) = each(
    (10_000, "10.000s 0.000s 10.000s 10.000s"),
    (10_020, "20.000s 0.000s 0.000s 0.000s"),  // One block is enough for a frame to hold sound.
  )

  scenarios.run(main.main, autostart: false, () => {
    write_track("podium.raw", [(10, 2000), (2560, 20_000)])
    write_track("chair.raw", [(10, 8000), (1024, talk_ms), (10, 14_000 - talk_ms)])
    expect rows_of(run_audit("Ann,2,22")) == ["Ann 0:00:02.000 20.000s {times}"]
  })
}

test "known limit: sorting papers for half a turn interrupts the speaker" with scenarios {
  (papers_ms, times) =
    each((9800, "20.000s 0.000s 0.000s 0.000s"), (10_000, "10.000s 0.000s 10.000s 10.000s"))

  scenarios.run(main.main, autostart: false, () => {
    write_track("podium.raw", [(10, 2000), (1024, papers_ms), (2560, 20_000 - papers_ms)])
    write_track("chair.raw", [(10, 2000 + papers_ms), (256, 20_000 - papers_ms)])
    expect rows_of(run_audit("Ann,2,22")) == ["Ann 0:00:02.000 20.000s {times}"]
  })
}

test "known limit: a microphone that's on for under a second of any pause can add that much time"
    with scenarios {
  open = Seat { leakage_db: -14, gain_db: 0, delay_ms: 0 }
  late = Seat { ..open, muting: :until(11_184) }
  var rng = random.new(0)
  tracks = Hall { seats: [open, open, late], first: 0, second: 0, seed: 0 }.record(edit rng)
  scenarios.run(main.main, autostart: false, () => {
    for at, samples in tracks {
      write_file("{at}.wav", wav_file(wav_format(voices.rate), to_pcm(samples)))
    }

    rows = rows_of(run_audit("Ann,2,12", "", "0.wav 1.wav 2.wav 3.wav"))
    expect rows[0].words().get(5) == "0.660s"
  })
}
