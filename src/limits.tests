// The known limits that README.md gives. Most have a meeting that's judged rightly, and then a
// similar one that isn't. The wrong answers aren't wanted, so change them if they improve.
import random
import server/scenarios { write_file }
import ./commands { rows_of, run_audit, write_track }
import ./halls { Hall, Seat }
import ./main
import ./signals { to_pcm, wav_file, wav_format }
import ./voices

// The room's noise until the turn begins.
const before_turn: List<(i16, Int)> = [(10, 50_000)]

// Checks the speaking, silent and interrupted time of a turn from 0:50 to 1:20.
fn check_times(podium: [(i16, Int)], chair: [(i16, Int)], expected: Str) {
  scenarios.run(main.main, autostart: false, () => {
    write_track("podium.raw", podium)
    write_track("chair.raw", chair)
    expect rows_of(run_audit("Bo,50,80"))[0].words().list()[3..6].join(" ") == expected
  })
}

test "known limit: a fan before the turn hides a soft member" with scenarios {
  podium = [(i16(10), 50_000), (2000, 20_000), (30, 10_000), (10, 10_000)]
  rest: List<(i16, Int)> = [(10, 44_000), (200, 20_000), (300, 10_000), (10, 10_000)]
  check_times(podium, [(10, 6000)] + rest, "20.000s 0.180s 9.820s")  // Bo's echo covers 0.18 s.
  check_times(podium, [(150, 6000)] + rest, "20.000s 10.000s 0.000s")
}

test "known limit: a noisy board microphone is taken to be turned up" with scenarios {
  podium = [(i16(10), 50_000), (2000, 3000), (400, 27_000), (10, 10_000)]
  check_times(podium, [(10, 50_000), (400, 3000), (2000, 27_000)], "3.000s 0.000s 27.000s")
  check_times(podium, [(150, 50_000), (400, 3000), (2000, 27_000)], "30.000s 0.000s 0.000s")
}

test "known limit: a mixer that turns a microphone up interrupts the speaker" with scenarios {
  podium = [(i16(10), 50_000), (8000, 30_000)]
  check_times(podium, [(10, 50_000), (800, 10_000), (800, 20_000)], "30.000s 0.000s 0.000s")
  check_times(podium, [(10, 50_000), (140, 10_000), (800, 20_000)], "10.000s 0.000s 20.000s")
}

test "known limit: digital silence hides a loud background" with scenarios {
  podium = [(i16(200), 60_000), (8000, 20_000)]
  check_times(podium, [(200, 3000), (200, 57_000), (800, 20_000)], "20.000s 10.000s 0.000s")
  check_times(podium, [(0, 3000), (200, 57_000), (800, 20_000)], "20.000s 0.000s 10.000s")
}

test "known limit: soft crosstalk for over three quarters of a turn is missed" with scenarios {
  podium = [(i16(10), 50_000), (8000, 30_000)]
  check_times(podium, [(10, 50_000), (250, 8000), (2500, 22_000)], "8.000s 0.000s 22.000s")
  check_times(podium, [(10, 50_000), (250, 7000), (2500, 23_000)], "30.000s 0.000s 0.000s")
}

const steady_leakage: List<(i16, Int)> = before_turn + [(200, 30_000)]

test "known limit: a speaker who leans in interrupts herself" with scenarios {
  (amplitude, times) = each((i16(4000), "30.000s 0.000s 0.000s"), (6400, "10.300s 0.000s 19.700s"))
  check_times(before_turn + [(amplitude, 10_000), (2000, 20_000)], steady_leakage, times)
}

test "known limit: a speaker who overloads the podium's microphone interrupts herself"
    with scenarios {
  podium = before_turn + [(8000, 20_000), (32_767, 10_000)]
  check_times(podium, before_turn + [(400, 20_000), (1600, 10_000)], "30.000s 0.000s 0.000s")
  check_times(podium, before_turn + [(400, 20_000), (6400, 10_000)], "20.000s 0.000s 10.000s")
}

// Two parts, which take turns until the turn's end.
fn alternating(first: (i16, Int), second: (i16, Int)) -> List<(i16, Int)> {
  List.filled_by(2 * 30_000 / (first.1 + second.1), at => if at % 2 == 0 { first } else { second })
}

test "known limit: knocks on the podium during the speech interrupt it" with scenarios {
  (between_ms, times) = each((1980, "30.000s 0.000s 0.000s"), (580, "6.880s 0.000s 23.120s"))
  check_times(before_turn + alternating((2000, between_ms), (16_000, 20)), steady_leakage, times)
}

test "known limit: recorders that drift apart interrupt the speaker" with scenarios {
  podium = before_turn + alternating((8000, 2000), (10, 1000))
  leakage = alternating((800, 2000), (10, 1000)) + [(10, 400)]
  check_times(podium, before_turn + leakage, "20.000s 10.000s 0.000s")
  check_times(podium, [(10, 49_600)] + leakage, "20.000s 6.400s 3.600s")
}

test "known limit: a trimmed copy of the podium's track interrupts the speaker" with scenarios {
  podium = before_turn + [(8000, 31_000)]
  check_times(podium, before_turn + [(8000, 30_000)], "0.000s 0.000s 30.000s")
}

test "known limit: a cut podium microphone may count as interrupted or as silent" with scenarios {
  podium = before_turn + [(2000, 20_000), (0, 10_000)]
  check_times(podium, steady_leakage, "20.000s 0.300s 9.700s")
  check_times(podium, before_turn + [(150, 30_000)], "20.000s 10.000s 0.000s")
}

test "known limit: a board microphone that dies hides its member" with scenarios {
  podium = before_turn + [(8000, 20_000), (800, 10_000)]
  check_times(podium, before_turn + [(800, 20_000), (8000, 10_000)], "20.000s 0.000s 10.000s")
  check_times(podium, before_turn + [(800, 15_000), (0, 15_000)], "30.000s 0.000s 0.000s")
}

test "known limit: a board microphone that's 5 dB noisier hides its member" with scenarios {
  (noise, times) = each((i16(10), "5.000s 0.000s 25.000s"), (18, "30.000s 0.000s 0.000s"))
  check_times(before_turn + [(8000, 30_000)], [(noise, 50_000), (800, 5000), (6000, 25_000)], times)
}

test "known limit: a dropout on every track is silence" with scenarios {
  podium = before_turn + [(8000, 10_000), (0, 10_000), (8000, 10_000)]
  chair = before_turn + [(800, 10_000), (0, 10_000), (800, 10_000)]
  check_times(podium, chair, "20.000s 10.000s 0.000s")
}

// Levels can't tell the meetings of the next two tests apart.

test "known limit: soft crosstalk for over half a turn is missed where nothing leaks"
    with scenarios {
  (talk_ms, times) = each(
    (10_000, "10.000s 0.000s 10.000s 10.000s"),
    (10_020, "20.000s 0.000s 0.000s 0.000s"),  // One block is enough for a frame to hold sound.
  )

  scenarios.run(main.main, autostart: false, () => {
    write_track("podium.raw", [(10, 2000), (2560, 20_000)])
    write_track("chair.raw", [(10, 8000), (1024, talk_ms), (10, 14_000 - talk_ms)])
    expect rows_of(run_audit("Ann,2,22")) == ["Ann 0:00:02.000 20.000s {times}"]
  })
}

test "known limit: sorting papers for half a turn interrupts the speaker" with scenarios {
  (papers_ms, times) =
    each((9800, "20.000s 0.000s 0.000s 0.000s"), (10_000, "10.000s 0.000s 10.000s 10.000s"))

  scenarios.run(main.main, autostart: false, () => {
    write_track("podium.raw", [(10, 2000), (1024, papers_ms), (2560, 20_000 - papers_ms)])
    write_track("chair.raw", [(10, 2000 + papers_ms), (256, 20_000 - papers_ms)])
    expect rows_of(run_audit("Ann,2,22")) == ["Ann 0:00:02.000 20.000s {times}"]
  })
}

test "known limit: a microphone that's on for under a second of any pause can add that much time"
    with scenarios {
  open = Seat { leakage_db: -14, gain_db: 0, delay_ms: 0 }
  late = Seat { ..open, muting: :until(11_184) }
  var rng = random.new(0)
  tracks = Hall { seats: [open, open, late], first: 0, second: 0, seed: 0 }.record(edit rng)
  scenarios.run(main.main, autostart: false, () => {
    for at, samples in tracks {
      write_file("{at}.wav", wav_file(wav_format(voices.rate), to_pcm(samples)))
    }

    rows = rows_of(run_audit("Ann,2,12", "", "0.wav 1.wav 2.wav 3.wav"))
    expect rows[0].words().get(5) == "0.660s"
  })
}
