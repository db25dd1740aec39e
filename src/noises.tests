// Runs the real main on meetings with noises that only one microphone hears.
import server/scenarios
import ./commands { rows_of, run_audit, write_spans, write_track }
import ./main
import ./timecode

// Ann sorts papers for 6 s, and then talks for 14 s.
fn write_papers() {
  write_track("podium.raw", [(10, 2000), (1024, 6000), (2560, 14_000)])
}

test "sorting papers doesn't turn the speech after it into an interruption" with scenarios {
  scenarios.run(main.main, autostart: false, () => {
    write_papers()
    write_track("chair.raw", [(10, 8000), (256, 14_000)])
    expect rows_of(run_audit("Ann,2,22"))
      == ["Ann 0:00:02.000 20.000s 20.000s 0.000s 0.000s 0.000s"]
  })
}

test "members still interrupt after it, whether or not they hear the speaker" with scenarios {
  scenarios.run(main.main, autostart: false, () => {
    write_papers()
    write_track("chair.raw", [(10, 8000), (256, 4000), (4096, 3000), (256, 7000)])
    write_track("vice.raw", [(10, 18_000), (512, 2000), (10, 2000)])
    expect rows_of(run_audit("Ann,2,22", "--details", "podium.raw chair.raw vice.raw")) == [
      "Ann 0:00:02.000 20.000s 14.980s 0.020s 5.000s 5.000s",
      "Ann 0:00:12.000 0:00:15.000 3.000s chair.raw",
      "Ann 0:00:18.000 0:00:20.000 2.000s vice.raw",
    ]
  })
}

// The chair's microphone is tapped once a second in Ann's turn. In a pause in Bo's, the chair makes
// a remark of 200 ms, which echoes at the podium.
test "taps don't make a speaker silent, and a brief remark isn't the speaker's" with scenarios {
  taps =
    List.filled(10, [(i16(256), 500), (16_384, 20), (256, 480)]).flat_map(second => copy second[..])
  scenarios.run(main.main, autostart: false, () => {
    write_track("podium.raw", [
      (10, 2000),
      (2560, 13_000),
      (10, 1000),
      (512, 300),
      (10, 1700),
      (2560, 4000),
    ])
    write_track(
      "chair.raw",
      [(i16(10), 2000)] + taps + [(256, 3000), (10, 1000), (4096, 200), (10, 1800), (256, 4000)],
    )
    expect rows_of(run_audit("Ann,2,12\nBo,12,22")) == [
      "Ann 0:00:02.000 10.000s 10.000s 0.000s 0.000s 0.000s",
      "Bo 0:00:12.000 10.000s 7.000s 3.000s 0.000s 0.000s",
    ]
  })
}

test "an interruption hides the speaker for as long, even if it's excused" with scenarios {
  scenarios.run(main.main, autostart: false, () => {
    write_track("podium.raw", [(10, 2000), (2560, 10_000)])
    write_track("chair.raw", [(10, 2000), (256, 4000), (16_384, 1000), (256, 5000)])
    write_spans("6,7,Gavel")
    expect rows_of(run_audit("Ann,2,12")) == ["Ann 0:00:02.000 10.000s 8.580s 0.420s 1.000s 1.000s"]
    expect rows_of(run_audit("Ann,2,12", "--excuse=excused.csv"))[0]
      == "Ann 0:00:02.000 10.000s 8.580s 0.420s 0.000s 1.000s 0.000s"
    expect rows_of(run_audit("Ann,2,12", "--min-interruption=2s"))
      == ["Ann 0:00:02.000 10.000s 8.900s 1.100s 0.000s 0.000s"]
  })
}

// A sound at the chair's microphone, and how long it is until the next, both in blocks.
data Knock { amplitude: Loudness, blocks: KnockBlocks, pause_blocks: PauseBlocks }
type Loudness = i16 where it >= 128
type KnockBlocks = Int where 1 <= it <= 50
type PauseBlocks = Int where 16 <= it <= 100

test "a sound that's too brief to interrupt costs a speaker at most 100 ms more than it lasts" (
  voice: Loudness,
  knocks: List<Knock>,
) with scenarios {
  var chair: List<(i16, Int)> = [(2, 3000)], most_silent_ms = 0
  for knock in knocks {
    chair.extend([(knock.amplitude, 20 * knock.blocks), (2, 20 * knock.pause_blocks)])
    hidden_ms = 20 * knock.blocks + 100
    if hidden_ms > 300 { most_silent_ms += hidden_ms }  // Any less is like a gap between words.
  }

  end_ms = chair.sum(part => part.1)
  scenarios.run(main.main, autostart: false, () => {
    write_track("podium.raw", [(2, 2000), (voice, end_ms - 2000)])
    write_track("chair.raw", chair)
    rows =
      rows_of(run_audit("Ann,2,{timecode.format(end_ms)}", "--min-interruption=2s --quiet-at=0"))
    [_, _, _, _, silent, "0.000s", _] = rows[0].words().list() else panic("nobody interrupts")
    expect timecode.parse(silent.trim_suffix("s")) is some(ms) and ms <= most_silent_ms
  })
}
