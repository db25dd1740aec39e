// Audits generated recordings of a room, where it's known who talked and when.
import random { Rng }
import ./background
import ./decibels { Level }
import ./signals { excerpts_of, held, levels_in, track_with, whole_track }
import ./voices { DelayMs, GainDb, LeakageDb, across_room, rate, recorded, voice }

const length_ms = 32_000

data Room { leakage_db: LeakageDb, board_gain_db: GainDb, delay_ms: DelayMs, seed: u32 }

// What a microphone records of a voice beside it, a voice across the room, and the room's noise.
fn Room.record(self, edit rng: Rng, near: [F64], far: [F64], gain_db: Int) -> List<Level> {
  sounds: List<List<F64>> = [near, across_room(far, @leakage_db, @delay_ms)]
  levels_in(recorded(edit rng, sounds, gain_db), rate)
}

fn check_room(room: Room) {
  var rng = random.new(room.seed)
  speakers = voice(edit rng, [(2000, 10_000), (12_000, 25_000), (29_000, 32_000)], length_ms)
  chair = voice(edit rng, [(15_000, 19_000), (25_000, 29_000)], length_ms)
  heard = [
    room.record(edit rng, speakers, chair, 0),
    room.record(edit rng, chair, speakers, room.board_gain_db),
  ]

  backgrounds = background.find(heard.map(each => excerpts_of(each, _ => false)), (at, blocks) => {
    copy heard[at][blocks.first..blocks.end]
  })

  meeting = Meeting {
    podium: whole_track(heard[0], backgrounds[0]),
    board: [whole_track(heard[1], backgrounds[1])],
    turns: [
      Turn { speaker: "left alone", period: Period { start_ms: 2000, end_ms: 12_000 } },
      Turn { speaker: "talked over", period: Period { start_ms: 12_000, end_ms: 22_000 } },
      Turn { speaker: "stopped", period: Period { start_ms: 22_000, end_ms: 32_000 } },
    ],
  }

  rules = Policy { threshold_ms: 0, step_ms: 1000, cap_ms: none }
  [alone, talked_over, stopped] = meeting.findings(300, rules) else panic("there are three turns")
  expect alone.times.interrupted_ms == 0 and alone.extension_ms == 0
  expect 7940 <= alone.times.speaking_ms <= 8000

  // The chair talked for 4 s in each. In crosstalk, the gaps between the chair's syllables hold
  // only leakage, and they're about a tenth of the time. For 300 ms after the chair stops, the
  // margin is still narrow, so a peak of the speaker's leakage can pass for direct sound.
  expect 3200 <= talked_over.times.interrupted_ms <= 4000 + 300
  expect 3700 <= stopped.times.interrupted_ms <= 4000 + 300
}

test "only those who were interrupted get time, and about as much as they lost" (room: Room) {
  check_room(room)
}

test "a room whose leakage was once taken for background noise" {
  check_room(Room { leakage_db: -16, board_gain_db: 0, delay_ms: 2, seed: 11 })
}

test "a span is shared among its turns, and the extension goes by what's left" {
  span = Span { period: Period { start_ms: 1150, end_ms: 3601 }, reason: "Applause" }
  meeting = Meeting {
    podium: track_with(held(-70.0, 5000)),
    board: [track_with(held(-70.0, 1000) + held(-20.0, 4000))],
    turns: [
      Turn { speaker: "Ann", period: Period { start_ms: 0, end_ms: 3000 } },
      Turn { speaker: "Bo", period: Period { start_ms: 3500, end_ms: 5000 } },
    ],
    spans: [span],
  }

  findings = meeting.findings(300, Policy { threshold_ms: 0, step_ms: 1000, cap_ms: none })
  expect findings.map(found => (found.times, found.extension_ms)) == [
    (Tally { silent_ms: 1000, interrupted_ms: 150, excused_ms: 1850 }, 1000),
    (Tally { interrupted_ms: 1399, excused_ms: 101 }, 2000),
  ]

  expect meeting.rulings(findings) == [Ruling { span, excused_ms: 1951 }]
}
