// Audits generated recordings of a hall with several board microphones. They go through the files,
// as a real meeting's do, and it's known who talked and when.
import random { Rng }
import system { FakeDisk }
import ./audit { Finding, Meeting }
import ./gains { Gain, Gains }
import ./periods { Period }
import ./policy { Policy }
import ./quiet_second { QuietSecond }
import ./signals { to_pcm, wav_file, wav_format }
import ./survey
import ./track_file
import ./turns { Turn }
import ./voices { DelayMs, GainDb, LeakageDb, across_room, noise_db, rate, recorded, voice }

with Fs, Disk, FileInfo, FileControl = FakeDisk.new()

const length_ms = 32_000

// How loudly a board microphone hears the other members.
const neighbor_db = -14

// There, a member's voice takes about three reflections to fade into the room's noise.
const echo_ms = 3 * 70

// A board member's place. Sound crosses between it and the podium alike in both directions.
pub data Seat { leakage_db: LeakageDb, gain_db: GainDb, delay_ms: DelayMs, muting: Muting = :open }

// When a microphone records digital silence. Members who interrupt have theirs on from the pause
// before that turn.
pub type Muting = open | throughout | until(TimeMs) | after(TimeMs)
pub type TimeMs = Int where 0 <= it <= length_ms

// `first` and `second` are the seats of the members who interrupt, and may be the same.
pub data Hall { seats: List<Seat>, first: Size, second: Size, seed: u32 }

// The first member talks over the speaker, and the second joins in and goes on alone. Later the
// second stops the speaker altogether.
fn Hall.talk_at(self, seat: Size) -> List<(Int, Int)> {
  var remarks = List<(Int, Int)>()
  if seat == @first { remarks.push((15_000, 17_500)) }
  if seat == @second { remarks.extend([(17_000, 19_000), (25_000, 29_000)]) }
  remarks
}

fn Hall.is_muted(self, seat: Size, ms: Int) -> Bool {
  if seat == @second and ms >= 10_000 { return false }
  if seat == @first and 10_000 <= ms < 22_000 { return false }
  match @seats[seat].muting {
    :open => false
    :throughout => true
    :until(end) => ms < end
    :after(start) => ms >= start
  }
}

// Whether each microphone that's ever on is on for a second when nobody talks. If one isn't,
// nothing shows its noise or its gain, and a speaker may get more time than they lost.
fn Hall.shows_all_noise(self) -> Bool {
  every seat in 0..@seats.size {
    (not @is_muted(seat, 0) and not @is_muted(seat, 999))
      or (not @is_muted(seat, 11_000) and not @is_muted(seat, 11_999))
      or (@is_muted(seat, 0) and @is_muted(seat, 11_000) and @is_muted(seat, length_ms - 1))
  }
}

// The podium's samples, and then each seat's.
pub fn Hall.record(self, edit rng: Rng) -> List<List<i16>> {
  speakers = voice(edit rng, [(2000, 10_000), (12_000, 25_000), (29_000, 32_000)], length_ms)
  members = List.filled_by(@seats.size, at => voice(edit rng, @talk_at(at), length_ms))
  var at_podium: List<List<F64>> = [speakers], tracks = List<List<i16>>()
  for at, seat in @seats {
    var sounds: List<List<F64>> = [
      members[at],
      across_room(speakers, seat.leakage_db, seat.delay_ms),
    ]
    for other, member in members {
      if other != at and not @talk_at(other).is_empty() {
        sounds.push(across_room(member, neighbor_db, 5))
      }
    }

    var samples = recorded(edit rng, sounds, seat.gain_db)
    for ms, edit sample in samples {
      if @is_muted(at, ms) { sample = 0 }
    }

    tracks.push(samples)
    at_podium.push(across_room(members[at], seat.leakage_db, seat.delay_ms))
  }

  [recorded(edit rng, at_podium, 0)] + tracks
}

fn audit_of(
  tracks: [List<i16>],
  quiet: QuietSecond? = none,
  gains: Gains? = none,
) -> List<Finding> {
  files = List.filled_by(tracks.size, at => {
    Fs.files["{at}.wav"] = wav_file(wav_format(rate), to_pcm(tracks[at]))
    track_file.open("./{at}.wav", none)
  })

  listed: List<Turn> = [
    Turn { speaker: "left alone", period: Period { start_ms: 2000, end_ms: 12_000 } },
    Turn { speaker: "talked over", period: Period { start_ms: 12_000, end_ms: 22_000 } },
    Turn { speaker: "stopped", period: Period { start_ms: 22_000, end_ms: 32_000 } },
  ]

  measured = survey.measure(files, turns.periods_of(listed), quiet, gains)
  rules = Policy { threshold_ms: 0, step_ms: 1000, cap_ms: none }
  Meeting(measured.podium, measured.board, listed).findings(300, rules)
}

fn check_hall(hall: Hall) {
  var rng = random.new(hall.seed)
  check_findings(audit_of(hall.record(edit rng)), hall.shows_all_noise())
}

fn check_findings(findings: [Finding], is_noise_known: Bool) {
  [alone, talked_over, stopped] = findings else panic("there are three turns")

  // The board talked for 4 s in each. The limits are those of src/audit.tests, but here the other
  // members' microphones also hear the echo of that talk, which is the board's own sound.
  expect talked_over.times.interrupted_ms >= 3200 and stopped.times.interrupted_ms >= 3700
  expect alone.times.speaking_ms + alone.times.interrupted_ms >= 7940
  if not is_noise_known { return }

  expect talked_over.times.interrupted_ms <= 4000 + echo_ms + 300
  expect stopped.times.interrupted_ms <= 4000 + echo_ms + 300
  expect alone.times.interrupted_ms == 0 and alone.extension_ms == 0
  expect alone.times.speaking_ms <= 8000
}

type Seats = List<Seat> where 2 <= it.size <= 4

test "any member's interruption counts, and only once" (seats: Seats, a: u8, b: u8, seed: u32) {
  check_hall(Hall { seats, first: Int(a) % seats.size, second: Int(b) % seats.size, seed })
}

test "true gains and a true quiet second do no harm" (seats: Seats, a: u8, b: u8, seed: u32) {
  hall = Hall { seats, first: Int(a) % seats.size, second: Int(b) % seats.size, seed }
  var rng = random.new(seed)
  gains = Gains { list: seats.map(seat => Gain(seat.gain_db)) }
  findings = audit_of(hall.record(edit rng), QuietSecond { start_ms: 11_000 }, gains)
  check_findings(findings, hall.shows_all_noise())
}

// The room's noise at such a microphone was once taken for the board's talk, in the speaker's
// pause.
test "a microphone that's switched on late doesn't interrupt" {
  open = Seat { leakage_db: each(-35, -14), gain_db: each(0, 10), delay_ms: 5 }
  check_hall(Hall {
    seats: [open, Seat { ..open, muting: :until(1500) }],
    first: 0,
    second: 0,
    seed: 1,
  })
}

// The frame in which it came on was once taken for a sample of very faint leakage.
test "a microphone that's switched on for the speaker's last word doesn't interrupt" {
  open = Seat { leakage_db: -14, gain_db: 0, delay_ms: 0 }
  check_hall(Hall {
    seats: [open, Seat { ..open, muting: :until(9796) }],
    first: 0,
    second: 0,
    seed: 0,
  })
}

test "a podium that's switched on late doesn't turn a pause into speech" {
  seat = Seat { leakage_db: -20, gain_db: 0, delay_ms: 5 }
  var rng = random.new(1)
  var tracks = Hall { seats: [seat], first: 0, second: 0, seed: 1 }.record(edit rng)
  tracks[0][..1500].fill(0)
  expect 7940 <= audit_of(tracks)[0].times.speaking_ms <= 8000
}

fn check_unmuting_to_talk(seat: Seat, gains: Gains?) {
  var rng = random.new(1)
  var tracks = Hall { seats: [seat], first: 0, second: 0, seed: 1 }.record(edit rng)
  for (start, end) in [(0, 14_700), (19_300, 24_700), (29_300, length_ms)] {
    tracks[1][start..end].fill(0)
  }

  lost = audit_of(tracks, gains: gains).map(found => found.times.interrupted_ms)
  expect lost[0] == 0 and 3700 <= lost[1] <= 4300 and 3700 <= lost[2] <= 4300
}

// With less gain than the podium's, its crosstalk looks just like leakage, as README.md says.
test "a member who unmutes only to talk is counted" {
  seat = Seat { leakage_db: each(-35, -20, -14), gain_db: each(0, 10), delay_ms: 5 }
  check_unmuting_to_talk(seat, none)
}

test "a member who unmutes only to talk is counted at less gain, if that's given" {
  seat = Seat { leakage_db: each(-35, -20, -14), gain_db: -10, delay_ms: 5 }
  check_unmuting_to_talk(seat, Gains { list: [-10] })
}

// The recording goes on for six seconds in which nobody talks, and every microphone is on.
fn Hall.record_with_lull(self, edit rng: Rng) -> List<List<i16>> {
  var tracks = @record(edit rng)
  gains_db = [0] + @seats.map(seat => Int(seat.gain_db))
  for at, edit samples in tracks {
    samples.append(recorded(edit rng, [List.filled(6000, 0.0)], gains_db[at]))
  }

  tracks
}

// The recorder's own noise, which muting a microphone doesn't stop.
fn add_hiss(edit rng: Rng, edit samples: [i16], level_db: Int) {
  hiss = 32_768.0 * 10.0.pow(F64(level_db) / 20.0)
  for edit sample in samples {
    sample = i16((F64(sample) + hiss * rng.normal()).round().to_int_clamped(-32_768, 32_767))
  }
}

test "a microphone that hisses while it's muted doesn't interrupt when it comes on" {
  open = Seat { leakage_db: -20, gain_db: 0, delay_ms: 5 }
  hall = Hall { seats: [open, Seat { ..open, muting: :until(5000) }], first: 0, second: 0, seed: 1 }
  var rng = random.new(hall.seed)
  var tracks = hall.record_with_lull(edit rng)
  add_hiss(edit rng, edit tracks[2], -85)
  expect audit_of(tracks)[0].times.interrupted_ms == 0
}

type HissDb = Int where -95 <= it <= -76

test "a mute may leave a hiss" (seats: Seats, a: u8, b: u8, hiss_db: HissDb, seed: u32) {
  hall = Hall { seats, first: Int(a) % seats.size, second: Int(b) % seats.size, seed }
  var rng = random.new(seed)
  var tracks = hall.record_with_lull(edit rng)
  for at, seat in seats {
    add_hiss(edit rng, edit tracks[at + 1], min(hiss_db, noise_db + seat.gain_db - 10))
  }

  check_findings(audit_of(tracks), is_noise_known: true)
}
