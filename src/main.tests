// These tests run the real main on a simulated machine.
import random
import server/scenarios { CommandResult, run_command, start_command, write_file }
import ./commands { not_a_length, refusal, too_noisy, usage_refusal, write_spans, write_track }
import ./signals { held_pcm, printed_seconds, to_pcm, wav_file, wav_format }

// At this rate a block has two samples, which keeps the files small.
const rate = 100

const podium_parts: List<(i16, Int)> = [
  (30, 10_000),
  (8000, 30_000),
  (30, 10_000),
  (8000, 30_000),
  (30, 10_000),
]

// Ann speaks from 0:10 to 0:40. Bo speaks from 0:50 to 1:20, and is talked over from 0:58 to 1:05.
fn with_meeting(scene: fn()) {
  chair = [
    (i16(20), 10_000),
    (800, 30_000),
    (20, 10_000),
    (800, 8000),
    (7000, 7000),
    (800, 15_000),
    (20, 10_000),
  ]
  scenarios.run(main, autostart: false, () => {
    write_track("podium.wav", podium_parts, rate)
    write_track("chair.wav", chair, rate)
    write_track("chair.raw", chair, rate)
    write_file("turns.csv", "speaker,start,end\nAnn,0:08.505,0:41\nBo,0:50,1:20\n")
    scene()
  })
}

test "the report of a meeting" with scenarios {
  expected = """
    Speaker        Start   Length  Speaking  Silent  Interrupted  Extension
    Ann      0:00:08.505  32.495s   30.000s  2.495s       0.000s     0.000s
    Bo       0:00:50.000  30.000s   23.000s  0.000s       7.000s     7.000s

    An interruption is at least 0.300s of the board's own sound.
    Interrupted time is given back, rounded up to a multiple of 1.000s.

    Microphone  Track            Length  Background
    podium      podium.wav  0:01:30.000    -60.8 dB
    board       chair.wav   0:01:30.000    -64.3 dB

    """
  with_meeting(() => {
    expect run_command("turns.csv podium.wav chair.wav") == CommandResult { stdout: expected }
    expect run_command("turns.csv podium.wav chair.raw --rate 100")
      == CommandResult { stdout: expected.replace("chair.wav", "chair.raw") }
  })
}

// Options, and the last two columns of Bo's row under them.
table PolicyCase | options: Str            | interrupted: Str | extension: Str | statement: Str {
  rounded        | "--round-up 5s"         | "7.000s"         | "10.000s"      | "multiple of 5.000s"
  capped         | "--cap 4.5s"            | "7.000s"         | "4.500s"       | "longer than 4.500s"
  too_little     | "--threshold 8s"        | "7.000s"         | "0.000s"       | "less than 8.000s"
  just_enough    | "--min-interruption 7s" | "7.000s"         | "7.000s"       | "at least 7.000s"
  too_brief      | "--min-interruption 8s" | "0.000s"         | "0.000s"       | "at least 8.000s"
}

test "each option changes the policy" with scenarios {
  case = each(PolicyCase.all)
  with_meeting(() => {
    output = run_command("turns.csv podium.wav chair.wav {case.options}").stdout
    expect output.lines()[2].words().list()[5..] == [case.interrupted, case.extension]
    expect output.contains(case.statement)
  })
}

test "turns have to fit in the shortest track" with scenarios {
  with_meeting(() => {
    write_track("short.wav", [(20, 79_000)], rate)
    expect run_command("turns.csv podium.wav short.wav chair.wav")
      == refusal("turns.csv: line 3: the turn runs past a track's end at 0:01:19.000")
  })
}

test "a turn can't end in a millisecond that's only partly recorded" with scenarios {
  with_meeting(() => {
    write_file("short.raw", to_pcm(List.filled(80 * 1001 - 1, i16(20))))
    expect run_command("turns.csv podium.wav short.raw --rate 1001")
      == refusal("turns.csv: line 3: the turn runs past a track's end at 0:01:19.999")
  })
}

test "the podium can't also be a board microphone" with scenarios {
  with_meeting(() => {
    expect run_command("turns.csv podium.wav chair.wav podium.wav")
      == refusal("podium.wav: the track is the same as the podium's")
  })
}

test "a track is the podium's only if every block has the same level" with scenarios {
  with_meeting(() => {
    var samples = held_pcm(podium_parts, rate)
    write_file("copy.raw", samples)
    expect run_command("turns.csv podium.wav copy.raw missing.wav --rate 100")
      == refusal("copy.raw: the track is the same as the podium's")

    write_file("copy.raw", samples[..samples.size - 2])  // Its last block is shorter, but as loud.
    expect run_command("turns.csv podium.wav copy.raw --rate 100").exit_code == 0

    samples[samples.size - 1] = 1
    write_file("copy.raw", samples)
    expect run_command("turns.csv podium.wav copy.raw --rate 100").exit_code == 0
  })
}

test "a track that can't be used is refused" with scenarios {
  with_meeting(() => {
    command = "turns.csv podium.wav bad --rate 100"
    expect run_command(command) == refusal("bad: no such file or folder")
    write_file("bad", "")
    expect run_command(command) == refusal("bad: the track has no samples")
    write_file("bad", "abc")
    expect run_command(command) == refusal("bad: the track ends in the middle of a 16-bit sample")
    for signature in "RIFF RIFX RF64 BW64 FORM caff fLaC OggS ID3. riff .snd ....ftyp".words() {
      write_file("bad", "{signature}....")
      expect run_command(command)
        == refusal("bad: the track is neither plain WAV nor headerless PCM")
    }

    write_file("bad", wav_file(wav_format(rate), "abcd")[..46])
    expect run_command(command) == refusal("bad: the WAV file is cut short")
    expect run_command("turns.csv podium.wav chair.raw")
      == refusal("chair.raw: the track has no WAV header, so give its sample rate with --rate")
  })
}

// An MP3 needs no header, and a sample could have the same bytes as its first two.
test "compressed sound isn't taken for samples" with scenarios {
  var rng = random.new(1)
  mp3 = [u8(0xff), 0xfb] + List.filled_by(2 * 90 * rate, _ => u8(rng.below(256)))
  with_meeting(() => {
    write_file("track.mp3", mp3)
    tracks = each("podium.wav chair.wav track.mp3", "track.mp3 chair.wav")
    expect run_command("turns.csv {tracks} --rate 100") == refusal("track.mp3: {too_noisy}")
  })
}

test "a track's background may be as loud as -10 dB" with scenarios {
  with_meeting(() => {
    command = "turns.csv podium.wav noisy.raw --rate 100"
    write_track("noisy.raw", [(10_362, 90_000)], rate)
    expect run_command(command).exit_code == 0
    write_track("noisy.raw", [(10_482, 90_000)], rate)
    expect run_command(command) == refusal("noisy.raw: {too_noisy}")
  })
}

test "a wrong command line is refused" with scenarios {
  with_meeting(() => {
    expect run_command("turns.csv podium.wav")
      == usage_refusal("too few arguments for TURNS PODIUM BOARD...: expected at least 3")
    for (option, message) in [
      ("--rate 49", "--rate must be 50 to 4294967295"),
      ("--round-up 0s", "--round-up: has to be more than zero"),
      ("--round-up 50us", "--round-up: has to be zero or more whole milliseconds"),
      ("--cap=-1s", "--cap {not_a_length}"),
      ("--threshold soon", "--threshold {not_a_length}"),
    ] {
      expect run_command("turns.csv podium.wav chair.wav {option}") == usage_refusal(message)
    }

    expect run_command("--help").stdout.contains("usage")
  })
}

test "a second list of spans is refused, and doesn't replace the first" with scenarios {
  with_meeting(() => {
    write_file("a.csv", "start,end,reason\n0:59,1:01,Answer\n")
    write_file("b.csv", "start,end,reason\n1:02,1:03,Gavel\n")
    expect run_command("turns.csv podium.wav chair.wav --excuse a.csv --excuse b.csv")
      == usage_refusal("--excuse was given twice")
  })
}

table sample_value(option: Str) -> Str {
  "--rate"     => "100"
  "--quiet-at" => "1"
  "--gains"    => "0"
  "--excuse"   => "excused.csv"
  else         => "1s"
}

// The options come from the help, so that any new one is tried too.
test "every option that takes a value is refused if it's given twice" with scenarios {
  with_meeting(() => {
    write_spans("0:59,1:01,Answer")
    usages = run_command("--help").stdout.lines().map(line => "{line.trim().cut_text("  ").0}")
    with_values = usages.filter(usage => usage.starts_with("--") and usage.has(' '))
    expect with_values.size >= 9
    for usage in with_values {
      option = usage.cut(' ').0
      value = sample_value(option)
      command = "turns.csv podium.wav chair.wav {option} {value}"
      expect run_command(command).exit_code == 0
      expect run_command("{command} --details {option}={value}")
        == usage_refusal("{option} was given twice")
    }
  })
}

test "a flag may be given twice" with scenarios {
  with_meeting(() => {
    once = run_command("turns.csv podium.wav chair.wav --details")
    expect once.exit_code == 0
    expect run_command("--details turns.csv podium.wav chair.wav --details") == once
  })
}

test "a reader that goes away ends the tool with 141" with scenarios {
  with_meeting(() => {
    process = start_command("turns.csv podium.wav chair.wav")
    process.close_output()
    expect process.wait_for_exit(1m) == 141
  })
}

table Name | cell: Str            | printed: Str {
  plain    | "Ann"                | "Ann"
  padded   | " Bo Lindqvist "     | "Bo Lindqvist"
  comma    | `"Diaz, Carmen"`     | "Diaz, Carmen"
  quoted   | `"Dee ""DJ"" Núñez"` | `Dee "DJ" Núñez`
  two_line | "\"Eli\nPark\""      | "Eli\u{fffd}Park"
}

// A row of the clerk's list. Its `place` decides where it goes in the file.
data Entry { name: Name, pause_ms: EntryMs, length_ms: EntryMs, place: u8, has_blank_row: Bool }
type EntryMs = Int where 0 <= it < 5000
type Entries = List<Entry> where 1 <= it.size <= 9

fn decimal_seconds(ms: Int) -> Text { "{ms / 1000}.{(ms % 1000).zero_pad(3)}" }

fn minutes_and_seconds(ms: Int) -> Text {
  "{(ms / 60_000).zero_pad(2)}:{decimal_seconds(ms % 60_000).pad_start(6, '0')}"
}

test "each listed turn is printed, in order, and its times add up" (entries: Entries)
    with scenarios {
  var rows = List<(u8, Text)>(), expected = List<List<Text>>(), end = 0
  for entry in entries {
    start = end + entry.pause_ms
    end = start + entry.length_ms + 1
    row = "{minutes_and_seconds(end)},{entry.name.cell},buses,{decimal_seconds(start)}\n"
    rows.push((entry.place, if entry.has_blank_row { ",,,\n{row}" } else { row }))
    expected.push([
      entry.name.printed,
      "0:{minutes_and_seconds(start)}",
      printed_seconds(end - start),
    ])
  }

  rows.sort_by(row => row.0)
  with_meeting(() => {
    write_file("turns.csv", "End,Speaker,Topic,Start\n" + rows.map(row => row.1).join(""))
    output = run_command("turns.csv podium.wav chair.wav").stdout
    printed = output.lines()[1..].split_where(line => line.is_empty())[0].map(line => {
      words = line.words().map(word => "{word}")
      [start, length, speaking, silent, interrupted, _] =
        words.last_items(6) else panic("a short row")
      expect printed_ms(speaking) + printed_ms(silent) + printed_ms(interrupted)
        == printed_ms(length)
      cells: List<Text> = [words[..words.size - 6].join(" "), start, length]
      cells
    })

    expect printed == expected
  })
}

fn printed_ms(cell: Str) -> Int {
  cell.trim_suffix("s").replace(".", "").to_int() else panic("a time is printed as a number")
}

test "each track is printed with its own length and background" with scenarios {
  with_meeting(() => {
    write_track("muted.wav", [(0, 85_000)], rate)
    output = run_command("turns.csv podium.wav muted.wav chair.wav").stdout
    expect output.lines()[8..11] == [
      "podium      podium.wav  0:01:30.000    -60.8 dB",
      "board       muted.wav   0:01:25.000    -90.3 dB",
      "board       chair.wav   0:01:30.000    -64.3 dB",
    ]
  })
}

test "a list that can't be read is refused" with scenarios {
  with_meeting(() => {
    expect run_command("lost.csv podium.wav chair.wav")
      == refusal("lost.csv: no such file or folder")
  })
}

test "ditto marks don't hide a turn or a span" with scenarios {
  problem = "line 3: a cell runs on to a later line, and a stray quote may be the cause"
  with_meeting(() => {
    write_file("ditto.csv", "speaker,start,end,notes\nAnn,2,4,Budget\nBo,4,12,\"\nCy,12,22,\"\n")
    expect run_command("ditto.csv podium.wav chair.wav") == refusal("ditto.csv: {problem}")

    write_file("ditto.csv", "reason,start,end\r\nAnswer,5,6\r\n\",6.5,7\r\n\",8,9\r\n")
    expect run_command("turns.csv podium.wav chair.wav --excuse=ditto.csv")
      == refusal("ditto.csv: {problem}")
  })
}

test "a failed read or write never passes for a report" with scenarios {
  with_meeting(() => {
    write_spans("0:59,1:01,Applause")
    command = "turns.csv podium.wav chair.wav" + each("", " --details --excuse excused.csv")
    right = run_command(command)
    outcome = simulate(only: [:error], () => run_command(command))
    match outcome.exit_code {
      2 => expect outcome.stdout.is_empty()
      3 => expect outcome.stderr.contains("the output is incomplete")
      else => expect outcome == right
    }
  })
}
