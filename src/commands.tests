// Test helpers that write a meeting's files, and run the real main on them.
import random { Rng }
import server/scenarios { CommandResult, run_command, write_file }
import ./decibels { Decibels }
import ./periods { Period }
import ./plain_background
import ./plain_sources { Track }
import ./signals { any_samples, held_pcm, plain_levels, to_pcm, wav_file, wav_format }
import ./timecode

// At this rate a sample is a block.
const block_rate = 50

// Each amplitude is held for its milliseconds. A name that ends in .wav gets a header.
pub fn write_track(name: Str, parts: [(i16, Int)], rate: u32 = block_rate) {
  pcm = held_pcm(parts, rate)
  write_file(name, if name.ends_with(".wav") { wav_file(wav_format(rate), pcm) } else { pcm })
}

// Writes `count` generated tracks, and returns them as the plain version finds them. Their lengths
// differ, so that none is the same as the podium's.
pub fn write_any_tracks(edit rng: Rng, count: Size, least_ms: Size) -> List<Track> {
  var heard = List<List<Decibels>>()
  for at in 0..count {
    samples = any_samples(edit rng, least_ms / 20 + at)
    write_file("{at}.raw", to_pcm(samples))
    heard.push(plain_levels(samples, block_rate))
  }

  plain_background.tracks(heard)
}

// The arguments that name such tracks.
pub fn track_names(count: Size) -> Text { List.filled_by(count, at => "{at}.raw").join(" ") }

pub fn list_row(label: Str, period: Period) -> Text {
  "{label},{timecode.format(period.start_ms)},{timecode.format(period.end_ms)}"
}

// Writes the list for --excuse=excused.csv.
pub fn write_spans(rows: Str) { write_file("excused.csv", "start,end,reason\n{rows}\n") }

// `rows` are the turns, each as speaker, start and end.
pub fn run_audit(
  rows: Str,
  options: Str = "",
  tracks: Str = "podium.raw chair.raw",
) -> CommandResult {
  write_file("turns.csv", "speaker,start,end\n{rows}\n")
  run_command("--rate={block_rate} {options} turns.csv {tracks}")
}

// All that a run gives if it refuses an input.
pub fn refusal(message: Str) -> CommandResult {
  CommandResult { exit_code: 2, stderr: "comment-audit: {message}\n" }
}

// A wrong command line is refused in the same way, but points to the help.
pub fn usage_refusal(message: Str) -> CommandResult { refusal("{message} (see --help)") }

pub const too_noisy = "the track is too noisy to hear anyone, so it may not be 16-bit PCM"
pub const not_a_length = "has to be a length of time, such as 250ms, 30s or 1h30m"

// The rows of a report's tables, up to the lines on policy, with one space between cells.
pub fn rows_of(outcome: CommandResult) -> List<Text> {
  expect outcome.exit_code == 0
  tables = outcome.stdout.cut_text("An interruption is").0.lines()
  tables.filter(line => line.contains(":")).map(line => line.words().list().join(" "))
}
