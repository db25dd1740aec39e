// The command line, the input files and the exit codes.
import cli
import io
import system
import ./audit { Meeting }
import ./excuses { Span }
import ./gains { Gains }
import ./levels { Rate }
import ./periods
import ./policy { Policy }
import ./quiet_second { QuietSecond }
import ./report
import ./sheets
import ./sound_rules
import ./survey
import ./timecode
import ./track { Track, Tracks, has_gains }
import ./track_file { TrackFile }
import ./turns { Turn }
import ./wav

const bad_input: u8 = 2
const output_lost: u8 = 3

// Measures each commenter's speaking, silent and interrupted time, and the extension that's due.
// Tracks are mono 16-bit PCM, as WAV or with no header, and all begin at the same instant.
data Options {
  turns: cli.File,                   // CSV with the columns speaker, start and end
  podium: cli.File,                  // the podium microphone's track
  board: BoardFiles,                 // a track for each of the board's microphones
  rate: Rate?,                       // samples per second, for tracks that have no header
  min_interruption: Length = 300ms,  // ignore board sound that's briefer than this
  threshold: Length = 0s,            // a turn that lost less than this earns nothing
  round_up: Step = 1s,               // round extensions up to a multiple of this
  cap: Length?,                      // the longest extension
  total_cap: Length?,                // the most that all the extensions may add up to
  quiet_at: QuietSecond?,            // the start of a second in which nobody talks
  gains: Gains?,                     // each board microphone's gain against the podium's, in dB
  details: Bool,                     // list each interruption, and where to listen
  excuse: cli.File?,                 // CSV of spans to rule out: start, end and reason
}
  where gains is none or gains?.list.size == board.size,
    "--gains needs one gain for each board track"

Options is cli.Cli {
  turns as "TURNS",
  podium as "PODIUM",
  board as "BOARD",
  quiet_at as "--quiet-at TIME",
  gains as "--gains LIST",
  excuse as "--excuse FILE"
}

type BoardFiles = List<cli.File> where it.size > 0

type Length = Duration
  where it >= 0s and it.micros() % 1000 == 0, "has to be zero or more whole milliseconds"

type Step = Length where it > 0s, "has to be more than zero"

data InputError { message: Text }

fn input_error(file: cli.File, problem: Str) -> InputError {
  InputError { message: "{file.text()}: {problem}" }
}

fn read_error(cause: io.Error) -> InputError { InputError { message: "{cause.unquoted()}" } }

fn open_track(file: cli.File, raw_rate: Rate?) -> TrackFile {
  track_file.open(file.path(), raw_rate) catch e {
    fail match e {
      io.Error(cause) => read_error(cause)
      track_file.Problem(problem) => input_error(file, problem.message)
      wav.Problem(problem) => input_error(file, problem.message)
    }
  }
}

// Opens the podium's track, and then the board's.
fn open_tracks(options: Options) -> List<TrackFile> {
  claim if succeeds { result.size == options.board.size + 1 }

  var files: List<TrackFile> = [open_track(options.podium, options.rate)]
  for file in options.board {
    opened = open_track(file, options.rate)

    // A pattern such as *.wav can name the podium again, and the speakers would interrupt
    // themselves.
    is_podium = track_file.sound_the_same(files[0], opened) catch e { fail read_error(e) }
    if is_podium {
      fail input_error(file, "the track is the same as the podium's")
    }

    files.push(opened)
  }

  files
}

fn shortest_ms(files: [TrackFile]) -> Size {
  claim every file in files { result <= file.length_ms() }

  files.map(file => file.length_ms()).min() else panic("the podium has a track")
}

fn read_turns(file: cli.File, recorded_ms: Size) -> List<Turn> {
  text = io.read_text(file.path()) catch e { fail read_error(e) }
  turns.parse(text, recorded_ms) catch e { fail input_error(file, e.message) }
}

fn read_spans(given: cli.File?, recorded_ms: Size) -> List<Span> {
  file = given else return []
  text = io.read_text(file.path()) catch e { fail read_error(e) }
  excuses.parse(text, recorded_ms) catch e { fail input_error(file, e.message) }
}

fn check_recorded(second: QuietSecond, recorded_ms: Size) {
  if second.end_ms() > recorded_ms {
    end = timecode.format(recorded_ms)
    fail InputError { message: "--quiet-at names a second that runs past a track's end at {end}" }
  }
}

// Compressed sound, or samples of another width, read as noise that's close to full scale.
fn check_noise(file: cli.File, recorded: Track, quiet: QuietSecond?) {
  if recorded.is_sound(0.0) { return }
  var problem = "the track is too noisy to hear anyone, so it may not be 16-bit PCM"
  if quiet is not none { problem.add(", or --quiet-at may name a loud second") }
  fail input_error(file, problem)
}

fn check_noises(options: Options, tracks: Tracks) {
  check_noise(options.podium, tracks.podium, options.quiet_at)
  for at, each in tracks.board { check_noise(options.board[at], each, options.quiet_at) }
}

fn read_meeting(options: Options) -> Meeting {
  // No turn is judged on time that a track didn't record.
  claim if succeeds {
    every turn in result.turns {
      turn.period.end_ms <= result.podium.length_ms
        and every each in result.board { turn.period.end_ms <= each.length_ms }
    }
  }

  // Nor does a background come from such time.
  claim if succeeds and options.quiet_at is some(second) {
    second.start_ms + 1000 <= result.podium.length_ms
      and every each in result.board { second.start_ms + 1000 <= each.length_ms }
  }

  claim if succeeds { has_gains(result.board, options.gains) }

  // No microphone is left out, or judged by a background that would hide even the loudest sound.
  claim if succeeds { result.board.size == options.board.size }
  claim if succeeds {
    sound_rules.is_sound(result.podium, 0)
      and every each in result.board { sound_rules.is_sound(each, 0) }
  }

  claim if succeeds {
    any io.read_text(path, _) returned text {
      path == options.turns.path()
        and sheets.read_sheet(text) returns sheet
        and turns.are_listed(result.turns, sheet)
    }
  }

  // The spans are just those in the clerk's file, and are on every track too.
  claim if succeeds and options.excuse is none { result.spans.is_empty() }
  claim if succeeds and options.excuse is some(file) {
    any io.read_text(path, _) returned text {
      path == file.path()
        and sheets.read_sheet(text) returns sheet
        and excuses.are_listed(result.spans, sheet)
    }
  }

  claim if succeeds {
    every span in result.spans {
      span.period.end_ms <= result.podium.length_ms
        and every each in result.board { span.period.end_ms <= each.length_ms }
    }
  }

  files = open_tracks(options)
  recorded_ms = shortest_ms(files)
  if options.quiet_at is some(second) { check_recorded(second, recorded_ms) }
  listed = read_turns(options.turns, recorded_ms)
  spans = read_spans(options.excuse, recorded_ms)
  tracks = survey.measure(
    files,
    turns.periods_of(listed),
    options.quiet_at,
    options.gains,
  ) catch e {
    fail read_error(e)
  }

  check_noises(options, tracks)
  Meeting(tracks.podium, tracks.board, listed, spans)
}

spec fn are_names(options: Options, podium: [u8], board: [Str]) -> Bool {
  podium == options.podium.text()
    and board.size == options.board.size
    and every at, name in board { name == options.board[at].text() }
}

fn run(options: Options) -> Text {
  // The table's turns are all of those in the clerk's file, with their names and times, in order.
  claim before report.findings_table(findings, _, _) {
    any io.read_text(path, _) returned text {
      path == options.turns.path()
        and sheets.read_sheet(text) returns sheet
        and turns.are_listed(findings.map(found => found.turn), sheet)
    }
  }

  claim before report.findings_table(findings, _, _) {
    periods.in_order(findings.map(found => found.turn.period))
  }

  // The findings go by the options that were given.
  claim before Meeting.findings(_, min_ms, policy) {
    min_ms == options.min_interruption.ms()
      and policy.threshold_ms == options.threshold.ms()
      and policy.step_ms == options.round_up.ms()
      and policy.cap_ms == options.cap?.ms()
      and policy.total_cap_ms == options.total_cap?.ms()
  }

  // The turns are judged by the gains that the report states.
  claim before report.given_lines(quiet, gains) {
    quiet == options.quiet_at
      and gains == options.gains
      and last Meeting.findings(judged, _, _) returned _
      and has_gains(judged.board, gains)
  }

  // The backgrounds and warnings that it shows are those of the tracks that were judged.
  claim before report.tracks_table(shown, podium_name, board_names) {
    are_names(options, podium_name, board_names)
      and last Meeting.findings(judged, _, _) returned _
      and identical(judged, shown)
  }

  claim before report.warning_lines(shown, podium_name, board_names, _) {
    are_names(options, podium_name, board_names)
      and last Meeting.findings(judged, _, _) returned _
      and identical(judged, shown)
  }

  // With --excuse, the report shows the excused time, and the record of the spans that were
  // applied.
  claim before report.findings_table(_, shows_excused, _) {
    shows_excused == (options.excuse is not none)
  }

  claim if succeeds and options.excuse is not none { report.rulings_table called }
  claim before report.rulings_table(shown) {
    last Meeting.findings(judged, _, _) returned found
      and last Meeting.rulings(ruled, findings) returned recorded
      and identical(judged, ruled)
      and findings == found
      and shown == recorded
  }

  // With --total-cap, it shows what was due too.
  claim before report.findings_table(_, _, shows_due) {
    shows_due == (options.total_cap is not none)
  }

  // The report begins with the table of the findings just as they were worked out.
  claim before report.findings_table(findings, _, _) {
    last Meeting.findings returned found and found == findings
  }

  claim if succeeds {
    last report.findings_table returned rows and result.starts_with(rows)
  }

  claim if succeeds {
    last report.warning_lines returned lines and result.ends_with(lines)
  }

  min_interruption_ms = options.min_interruption.ms()
  rules = Policy {
    threshold_ms: options.threshold.ms(),
    step_ms: options.round_up.ms(),
    cap_ms: options.cap?.ms(),
    total_cap_ms: options.total_cap?.ms(),
  }

  meeting = read_meeting(options)
  all_findings = meeting.findings(min_interruption_ms, rules)
  prove all_findings.map(found => found.turn) == meeting.turns

  (podium_name, board_names) = (options.podium.text(), options.board.map(file => file.text()))
  has_spans = options.excuse is not none
  has_total_cap = options.total_cap is not none
  var sections: List<Text> = [report.findings_table(all_findings, has_spans, has_total_cap)]
  if options.details {
    sections.push(report.interruptions_table(all_findings, board_names, has_spans))
  }

  rulings = meeting.rulings(all_findings)
  if has_spans { sections.push(report.rulings_table(rulings)) }
  sections.push(
    report.policy_lines(min_interruption_ms, rules)
      + report.given_lines(options.quiet_at, options.gains)
  )

  sections.push(report.tracks_table(meeting, podium_name, board_names))
  warnings = report.warning_lines(meeting, podium_name, board_names, rulings)
  if not warnings.is_empty() { sections.push(warnings) }
  sections.join("\n")
}

fn main() -> u8 {
  options = cli.read<Options>("comment-audit", reject_repeats: true) catch e {
    return cli.report(e)
  }

  output = run(options) catch e {
    return io.report(bad_input, "comment-audit: {system.unquoted_line(e.message)}")
  }

  io.with_stdout(add => add(output)) catch e {
    return io.report(output_lost, "comment-audit: the output is incomplete: {e}")
  }

  0
}
