// Compares the tables of --details, --excuse and --total-cap with a plain version, which goes
// through a generated meeting one millisecond at a time.
import random { Rng }
import server/scenarios { run_command, write_file }
import ./commands { list_row, track_names, write_any_tracks }
import ./decibels { Decibels }
import ./excuses { Span }
import ./main
import ./periods { Period }
import ./plain_policy
import ./plain_sources { Track }
import ./signals { printed_seconds }
import ./tally
import ./timecode
import ./turns { Turn }

const meeting_ms = 12_000

// A millisecond that the sound shows to be interrupted, and the span that it's in.
data Instant { ms: Size, loudest: u32?, span: Int? }

fn instants_of(tracks: [Track], turn: Turn, spans: [Span]) -> List<Instant> {
  heard = plain_sources.classify(tracks[0], tracks[1..], turn.period, 300)
  categories = tally.categorize(heard)
  var found = List<Instant>()
  for ms in turn.period.start_ms..turn.period.end_ms {
    at = ms / 20 - turn.period.start_ms / 20
    if categories[at] != :interrupted { continue }
    span = spans.find_where(each => each.period.start_ms <= ms < each.period.end_ms)
    found.push(Instant { ms, loudest: heard.blocks[at].loudest, span })
  }

  found
}

fn runs_of(instants: [Instant]) -> List<List<Instant>> {
  var runs = List<List<Instant>>()
  for at, instant in instants {
    if at == 0 or instant.ms - (instants[at - 1].ms + 1) > 1000 { runs.push([]) }
    runs[runs.size - 1].push(instant)
  }

  runs
}

fn tracks_of(run: [Instant], board_size: Size) -> Text {
  credits = List.filled_by(board_size, place => run.count(each => each.loudest == u32(place)))
  ranked = List.filled_by(board_size, place => place).sorted_by(place => -credits[place])
  listed = ranked.filter(place => place == ranked[0] or credits[place] * 4 >= credits.sum())
  listed.map(place => "{place + 1}.raw").join(", ")
}

// The cells Interrupted and Excused.
fn lost_cells(instants: [Instant], has_spans: Bool) -> Text {
  left = printed_seconds(instants.count(each => each.span is none))
  excused = printed_seconds(instants.count(each => each.span is not none))
  if has_spans { "{left} {excused}" } else { left }
}

// Each turn's cells Due and Extension.
fn extension_cells(losses: [Size], limit_ms: Int?) -> List<Text> {
  due: List<Int> = losses.map(ms => if ms < 200 { 0 } else { min(ms.round_up(500), 2200) })
  limit = limit_ms else return due.map(printed_seconds)
  given = plain_policy.shortened(losses, due, 500, limit)
  List.filled_by(due.size, at => "{printed_seconds(due[at])} {printed_seconds(given[at])}")
}

// A turn's row, up to those cells.
fn turn_row(tracks: [Track], turn: Turn, instants: [Instant], has_spans: Bool) -> Text {
  times = tally.count(plain_sources.classify(tracks[0], tracks[1..], turn.period, 300))
  kept =
    [turn.period.length_ms(), times.speaking_ms, times.silent_ms].map(printed_seconds).join(" ")
  lost = lost_cells(instants, has_spans)
  "{turn.speaker} {timecode.format(turn.period.start_ms)} {kept} {lost}"
}

// The report's tables of turns, interruptions and spans, with one space between cells, and then its
// warnings about spans.
fn plain_report(
  tracks: [Track],
  listed: [Turn],
  spans: [Span],
  has_details: Bool,
  limit_ms: Int?,
) -> (List<Text>, List<Text>) {
  has_spans = not spans.is_empty()
  lost = if has_spans { "Interrupted Excused" } else { "Interrupted" }
  earned = if limit_ms is none { "Extension" } else { "Due Extension" }
  var lines: List<Text> = ["Speaker Start Length Speaking Silent {lost} {earned}"]
  var losses = List<Size>()
  var details: List<Text> = ["", "Speaker Start End {lost} Tracks"], everything = List<Instant>()
  for turn in listed {
    instants = instants_of(tracks, turn, spans)
    lines.push(turn_row(tracks, turn, instants, has_spans))
    losses.push(instants.count(each => each.span is none))
    for run in runs_of(instants) {
      times = "{timecode.format(run[0].ms)} {timecode.format(run[run.size - 1].ms + 1)}"
      names = tracks_of(run, tracks.size - 1)
      details.push("{turn.speaker} {times} {lost_cells(run, has_spans)} {names}")
    }

    everything.append(instants)
  }

  for at, cells in extension_cells(losses, limit_ms) { lines[at + 1].add(" {cells}") }
  if everything.is_empty() { details[1] = "No interruptions were found." }
  if has_details { lines.append(details) }
  if has_spans { lines.append(["", "Start End Excused Reason"]) }
  var warnings = List<Text>()
  for at, span in spans {
    (start, end) = (timecode.format(span.period.start_ms), timecode.format(span.period.end_ms))
    excused_ms = everything.count(each => each.span == at)
    lines.push("{start} {end} {printed_seconds(excused_ms)} {span.reason}")
    if excused_ms == 0 {
      warnings.push("Warning: nothing was excused from {start} to {end}.")
    }
  }

  (lines, warnings)
}

// Writes a list in any order, and returns its labels and periods in order of time. Its rows often
// touch, or lie on the edges of blocks.
fn write_list(edit rng: Rng, column: Str, longest_ms: Int) -> List<(Text, Period)> {
  var listed = List<(Text, Period)>(), start_ms = rng.below(2000)
  while start_ms < meeting_ms {
    reach_ms = (start_ms + rng.between(1, longest_ms)).round_up([1, 20][rng.below(2)])
    end_ms = min(reach_ms, meeting_ms)
    listed.push(("{column}{listed.size}", Period { start_ms, end_ms }))
    start_ms = end_ms + rng.below(2) * rng.below(1500)
  }

  var rows = listed.map(((label, period)) => "{list_row(label, period)}\n")
  rng.shuffle(edit rows)
  write_file("{column}s.csv", "{column},start,end\n" + rows.join(""))
  listed
}

// Returns the tracks, and the arguments that give them and any gains.
fn write_tracks(edit rng: Rng) -> (List<Track>, Text) {
  count = rng.between(1, 5) + 1
  var tracks = write_any_tracks(edit rng, count, meeting_ms)
  var arguments = "--rate=50 {track_names(count)}"
  if rng.below(2) == 0 {
    gains = List.filled_by(tracks.size - 1, _ => rng.between(-40, 40))
    for at, gain in gains { tracks[at + 1].given_gain = Decibels(gain) }
    arguments.add(" --gains={gains.map(gain => "{gain}").join(",")}")
  }

  (tracks, arguments)
}

test "the tables match the plain version's, with every mix of the options" (seed: u32)
    with scenarios {
  scenarios.run(main.main, autostart: false, () => {
    var rng = random.new(seed)
    (tracks, arguments) = write_tracks(edit rng)
    listed =
      write_list(edit rng, "speaker", 9000).map(((speaker, period)) => Turn { speaker, period })
    longest_ms = [30, 1000, 9000][rng.below(3)]
    spans =
      write_list(edit rng, "reason", longest_ms).map(((reason, period)) => Span { period, reason })
    for mix in 0..8 {
      (has_details, has_spans) = ((mix & 1) != 0, (mix & 2) != 0)
      limit_ms: Int? = if (mix & 4) != 0 { rng.below(1500 * listed.size) } else { none }
      var command = "speakers.csv {arguments} --threshold=200ms --round-up=500ms --cap=2200ms"
      if has_details { command.add(" --details") }
      if has_spans { command.add(" --excuse=reasons.csv") }
      if limit_ms is some(ms) { command.add(" --total-cap={ms}ms") }
      outcome = run_command(command)
      excused = spans[..if has_spans { spans.size } else { 0 }]
      (tables, warnings) = plain_report(tracks, listed, excused, has_details, limit_ms)
      printed = outcome.stdout.lines().map(line => line.words().list().join(" "))
      expect outcome.exit_code == 0 and not outcome.stdout.contains(" \n")
      expect printed.first_items(tables.size + 1) == tables + [""]
      expect printed[tables.size + 1].starts_with("An interruption is at least")
      expect printed.last_items(warnings.size) == warnings
      expect printed.count(line => line.contains("nothing was excused")) == warnings.size
    }
  })
}
