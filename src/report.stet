// The text that the command prints.
import unicode
import ./audit { Finding, Meeting, Ruling }
import ./gains { Gains }
import ./interruptions { Interruption }
import ./periods { Period }
import ./policy { Policy }
import ./quiet_second { QuietSecond }
import ./timecode
import ./track { Track }
import ./warnings

type Seconds = Decimal(3)

// Times are printed to the millisecond, so that the printed columns add up too.
fn seconds(ms: Int) -> Text { "{Seconds.units(ms)}s" }

// The columns that the table of turns can have, in order.
table TurnColumn | heading: Str  | align: unicode.Align {
  speaker        | "Speaker"     | :left
  start          | "Start"       | :right
  length         | "Length"      | :right
  speaking       | "Speaking"    | :right
  silent         | "Silent"      | :right
  interrupted    | "Interrupted" | :right
  excused        | "Excused"     | :right
  due            | "Due"         | :right
  extension      | "Extension"   | :right
}

fn turn_columns(shows_excused: Bool, shows_due: Bool) -> List<TurnColumn> {
  TurnColumn.all.filter(column => match column {
    :excused => shows_excused
    :due => shows_due
    else => true
  })
}

fn TurnColumn.cell(self, found: Finding) -> Text {
  match self {
    :speaker => found.turn.speaker
    :start => timecode.format(found.turn.period.start_ms)
    :length => seconds(found.turn.period.length_ms())
    :speaking => seconds(found.times.speaking_ms)
    :silent => seconds(found.times.silent_ms)
    :interrupted => seconds(found.times.interrupted_ms)
    :excused => seconds(found.times.excused_ms)
    :due => seconds(found.due_ms)
    :extension => seconds(found.extension_ms)
  }
}

pub fn findings_table(findings: [Finding], shows_excused: Bool, shows_due: Bool) -> Text {
  alignments = turn_columns(shows_excused, shows_due).map(column => column.align)
  unicode.format_table(findings_rows(findings, shows_excused, shows_due), alignments)
}

fn findings_rows(findings: [Finding], shows_excused: Bool, shows_due: Bool) -> List<List<Text>> {
  // Each finding has a row, with each of its values under the right heading.
  claim result.size == findings.size + 1
  claim result[0][..6] == ["Speaker", "Start", "Length", "Speaking", "Silent", "Interrupted"]
  claim match (shows_excused, shows_due) {
    (false, false) => result[0][6..] == ["Extension"]
    (true, false) => result[0][6..] == ["Excused", "Extension"]
    (false, true) => result[0][6..] == ["Due", "Extension"]
    (true, true) => result[0][6..] == ["Excused", "Due", "Extension"]
  }

  claim every at, found in findings { shows(result[0], result[at + 1], found) }

  columns = turn_columns(shows_excused, shows_due)
  var rows: List<List<Text>> = [columns.map(column => "{column.heading}")]
  for found in findings { rows.push(columns.map(column => column.cell(found))) }
  rows
}

spec fn shows(headings: [Text], row: [Text], found: Finding) -> Bool {
  row.size == headings.size and every at, heading in headings {
    row[at] == match heading {
      "Speaker" => found.turn.speaker
      "Start" => timecode.format(found.turn.period.start_ms)
      "Length" => seconds(found.turn.period.end_ms - found.turn.period.start_ms)
      "Speaking" => seconds(found.times.speaking_ms)
      "Silent" => seconds(found.times.silent_ms)
      "Interrupted" => seconds(found.times.interrupted_ms)
      "Excused" => seconds(found.times.excused_ms)
      "Due" => seconds(found.due_ms)
      else => seconds(found.extension_ms)
    }
  }
}

// The columns that the table of interruptions can have, in order.
table InterruptionColumn | heading: Str  | align: unicode.Align {
  speaker                | "Speaker"     | :left
  start                  | "Start"       | :right
  end                    | "End"         | :right
  interrupted            | "Interrupted" | :right
  excused                | "Excused"     | :right
  tracks                 | "Tracks"      | :left
}

fn InterruptionColumn.cell(self, speaker: Str, found: Interruption, board_names: [Str]) -> Text {
  match self {
    :speaker => speaker
    :start => timecode.format(found.start_ms())
    :end => timecode.format(found.end_ms())
    :interrupted => seconds(found.interrupted_ms())
    :excused => seconds(found.excused_ms)
    :tracks => found.tracks.map(place => board_names[place]).join(", ")
  }
}

pub fn interruptions_table(findings: [Finding], board_names: [Str], shows_excused: Bool) -> Text {
  columns = InterruptionColumn.all.filter(column => column != :excused or shows_excused)
  var rows: List<List<Text>> = [columns.map(column => "{column.heading}")]
  for found in findings {
    for each in found.interruptions {
      rows.push(columns.map(column => column.cell(found.turn.speaker, each, board_names)))
    }
  }

  if rows.size == 1 { return "No interruptions were found.\n" }
  trim_lines(unicode.format_table(rows, columns.map(column => column.align)))
}

pub fn rulings_table(rulings: [Ruling]) -> Text {
  trim_lines(unicode.format_table(ruling_rows(rulings), [:right, :right, :right, :left]))
}

fn ruling_rows(rulings: [Ruling]) -> List<List<Text>> {
  // Each span has a row, with what it excused beside its reason.
  claim result.size == rulings.size + 1 and result[0] == ["Start", "End", "Excused", "Reason"]
  claim every at, ruling in rulings { shows_ruling(result[at + 1], ruling) }

  var rows: List<List<Text>> = [["Start", "End", "Excused", "Reason"]]
  for ruling in rulings {
    rows.push([
      timecode.format(ruling.span.period.start_ms),
      timecode.format(ruling.span.period.end_ms),
      seconds(ruling.excused_ms),
      ruling.span.reason,
    ])
  }

  rows
}

spec fn shows_ruling(row: [Text], ruling: Ruling) -> Bool {
  row.size == 4
    and row[0] == timecode.format(ruling.span.period.start_ms)
    and row[1] == timecode.format(ruling.span.period.end_ms)
    and row[2] == seconds(ruling.excused_ms)
    and row[3] == ruling.span.reason
}

// A table's lines aren't padded, but a name or a reason in its last column can itself end in a
// space.
fn trim_lines(text: Str) -> Text {
  text.lines().map(line => "{unicode.split_suffix_where(line, c => c.is_space()).0}\n").join("")
}

// States the settings, so that anyone with the report and the tracks can repeat the audit.
pub fn policy_lines(min_interruption_ms: Size, rules: Policy) -> Text {
  var text =
    "An interruption is at least {seconds(min_interruption_ms)} of the board's own sound.\n"
  text.add(
    "Interrupted time is given back, rounded up to a multiple of {seconds(rules.step_ms)}.\n"
  )
  if rules.threshold_ms > 0 {
    text.add("A turn that lost less than {seconds(rules.threshold_ms)} earns nothing.\n")
  }

  if rules.cap_ms is some(cap) { text.add("No extension is longer than {seconds(cap)}.\n") }
  if rules.total_cap_ms is some(limit) {
    text.add("The extensions add up to at most {seconds(limit)}.\n")
  }

  text
}

// States what the clerk gave in place of the guesses, for the same reason.
pub fn given_lines(quiet: QuietSecond?, gains: Gains?) -> Text {
  var text = ""
  if quiet is some(second) { text.add("The second from {second} was given as quiet.\n") }
  if gains is some(given) {
    listed = given.list.map(gain => "{gain} dB").join(", ")
    text.add("The board's gains were given as {listed}.\n")
  }

  text
}

pub fn tracks_table(meeting: Meeting, podium_name: Str, board_names: [Str]) -> Text {
  unicode.format_table(track_rows(meeting, podium_name, board_names), [
    :left,
    :left,
    :right,
    :right,
  ])
}

fn track_rows(meeting: Meeting, podium_name: Str, board_names: [Str]) -> List<List<Text>> {
  require board_names.size == meeting.board.size

  // Each track has a row, with its own name and background.
  claim result.size == meeting.board.size + 2
    and shows_track(result[1], podium_name, meeting.podium)
  claim every at, each in meeting.board { shows_track(result[at + 2], board_names[at], each) }

  var rows: List<List<Text>> = [["Microphone", "Track", "Length", "Background"]]
  rows.push(track_row("podium", podium_name, meeting.podium))
  for i, name in board_names { rows.push(track_row("board", name, meeting.board[i])) }
  rows
}

spec fn shows_track(row: [Text], name: [u8], recorded: Track) -> Bool {
  row.size == 4 and row[1] == name and row[3] == "{recorded.background} dB"
}

fn track_row(microphone: Str, name: Str, recorded: Track) -> List<Text> {
  [microphone, name, timecode.format(recorded.length_ms), "{recorded.background} dB"]
}

pub fn warning_lines(
  meeting: Meeting,
  podium_name: Str,
  board_names: [Str],
  rulings: [Ruling],
) -> Text {
  require board_names.size == meeting.board.size

  var rows = warning_rows(podium_name, meeting.podium, meeting.podium)
  for i, name in board_names {
    rows.append(warning_rows(name, meeting.board[i], meeting.podium))
  }

  for ruling in rulings {
    if ruling.excused_ms == 0 { rows.push([unused_span_warning(ruling.span.period)]) }
  }

  // A table of one column shows a name just as the table of tracks does, with no control
  // characters.
  unicode.format_table(rows, [:left])
}

fn warning_rows(name: Str, recorded: Track, podium: Track) -> List<List<Text>> {
  warnings.about(recorded, podium).map(warning => ["Warning: {name} {warning.text}"])
}

fn unused_span_warning(period: Period) -> Text {
  (start, end) = (timecode.format(period.start_ms), timecode.format(period.end_ms))
  "Warning: nothing was excused from {start} to {end}."
}
