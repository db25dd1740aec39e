// The clerk's list of turns, which is CSV with the columns speaker, start and end.
import csv
import ./levels { block_ms }
import ./timecode

// Times count from the start of the tracks. The end is the first instant after the turn.
pub data Turn { speaker: Text, start_ms: Size, end_ms: Size } where start_ms < end_ms

pub fn Turn.length_ms(self) -> Size { @end_ms - @start_ms }

// The blocks that a turn has any part of.
pub fn Turn.first_block(self) -> Size { @start_ms / block_ms }
pub fn Turn.end_block(self) -> Size { @end_ms.ceil_div(block_ms) }

// How much of one of its blocks is inside the turn.
pub spec fn Turn.ms_in(self, block: Int) -> Int {
  min((block + 1) * block_ms, @end_ms) - max(block * block_ms, @start_ms)
}

// Whether each turn is over before the next begins.
pub spec fn in_order(turns: [Turn]) -> Bool {
  every later in 0..turns.size {
    every earlier in 0..later { turns[earlier].end_ms <= turns[later].start_ms }
  }
}

pub data InvalidTurns { message: Text }

data NumberedTurn { line: Int, turn: Turn }

// Returns the turns in order of time. `recorded_ms` is the length of the shortest track.
pub fn parse(text: Str, recorded_ms: Size) -> List<Turn> {
  // No turn is judged on time that wasn't recorded.
  claim if succeeds {
    every turn in result { turn.end_ms <= recorded_ms }
  }

  claim if succeeds { in_order(result) }

  var rows = read_rows(text) catch csv.ParseError(e) { fail InvalidTurns { message: "{e}" } }
  if rows.is_empty() { fail InvalidTurns { message: "there are no turns" } }
  rows.sort_by(row => row.turn.start_ms)

  var found = List<Turn>()
  for row in rows {
    if row.turn.end_ms > recorded_ms {
      fail invalid(row.line, "the turn runs past a track's end at {timecode.format(recorded_ms)}")
    }

    if found.last() is some(previous) and row.turn.start_ms < previous.end_ms {
      fail invalid(row.line, "the turn starts before {previous.speaker}'s has ended")
    }

    found.push(row.turn)
  }

  found
}

fn read_rows(text: Str) -> List<NumberedTurn> {
  var reader = csv.named_reader(text, ','), rows = List<NumberedTurn>()
  reader.rename_columns(name => name.trim().lower_ascii())
  while reader.next() {
    if reader.row.all(each => each.is_blank()) { continue }  // A spreadsheet's empty row is ",,".
    speaker = cell(reader, "speaker")
    (start_ms, end_ms) = (time_cell(reader, "start"), time_cell(reader, "end"))
    if speaker.is_empty() { fail invalid(reader.line, "the speaker has no name") }
    if end_ms <= start_ms {
      fail invalid(reader.line, "the turn has to end after it starts")
    }

    rows.push(NumberedTurn { line: reader.line, turn: Turn { speaker, start_ms, end_ms } })
  }

  rows
}

fn cell(reader: csv.Reader, column: Str) -> Text {
  text = reader.get(column) else fail InvalidTurns { message: "there's no column named {column}" }
  text.trim()
}

fn time_cell(reader: csv.Reader, column: Str) -> Size {
  timecode.parse(cell(reader, column))
    else fail invalid(reader.line, "the {column} isn't a time such as 95.5, 1:35 or 0:01:35.500")
}

fn invalid(line: Int, problem: Str) -> InvalidTurns {
  InvalidTurns { message: "line {line}: {problem}" }
}
