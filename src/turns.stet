// The clerk's list of turns, which is CSV with the columns speaker, start and end. The list of
// excused spans is read here too, as if each span were a turn with its reason for a speaker.
import csv
import ./periods { Period }
import ./timecode

pub data Turn { speaker: Text, period: Period }

pub fn periods_of(turns: [Turn]) -> List<Period> { turns.map(turn => turn.period) }

// What a list's rows are, and the column that says whose or what each is.
pub table Kind | label: Str | missing_label: Str {
  turn         | "speaker"  | "the speaker has no name"
  span         | "reason"   | "the span has no reason"
}

pub data InvalidTurns { message: Text }

data NumberedTurn { line: Int, turn: Turn }

// The cells of the clerk's list. The columns' names are trimmed and in lower case.
pub data Sheet { columns: List<Text>, rows: List<Row> }
pub data Row { line: Int, cells: List<Text> }

// A spreadsheet's empty row is ",,".
fn Row.is_blank(self) -> Bool { @cells.all(each => each.is_blank()) }

// Whether the row has `text` in the column, apart from spaces around it.
spec fn Sheet.says(self, row: Row, column: Str, text: [u8]) -> Bool {
  @columns.find_where(name => name == column) is some(at)
    and row.cells.get(at) is some(cell)
    and cell.trim() == text
}

spec fn Sheet.time_in(self, row: Row, column: Str) -> Size? {
  at = try @columns.find_where(name => name == column)
  timecode.parse((try row.cells.get(at)).trim())
}

spec fn Sheet.describes(self, row: Row, turn: Turn, label: Str) -> Bool {
  @says(row, label, turn.speaker)
    and @time_in(row, "start") == turn.period.start_ms
    and @time_in(row, "end") == turn.period.end_ms
}

// Whether there's one turn for each row that isn't blank, with its name and times, and no other.
pub spec fn Sheet.lists(self, turns: [Turn], label: Str) -> Bool {
  turns.size == @rows.count(row => not row.is_blank())
    and (every row in @rows {
      row.is_blank() or any turn in turns { @describes(row, turn, label) }
    })
    and every turn in turns {
      any row in @rows { not row.is_blank() and @describes(row, turn, label) }
    }
}

// Returns the turns in order of time. `recorded_ms` is the length of the shortest track.
pub fn parse(text: Str, recorded_ms: Size, kind: Kind = :turn) -> List<Turn> {
  // The turns are all of those in the list, and none overlaps another.
  claim if succeeds {
    read_sheet(text) returns sheet and sheet.lists(result, kind.label)
  }

  claim if succeeds { periods.in_order(periods_of(result)) }

  // No turn is judged on time that wasn't recorded.
  claim if succeeds {
    every turn in result { turn.period.end_ms <= recorded_ms }
  }

  sheet = read_sheet(text) catch csv.ParseError(e) { fail InvalidTurns { message: "{e}" } }
  rows = sheet.numbered_turns(kind)
  if rows.is_empty() { fail InvalidTurns { message: "there are no {kind.name}s" } }
  put_in_order(rows, recorded_ms, kind)
}

fn put_in_order(take rows: List<NumberedTurn>, recorded_ms: Size, kind: Kind) -> List<Turn> {
  claim if succeeds { is_permutation(result, (old rows).map(row => row.turn)) }
  claim if succeeds {
    periods.in_order(periods_of(result))
      and every turn in result { turn.period.end_ms <= recorded_ms }
  }

  // Turns that fit in the recording and don't overlap are never refused.
  claim if fails {
    any later, row in old rows {
      row.turn.period.end_ms > recorded_ms or any other in (old rows)[..later] {
        other.turn.period.start_ms < row.turn.period.end_ms
          and row.turn.period.start_ms < other.turn.period.end_ms
      }
    }
  }

  rows.sort_by(row => row.turn.period.start_ms)
  var found = List<Turn>()
  for at, row in rows {
    invariant found == rows[..at].map(each => each.turn)

    if row.turn.period.end_ms > recorded_ms {
      end = timecode.format(recorded_ms)
      fail invalid(row.line, "the {kind.name} runs past a track's end at {end}")
    }

    if found.last() is some(previous) and row.turn.period.start_ms < previous.period.end_ms {
      earlier = match kind {
        :turn => "{previous.speaker}'s"
        :span => "the one on line {rows[at - 1].line}"
      }

      fail invalid(row.line, "the {kind.name} starts before {earlier} has ended")
    }

    found.push(row.turn)
  }

  found
}

// The first row that isn't blank names the columns.
pub fn read_sheet(text: Str) -> Sheet {
  var reader = csv.reader(text, ','), sheet = Sheet { columns: [], rows: [] }
  while reader.next() {
    row = Row { line: reader.line, cells: reader.row }
    if row.cells.any(cell => may_hide_rows(cell)) {
      fail invalid(row.line, "a cell runs on to a later line, and a stray quote may be the cause")
    }

    if not sheet.columns.is_empty() {
      sheet.rows.push(row)
    } else if not row.is_blank() {
      sheet.columns = row.cells.map(name => name.trim().lower_ascii())
    }
  }

  sheet
}

const line_breaks = ascii_set("\r\n")
const cell_ends = ascii_set(",\r\n")

// Two ditto marks read as the quotes around one cell, which takes in all that's between them. So it
// begins with whatever ended the first mark's own cell.
fn may_hide_rows(cell: Str) -> Bool {
  cell.find_in(line_breaks) is not none and cell.split_in(cell_ends)[0].is_blank()
}

fn Sheet.numbered_turns(self, kind: Kind) -> List<NumberedTurn> {
  claim if succeeds { @lists(result.map(each => each.turn), kind.label) }

  var found = List<NumberedTurn>()
  for at, row in @rows {
    invariant found.size == @rows[..at].count(each => not each.is_blank())
    invariant every done in @rows[..at] {
      done.is_blank() or any each in found { @describes(done, each.turn, kind.label) }
    }

    if not row.is_blank() {
      found.push(NumberedTurn { line: row.line, turn: @turn_in(row, kind) })
    }
  }

  found
}

fn Sheet.turn_in(self, row: Row, kind: Kind) -> Turn {
  claim if succeeds {
    @describes(row, result, kind.label) and not result.speaker.is_blank()
  }

  // A comma that isn't quoted would move the later cells into the wrong columns.
  if row.cells.size != @columns.size {
    fail invalid(row.line, "the row has a different number of cells than the header")
  }

  speaker = @cell(row, kind.label)
  (start_ms, end_ms) = (@time_cell(row, "start"), @time_cell(row, "end"))
  if speaker.is_blank() { fail invalid(row.line, kind.missing_label) }
  if end_ms <= start_ms {
    fail invalid(row.line, "the {kind.name} has to end after it starts")
  }

  Turn { speaker, period: Period { start_ms, end_ms } }
}

fn Sheet.cell(self, row: Row, column: Str) -> Str {
  at = @columns.find_where(name => name == column)
    else fail InvalidTurns { message: "there's no column named {column}" }
  if @columns[at + 1..].any(name => name == column) {
    fail InvalidTurns { message: "two columns are named {column}" }
  }

  row.cells[at].trim()
}

fn Sheet.time_cell(self, row: Row, column: Str) -> Size {
  timecode.parse(@cell(row, column))
    else fail invalid(row.line, "the {column} isn't a time such as 95.5, 1:35 or 0:01:35.500")
}

fn invalid(line: Int, problem: Str) -> InvalidTurns {
  InvalidTurns { message: "line {line}: {problem}" }
}
