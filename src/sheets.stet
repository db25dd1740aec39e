// Reads a list that the clerk keeps. It's CSV with the columns start and end, and another that
// labels each row.
import csv
import ./periods { Period }
import ./timecode

// What a row says, and the line that it begins on.
pub data Entry { line: Int, label: Text, period: Period }

// The words that one kind of list uses, in its header and in the messages about it.
pub data Wording {
  noun: Str,
  label_column: Str,
  missing_label: Str,
  name_earlier: fn(Entry) -> Text,  // Names an entry that a later one overlaps.
}

pub data InvalidList { message: Text }

// The cells of the clerk's list. The columns' names are trimmed and in lower case.
pub data Sheet { columns: List<Text>, rows: List<Row> }
pub data Row { line: Int, cells: List<Text> }

// A spreadsheet's empty row is ",,".
fn Row.is_blank(self) -> Bool { @cells.all(each => each.is_blank()) }

// Whether the row has `text` in the column, apart from spaces around it.
spec fn Sheet.says(self, row: Row, column: Str, text: [u8]) -> Bool {
  @columns.find_where(name => name == column) is some(at)
    and row.cells.get(at) is some(cell)
    and cell.trim() == text
}

spec fn Sheet.time_in(self, row: Row, column: Str) -> Size? {
  at = try @columns.find_where(name => name == column)
  timecode.parse((try row.cells.get(at)).trim())
}

pub spec fn Sheet.describes(self, row: Row, column: Str, label: [u8], period: Period) -> Bool {
  @says(row, column, label)
    and @time_in(row, "start") == period.start_ms
    and @time_in(row, "end") == period.end_ms
}

// Whether there's one item for each row that isn't blank, which matches that row, and no other.
pub spec fn Sheet.lists<T: Exact>(self, items: [T], matches: pure fn(Row, T) -> Bool) -> Bool {
  items.size == @rows.count(row => not row.is_blank())
    and (every row in @rows {
      row.is_blank() or any item in items { matches(row, item) }
    })
    and every item in items {
      any row in @rows { not row.is_blank() and matches(row, item) }
    }
}

spec fn Sheet.has_entries(self, entries: [Entry], column: Str) -> Bool {
  @lists(entries, (row, entry) => @describes(row, column, entry.label, entry.period))
}

// Returns the entries in order of time. `recorded_ms` is the length of the shortest track.
pub fn parse(text: Str, recorded_ms: Size, wording: Wording) -> List<Entry> {
  // The entries are all of those in the list, and none overlaps another.
  claim if succeeds {
    read_sheet(text) returns sheet and sheet.has_entries(result, wording.label_column)
  }

  claim if succeeds { periods.in_order(result.map(entry => entry.period)) }

  // None has time that wasn't recorded.
  claim if succeeds {
    every entry in result { entry.period.end_ms <= recorded_ms }
  }

  sheet = read_sheet(text) catch csv.ParseError(e) { fail InvalidList { message: "{e}" } }
  entries = sheet.entries(wording)
  if entries.is_empty() { fail InvalidList { message: "there are no {wording.noun}s" } }
  put_in_order(entries, recorded_ms, wording)
}

fn put_in_order(take entries: List<Entry>, recorded_ms: Size, wording: Wording) -> List<Entry> {
  claim if succeeds { is_permutation(result, old entries) }
  claim if succeeds {
    periods.in_order(result.map(entry => entry.period))
      and every entry in result { entry.period.end_ms <= recorded_ms }
  }

  // Entries that fit in the recording and don't overlap are never refused.
  claim if fails {
    any later, entry in old entries {
      entry.period.end_ms > recorded_ms or any other in (old entries)[..later] {
        other.period.start_ms < entry.period.end_ms and entry.period.start_ms < other.period.end_ms
      }
    }
  }

  entries.sort_by(entry => entry.period.start_ms)
  for at, entry in entries {
    if entry.period.end_ms > recorded_ms {
      end = timecode.format(recorded_ms)
      fail invalid(entry.line, "the {wording.noun} runs past a track's end at {end}")
    }

    if at > 0 and entry.period.start_ms < entries[at - 1].period.end_ms {
      earlier = wording.name_earlier(entries[at - 1])
      fail invalid(entry.line, "the {wording.noun} starts before {earlier} has ended")
    }
  }

  entries
}

// The first row that isn't blank names the columns.
pub fn read_sheet(text: Str) -> Sheet {
  var reader = csv.reader(text, ','), sheet = Sheet { columns: [], rows: [] }
  while reader.next() {
    row = Row { line: reader.line, cells: reader.row }
    if row.cells.any(cell => may_hide_rows(cell)) {
      fail invalid(row.line, "a cell runs on to a later line, and a stray quote may be the cause")
    }

    if not sheet.columns.is_empty() {
      sheet.rows.push(row)
    } else if not row.is_blank() {
      sheet.columns = row.cells.map(name => name.trim().lower_ascii())
    }
  }

  sheet
}

const line_breaks = ascii_set("\r\n")
const cell_ends = ascii_set(",\r\n")

// Two ditto marks read as the quotes around one cell, which takes in all that's between them. So it
// begins with whatever ended the first mark's own cell.
fn may_hide_rows(cell: Str) -> Bool {
  cell.find_in(line_breaks) is not none and cell.split_in(cell_ends)[0].is_blank()
}

fn Sheet.entries(self, wording: Wording) -> List<Entry> {
  claim if succeeds { @has_entries(result, wording.label_column) }

  var found = List<Entry>()
  for row in @rows {
    if not row.is_blank() { found.push(@entry_in(row, wording)) }
  }

  found
}

fn Sheet.entry_in(self, row: Row, wording: Wording) -> Entry {
  claim if succeeds {
    @describes(row, wording.label_column, result.label, result.period)
      and not result.label.is_blank()
  }

  // A comma that isn't quoted would move the later cells into the wrong columns.
  if row.cells.size != @columns.size {
    fail invalid(row.line, "the row has a different number of cells than the header")
  }

  label = @cell(row, wording.label_column)
  (start_ms, end_ms) = (@time_cell(row, "start"), @time_cell(row, "end"))
  if label.is_blank() { fail invalid(row.line, wording.missing_label) }
  if end_ms <= start_ms {
    fail invalid(row.line, "the {wording.noun} has to end after it starts")
  }

  Entry { line: row.line, label, period: Period { start_ms, end_ms } }
}

fn Sheet.cell(self, row: Row, column: Str) -> Str {
  at = @columns.find_where(name => name == column)
    else fail InvalidList { message: "there's no column named {column}" }
  if @columns[at + 1..].any(name => name == column) {
    fail InvalidList { message: "two columns are named {column}" }
  }

  row.cells[at].trim()
}

fn Sheet.time_cell(self, row: Row, column: Str) -> Size {
  timecode.parse(@cell(row, column))
    else fail invalid(row.line, "the {column} isn't a time such as 95.5, 1:35 or 0:01:35.500")
}

fn invalid(line: Int, problem: Str) -> InvalidList {
  InvalidList { message: "line {line}: {problem}" }
}
