fn problem(rows: Str, header: Str = "speaker,start,end") -> Text {
  _ = parse("{header}\n{rows}", 60_000) catch e { return e.message }
  "accepted"
}

test "a spreadsheet's file is read, and put in order of time" {
  text =
    "\u{feff}Start, End ,Topic,Speaker\r\n0:30, 1:00,buses,\"Li, Bo\"\r\n,,,\r\n1.5,30,,Ann\r\n"
  expect parse(text, 60_000) == [
    Turn { speaker: "Ann", period: Period { start_ms: 1500, end_ms: 30_000 } },
    Turn { speaker: "Li, Bo", period: Period { start_ms: 30_000, end_ms: 60_000 } },
  ]
}

test "a mistake is reported with its line" {
  expect problem("Ann,0,60.001") == "line 2: the turn runs past a track's end at 0:01:00.000"
  expect problem("Bo,9.999,20\nAnn,0,10") == "line 2: the turn starts before Ann's has ended"
  expect problem("Ann,0,10\nBo,0,10") == "line 3: the turn starts before Ann's has ended"
  expect problem("Ann,5,5") == "line 2: the turn has to end after it starts"
  expect problem(" ,0,5") == "line 2: the speaker has no name"
  expect problem("\u{a0}\u{200b},0,5") == "line 2: the speaker has no name"
  expect problem("Ann,0,7pm") == "line 2: the end isn't a time such as 95.5, 1:35 or 0:01:35.500"
  expect problem("Li, Bo,0,5").contains("line 2")
}

test "a file without turns or columns is refused" {
  expect problem("") == "there are no turns"
  expect problem("", header: "") == "there are no turns"
  expect problem("Ann,0,5", header: "speaker,start,stop") == "there's no column named end"
}

test "a list is refused if it isn't clear which cell is meant" {
  expect problem("Ann,0,5,1", header: "speaker,Start,end, start") == "two columns are named start"
  expect problem(each("Ann,0", "Ann,0,5", "Ann,1,2,5,buses"), header: "speaker,start,end,topic")
    == "line 2: the row has a different number of cells than the header"
}

test "blank rows and other columns are ignored, whatever they look like" {
  expect problem("Ann,0,5\n ") == "accepted"
  expect problem("Ann,0,5", header: ",,\nspeaker,start,end") == "accepted"
  expect problem("Ann,0,5,buses,late", header: "speaker,start,end,Notes,Notes") == "accepted"
}

const stray_quote = "a cell runs on to a later line, and a stray quote may be the cause"
const with_notes = "speaker,start,end,notes"

test "a cell of several lines is refused if it begins with a comma or a line break" {
  cell = each("", "  ", "\t") + each("\n", "\r\nBuses", "\rBuses", ",\n", ", and\nbuses")
  expect problem("Ann,0,5,\"Two\nlines\"\n\nBo,5,9,\"{cell}\"", with_notes)
    == "line 5: {stray_quote}"
}

test "so is one in the header or a blank row, and it's named before a later mistake" {
  expect problem("Ann,0,5,\"\nBo,5,9,", "speaker,start,end,\"") == "line 1: {stray_quote}"
  expect problem("Ann,0,5\n\"\n\"") == "line 3: {stray_quote}"
  expect problem("Ann,0,5,\"\nBo,5,9,\"\nCy,9,20,\"", with_notes) == "line 2: {stray_quote}"
}

test "other cells may have line breaks, or begin with a comma" {
  cell = each("Buses,\nand the budget", " Buses\r\n", "\"\"\n", ", and buses", ",")
  expect parse("{with_notes}\nAnn,2,22,\"{cell}\"\n", 60_000)
    == [Turn { speaker: "Ann", period: Period { start_ms: 2000, end_ms: 22_000 } }]
}

table Filler | cell: Str {
  empty      | ""
  space      | " "
  notes      | "notes"
  capital    | "Notes"
  time       | "0:07"
}

data OtherColumn { place: u8, cells: [Filler; 3] }
data BlankRow { place: u8, commas: u8, has_space: Bool }

test "the turns don't depend on anything else" (
  columns: List<OtherColumn>,
  blanks: List<BlankRow>,
) {
  var rows: List<List<Text>> = [["speaker", "start", "end"], ["Ann", "0", "5"], ["Bo", "6", "9"]]
  for column in columns {
    for at, edit row in rows {
      row.insert(Int(column.place) % (row.size + 1), column.cells[at].cell)
    }
  }

  var lines = rows.map(row => row.join(","))
  for blank in blanks {
    line = ",".repeat(Int(blank.commas)) + if blank.has_space { " " } else { "" }
    lines.insert(Int(blank.place) % (lines.size + 1), line)
  }

  expect parse(lines.join("\n"), 60_000) == [
    Turn { speaker: "Ann", period: Period { start_ms: 0, end_ms: 5000 } },
    Turn { speaker: "Bo", period: Period { start_ms: 6000, end_ms: 9000 } },
  ]
}
