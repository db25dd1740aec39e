fn problem(rows: Str, header: Str = "start,end,reason") -> Text {
  _ = parse("{header}\n{rows}", 60_000) catch e { return e.message }
  "accepted"
}

test "spans come in any order, and may touch" {
  text = "\u{feff}Reason, End ,Speaker,start\r\n\"Answer, as asked\",1:00,Bo,30\r\n,,,\r\n Gavel ,30,,1.5\r\n"
  expect parse(text, 60_000) == [
    Span { period: Period { start_ms: 1500, end_ms: 30_000 }, reason: "Gavel" },
    Span { period: Period { start_ms: 30_000, end_ms: 60_000 }, reason: "Answer, as asked" },
  ]
}

test "a mistake in a span is reported with its line" {
  expect problem("0,60.001,Gavel") == "line 2: the span runs past a track's end at 0:01:00.000"
  expect problem("9.999,20,Gavel\n\n0,10,Gavel")
    == "line 2: the span starts before the one on line 4 has ended"
  expect problem("5,5,Gavel") == "line 2: the span has to end after it starts"
  expect problem("0,5,{each("", " ", "\u{a0}\u{200b}")}") == "line 2: the span has no reason"
  expect problem("0,7pm,Gavel") == "line 2: the end isn't a time such as 95.5, 1:35 or 0:01:35.500"
  expect problem("0,5,Answer, as asked")
    == "line 2: the row has a different number of cells than the header"
}

test "a file without spans, or without one column of reasons, is refused" {
  expect problem("") == "there are no spans"
  expect problem("0,5,Ann", header: "start,end,speaker") == "there's no column named reason"
  expect problem("0,5,a,b", header: "start,end,reason,Reason") == "two columns are named reason"
}
