// The spans of time that the clerk has heard and ruled out.
import ./periods { Period }
import ./sheets { Entry, Sheet, Wording }

pub data Span { period: Period, reason: Text }

// Whether there's one span for each row that isn't blank, with its reason and times, and no other.
pub spec fn are_listed(spans: [Span], sheet: Sheet) -> Bool {
  sheet.lists(spans, (row, span) => sheet.describes(row, "reason", span.reason, span.period))
}

// Returns the spans in order of time. `recorded_ms` is the length of the shortest track.
pub fn parse(text: Str, recorded_ms: Size) -> List<Span> {
  claim if succeeds {
    sheets.read_sheet(text) returns sheet and are_listed(result, sheet)
  }

  claim if succeeds { periods.in_order(result.map(span => span.period)) }
  claim if succeeds {
    every span in result { span.period.end_ms <= recorded_ms }
  }

  wording = Wording {
    noun: "span",
    label_column: "reason",
    missing_label: "the span has no reason",
    name_earlier: by_line,
  }

  entries = sheets.parse(text, recorded_ms, wording)
  entries.map(entry => Span { period: entry.period, reason: entry.label })
}

fn by_line(entry: Entry) -> Text { "the one on line {entry.line}" }
