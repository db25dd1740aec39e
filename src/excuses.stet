// The spans of time that the clerk has heard and ruled out.
import ./periods { Period }
import ./turns { Sheet, Turn }

pub data Span { period: Period, reason: Text }

// Whether there's one span for each row that isn't blank, with its reason and times, and no other.
pub spec fn are_listed(spans: [Span], sheet: Sheet) -> Bool {
  sheet.lists(spans.map(as_row), "reason")
}

spec fn as_row(span: Span) -> Turn { Turn { speaker: span.reason, period: span.period } }

// Returns the spans in order of time. `recorded_ms` is the length of the shortest track.
pub fn parse(text: Str, recorded_ms: Size) -> List<Span> {
  claim if succeeds {
    turns.read_sheet(text) returns sheet and are_listed(result, sheet)
  }

  claim if succeeds { periods.in_order(result.map(span => span.period)) }
  claim if succeeds {
    every span in result { span.period.end_ms <= recorded_ms }
  }

  turns.parse(text, recorded_ms, :span)
    .map(row => { Span { period: row.period, reason: row.speaker } })
}
