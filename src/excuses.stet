// The spans of time that the clerk has heard and ruled out.
import ./periods { Period }
import ./turns

pub data Span { period: Period, reason: Text }

// Returns the spans in order of time. `recorded_ms` is the length of the shortest track.
pub fn parse(text: Str, recorded_ms: Size) -> List<Span> {
  turns.parse(text, recorded_ms, :span).map(row => {
    Span { period: Period { start_ms: row.start_ms, end_ms: row.end_ms }, reason: row.speaker }
  })
}
