import random { Rng }
import ./excuses
import ./turns

// A clerk's list, as lines of cells. Any cell under the header may be a ditto mark.
fn list_with_dittos(edit rng: Rng, label_column: Str, row_count: Size) -> Text {
  var columns: List<Text> = [label_column, "start", "end"] + List.filled(rng.below(3), "notes")
  rng.shuffle(edit columns)
  var lines: List<Text> = [columns.join(",")]
  dittoed = columns[rng.below(columns.size)]
  for row in 0..row_count {
    var cells = List<Text>()
    for column in columns {
      is_ditto = rng.below(if column == dittoed { 2 } else { 30 }) == 0
      padding = ["", "", "", " ", "\t", " \u{a0}"][rng.below(6)]
      cells.push(match column {
        _ if is_ditto => "\"{padding}"
        "start" => "{row}"
        "end" => "{row + 1}"
        else => "Ann"
      })
    }

    lines.push(cells.join(","))
  }

  lines.join(["\n", "\r\n", "\n\n"][rng.below(3)])
}

// The periods in a list of turns or of spans, whichever has this column.
fn periods_in(text: Str, label_column: Str) -> List<Period> {
  if label_column == "speaker" { return turns.periods_of(turns.parse(text, 60_000)) }
  excuses.parse(text, 60_000).map(span => span.period)
}

test "wherever a list has ditto marks, it's refused or no row is lost" (seed: u32) {
  var rng = random.new(seed)
  for label_column in ["speaker", "reason"] {
    for row_count in 1..=6 {
      text = list_with_dittos(edit rng, label_column, row_count)
      found = periods_in(text, label_column) catch _ {
        expect text.has('"')
        continue
      }

      expect found.map(period => period.start_ms) == List.filled_by(row_count, row => 1000 * row)
    }
  }
}
