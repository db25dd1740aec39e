// The commenters' turns, as the clerk lists them.
import ./periods { Period }
import ./sheets { Entry, Sheet, Wording }

pub data Turn { speaker: Text, period: Period }

pub fn periods_of(turns: [Turn]) -> List<Period> { turns.map(turn => turn.period) }

// Whether there's one turn for each row that isn't blank, with its name and times, and no other.
pub spec fn are_listed(turns: [Turn], sheet: Sheet) -> Bool {
  sheet.lists(turns, (row, turn) => sheet.describes(row, "speaker", turn.speaker, turn.period))
}

// Returns the turns in order of time. `recorded_ms` is the length of the shortest track.
pub fn parse(text: Str, recorded_ms: Size) -> List<Turn> {
  // The turns are all of those in the list, and none overlaps another.
  claim if succeeds {
    sheets.read_sheet(text) returns sheet and are_listed(result, sheet)
  }

  claim if succeeds { periods.in_order(periods_of(result)) }

  // No turn is judged on time that wasn't recorded.
  claim if succeeds {
    every turn in result { turn.period.end_ms <= recorded_ms }
  }

  wording = Wording {
    noun: "turn",
    label_column: "speaker",
    missing_label: "the speaker has no name",
    name_earlier: by_speaker,
  }

  entries = sheets.parse(text, recorded_ms, wording)
  entries.map(entry => Turn { speaker: entry.label, period: entry.period })
}

fn by_speaker(entry: Entry) -> Text { "{entry.label}'s" }
