// The findings for each turn of a meeting.
import cores
import ./policy { Policy }
import ./sources
import ./tally { Tally }
import ./track { Track }
import ./turns { Turn }

pub type Meeting {
  pub readonly podium: Track,
  pub readonly board: List<Track>,
  pub readonly turns: List<Turn>,
}
  // All the levels that the turns need were kept.
  claim every turn in @turns { sources.has_levels(@podium, @board, turn) }

pub fn Meeting.new(take podium: Track, take board: List<Track>, take turns: List<Turn>) -> Meeting {
  proved require every turn in turns { sources.has_levels(podium, board, turn) }

  Meeting { podium, board, turns }
}

pub data Finding { turn: Turn, times: Tally, extension_ms: Int }

pub fn Meeting.findings(self, min_interruption_ms: Size, rules: Policy) -> List<Finding> {
  // Every turn is reported, and its categories add up to its length.
  claim result.size == @turns.size and every i, found in result { found.turn == @turns[i] }
  claim every found in result {
    found.times.speaking_ms + found.times.silent_ms + found.times.interrupted_ms
      == found.turn.end_ms - found.turn.start_ms
  }

  // Equal interrupted time earns an equal extension, which is the policy's.
  claim every found in result {
    found.extension_ms == rules.extension_ms(found.times.interrupted_ms)
  }

  claim every a in result {
    every b in result {
      if a.times.interrupted_ms == b.times.interrupted_ms { a.extension_ms == b.extension_ms }
    }
  }

  cores.map(List.filled_by(@turns.size, at => at), at => @finding(at, min_interruption_ms, rules))
}

fn Meeting.finding(self, at: Size, min_interruption_ms: Size, rules: Policy) -> Finding {
  turn = @turns[at]
  times = tally.count(sources.classify(@podium, @board, turn), min_interruption_ms)
  Finding { turn, times, extension_ms: rules.extension_ms(times.interrupted_ms) }
}
