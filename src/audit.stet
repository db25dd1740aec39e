// The findings for each turn of a meeting.
import cores
import ./policy { Policy }
import ./sources
import ./tally { Tally }
import ./track { Track }
import ./turns { Turn }

pub data Meeting { podium: Track, board: List<Track>, turns: List<Turn> }

pub data Finding { turn: Turn, times: Tally, extension_ms: Int }

pub fn Meeting.findings(self, min_interruption_ms: Size, rules: Policy) -> List<Finding> {
  // Every turn is reported, and its categories add up to its length.
  claim result.size == @turns.size and every i, found in result { found.turn == @turns[i] }
  claim every found in result {
    found.times.speaking_ms + found.times.silent_ms + found.times.interrupted_ms
      == found.turn.end_ms - found.turn.start_ms
  }

  // Equal interrupted time earns an equal extension, which is the policy's.
  claim every found in result {
    found.extension_ms == rules.extension_ms(found.times.interrupted_ms)
  }

  claim every a in result {
    every b in result {
      if a.times.interrupted_ms == b.times.interrupted_ms { a.extension_ms == b.extension_ms }
    }
  }

  cores.map(@turns, turn => {
    times = tally.count(sources.classify(@podium, @board, turn), min_interruption_ms)
    Finding { turn, times, extension_ms: rules.extension_ms(times.interrupted_ms) }
  })
}
