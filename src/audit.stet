// The findings for each turn of a meeting.
part audit_proofs

import cores
import ./excuses { Span }
import ./interruptions { Interruption }
import ./periods { Period }
import ./policy { Policy }
import ./sound_rules
import ./sources { Block }
import ./tally { Tally }
import ./time_rules
import ./track { Track }
import ./turns { Turn }

pub type Meeting {
  pub readonly podium: Track,
  pub readonly board: List<Track>,
  pub readonly turns: List<Turn>,
  pub readonly spans: List<Span> = [],
}
  // All the levels that the turns need were kept.
  claim every turn in @turns { sources.has_levels(@podium, @board, turn) }
  claim turns.in_order(@turns) and periods.in_order(@spans.map(span => span.period))

pub fn Meeting.new(
  take podium: Track,
  take board: List<Track>,
  take listed: List<Turn>,
  take spans: List<Span> = [],
) -> Meeting {
  proved require every turn in listed { sources.has_levels(podium, board, turn) }
  proved require turns.in_order(listed) and periods.in_order(spans.map(span => span.period))

  Meeting { podium, board, turns: listed, spans }
}

pub data Finding { turn: Turn, times: Tally, interruptions: List<Interruption>, extension_ms: Int }

pub fn Meeting.findings(self, min_interruption_ms: Size, rules: Policy) -> List<Finding> {
  // Every turn is reported, and its categories add up to its length.
  claim result.size == @turns.size and every i, found in result { found.turn == @turns[i] }
  claim every found in result {
    found.times.speaking_ms
        + found.times.silent_ms
        + found.times.interrupted_ms
        + found.times.excused_ms
      == found.turn.end_ms - found.turn.start_ms
  }

  // Each turn's times are those that the rules give for its own blocks.
  claim every found in result {
    @follows_rules(found, sources.classify(@podium, @board, found.turn), min_interruption_ms)
  }

  // Leakage from the podium never counts as an interruption, and the board's unbroken talk does.
  claim every found in result {
    @leaves_out_leakage(found) and @counts_board_talk(found, min_interruption_ms)
  }

  // Equal interrupted time earns an equal extension, which is the policy's.
  claim every found in result {
    found.extension_ms == rules.extension_ms(found.times.interrupted_ms)
  }

  claim every a in result {
    every b in result {
      if a.times.interrupted_ms == b.times.interrupted_ms { a.extension_ms == b.extension_ms }
    }
  }

  excused = @spans.map(span => span.period)
  cores.map(List.filled_by(@turns.size, at => at), at => {
    @finding(at, min_interruption_ms, rules, excused)
  })
}

spec fn Meeting.follows_rules(self, found: Finding, blocks: [Block], min_ms: Int) -> Bool {
  sources.are_blocks_of(blocks, @podium, @board, found.turn)
    and found.times.heard_ms() == time_rules.interrupted_ms(blocks, min_ms, blocks.size)
    and found.times.speaking_ms == time_rules.speaking_ms(blocks, min_ms, blocks.size)
}

spec fn Meeting.time_with(self, sound: sources.BoardSound, turn: Turn) -> Int {
  sound_rules.time_with(sound, @podium, @board, turn, turn.end_block())
}

// Interrupted time fits in the time that isn't leakage, and there's none without direct sound.
spec fn Meeting.leaves_out_leakage(self, found: Finding) -> Bool {
  found.times.heard_ms() <= found.turn.length_ms() - @time_with(:leakage, found.turn)
    and (found.times.heard_ms() == 0 or @time_with(:direct, found.turn) > 0)
}

// Any unbroken talk from the board that lasts for `min_ms` is counted in full.
spec fn Meeting.counts_board_talk(self, found: Finding, min_ms: Int) -> Bool {
  every from_ms in found.turn.start_ms..found.turn.end_ms {
    every to_ms in from_ms + min_ms..found.turn.end_ms + 1 {
      if sound_rules.board_talks(@podium, @board, found.turn, from_ms, to_ms) {
        found.times.heard_ms() >= to_ms - from_ms
      }
    }
  }
}

fn Meeting.finding(
  self,
  at: Size,
  min_interruption_ms: Size,
  rules: Policy,
  excused: [Period],
) -> Finding {
  proved require periods.in_order(excused)

  turn = @turns[at]
  blocks = sources.classify(@podium, @board, turn)
  listed = interruptions.find(turn, blocks, min_interruption_ms, excused)
  var times = tally.count(blocks, min_interruption_ms)
  times.excuse(listed.sum(each => each.excused_ms))
  found = Finding {
    turn,
    times,
    interruptions: listed,
    extension_ms: rules.extension_ms(times.interrupted_ms),
  }

  proof rules_are_fair(self, found, blocks, min_interruption_ms)
  found
}

// How much a span excused, in all the turns together.
pub data Ruling { span: Span, excused_ms: Size }

// `findings` are this meeting's.
pub fn Meeting.rulings(self, findings: [Finding]) -> List<Ruling> {
  if @spans.is_empty() { return [] }
  heard = findings.flat_map(found => found.interruptions.flat_map(each => each.parts))
  @spans.map(span => Ruling { span, excused_ms: span.period.time_in(heard) })
}
