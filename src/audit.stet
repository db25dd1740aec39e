// The findings for each turn of a meeting.
part audit_proofs

import cores
import ./board_sound { BoardSound }
import ./excuses { Span }
import ./hearing
import ./interruptions { Interruption, parts_of }
import ./periods { Period }
import ./policy { Policy }
import ./sound_rules
import ./sources { Sources }
import ./tally { Tally }
import ./time_rules
import ./track { Track }
import ./turns { Turn, periods_of }

pub type Meeting {
  pub readonly podium: Track,
  pub readonly board: List<Track>,
  pub readonly turns: List<Turn>,
  pub readonly spans: List<Span> = [],
}
  // All the levels that the turns need were kept.
  claim every turn in @turns { hearing.has_levels(@podium, @board, turn.period) }
  claim periods.in_order(periods_of(@turns)) and periods.in_order(@spans.map(span => span.period))

pub fn Meeting.new(
  take podium: Track,
  take board: List<Track>,
  take listed: List<Turn>,
  take spans: List<Span> = [],
) -> Meeting {
  proved require every turn in listed { hearing.has_levels(podium, board, turn.period) }
  proved require periods.in_order(periods_of(listed))
    and periods.in_order(spans.map(span => span.period))

  Meeting { podium, board, turns: listed, spans }
}

pub data Finding {
  turn: Turn,
  times: Tally,
  interruptions: List<Interruption>,
  due_ms: Int,  // What the extension would be with no total cap.
  extension_ms: Int,
}

pub fn Meeting.findings(self, min_interruption_ms: Size, rules: Policy) -> List<Finding> {
  // Every turn is reported, and its categories add up to its length.
  claim result.size == @turns.size and every i, found in result { found.turn == @turns[i] }
  claim every found in result {
    found.times.speaking_ms
        + found.times.silent_ms
        + found.times.interrupted_ms
        + found.times.excused_ms
      == found.turn.period.end_ms - found.turn.period.start_ms
  }

  // Each turn's times are those that the rules give for its own blocks.
  claim every found in result {
    @follows_rules(
      found.turn.period,
      found.times,
      sources.classify(@podium, @board, found.turn.period, min_interruption_ms),
      min_interruption_ms,
    )
  }

  // Leakage from the podium never counts as an interruption, and the board's unbroken talk does.
  claim every found in result {
    @leaves_out_leakage(found.turn.period, found.times)
      and @counts_board_talk(found.turn.period, found.times, min_interruption_ms)
  }

  // A turn's interruptions hold just the time that the rules call interrupted, and add up to it.
  claim every found in result {
    lists_time(
      found.interruptions,
      found.turn.period,
      sources.classify(@podium, @board, found.turn.period, min_interruption_ms),
    )
  }

  claim every found in result {
    found.interruptions.sum(each => each.heard_ms() - each.excused_ms) == found.times.interrupted_ms
      and found.interruptions.sum(each => each.excused_ms) == found.times.excused_ms
  }

  // Just the part of that time that's inside the spans is excused.
  claim every found in result {
    is_excused_by(
      found.turn.period,
      found.times,
      found.interruptions,
      @spans.map(span => span.period),
    )
  }

  // What a turn is due never grows by it.
  claim every found in result { found.due_ms <= rules.due_ms(found.times.heard_ms()) }

  // What's due and what's given are both the policy's.
  claim every found in result { found.due_ms == rules.due_ms(found.times.interrupted_ms) }
  claim result.map(found => found.extension_ms) == rules.extensions(losses_of(result))

  // The extensions fit in the total cap, and nobody gets more than they're due. If all that's due
  // fits, everybody gets just that.
  claim rules.allows(result.sum(found => found.extension_ms))
  claim every found in result { found.extension_ms <= found.due_ms }
  claim if rules.allows(result.sum(found => found.due_ms)) {
    every found in result { found.extension_ms == found.due_ms }
  }

  // The total cap changes nothing in a finding but its extension.
  spec unlimited = Policy { ..rules, total_cap_ms: none }
  claim every found in result {
    measured = @measure(found.turn.period, min_interruption_ms, @spans.map(span => span.period))
    found.times == measured.times
      and found.interruptions == measured.interruptions
      and found.due_ms == unlimited.due_ms(measured.times.interrupted_ms)
  }

  // Equal interrupted time earns an equal extension.
  claim every a in result {
    every b in result {
      if a.times.interrupted_ms == b.times.interrupted_ms { a.extension_ms == b.extension_ms }
    }
  }

  excused = @spans.map(span => span.period)

  // This goes by index, since a proof can't tell that what `cores.map` passes is one of the turns.
  measurements = cores.map(List.filled_by(@turns.size, at => at), at => {
    @measure(@turns[at].period, min_interruption_ms, excused)
  })

  with_extensions(@turns, measurements, rules)
}

// Adds what the policy gives for each turn's measurement.
fn with_extensions(
  listed: [Turn],
  take measurements: List<Measurement>,
  rules: Policy,
) -> List<Finding> {
  require measurements.size == listed.size
  claim result.size == listed.size and every at, found in result {
    found.turn == listed[at]
      and found.times == (old measurements)[at].times
      and found.interruptions == (old measurements)[at].interruptions
      and found.due_ms == rules.due_ms(found.times.interrupted_ms)
  }

  claim result.map(found => found.extension_ms) == rules.extensions(losses_of(result))

  losses = measurements.map(each => each.times.interrupted_ms)
  extensions = rules.extensions(losses)
  var all = List<Finding>()
  all.reserve(listed.size)
  for at, measured in take measurements {
    all.push(Finding {
      turn: listed[at],
      times: measured.times,
      interruptions: measured.interruptions,
      due_ms: rules.due_ms(losses[at]),
      extension_ms: extensions[at],
    })
  }

  prove losses_of(all) == losses
  prove all.map(found => found.extension_ms) == extensions
  all
}

fn losses_of(findings: [Finding]) -> List<Size> {
  findings.map(found => found.times.interrupted_ms)
}

spec fn Meeting.follows_rules(
  self,
  turn: Period,
  times: Tally,
  heard: Sources,
  min_ms: Int,
) -> Bool {
  heard.min_interruption_ms == min_ms
    and hearing.are_blocks_of(heard.blocks, @podium, @board, turn)
    and times.heard_ms() == time_rules.interrupted_ms(heard, heard.blocks.size)
    and times.speaking_ms == time_rules.speaking_ms(heard, heard.blocks.size)
}

spec fn lists_time(listed: [Interruption], turn: Period, heard: Sources) -> Bool {
  interruptions.is_interrupted_time(parts_of(listed), turn, heard)
    and interruptions.are_joined(listed.map(each => each.parts))
}

spec fn is_excused_by(
  turn: Period,
  times: Tally,
  listed: [Interruption],
  excused: [Period],
) -> Bool {
  interruptions.are_inside(parts_of(listed), turn)
    and times.excused_ms == periods.total_shared_ms(parts_of(listed), excused)
    and every each in listed {
      each.excused_ms == periods.total_shared_ms(each.parts, excused)
    }
}

spec fn Meeting.time_with(self, sound: BoardSound, turn: Period) -> Int {
  sound_rules.time_with(sound, @podium, @board, turn, turn.end_block())
}

// Interrupted time fits in the time that isn't leakage, and there's none without direct sound.
spec fn Meeting.leaves_out_leakage(self, turn: Period, times: Tally) -> Bool {
  times.heard_ms() <= turn.length_ms() - @time_with(:leakage, turn)
    and (times.heard_ms() == 0 or @time_with(:direct, turn) > 0)
}

// Any unbroken talk from the board that lasts for `min_ms` is counted in full.
spec fn Meeting.counts_board_talk(self, turn: Period, times: Tally, min_ms: Int) -> Bool {
  every from_ms in turn.start_ms..turn.end_ms {
    every to_ms in from_ms + min_ms..turn.end_ms + 1 {
      if sound_rules.board_talks(@podium, @board, turn, from_ms, to_ms) {
        times.heard_ms() >= to_ms - from_ms
      }
    }
  }
}

// What the tracks and the spans show of one turn. Its extension depends on the other turns too.
data Measurement { times: Tally, interruptions: List<Interruption> }

fn Meeting.measure(
  self,
  turn: Period,
  min_interruption_ms: Size,
  excused: [Period],
) -> Measurement {
  proved require hearing.has_levels(@podium, @board, turn) and periods.in_order(excused)
  claim is_excused_by(turn, result.times, result.interruptions, excused)
  claim @leaves_out_leakage(turn, result.times)
    and @counts_board_talk(turn, result.times, min_interruption_ms)
  claim lists_time(
    result.interruptions,
    turn,
    sources.classify(@podium, @board, turn, min_interruption_ms),
  )
  claim result.interruptions.sum(each => each.heard_ms() - each.excused_ms)
      == result.times.interrupted_ms
    and result.interruptions.sum(each => each.excused_ms) == result.times.excused_ms

  heard = sources.classify(@podium, @board, turn, min_interruption_ms)
  listed = interruptions.find(turn, heard, excused)
  var times = tally.count(heard)
  times.excuse(listed.sum(each => each.excused_ms))

  proof interruptions_add_up(listed, excused)
  proof rules_are_fair(self, turn, times, heard, min_interruption_ms)
  Measurement { times, interruptions: listed }
}

// How much a span excused, in all the turns together.
pub data Ruling { span: Span, excused_ms: Size }

pub fn Meeting.rulings(self, findings: [Finding]) -> List<Ruling> {
  proved require findings.map(found => found.turn) == @turns
  proved require every found in findings {
    is_excused_by(
      found.turn.period,
      found.times,
      found.interruptions,
      @spans.map(span => span.period),
    )
  }

  // Every span is recorded, with the interrupted time that's inside it.
  claim result.size == @spans.size and every at, ruling in result {
    ruling.span == @spans[at]
      and ruling.excused_ms == ruling.span.period.shared_ms(all_parts(findings))
  }

  // That accounts for all the time that the turns were excused.
  claim result.sum(ruling => ruling.excused_ms) == findings.sum(found => found.times.excused_ms)

  spec excused = @spans.map(span => span.period)
  var heard = List<Period>()
  for at, found in findings {
    invariant heard == all_parts(findings[..at]) and periods.in_order(heard)
    invariant every part in heard { at > 0 and part.end_ms <= @turns[at - 1].period.end_ms }
    invariant periods.total_shared_ms(heard, excused)
      == findings[..at].sum(each => each.times.excused_ms)

    heard.append(found.interruptions.flat_map(each => each.parts))
  }

  proof periods.sharing_is_mutual(heard, excused)
  @spans.map(span => Ruling { span, excused_ms: span.period.time_in(heard) })
}

spec fn all_parts(findings: [Finding]) -> [Period] {
  findings.flat_map(found => parts_of(found.interruptions))
}
