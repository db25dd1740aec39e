// Shows that times which follow the rules leave out leakage, and count the board's talk.
// Also shows that a turn's interruptions add up to its times.
part of audit

proof fn rules_are_fair(meeting: Meeting, turn: Period, times: Tally, heard: Sources, min_ms: Int) {
  require meeting.follows_rules(turn, times, heard, min_ms)
  claim meeting.leaves_out_leakage(turn, times) and meeting.counts_board_talk(turn, times, min_ms)

  leakage_is_left_out(meeting, turn, times, heard, min_ms)
  prove every from_ms in turn.start_ms..turn.end_ms {
    every to_ms in from_ms + min_ms..turn.end_ms + 1 {
      if sound_rules.board_talks(meeting.podium, meeting.board, turn, from_ms, to_ms) {
        times.heard_ms() >= to_ms - from_ms
      }
    }
  } by {
    board_talk_is_counted(meeting, turn, times, heard, min_ms, from_ms, to_ms)
  }
}

proof fn leakage_is_left_out(
  meeting: Meeting,
  turn: Period,
  times: Tally,
  heard: Sources,
  min_ms: Int,
) {
  require meeting.follows_rules(turn, times, heard, min_ms)
  claim meeting.leaves_out_leakage(turn, times)

  spec first = turn.first_block()
  prove every done in 0..heard.blocks.size + 1 {
    time_rules.interrupted_ms(heard, done)
        + sound_rules.time_with(:leakage, meeting.podium, meeting.board, turn, first + done)
      <= min(max((first + done) * 20, turn.start_ms), turn.end_ms) - turn.start_ms
  }

  prove every done in 0..heard.blocks.size + 1 {
    sound_rules.time_with(:direct, meeting.podium, meeting.board, turn, first + done) >= 0
      and (sound_rules.time_with(:direct, meeting.podium, meeting.board, turn, first + done) > 0
        or every at in 0..done { heard.blocks[at].board != :direct })
  }
}

proof fn board_talk_is_counted(
  meeting: Meeting,
  turn: Period,
  times: Tally,
  heard: Sources,
  min_ms: Int,
  from_ms: Int,
  to_ms: Int,
) {
  require meeting.follows_rules(turn, times, heard, min_ms), to_ms - from_ms >= min_ms
  require sound_rules.board_talks(meeting.podium, meeting.board, turn, from_ms, to_ms)
  claim times.heard_ms() >= to_ms - from_ms

  spec origin = turn.first_block()
  spec first = from_ms / 20 - origin
  spec end = to_ms.ceil_div(20) - origin
  prove every at in first..end + 1 {
    heard.blocks[first..at].sum(block => Int(block.ms)) >= min((origin + at) * 20, to_ms) - from_ms
  }

  time_rules.unbroken_talk_counts(heard, first, end)
}

proof fn interruptions_add_up(listed: [Interruption], excused: [Period]) {
  require every each in listed {
    each.excused_ms == periods.total_shared_ms(each.parts, excused)
  }

  claim listed.sum(each => each.excused_ms) == periods.total_shared_ms(parts_of(listed), excused)
  claim listed.sum(each => each.heard_ms() - each.excused_ms)
    == periods.total_ms(parts_of(listed)) - listed.sum(each => each.excused_ms)

  if listed.size > 0 { interruptions_add_up(listed[..listed.size - 1], excused) }
}
