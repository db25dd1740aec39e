// The rules on speaking and interrupted time, which src/talk.stet and src/tally.stet are proved to
// follow. `has_sound` says of each block whether it has the sound whose talk is in question.
import ./board_sound { Block }
import ./sources { Sources }

// How long the first `end` blocks have had the sound for.
pub spec fn sound_ms(blocks: [Block], has_sound: [Bool], end: Int) -> Int {
  require end <= blocks.size, has_sound.size == blocks.size
  decreases end

  if end <= 0 { return 0 }
  sound_ms(blocks, has_sound, end - 1)
    + if has_sound[end - 1] { Int(blocks[end - 1].ms) } else { 0 }
}

// How long it has been without the sound, after the first `end` blocks.
pub spec fn gap_ms(blocks: [Block], has_sound: [Bool], end: Int) -> Int {
  require end <= blocks.size, has_sound.size == blocks.size
  decreases end

  if end <= 0 or has_sound[end - 1] { return 0 }
  gap_ms(blocks, has_sound, end - 1) + Int(blocks[end - 1].ms)
}

// Whether there's sound at `first`, and no gap of over 300 ms from there to `end`.
pub spec fn goes_on(blocks: [Block], has_sound: [Bool], first: Int, end: Int) -> Bool {
  0 <= first < end <= blocks.size
    and has_sound.size == blocks.size
    and has_sound[first]
    and every at in first + 1..end + 1 { gap_ms(blocks, has_sound, at) <= 300 }
}

// A stretch of talk begins and ends with sound, and has at least `min_ms` of it.
pub spec fn is_stretch(
  blocks: [Block],
  has_sound: [Bool],
  min_ms: Int,
  first: Int,
  end: Int,
) -> Bool {
  goes_on(blocks, has_sound, first, end)
    and has_sound[end - 1]
    and sound_ms(blocks, has_sound, end) - sound_ms(blocks, has_sound, first) >= min_ms
}

// Whether a block is within any stretch of talk.
pub spec fn is_talk(blocks: [Block], has_sound: [Bool], min_ms: Int, at: Int) -> Bool {
  any end in at + 1..blocks.size + 1 {
    any first in 0..at + 1 { is_stretch(blocks, has_sound, min_ms, first, end) }
  }
}

pub spec fn has_direct(blocks: [Block]) -> [Bool] { blocks.map(block => block.board == :direct) }

pub spec fn marks_board_talk(marks: [Bool], blocks: [Block], min_ms: Int) -> Bool {
  marks.size == blocks.size and every at, is_marked in marks {
    is_marked == is_talk(blocks, has_direct(blocks), min_ms, at)
  }
}

// The board's talk is interrupted time, but not a gap in it that has the speaker's voice or
// leakage.
pub spec fn is_interrupted(heard: Sources, at: Int) -> Bool {
  require 0 <= at < heard.blocks.size

  is_talk(heard.blocks, has_direct(heard.blocks), heard.min_interruption_ms, at)
    and (heard.blocks[at].board == :direct
      or (heard.blocks[at].board == :quiet and not heard.has_voice[at]))
}

pub spec fn is_speaking(heard: Sources, at: Int) -> Bool {
  require 0 <= at < heard.blocks.size

  is_talk(heard.blocks, heard.has_voice, 100, at) and not is_interrupted(heard, at)
}

// Whether the board has direct sound in this block or the 100 ms before it, or has interrupted yet.
pub spec fn may_hide_voice(blocks: [Block], min_ms: Int, at: Int) -> Bool {
  require 0 <= at < blocks.size

  (any earlier in max(at - 5, 0)..at + 1 { blocks[earlier].board == :direct })
    or any earlier in 0..at + 1 { is_talk(blocks, has_direct(blocks), min_ms, earlier) }
}

pub spec fn interrupted_ms(heard: Sources, end: Int) -> Int {
  require end <= heard.blocks.size
  decreases end

  if end <= 0 { return 0 }
  interrupted_ms(heard, end - 1)
    + if is_interrupted(heard, end - 1) { Int(heard.blocks[end - 1].ms) } else { 0 }
}

pub spec fn speaking_ms(heard: Sources, end: Int) -> Int {
  require end <= heard.blocks.size
  decreases end

  if end <= 0 { return 0 }
  speaking_ms(heard, end - 1)
    + if is_speaking(heard, end - 1) { Int(heard.blocks[end - 1].ms) } else { 0 }
}

// Unbroken talk from the board is counted in full, if it's long enough.
pub proof fn unbroken_talk_counts(heard: Sources, first: Int, end: Int) {
  require 0 <= first < end <= heard.blocks.size
  require every at in first..end { heard.blocks[at].board == :direct }
  require heard.blocks[first..end].sum(block => Int(block.ms)) >= heard.min_interruption_ms

  claim interrupted_ms(heard, heard.blocks.size)
    >= heard.blocks[first..end].sum(block => Int(block.ms))

  spec blocks = heard.blocks
  spec direct = has_direct(blocks)

  prove is_stretch(blocks, direct, heard.min_interruption_ms, first, end)
  prove every at in 0..blocks.size + 1 {
    interrupted_ms(heard, at) >= blocks[first..min(max(at, first), end)].sum(block => Int(block.ms))
  }
}
