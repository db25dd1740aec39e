// The rules on speaking and interrupted time, which src/talk.stet and src/tally.stet are proved to
// follow.
import ./board_sound { Block }

// How long the first `end` blocks have had the sound for.
pub spec fn sound_ms(blocks: [Block], has_sound: pure fn(Block) -> Bool, end: Int) -> Int {
  require end <= blocks.size
  decreases end

  if end <= 0 { return 0 }
  last = blocks[end - 1]
  sound_ms(blocks, has_sound, end - 1) + if has_sound(last) { Int(last.ms) } else { 0 }
}

// How long it has been without the sound, after the first `end` blocks.
pub spec fn gap_ms(blocks: [Block], has_sound: pure fn(Block) -> Bool, end: Int) -> Int {
  require end <= blocks.size
  decreases end

  if end <= 0 or has_sound(blocks[end - 1]) { return 0 }
  gap_ms(blocks, has_sound, end - 1) + Int(blocks[end - 1].ms)
}

// Whether there's sound at `first`, and no gap of over 300 ms from there to `end`.
pub spec fn goes_on(
  blocks: [Block],
  has_sound: pure fn(Block) -> Bool,
  first: Int,
  end: Int,
) -> Bool {
  0 <= first < end <= blocks.size
    and has_sound(blocks[first])
    and every at in first + 1..end + 1 { gap_ms(blocks, has_sound, at) <= 300 }
}

// A stretch of talk begins and ends with sound, and has at least `min_ms` of it.
pub spec fn is_stretch(
  blocks: [Block],
  has_sound: pure fn(Block) -> Bool,
  min_ms: Int,
  first: Int,
  end: Int,
) -> Bool {
  goes_on(blocks, has_sound, first, end)
    and has_sound(blocks[end - 1])
    and sound_ms(blocks, has_sound, end) - sound_ms(blocks, has_sound, first) >= min_ms
}

// Whether a block is within any stretch of talk.
pub spec fn is_talk(
  blocks: [Block],
  has_sound: pure fn(Block) -> Bool,
  min_ms: Int,
  at: Int,
) -> Bool {
  any end in at + 1..blocks.size + 1 {
    any first in 0..at + 1 { is_stretch(blocks, has_sound, min_ms, first, end) }
  }
}

// The board's talk is interrupted time, but not a gap in it that has the speaker's voice or
// leakage.
pub spec fn is_interrupted(blocks: [Block], min_ms: Int, at: Int) -> Bool {
  require 0 <= at < blocks.size

  is_talk(blocks, block => block.board == :direct, min_ms, at)
    and (blocks[at].board == :direct
      or (blocks[at].board == :quiet and not blocks[at].podium_is_direct))
}

pub spec fn is_speaking(blocks: [Block], min_ms: Int, at: Int) -> Bool {
  require 0 <= at < blocks.size

  is_talk(blocks, block => block.podium_is_direct, 100, at)
    and not is_interrupted(blocks, min_ms, at)
}

// Whether the board has direct sound in this block or the 100 ms before it, or has interrupted yet.
pub spec fn may_hide_voice(blocks: [Block], min_ms: Int, at: Int) -> Bool {
  require 0 <= at < blocks.size

  (any earlier in max(at - 5, 0)..at + 1 { blocks[earlier].board == :direct })
    or any earlier in 0..at + 1 {
      is_talk(blocks, block => block.board == :direct, min_ms, earlier)
    }
}

pub spec fn interrupted_ms(blocks: [Block], min_ms: Int, end: Int) -> Int {
  require end <= blocks.size
  decreases end

  if end <= 0 { return 0 }
  interrupted_ms(blocks, min_ms, end - 1)
    + if is_interrupted(blocks, min_ms, end - 1) { Int(blocks[end - 1].ms) } else { 0 }
}

pub spec fn speaking_ms(blocks: [Block], min_ms: Int, end: Int) -> Int {
  require end <= blocks.size
  decreases end

  if end <= 0 { return 0 }
  speaking_ms(blocks, min_ms, end - 1)
    + if is_speaking(blocks, min_ms, end - 1) { Int(blocks[end - 1].ms) } else { 0 }
}

// Unbroken talk from the board is counted in full, if it's long enough.
pub proof fn unbroken_talk_counts(blocks: [Block], min_ms: Int, first: Int, end: Int) {
  require 0 <= first < end <= blocks.size
  require every at in first..end { blocks[at].board == :direct }
  require blocks[first..end].sum(block => Int(block.ms)) >= min_ms

  claim interrupted_ms(blocks, min_ms, blocks.size)
    >= blocks[first..end].sum(block => Int(block.ms))

  prove is_stretch(blocks, block => block.board == :direct, min_ms, first, end)
}

pub proof fn hiding_ignores_the_podium(a: [Block], b: [Block], min_ms: Int) {
  require a.size == b.size
  require every at in 0..a.size { a[at].ms == b[at].ms and a[at].board == b[at].board }
  claim every at in 0..a.size {
    if may_hide_voice(a, min_ms, at) { may_hide_voice(b, min_ms, at) }
  }

  prove every end in 0..a.size + 1 {
    sound_ms(a, block => block.board == :direct, end)
      == sound_ms(b, block => block.board == :direct, end)
  }

  prove every end in 0..a.size + 1 {
    gap_ms(a, block => block.board == :direct, end)
      == gap_ms(b, block => block.board == :direct, end)
  }
}
