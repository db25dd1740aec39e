// The blocks of a turn, and what the board's microphones heard in each.
import ./levels { block_ms }

// What the board's microphones heard. It's `direct` if any of them heard a sound of its own.
pub type BoardSound = quiet | leakage | direct

pub data Block {
  ms: BlockMs,  // This is less than a whole block where the turn starts or ends inside one.
  board: BoardSound,
  loudest: Place? = none,  // The microphone with the loudest direct sound, allowing for gain.
}

type BlockMs = u8 where 0 < it <= block_ms

// A microphone's position among the board's tracks.
pub type Place = u32
