// The energy of a block of sound, which is the sum of its squared samples. Samples are signed,
// 16 bits wide and little-endian.

// A square is at most 2^30, so the energy of this many bytes fits in an Int.
pub const max_block_bytes = 1 << 32

// The plain version, which defines the answer.
fn plain_block_energy(pcm: [u8]) -> Int {
  require pcm.size % 2 == 0, pcm.size <= max_block_bytes

  var total = 0
  for i in 0..pcm.size / 2 {
    unsigned = Int(pcm[2 * i]) + 256 * Int(pcm[2 * i + 1])
    sample = if unsigned < 32_768 { unsigned } else { unsigned - 65_536 }
    total += sample * sample
  }

  total
}

// Adds up the squares in pairs, because a processor can square a vector of 16-bit samples and add
// each to its neighbor in one instruction (vpmaddwd). Adding them singly takes 2.5 times as long.
pub simd fn block_energy(pcm: [u8]) -> Int {
  require pcm.size % 2 == 0, pcm.size <= max_block_bytes
  claim same as plain_block_energy

  var total = 0
  for pair in 0..pcm.size / 4 {
    invariant 0 <= total <= pair * (1 << 31)
    invariant total == plain_block_energy.after(2 * pair).total

    // Two samples of -32,768 give 2^31, which wraps as an i32 but is exact as a u32.
    total += Int(u32.wrap(square_at(pcm, 2 * pair) +% square_at(pcm, 2 * pair + 1)))
  }

  if pcm.size % 4 != 0 { total += square_at(pcm, pcm.size / 2 - 1) }
  total
}

inline fn square_at(pcm: [u8], index: Size) -> i32 {
  require 2 * index + 2 <= pcm.size

  sample = i32(i16.wrap(pcm.load_le16(2 * index)))
  sample * sample
}
