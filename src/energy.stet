// The energy of a block of sound, which is the sum of its squared samples. Samples are signed,
// 16 bits wide and little-endian.

// A square is at most 2^30, so the energy of this many bytes fits in an Int.
pub const max_block_bytes = 1 << 32

// The plain version, which defines the answer.
fn plain_block_energy(pcm: [u8]) -> Int {
  require pcm.size % 2 == 0, pcm.size <= max_block_bytes

  var total = 0
  for i in 0..pcm.size / 2 {
    unsigned = Int(pcm[2 * i]) + 256 * Int(pcm[2 * i + 1])
    sample = if unsigned < 32_768 { unsigned } else { unsigned - 65_536 }
    total += sample * sample
  }

  total
}

// A row is one 64-byte vector, which holds 16 pairs of samples.
const row_pairs = 16
const row_bytes = 4 * row_pairs

// A run is up to 32 rows. If its pairs are all under 2^27, then each lane's sum fits in 32 bits.
const max_run_bytes = 32 * row_bytes
const loud_pair = 1 << 27

pub simd fn block_energy(pcm: [u8]) -> Int {
  require pcm.size % 2 == 0, pcm.size <= max_block_bytes
  tested claim same as plain_block_energy

  var total = 0, at: Size = 0
  while pcm.size - at >= row_bytes {
    size = min((pcm.size - at) / row_bytes * row_bytes, max_run_bytes)
    run = pcm[at..at + size]
    total += soft_run_energy(run) else loud_run_energy(run)
    at += size
  }

  for index in at / 2..pcm.size / 2 { total += square_at(pcm, index) }
  total
}

// Returns none if a pair is loud, which takes a sample within 12 dB of full scale.
inline fn soft_run_energy(pcm: [u8]) -> Int? {
  require pcm.size % row_bytes == 0, pcm.size <= max_run_bytes

  var sums = [u32(0); row_pairs], bits = [u32(0); row_pairs]
  for row in 0..pcm.size / row_bytes {
    bytes = pcm[row * row_bytes..row * row_bytes + row_bytes]
    bytes.prefetch(max_run_bytes)  // The next run is usually the next block's.
    for lane in 0..row_pairs {
      pair = pair_energy(bytes, lane)
      sums[lane] = sums[lane] +% pair
      bits[lane] |= pair
    }
  }

  var is_loud = false, total = 0
  for lane in 0..row_pairs { is_loud |= bits[lane] >= loud_pair }
  for lane in 0..row_pairs { total += Int(sums[lane]) }
  if is_loud { none } else { total }
}

// Keeps its sums in 32-bit lanes, since widening each pair takes more than twice as long. `high`
// adds up the pairs' top 16 bits exactly, and `wrapped` adds up the pairs modulo 2^32. What
// `wrapped` has beyond `high` is the sum of their low 16 bits.
inline fn loud_run_energy(pcm: [u8]) -> Int {
  require pcm.size % row_bytes == 0, pcm.size <= max_run_bytes

  var wrapped = [u32(0); row_pairs], high = [u32(0); row_pairs]
  for row in 0..pcm.size / row_bytes {
    bytes = pcm[row * row_bytes..row * row_bytes + row_bytes]
    for lane in 0..row_pairs {
      pair = pair_energy(bytes, lane)
      wrapped[lane] = wrapped[lane] +% pair
      high[lane] = high[lane] +% (pair >> 16)
    }
  }

  high_sum = wrapping_sum(high)
  low_sum = wrapping_sum(wrapped) -% (high_sum <<% 16)
  (Int(high_sum) << 16) + Int(low_sum)
}

inline fn wrapping_sum(lanes: [u32; row_pairs]) -> u32 {
  var sum: u32 = 0
  for lane in 0..row_pairs { sum = sum +% lanes[lane] }
  sum
}

// A processor can square a vector of 16-bit samples and add each to its neighbor in one instruction
// (vpmaddwd). Two samples of -32,768 give 2^31, which wraps as an i32 but is exact as a u32.
inline fn pair_energy(pcm: [u8], pair: Size) -> u32 {
  require 4 * pair + 4 <= pcm.size

  u32.wrap(square_at(pcm, 2 * pair) +% square_at(pcm, 2 * pair + 1))
}

inline fn square_at(pcm: [u8], index: Size) -> i32 {
  require 2 * index + 2 <= pcm.size

  sample = i32(i16.wrap(pcm.load_le16(2 * index)))
  sample * sample
}
