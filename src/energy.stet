// The energy of a block of sound, which is the sum of its squared samples. Samples are signed,
// 16 bits wide and little-endian.

// A square is at most 2^30, so the energy of this many bytes fits in an Int.
pub const max_block_bytes = 1 << 32

// The plain version, which defines the answer.
fn plain_block_energy(pcm: [u8]) -> Int {
  require pcm.size % 2 == 0, pcm.size <= max_block_bytes

  var total = 0
  for i in 0..pcm.size / 2 {
    unsigned = Int(pcm[2 * i]) + 256 * Int(pcm[2 * i + 1])
    sample = if unsigned < 32_768 { unsigned } else { unsigned - 65_536 }
    total += sample * sample
  }

  total
}

// A row is one 64-byte vector, which holds 16 pairs of samples.
const row_pairs = 16
const row_bytes = 4 * row_pairs

// A run is up to 32 rows. If its pairs are all under 2^27, then each lane's sum fits in 32 bits.
const max_run_bytes = 32 * row_bytes
const loud_pair = 1 << 27

// The energy of the samples from `first` to `end`.
spec fn energy_of(pcm: [u8], first: Int, end: Int) -> Int {
  require 0 <= first, 2 * end <= pcm.size
  decreases end - first

  if end <= first { 0 } else { energy_of(pcm, first, end - 1) + square_at(pcm, end - 1) }
}

pub simd fn block_energy(pcm: [u8]) -> Int {
  require pcm.size % 2 == 0, pcm.size <= max_block_bytes
  claim same as plain_block_energy

  prove every i in 0..pcm.size / 2 + 1 { plain_block_energy.after(i).total == energy_of(pcm, 0, i) }

  var total = 0, at: Size = 0
  while pcm.size - at >= row_bytes {
    invariant at % row_bytes == 0 and at <= pcm.size and 0 <= total <= at * (1 << 29)
    invariant total == energy_of(pcm, 0, at / 2)

    size = min((pcm.size - at) / row_bytes * row_bytes, max_run_bytes)
    run = pcm[at..at + size]
    total += soft_run_energy(run) else loud_run_energy(run)
    prove every i in 0..size / 2 + 1 {
      energy_of(pcm, 0, at / 2 + i) == energy_of(pcm, 0, at / 2) + energy_of(run, 0, i)
        and 0 <= energy_of(run, 0, i) <= i * (1 << 30)
    }

    at += size
  }

  for index in at / 2..pcm.size / 2 {
    invariant total == energy_of(pcm, 0, index) and 0 <= total <= index * (1 << 30)

    total += square_at(pcm, index)
  }

  total
}

type Lanes = [u32; row_pairs]

spec fn lane_total(lanes: Lanes, count: Int) -> Int {
  require count <= row_pairs
  decreases count

  if count <= 0 { 0 } else { lane_total(lanes, count - 1) + lanes[count - 1] }
}

// Returns none if a pair is loud, which takes a sample within 12 dB of full scale.
inline fn soft_run_energy(pcm: [u8]) -> Int? {
  require pcm.size % row_bytes == 0, pcm.size <= max_run_bytes
  claim if result is some(total) { total == energy_of(pcm, 0, pcm.size / 2) }

  var sums = [u32(0); row_pairs], bits = [u32(0); row_pairs]
  for row in 0..pcm.size / row_bytes {
    invariant if bits.all(each => each < loud_pair) {
      lane_total(sums, row_pairs) == energy_of(pcm, 0, 2 * row_pairs * row)
        and sums.all(sum => Int(sum) <= row * (loud_pair - 1))
    }

    pcm.prefetch(row * row_bytes + max_run_bytes)  // The next run is usually the next block's.
    pairs = row_energies(pcm, row)
    spec before = sums
    spec bits_before = bits
    for lane in 0..row_pairs { sums[lane] = sums[lane] +% pairs[lane] }
    for lane in 0..row_pairs { bits[lane] |= pairs[lane] }
    prove every lane in 0..row_pairs {
      bits[lane] >= pairs[lane] and bits[lane] >= bits_before[lane]
    }

    prove if bits.all(each => each < loud_pair) {
      every n in 0..row_pairs + 1 {
        lane_total(sums, n) == lane_total(before, n) + lane_total(pairs, n)
      }
    }
  }

  var is_loud = false, total = 0
  for lane in 0..row_pairs {
    invariant is_loud or every earlier in 0..lane { bits[earlier] < loud_pair }

    is_loud |= bits[lane] >= loud_pair
  }

  for lane in 0..row_pairs { total += Int(sums[lane]) }

  if is_loud { none } else { total }
}

// Keeps its sums in 32-bit lanes too, by adding up the top and bottom halves of each pair apart.
inline fn loud_run_energy(pcm: [u8]) -> Int {
  require pcm.size % row_bytes == 0, pcm.size <= max_run_bytes
  claim result == energy_of(pcm, 0, pcm.size / 2)

  var low = [u32(0); row_pairs], high = [u32(0); row_pairs]
  for row in 0..pcm.size / row_bytes {
    // A run has too few rows for its halves to overflow a lane.
    invariant every lane in 0..row_pairs {
      Int(low[lane]) <= row * 0xffff and Int(high[lane]) <= row * 0xffff
    }

    invariant 0x10000 * lane_total(high, row_pairs) + lane_total(low, row_pairs)
      == energy_of(pcm, 0, 2 * row_pairs * row)

    pairs = row_energies(pcm, row)
    spec low_before = low
    spec high_before = high
    for lane in 0..row_pairs { low[lane] += pairs[lane] & 0xffff }
    for lane in 0..row_pairs { high[lane] += pairs[lane] >> 16 }
    prove every n in 0..row_pairs + 1 {
      0x10000 * lane_total(high, n) + lane_total(low, n)
        == 0x10000 * lane_total(high_before, n) + lane_total(low_before, n) + lane_total(pairs, n)
    }
  }

  var total = 0
  for lane in 0..row_pairs { total += 0x10000 * Int(high[lane]) + Int(low[lane]) }

  total
}

inline fn row_energies(pcm: [u8], row: Size) -> Lanes {
  require row * row_bytes + row_bytes <= pcm.size
  claim energy_of(pcm, 0, 2 * row_pairs * (row + 1))
    == energy_of(pcm, 0, 2 * row_pairs * row) + lane_total(result, row_pairs)

  bytes = pcm[row * row_bytes..row * row_bytes + row_bytes]
  var pairs = [u32(0); row_pairs]
  for lane in 0..row_pairs { pairs[lane] = pair_energy(bytes, lane) }

  prove every n in 0..row_pairs + 1 {
    energy_of(pcm, 0, 2 * (row_pairs * row + n))
      == energy_of(pcm, 0, 2 * row_pairs * row) + lane_total(pairs, n)
  }

  pairs
}

// A processor can square a vector of 16-bit samples and add each to its neighbor in one instruction
// (vpmaddwd). Two samples of -32,768 give 2^31, which wraps as an i32 but is exact as a u32.
inline fn pair_energy(pcm: [u8], pair: Size) -> u32 {
  require 4 * pair + 4 <= pcm.size

  u32.wrap(square_at(pcm, 2 * pair) +% square_at(pcm, 2 * pair + 1))
}

inline fn square_at(pcm: [u8], index: Size) -> i32 {
  require 2 * index + 2 <= pcm.size

  sample = i32(i16.wrap(pcm.load_le16(2 * index)))
  sample * sample
}
