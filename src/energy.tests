import random
import ./signals { to_pcm }

expect block_energy([]) == 0
expect block_energy(to_pcm([3, -4, 12])) == 169

test "the energy is the sum of the squares" (samples: List<i16>) {
  expect block_energy(to_pcm(samples)) == samples.sum(sample => Int(sample) * Int(sample))
}

test "every length and alignment matches the plain version" {
  var rng = random.new(1)
  pcm = rng.bytes(700)
  for offset in 0..4 {
    for count in 0..300 {
      block = pcm[offset..offset + 2 * count]
      expect block_energy(block) == plain_block_energy(block)
    }
  }
}

test "the loudest samples don't overflow a lane" {
  count = each(2, 17, 960, 3841)
  expect block_energy(to_pcm(List.filled(count, i16(-32_768)))) == count * (1 << 30)
}

// Each pair's energy is just under 2^16, so a longer run would overflow its sum of low bits.
test "a block that's longer than a run matches the plain version" {
  pcm = to_pcm(List.filled_by(max_run_bytes + 45, at => if at % 2 == 0 { i16(255) } else { 22 }))
  expect block_energy(pcm) == plain_block_energy(pcm)
}
