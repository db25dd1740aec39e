import random
import ./signals { to_pcm }

expect block_energy([]) == 0
expect block_energy(to_pcm([3, -4, 12])) == 169

test "the energy is the sum of the squares" (samples: List<i16>) {
  expect block_energy(to_pcm(samples)) == samples.sum(sample => Int(sample) * Int(sample))
}

test "every length and alignment matches the plain version" {
  var rng = random.new(1)
  pcm = rng.bytes(700)
  for offset in 0..4 {
    for count in 0..300 {
      block = pcm[offset..offset + 2 * count]
      expect block_energy(block) == plain_block_energy(block)
    }
  }
}

test "the loudest samples don't overflow a lane" {
  count = each(2, 17, 960, 3841)
  expect block_energy(to_pcm(List.filled(count, i16(-32_768)))) == count * (1 << 30)
}

test "several runs of pairs that are near the limit on loudness match the plain version" {
  (a, b) = each((8192, 8191), (8192, 8192), (8193, -8192), (255, 22))
  pcm = to_pcm(List.filled_by(max_run_bytes + 45, at => i16(if at % 2 == 0 { a } else { b })))
  expect block_energy(pcm) == plain_block_energy(pcm)
}

test "one loud sample anywhere in a soft block matches the plain version" {
  var samples = List.filled(1100, i16(8191))
  for at in 0..samples.size {
    samples[at] = -32_768
    expect block_energy(to_pcm(samples)) == 1099 * 8191 * 8191 + (1 << 30)
    samples[at] = 8191
  }
}
