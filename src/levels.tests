import ./decibels { Decibels, muted }
import ./signals { levels_in }

fn levels_of(samples: [i16], rate: Rate) -> List<Decibels> {
  levels_in(samples, rate).map(Level.decibels)
}

expect levels_of([], 8000).is_empty()

test "levels run from muted up to full scale" {
  expect levels_of([0, -1, 2, 3277, 16_384, -32_768], 50) == [muted, muted, -84.3, -20.0, -6.0, 0.0]
}

test "a short last block isn't made quieter" {
  expect levels_of(List.filled(161, i16(3277)), 8000) == [-20.0, -20.0]
}

test "blocks don't drift when 20 ms isn't a whole number of samples" {
  samples = List.filled(22_050, i16(0)) + List.filled(11_025, i16(3277))
  expect levels_of(samples, 11_025) == List.filled(100, muted) + List.filled(50, Decibels(-20))
}
