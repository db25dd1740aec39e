// How a sound lingers in the room.
import ./decibels { Decibels, Level, muted, to_level }
import ./sound_rules as rules
import ./track { Track }

// Leakage arrives late and lingers, so it's compared with an echo of its source, which fades by
// this much in each block. That's 60 dB in two seconds, as in a gym.
pub const echo_fade: Decibels = 0.6

// After this many blocks, nothing is left of even the loudest sound's echo.
pub const echo_blocks = (-muted).units.ceil_div(echo_fade.units)

pub fn next_echo(echo: Decibels, level: Decibels) -> Decibels { max(echo - echo_fade, level) }

// The podium's echo in each block from `first` to `end`.
pub fn of_podium(podium: Track, first: Size, end: Size) -> List<Level> {
  proved require first <= end and podium.kept.keeps(max(first - echo_blocks, 0), end)
  claim result.size == end - first and every at, echo in result {
    echo.decibels().units == rules.echo(podium, max(first - echo_blocks, 0), first + at)
  }

  start = max(first - echo_blocks, 0)
  var found = podium.levels(start, end), echo = muted
  for at, edit level in found {
    invariant echo.units == rules.echo(podium, start, start + at - 1)
    invariant every i in 0..at {
      found[i].decibels().units == rules.echo(podium, start, start + i)
    }

    echo = next_echo(echo, level.decibels())
    level = to_level(echo)
  }

  found.remove_range(0, first - start)
  found
}
