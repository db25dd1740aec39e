// Positions in a recording, as people write them.

// Writes H:MM:SS.mmm.
pub fn format(ms: Size) -> Text {
  (hours, minutes, seconds) = (ms / 3_600_000, ms / 60_000 % 60, ms / 1000 % 60)
  "{hours}:{minutes.zero_pad(2)}:{seconds.zero_pad(2)}.{(ms % 1000).zero_pad(3)}"
}
