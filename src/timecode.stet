// Positions in a recording, as people write them.

// Writes H:MM:SS.mmm.
pub fn format(ms: Size) -> Text {
  (hours, minutes, seconds) = (ms / 3_600_000, ms / 60_000 % 60, ms / 1000 % 60)
  "{hours}:{minutes.zero_pad(2)}:{seconds.zero_pad(2)}.{(ms % 1000).zero_pad(3)}"
}

// Reads S, M:SS or H:MM:SS, with up to three decimals, and returns milliseconds.
pub fn parse(text: Str) -> Size? {
  (clock, decimals) = text.cut('.')
  fields = clock.split(':').list()
  if fields.size > 3 { return none }

  var seconds: Size = 0
  for i, field in fields {
    value = try Size.of(try field.parse_digits(10))
    if i > 0 and (field.size != 2 or value >= 60) { return none }
    seconds = try Size.of(seconds * 60 + value)
  }

  whole_ms = try Size.of(try seconds.checked_mul(1000))
  digits = decimals else return whole_ms
  if not (1 <= digits.size <= 3) { return none }
  Size.of(whole_ms + Int(try digits.pad_end(3, '0').parse_digits(10)))
}
