expect format(0) == "0:00:00.000"
expect format(3_723_040) == "1:02:03.040"

expect parse("95") == 95_000
expect parse("95.5") == 95_500
expect parse("75:05") == 4_505_000
expect parse("1:02:03.04") == 3_723_040

test "what isn't a time is refused" {
  expect parse(each("", "-1", "+1", "1.", ".5", "1.2345", "1:5", "1:60", "1:", "1:00:00:00"))
    is none
  expect parse(each("9".repeat(30), "72057594037927936", "72057594037927936:00:00")) is none
}

test "a time reads back as it's written" (ms: Size) { expect parse(format(ms)) == ms }
