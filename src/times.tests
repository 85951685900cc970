const noon = 12 * 3600

expect format(0) == "day 1 00:00:00"
expect format(86_400 + 3723) == "day 2 01:02:03"

test "a time of day is the next one, counting now" {
  expect parse("12:00", noon) == noon
  expect parse("12:00:01", noon) == noon + 1
  expect format(parse("7:30", noon)) == "day 2 07:30:00"
}

expect parse("+1h30m", noon) == noon + 5400
expect parse_length("1.5m") == 90
expect parse_length("0.5h") == 1800
expect parse_length("1000ms") == 1

expect parse("day 1 11:59", noon) fails Refusal {
  message: "day 1 11:59 has passed: it's day 1 12:00:00",
}

expect parse("+1s", 1 << 56) fails Refusal { message: "+1s is past the end of the clock" }

test "what isn't a time is refused" {
  text = each(
    "",
    "12",
    "24:00",
    "1:60",
    "1:5",
    "1:00:60",
    "+",
    "+-5s",
    "+1.5s",
    "+1s1ns",
    "+1.0000001s",
    "10m",
    "day 0 1:00",
    "day 2",
    "day 9223372036854775807 1:00",
  )
  expect parse(text, 0) fails Refusal { .. }
}

test "a time that's printed reads back" (at: Size) { expect parse(format(at), 0) == at }
