const noon = 12 * 3600

expect format(0) == "day 1 00:00:00"
expect format(86_400 + 3723) == "day 2 01:02:03"

test "a time of day is the next one, counting now" {
  expect parse("12:00", noon) == noon
  expect parse("12:00:01", noon) == noon + 1
  expect format(parse("7:30", noon)) == "day 2 07:30:00"
}

expect parse("+1h30m", noon) == noon + 5400
expect parse_length("1.5m") == 90
expect parse_length("0.5h") == 1800
expect parse_length("1000ms") == 1

test "a unit below ms or a fourth decimal is refused, even if the seconds are whole" {
  length = each("1s0ns", "1000000us", "1000000usec", "1s0\u{b5}s", "1s0\u{3bc}s", "1.5000m")
  expect parse_length(length) is none
}

expect parse("day 1 11:59", noon) fails Refusal {
  message: "day 1 11:59 has passed: it's day 1 12:00:00",
}

expect parse("+1s", 1 << 56) fails Refusal { message: "+1s is past the end of the clock" }

test "what isn't a time is refused" {
  text = each(
    "",
    "12",
    "24:00",
    "1:60",
    "1:5",
    "1:00:60",
    "+",
    "+-5s",
    "+1.5s",
    "+1s1ns",
    "+1.0000001s",
    "10m",
    "day 0 1:00",
    "day 2",
    "day 9223372036854775807 1:00",
  )
  expect parse(text, 0) fails Refusal { .. }
}

test "a time that's printed reads back" (at: Size) { expect parse(format(at), 0) == at }

// From largest to smallest, which is the order that they're written in.
table Unit    | spelling: Str | nanoseconds: Int {
  year        | "y"           | 365 * 86_400_000_000_000
  week        | "w"           | 7 * 86_400_000_000_000
  day         | "d"           | 86_400_000_000_000
  hour        | "h"           | 3_600_000_000_000
  minute      | "mins"        | 60_000_000_000
  second      | "s"           | 1_000_000_000
  millisecond | "ms"          | 1_000_000
  microsecond | "µs"          | 1000
  nanosecond  | "ns"          | 1
}

type Digits = Int where 0 <= it <= 9999
type Places = Int where 0 <= it <= 12
type Amount { whole: Digits, places: Places, fraction: Digits }

fn Amount.decimals(self) -> Int { @fraction % 10.pow(@places) }

fn Amount.written(self) -> Text {
  if @places == 0 { "{@whole}" } else { "{@whole}.{@decimals().zero_pad(@places)}" }
}

// Adds up the parts exactly, in trillionths of a nanosecond.
fn exact_seconds(parts: [(Unit, Amount)]) -> Size? {
  var total: i128 = 0
  for (unit, amount) in parts {
    trillionths = amount.whole * 10.pow(12) + amount.decimals() * 10.pow(12 - amount.places)
    total += i128(trillionths) * unit.nanoseconds
  }

  second = i128(10.pow(12)) * Unit.second.nanoseconds
  if total % second == 0 { Size.of(total / second) } else { none }
}

// Whole seconds may only be refused for a unit below ms, or for over three decimals.
fn check_length(text: Str, parts: [(Unit, Amount)]) {
  seconds = parse_length(text)
  is_plain = parts.all(((unit, amount)) => unit.nanoseconds >= 1_000_000 and amount.places <= 3)
  if is_plain or seconds is not none { expect seconds == exact_seconds(parts) }
}

test "a length is read as just what was written, or refused" (first: Amount, second: Amount) {
  (larger, smaller) = (each(Unit.all), each(Unit.all))
  var parts: List<(Unit, Amount)> = [(larger, first)]
  if smaller.nanoseconds < larger.nanoseconds { parts.push((smaller, second)) }
  text = parts.map(((unit, amount)) => amount.written() + unit.spelling).join("")
  check_length(text, parts)
}

test "so is one in the form of ISO 8601" (days: Amount, seconds: Amount) {
  check_length("P{days.written()}DT{seconds.written()}S", [(:day, days), (:second, seconds)])
}
