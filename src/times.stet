// Reads and writes times on the simulated clock, which counts seconds from midnight on day 1.
import time
import ./refusal { Refusal }

// The largest Size, which is over two billion years.
pub const end_of_clock = 1 << 56

pub const seconds_per_day = 24 * 60 * 60

// Seconds since midnight.
pub type TimeOfDay = Int where 0 <= it < seconds_per_day

pub fn format(at: Int) -> Text {
  require at >= 0

  "day {at / seconds_per_day + 1} {format_time_of_day(at % seconds_per_day)}"
}

pub fn format_time_of_day(at: TimeOfDay) -> Text {
  (hours, minutes, seconds) = (at / 3600, at / 60 % 60, at % 60)
  "{hours.zero_pad(2)}:{minutes.zero_pad(2)}:{seconds.zero_pad(2)}"
}

// Reads a whole number of seconds, written as in 90s or 1h30m.
pub fn parse_length(text: Str) -> Size? {
  length = try time.parse_duration(text)
  if is_too_precise(text) or length.round_down(1s) != length { return none }
  Size.of(length.seconds())
}

const digit_chars = ascii_set("0123456789")
const number_chars = ascii_set("0123456789.")

// A Duration drops what's under a microsecond, which can't be written with three decimals of a
// millisecond or of any larger unit.
fn is_too_precise(length: Str) -> Bool {
  has_small_unit = length.split_in(number_chars)
    .any(unit => time.parse_duration("1{unit}") is some(one) and one < 1ms)
  has_small_unit or length.split('.').list()[1..].any(rest => rest.skip(0, digit_chars) > 3)
}

// Reads "+10m", "day 2 07:00" or "22:30", which means the next time that the clock shows it.
pub fn parse(text: Str, now: Size) -> Size {
  claim if succeeds { result >= now }

  seconds = parse_any(text, now)
    else fail Refusal("'{text}' isn't a time such as 22:30, +10m or day 2 07:00")
  if seconds < now { fail Refusal("{text} has passed: it's {format(now)}") }
  Size.of(seconds) else fail Refusal("{text} is past the end of the clock")
}

fn parse_any(text: Str, now: Size) -> i128? {
  match text.words().list() {
    ["day", day, clock] =>
      (i128(try day.parse_digits(10)) - 1) * seconds_per_day + try time_of_day(clock)
    [word] if word.strip_prefix("+") is some(length) => i128(now) + try parse_length(length)
    [clock] => i128(now) + ((try time_of_day(clock)) - now).floor_mod(seconds_per_day)
    else => none
  }
}

// Reads "22:30" or "22:30:15".
pub fn time_of_day(text: Str) -> TimeOfDay? {
  (hours, minutes, seconds) = match text.split(':').list() {
    [h, m] => (h, m, "00")
    [h, m, s] => (h, m, s)
    else => return none
  }

  if minutes.size != 2 or seconds.size != 2 { return none }
  (try below(hours, 24)) * 3600 + (try below(minutes, 60)) * 60 + try below(seconds, 60)
}

fn below(digits: Str, limit: Int) -> Int? {
  number = try digits.parse_digits(10)
  if number < limit { number } else { none }
}
