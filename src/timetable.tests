const day = seconds_per_day

test "days are printed as they were written, and the time in full" {
  days = each("day", "sun", "wed,mon", "mon,tue,wed,thu,fri,sat,sun")
  expect parse(days, "7:00").format() == "every {days} at 07:00:00"
  expect parse(days, "22:00:30").format() == "every {days} at 22:00:30"
}

test "bad days are refused" {
  days = each("", ",", "mon,", ",mon", "mon,,tue", "mon,tue,mon", "day,mon", "Mon", "monday")
  expect parse(days, "22:00") fails Refusal {
    message: "'{days}' isn't 'day' or different days such as mon,wed,sun",
  }
}

test "a bad time of day is refused" {
  clock = each("", "22", "24:00", "22:60", "22:00:60", "+10m", "-1:00")
  expect parse("day", clock) fails Refusal {
    message: "'{clock}' isn't a time of day such as 22:00 or 22:00:30",
  }
}

test "the first turn may be due at this very moment" {
  noon = parse("day", "12:00")
  expect noon.first_from(each(0, day / 2)) == day / 2
  expect noon.first_from(day / 2 + 1) == day / 2 + day
}

test "day 1 is a Monday, and the week goes round" {
  midnight = parse("sun,mon,wed", "0:00")
  expect midnight.first_from(0) == 0
  expect [0, 2, 6, 7].map(days => midnight.next_after(days * day) / day) == [2, 6, 7, 9]
}

test "the shortest gap may be the one over the end of the week" {
  (days, gap) =
    each(("day", 1), ("thu", 7), ("wed,mon", 2), ("mon,fri", 3), ("mon,thu,sun", 1), ("tue,sun", 2))
  expect parse(days, each("0:00", "23:59:59")).shortest_gap() == gap * day
}
