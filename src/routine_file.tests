fn read_at_noon(text: Str) -> List<Entry> {
  parse(text, 43_200, name => match name {
    "lamp" => 0
    "tv" => 1
    else => none
  })
}

fn problem(text: Str) -> Text {
  _ = read_at_noon(text) catch refusal { return refusal.message }
  "no problem"
}

const evening = "# Evening\nroutine movie at day 1 20:00\n  set lamp #ff8800 for 1m\n\tset tv on for 2h\r\n\nroutine café\nset lamp on for 1s"

test "routines are read with their times and steps" {
  expect read_at_noon(each("", "\u{feff}") + evening) == [
    :once(Request {
      name: "movie",
      not_before: 72_000,
      steps: [
        Step { device: 0, setting: "#ff8800", duration: 60 },
        Step { device: 1, setting: "on", duration: 7200 },
      ],
    }),
    :once(Request {
      name: "café",
      not_before: 43_200,
      steps: [Step { device: 0, setting: "on", duration: 1 }],
    }),
  ]
}

test "a mistake is reported with its line" {
  expect problem("# nothing") == "there are no routines in the file"
  expect problem("\nroutine a\nroutine b\nset tv on for 1s") == "line 2: a has no steps"
  expect problem("set tv on for 1s") == "line 1: a step has to follow a 'routine' line"
  expect problem("routine a\nset oven on for 1s") == "line 2: there's no device called oven"
  expect problem("routine \u{1b}[2J") == "line 1: it has a character that can't be printed"
  expect problem("routine a at dusk").starts_with("line 1: 'dusk' isn't a time")
  expect problem("routine a\nset tv on").starts_with("line 2: expected 'routine NAME")
}

test "a lone carriage return ends a comment, and counts as a line" {
  text = "routine warm\n  set tv on for 10m\n  # and off again\r  set tv off for 1s\n"
  expect read_at_noon(text) is [:once(warm)] and warm.steps.map(step => step.duration) == [600, 1]
  expect problem("routine a\r\n  set lamp on for 1s\n\r# a comment\r  set lamp off\r\n")
    .starts_with("line 5: ")
}

table Ending      | text: Str {
  line_feed       | "\n"
  carriage_return | "\r"
  both            | "\r\n"
}

type Length = Int where 1 <= it <= 86_400
type Line = step(Length) | comment(Text) | empty

test "however its lines end, a file has just the steps and lines that were written" (
  lines: List<(Ending, Line)>,
  last: Ending,
) {
  var text = "routine a\nset tv on for 1s", lengths: List<Int> = [1]
  for (ending, line) in lines {
    end_line(edit text, ending)
    match line {
      :step(length) => {
        text.add("set tv on for {length}s")
        lengths.push(length)
      }
      :comment(words) => text.add("#" + words.replace("\r", "").replace("\n", ""))
      :empty => {}
    }
  }

  end_line(edit text, last)
  expect read_at_noon(text) is [:once(read)]
    and read.steps.map(step => Int(step.duration)) == lengths
  expect problem(text + "oops").starts_with("line {lines.size + 3}: ")
}

fn end_line(edit text: Text, ending: Ending) {
  if text.ends_with("\r") and ending is :line_feed { text.add(" ") }  // Or the two would be one.
  text.add(ending.text)
}

test "a step takes a whole number of seconds, and at least one" {
  length = each("0s", "-1s", "1500ms", "1s1ms", "1s1ns", "1.0000001s", "5", "99999999999999999999h")
  expect problem("routine a\nset tv on for {length}")
    .starts_with("line 2: '{length}' isn't a length")
}

const weekly = "\nroutine reading every wed,mon at 21:00:30\n  set lamp dim for 30m"

test "a repeat is read with its timetable" {
  repeat = Repeat {
    name: "reading",
    timetable: Timetable { days: :weekly([:wed, :mon]), time_of_day: 75_630 },
    steps: [Step { device: 0, setting: "dim", duration: 1800 }],
  }

  expect read_at_noon(weekly) == [:repeat(repeat, 2)]
  expect read_at_noon(weekly.replace(":30", ":30 without waits"))
    == [:repeat(Repeat { ..repeat, without_waits: true }, 2)]
}

test "a mistake in a repeat is reported with its line" {
  expect problem("\nroutine a every mon,mon at 7:00").starts_with("line 2: 'mon,mon' isn't 'day'")
  expect problem("\nroutine a every day at +1h").starts_with("line 2: '+1h' isn't a time of day")
  expect problem("\nroutine a every day at 7:00") == "line 2: a has no steps"
  expect problem("routine a every {each("day", "mon, tue at 7:00", "day at day 2 7:00")}")
    == "line 1: expected 'routine NAME every DAYS at CLOCK'"
}

test "a repeat's steps may fill the shortest time between two turns, and no more" {
  (days, hours) = each(("day", 24), ("sun,thu,mon", 24), ("mon,fri", 72), ("sat", 168))
  text = "routine a every {days} at 7:00\nset tv on for {hours - 1}h\nset lamp on for 1h\n"
  expect problem(text) == "no problem"
  expect problem(text + each("set tv off for 1s", "set tv off for 5000y\n".repeat(200)))
    == "line 1: a's steps take longer than the time between two turns"
}

test "a routine's line may end with 'without waits', whatever its name" {
  name = each("warm", "without", "waits")
  (when, not_before) = each(("", 43_200), ("at 20:00", 72_000), ("at day 2 00:00", 86_400))
  (ending, without_waits) = each(("", false), ("without waits", true), ("without\t waits ", true))
  steps: List<Step> = [Step { device: 1, setting: "on", duration: 1 }]
  expect read_at_noon("routine {name} {when} {ending}\nset tv on for 1s")
    == [:once(Request { name, not_before, steps, without_waits })]
}

test "those words are refused anywhere else on the line" {
  misplaced = each(
    "without waits at 20:00",
    "at without waits 20:00",
    "at day 2 without waits 20:00",
    "without waits every day at 7:00",
    "every day without waits at 7:00",
    "every without waits at 7:00",
    "without waits please",
    "without waits without waits",
  )

  expect problem("\nroutine a {misplaced}\nset tv on for 1s")
    == "line 2: 'without waits' can only come at the end of the line"
}

test "they don't stand for a name or a time, and don't belong on a step" {
  line = each(
    "routine without waits",
    "routine without waits at 20:00",
    "routine without waits without waits",
    "routine b without",
    "routine b waits",
    "without waits",
    "set tv on for 1s without waits",
  )

  expect problem("routine a\nset tv on for 1s\n{line}\nset tv on for 1s")
    .starts_with("line 3: expected 'routine NAME")
  expect problem("routine a at without waits").starts_with("line 1: '' isn't a time")
}

test "a step may still set a device called 'without'" {
  expect parse("routine a\nset without waits for 1s", 0, _ => 0) == [
    :once(Request {
      name: "a",
      not_before: 0,
      steps: [Step { device: 0, setting: "waits", duration: 1 }],
    }),
  ]
}

test "a mistyped file is read or refused, and never crashes" (position: u16, byte: u8) {
  var typed = (evening + weekly + "\nroutine a at +1h without waits\nset tv on for 1s").into_bytes()
  typed[Int(position) % typed.size] = byte
  _ = problem(typed.utf8_lossy())
}
