// Reads the routines that a user writes:
//
//     # A line like this one is a comment.
//     routine movie at 20:00
//       set lamp dim for 1m
//       set tv on for 2h
//     routine warm without waits
//       set heater on for 10m
//       set heater off for 1s
//     routine bedtime every mon,tue at 22:00
//       set lamp off for 1s
import ./refusal { Refusal }
import ./repeat { Repeat }
import ./routine { Request, Seconds, Step }
import ./times
import ./timetable { Timetable }

// A repeat has its line, for the refusal if its name turns out to be taken.
pub type Entry = once(Request) | repeat(Repeat, line_number: Int)

// Names and settings are single words that are safe to print.
pub fn is_word(text: Str) -> Bool {
  not text.is_empty() and text.char_list().all(c => not c.is_space() and not c.is_unsafe_to_print())
}

// A routine whose steps are still being read.
type Draft { line_number: Int, name: Text, when: When, without_waits: Bool, steps: List<Step> = [] }

type When = once(not_before: Size) | repeatedly(Timetable)

pub fn parse(text: Str, now: Size, find_device: fn(Str) -> Size?) -> List<Entry> {
  claim if succeeds {
    every entry in result {
      match entry {
        :once(request) =>
          request.not_before >= now and uses_known_devices(request.steps, find_device)
        :repeat(repeat, _) => uses_known_devices(repeat.steps, find_device)
      }
    }
  }

  // `lines` doesn't end one at a lone carriage return.
  with_line_feeds = text.replace("\r\n", "\n").replace("\r", "\n")
  var drafts = List<Draft>()
  for index, line in with_line_feeds.trim_prefix("\u{feff}").lines() {
    invariant every draft in drafts {
      uses_known_devices(draft.steps, find_device)
        and if draft.when is :once(not_before) { not_before >= now }
    }

    read_line(edit drafts, index + 1, line, now, find_device) catch refusal {
      fail Refusal("line {index + 1}: {refusal.message}")
    }
  }

  if drafts.is_empty() { fail Refusal("there are no routines in the file") }

  var entries = List<Entry>()
  for Draft { line_number, name, when, without_waits, steps } in take drafts {
    if steps.is_empty() { fail Refusal("line {line_number}: {name} has no steps") }
    entries.push(match when {
      :once(not_before) => :once(Request { name, not_before, steps, without_waits })
      :repeatedly(timetable) => {
        if steps.sum(step => i128(step.duration)) > timetable.shortest_gap() {
          fail Refusal(
            "line {line_number}: {name}'s steps take longer than the time between two turns"
          )
        }

        :repeat(Repeat { name, timetable, steps, without_waits }, line_number)
      }
    })
  }

  entries
}

spec fn uses_known_devices(steps: [Step], find_device: fn(Str) -> Size?) -> Bool {
  every step in steps {
    any name: Text { find_device(name) == step.device }
  }
}

fn read_line(
  edit drafts: List<Draft>,
  line_number: Int,
  line: Str,
  now: Size,
  find_device: fn(Str) -> Size?,
) {
  if line.is_blank() or line.trim_start().starts_with("#") { return }

  words = line.words().list()
  if not words.all(is_word) { fail Refusal("it has a character that can't be printed") }
  match words {
    ["routine", name, ..] => {
      without_waits = words[2..].last_items(2) is ["without", "waits"]
      when = parse_when(words[2..words.size - if without_waits { 2 } else { 0 }], now)
      drafts.push(Draft { line_number, name, when, without_waits })
    }
    ["set", name, setting, "for", length] => {
      edit draft = drafts.last() else fail Refusal("a step has to follow a 'routine' line")
      device = find_device(name) else fail Refusal("there's no device called {name}")
      draft.steps.push(Step { device, setting, duration: parse_duration(length) })
    }
    else => fail Refusal(unknown_line)
  }
}

const unknown_line = "expected 'routine NAME [at TIME]' or 'set DEVICE SETTING for LENGTH'"

// Reads the words after a routine's name, apart from a final "without waits".
fn parse_when(words: [Str], now: Size) -> When {
  if any i in 1..words.size { words[i - 1] == "without" and words[i] == "waits" } {
    fail Refusal("'without waits' can only come at the end of the line")
  }

  match words {
    [] => :once(now)
    ["at", ..] => :once(times.parse(words[1..].join(" "), now))
    ["every", days, "at", clock] => :repeatedly(timetable.parse(days, clock))
    ["every", ..] => fail Refusal("expected 'routine NAME every DAYS at CLOCK'")
    else => fail Refusal(unknown_line)
  }
}

fn parse_duration(text: Str) -> Seconds {
  if times.parse_length(text) is some(seconds) and seconds > 0 { return seconds }
  fail Refusal("'{text}' isn't a length in whole seconds, such as 1s, 10m or 1h30m")
}
