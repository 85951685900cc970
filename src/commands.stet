// Checks what a user asks for, and turns it into changes.
import ./home { Change, Health, Home, fits_in, suits }
import ./order { devices_agree }
import ./planner
import ./refusal { Refusal }
import ./repeat { Repeat, Repeating }
import ./routine { Request, TimedStep }
import ./routine_file { is_word }
import ./store { Transaction }
import ./times

// While anything repeats, the clock moves at most this far in one transaction.
const max_days_at_once = 366

// Adds a device that's described as NAME=SETTING.
pub fn add_device(edit transaction: Transaction, description: Str) {
  (name, rest) = description.cut('=')
  setting = rest else fail Refusal("'{description}' needs a setting, as in lamp=off")
  if not is_word(name) or not is_word(setting) {
    fail Refusal("in '{description}', the name and the setting each have to be one word")
  }

  if transaction.home.find_device(name) is not none {
    fail Refusal("there's already a device called {name}")
  }

  transaction.apply(:add_device(name, setting))
}

// Books each routine in the text, or starts it repeating, in the order that they're written.
pub fn submit(edit transaction: Transaction, text: Str) {
  claim if devices_agree(old transaction.home) { devices_agree(transaction.home) }
  claim if (old transaction.home).is_booked_up() { transaction.home.is_booked_up() }

  now = transaction.home.now
  for entry in routine_file.parse(text, now, name => transaction.home.find_device(name)) {
    invariant if devices_agree(old transaction.home) { devices_agree(transaction.home) }
    invariant transaction.home.now == now

    match entry {
      :once(request) => {
        routine = planner.fit(
          request, transaction.home.devices, transaction.home.routines,
        ) catch _ {
          fail Refusal("{request.name} would run past the end of the clock")
        }

        transaction.apply(:book(routine))
      }
      :repeat(repeat, line_number) => {
        if transaction.home.repeats.has(repeat.name) {
          fail Refusal("line {line_number}: {repeat.name} already repeats")
        }

        transaction.apply(:start_repeat(repeat))
        book_turns_until(edit transaction, now)
      }
    }
  }
}

// Books or skips each turn whose booking time comes by `until`, with the clock at that time.
fn book_turns_until(edit transaction: Transaction, until: Size) {
  proved require until >= transaction.home.now
  claim if devices_agree(old transaction.home) { devices_agree(transaction.home) }
  claim old transaction.home.now <= transaction.home.now <= until
  claim every _, repeating in transaction.home.repeats { repeating.booking_time() > until }

  while first_to_book(transaction.home) is some((name, time)) and time <= until {
    if time > transaction.home.now { transaction.apply(:advance(time)) }
    transaction.apply(book_or_skip(transaction.home, name))
  }
}

// Returns the repeat whose turn is booked next, and when. The oldest wins a tie.
fn first_to_book(home: Home) -> (Text, Int)? {
  claim match result {
    some((name, time)) => home.repeats.get(name)?.booking_time() == time
      and every _, other in home.repeats { time <= other.booking_time() }
    none => home.repeats.is_empty()
  }

  var first: (Text, Int)? = none
  for name, repeating in home.repeats {
    if first is some((_, time)) and time <= repeating.booking_time() { continue }
    first = (name, repeating.booking_time())
  }

  first
}

// A turn that would run past the end of the clock is skipped, like any other that can't end in
// time.
fn book_or_skip(home: Home, name: Str) -> Change {
  proved require home.repeats.get(name) is some(awaited) and awaited.booking_time() <= home.now
  claim suits(result, home)

  // The turn has the repeat's steps, and is only skipped if there's no way for it to end in time.
  claim match result {
    :book_turn(turn) => turn.name == name and is_turn_of(home.repeats[name], turn.steps)
    :skip_turn(skipped) => skipped == name and every steps: List<TimedStep> {
      not (is_turn_of(home.repeats[name], steps) and fits_in(steps, home.devices))
    }
    else => false
  }

  repeating = home.repeats[name]
  not_before = Size.of(repeating.due) else return :skip_turn(name)
  Repeat { steps, without_waits, .. } = repeating.repeat
  request = Request { name, not_before, steps, without_waits }
  turn = planner.fit(request, home.devices, home.routines) catch _ { return :skip_turn(name) }
  if turn.end() <= repeating.deadline() { :book_turn(turn) } else { :skip_turn(name) }
}

// The steps are the repeat's own, only wait if it lets them, and lie between its next turn's due
// time and the one after.
spec fn is_turn_of(repeating: Repeating, steps: [TimedStep]) -> Bool {
  repeat = repeating.repeat
  steps.size == repeat.steps.size and every i, timed in steps {
    timed.device == repeat.steps[i].device
      and timed.setting == repeat.steps[i].setting
      and timed.end - timed.start == repeat.steps[i].duration
      and timed.start >= (if i == 0 { repeating.due } else { steps[i - 1].end })
      and (if repeat.without_waits and i > 0 { timed.start == steps[i - 1].end })
      and every at in repeating.due + 1..timed.end { not repeat.timetable.is_due(at) }
  }
}

pub fn stop_repeat(edit transaction: Transaction, name: Str) {
  if not transaction.home.repeats.has(name) { fail Refusal("{name} isn't repeating") }

  transaction.apply(:stop_repeat(name))
}

pub fn device_named(home: Home, name: Str) -> Size {
  home.find_device(name) else fail Refusal("there's no device called {name}")
}

// Fails or repairs a device, at once unless a time is given.
pub fn set_health(edit transaction: Transaction, name: Str, health: Health, at: Text?) {
  now = transaction.home.now
  time = if at is some(text) { times.parse(text, now) } else { now }
  transaction.apply(:set_health(device_named(transaction.home, name), health, time))
}

// Reads the time at which a run has to end. Without one, it ends when the plan runs out.
pub fn parse_until(home: Home, until: Text?) -> Size? { times.parse(try until, home.now) }

// While anything repeats the plan never runs out, so a run's end or its speed has to bound it.
pub fn require_bound(home: Home, end: Size?, max_seconds: Size) {
  limit = max_days_at_once * times.seconds_per_day
  if home.repeats.is_empty() or max_seconds <= limit { return }
  if end is some(time) and time - home.now <= limit { return }
  fail Refusal(
    "while routines repeat, run needs --until at most {max_days_at_once} days ahead, or --speed at most {limit}"
  )
}

// Moves the clock toward a run's end, by at most `max_seconds`.
pub fn run(edit transaction: Transaction, end: Size?, max_seconds: Size = times.end_of_clock) {
  claim if succeeds { transaction.home.is_booked_up() }

  require_bound(transaction.home, end, max_seconds)
  now = transaction.home.now
  until: Size = match end {
    some(time) if time < now => now  // Another run has taken the clock past it.
    some(time) => min(now + max_seconds, time)
    none => min(now + max_seconds, times.end_of_clock)
  }

  book_turns_until(edit transaction, until)
  may_run_out = end is none and transaction.home.repeats.is_empty()
  transaction.apply(if may_run_out { :run_plan(until) } else { :advance(until) })
}

pub fn has_reached(home: Home, end: Size?) -> Bool {
  if end is some(time) { return home.now >= time }
  home.next_due() is none and (home.repeats.is_empty() or home.now == times.end_of_clock)
}
