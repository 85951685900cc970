// Checks what a user asks for, and turns it into changes.
import ./home { Health, Home }
import ./order { devices_agree }
import ./planner
import ./refusal { Refusal }
import ./routine_file { is_word }
import ./store { Transaction }
import ./times

// Adds a device that's described as NAME=SETTING.
pub fn add_device(edit transaction: Transaction, description: Str) {
  (name, rest) = description.cut('=')
  setting = rest else fail Refusal("'{description}' needs a setting, as in lamp=off")
  if not is_word(name) or not is_word(setting) {
    fail Refusal("in '{description}', the name and the setting each have to be one word")
  }

  if transaction.home.find_device(name) is not none {
    fail Refusal("there's already a device called {name}")
  }

  transaction.apply(:add_device(name, setting))
}

// Books each routine in the text, in the order that they're written.
pub fn submit(edit transaction: Transaction, text: Str) {
  claim if devices_agree(old transaction.home) { devices_agree(transaction.home) }

  requests =
    routine_file.parse(text, transaction.home.now, name => transaction.home.find_device(name))
  for request in requests {
    routine = planner.fit(request, transaction.home.devices, transaction.home.routines) catch _ {
      fail Refusal("{request.name} would run past the end of the clock")
    }

    transaction.apply(:book(routine))
  }
}

pub fn device_named(home: Home, name: Str) -> Size {
  home.find_device(name) else fail Refusal("there's no device called {name}")
}

// Fails or repairs a device, at once unless a time is given.
pub fn set_health(edit transaction: Transaction, name: Str, health: Health, at: Text?) {
  now = transaction.home.now
  time = if at is some(text) { times.parse(text, now) } else { now }
  transaction.apply(:set_health(device_named(transaction.home, name), health, time))
}

// Reads the time at which a run has to stop. Without one, it stops when the plan runs out.
pub fn stop_time(home: Home, until: Text?) -> Size? { times.parse(try until, home.now) }

// Moves the clock toward a run's stop, by at most `max_seconds`.
pub fn run(edit transaction: Transaction, stop: Size?, max_seconds: Size = times.end_of_clock) {
  now = transaction.home.now
  transaction.apply(match stop {
    some(time) if time < now => :advance(now)  // Another run has taken the clock past it.
    some(time) => :advance(min(now + max_seconds, time))
    none => :run_plan(min(now + max_seconds, times.end_of_clock))
  })
}

pub fn has_reached(home: Home, stop: Size?) -> Bool {
  if stop is some(time) { home.now >= time } else { home.next_due() is none }
}
