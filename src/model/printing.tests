// What the command should print for a slow model, worked out without report.stet.
import server/scenarios { CommandResult }
import ../home { Happening }
import ../timetable { Timetable }
import ./model { Model, day }

pub const device_names: List<Text> = ["lamp", "plug", "tv", "fan"]

fn time_of_day(at: Int) -> Text {
  [at % day / 3600, at % 3600 / 60, at % 60].map(part => part.zero_pad(2)).join(":")
}

fn clock(at: Int) -> Text { "day {at / day + 1} {time_of_day(at)}" }

pub fn every_days_at(timetable: Timetable) -> Text {
  :weekly(days) = timetable.days else return "every day at {time_of_day(timetable.time_of_day)}"
  "every {days.map(weekday => weekday.name).join(",")} at {time_of_day(timetable.time_of_day)}"
}

pub fn ending_for(without_waits: Bool) -> Str {
  if without_waits { " without waits" } else { "" }
}

pub fn label(model: Model, run: Int) -> Text { "{model.runs[run].name}#{run + 1}" }

fn describe(model: Model, what: Happening) -> Text {
  match what {
    :added(device) => "{device_names[device]} is added, set to off"
    :booked(run) => {
      holds = model.runs[run].holds
      "{label(model, run)} is booked for {clock(holds[0].from)} to {clock(holds[holds.size - 1].to)}"
    }
    :set(run, step) => {
      hold = model.runs[run].holds[step]
      "{label(model, run)} sets {device_names[hold.device]} to {hold.setting}"
    }
    :finished(run) => "{label(model, run)} is done"
    :failed(device) => "{device_names[device]} fails"
    :repaired(device) => "{device_names[device]} is repaired"
    :undone(run, cause) => "{label(model, run)} is undone, as {device_names[cause]} is down"
    :restored(device, setting) => "  {device_names[device]} is restored to {setting}"
    :kept(device, later) => "  {device_names[device]} is left as {label(model, later)} set it"
    :restore_put_off(device) => "  {device_names[device]} will be restored once it's repaired"
    :repeats(name, timetable, without_waits) =>
      "{name} repeats {every_days_at(timetable)}{ending_for(without_waits)}"
    :skipped(name, due, next) =>
      "{name} is skipped for {clock(due)}, as it can't end by {clock(next)}"
    :stopped(name) => "{name} no longer repeats"
    :cancelled(run) => "{label(model, run)} is cancelled"
  }
}

// What a command prints if it reports the history from `start` on.
pub fn printed_from(model: Model, start: Int) -> CommandResult {
  lines = model.history[start..].map(event => "{clock(event.at)}  {describe(model, event.what)}\n")
  CommandResult { exit_code: 0, stdout: lines.join("") }
}

// The rows of `status`, with one space between words.
pub fn status(model: Model) -> List<Text> {
  var lines: List<Text> = [clock(model.now)]
  for device, name in device_names {
    var line = "{name} {model.shown[device]}"
    if model.is_down[device] { line.add(" down") }
    for (run, hold) in model.writes {
      if hold.device == device and model.now < hold.to and model.runs[run].fate is not :undone {
        line.add(" held by {label(model, run)}")
      }
    }

    lines.push(line)
  }

  lines
}
