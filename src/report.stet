// Everything that the command prints about a home.
import unicode
import ./device { Slot }
import ./home { Event, Happening, Home }
import ./order { serial_order }
import ./times
import ./timetable { Timetable }

// Users count routines from 1.
fn label(home: Home, routine: Size) -> Text { "{home.routines[routine].name}#{routine + 1}" }

fn span(start: Size, end: Size) -> Text { "{times.format(start)} to {times.format(end)}" }

pub fn events(home: Home, happened: [Event]) -> Text {
  happened.map(event => "{times.format(event.at)}  {describe(home, event.what)}\n").join("")
}

fn describe(home: Home, what: Happening) -> Text {
  match what {
    :added(device) => "{home.devices[device].name} is added, set to {home.devices[device].initial}"
    :booked(number) => {
      routine = home.routines[number]
      "{label(home, number)} is booked for {span(routine.start(), routine.end())}"
    }
    :set(routine, index) => {
      step = home.routines[routine].steps[index]
      "{label(home, routine)} sets {home.devices[step.device].name} to {step.setting}"
    }
    :finished(routine) => "{label(home, routine)} is done"
    :failed(device) => "{home.devices[device].name} fails"
    :repaired(device) => "{home.devices[device].name} is repaired"
    :undone(routine, cause) =>
      "{label(home, routine)} is undone, as {home.devices[cause].name} is down"
    :restored(device, setting) => "  {home.devices[device].name} is restored to {setting}"
    :kept(device, later) => "  {home.devices[device].name} is left as {label(home, later)} set it"
    :restore_put_off(device) => "  {home.devices[device].name} will be restored once it's repaired"
    :repeats(name, timetable, without_waits) => describe_repeat(name, timetable, without_waits)
    :skipped(name, due, deadline) =>
      "{name} is skipped for {times.format(due)}, as it can't end by {times.format(deadline)}"
    :stopped(name) => "{name} no longer repeats"
    :cancelled(routine) => "{label(home, routine)} is cancelled"
  }
}

fn describe_repeat(name: Str, timetable: Timetable, without_waits: Bool) -> Text {
  ending = if without_waits { " without waits" } else { "" }
  "{name} repeats {timetable.format()}{ending}"
}

// The clock, and what each device is doing.
pub fn status(home: Home) -> Text {
  var rows = List<List<Text>>()
  for device in home.devices {
    var row: List<Text> = [device.name, device.setting]
    if device.is_down { row.push("down") }
    if device.holder(home.now) is some(routine) { row.push("held by {label(home, routine)}") }
    rows.push(row)
  }

  "{times.format(home.now)}\n{unicode.format_table(rows, [])}"
}

fn slot_table(home: Home, slots: [Slot]) -> Text {
  var rows = List<List<Text>>()
  for slot in slots {
    rows.push(["  {span(slot.start, slot.end)}", label(home, slot.routine), slot.setting])
  }

  unicode.format_table(rows, [])
}

// Each device's slots that haven't ended, then any failures and repairs to come, and the repeats.
pub fn plan(home: Home) -> Text {
  var text = ""
  for device in home.devices {
    slots = device.slots.filter(slot => slot.end > home.now)
    if not slots.is_empty() { text.add("{device.name}\n{slot_table(home, slots)}") }
  }

  text.add(events(home, home.planned_health()))
  for name, repeating in home.repeats {
    repeat = repeating.repeat
    text.add("{describe_repeat(name, repeat.timetable, repeat.without_waits)}\n")
  }

  text
}

// The settings that a device has had, oldest first, apart from those that were undone.
pub fn versions(home: Home, number: Size) -> Text {
  device = home.devices[number]
  "{device.name}, at first {device.initial}\n{slot_table(home, device.versions())}"
}

// The routines in their serial order, and then those that were undone or cancelled.
pub fn order(home: Home) -> Text {
  serial = serial_order(home) else panic("a home is only saved if its devices agree")
  var rows = List<List<Text>>()
  for index, routine in serial { rows.push(order_row(home, "{index + 1}", routine)) }
  for routine, progress in home.progress {
    if progress.is_dropped() { rows.push(order_row(home, "-", routine)) }
  }

  unicode.format_table(rows, [:right])
}

fn order_row(home: Home, place: Str, number: Size) -> List<Text> {
  routine = home.routines[number]
  booked = span(routine.start(), routine.end())
  (state, detail) = match home.progress[number] {
    :waiting => ("waiting", booked)
    :running(_) => ("running", booked)
    :done => ("done", booked)
    :undone(at, cause) => ("undone", "{times.format(at)}, as {home.devices[cause].name} was down")
    :cancelled(at) => ("cancelled", times.format(at))
  }

  [place, label(home, number), state, detail]
}
