// Everything that the command prints about a home.
import unicode
import ./home { Event, Happening, Home }
import ./times

// Users count routines from 1.
fn label(home: Home, routine: Size) -> Text { "{home.routines[routine].name}#{routine + 1}" }

fn span(start: Size, end: Size) -> Text { "{times.format(start)} to {times.format(end)}" }

pub fn events(home: Home, happened: [Event]) -> Text {
  happened.map(event => "{times.format(event.at)}  {describe(home, event.what)}\n").join("")
}

fn describe(home: Home, what: Happening) -> Text {
  match what {
    :added(device) => "{home.devices[device].name} is added, set to {home.devices[device].initial}"
    :booked(number) => {
      routine = home.routines[number]
      "{label(home, number)} is booked for {span(routine.start(), routine.end())}"
    }
    :set(routine, index) => {
      step = home.routines[routine].steps[index]
      "{label(home, routine)} sets {home.devices[step.device].name} to {step.setting}"
    }
    :finished(routine) => "{label(home, routine)} is done"
    :failed(device) => "{home.devices[device].name} fails"
    :repaired(device) => "{home.devices[device].name} is repaired"
    :undone(routine, cause) =>
      "{label(home, routine)} is undone, as {home.devices[cause].name} is down"
    :restored(device, setting) => "  {home.devices[device].name} is restored to {setting}"
    :kept(device, later) => "  {home.devices[device].name} is left as {label(home, later)} set it"
    :restore_put_off(device) => "  {home.devices[device].name} will be restored once it's repaired"
  }
}

// The clock, and what each device is doing.
pub fn status(home: Home) -> Text {
  var rows = List<List<Text>>()
  for device in home.devices {
    var row: List<Text> = [device.name, device.setting]
    if device.is_down { row.push("down") }
    if device.holder(home.now) is some(routine) { row.push("held by {label(home, routine)}") }
    rows.push(row)
  }

  "{times.format(home.now)}\n{unicode.format_table(rows, [])}"
}
