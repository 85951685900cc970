import ./routine { Seconds, Step }

const lamp = 0
const plug = 1
const tv = 2

type Schedule { devices: List<Device>, booked: List<Routine> = [] }

fn Schedule.new() -> Schedule {
  Schedule { devices: ["lamp", "plug", "tv"].map(name => Device(name, "off")) }
}

// Books a routine whose steps are each a device and a duration, and returns when they start.
fn Schedule.book(
  edit self,
  not_before: Size,
  wanted: [(Size, Seconds)],
  without_waits: Bool = false,
) -> List<Int> {
  steps = wanted.map(((device, duration)) => Step { device, setting: "on", duration })
  fitted = fit(Request { name: "test", not_before, steps, without_waits }, @devices, @booked)
  for step in fitted.steps {
    expect @devices[step.device].reserve(step.slot(@booked.size))
  }

  @booked.push(fitted)
  fitted.steps.map(step => Int(step.start))
}

test "a routine follows another from device to device without waiting for it to finish" {
  var schedule = Schedule()
  expect schedule.book(0, [(lamp, 10), (plug, 10), (tv, 10)]) == [0, 10, 20]
  expect schedule.book(0, [(lamp, 5), (plug, 5)]) == [10, 20]
}

test "a routine takes a gap in front of another only if it fits" {
  var schedule = Schedule()
  expect schedule.book(0, [(plug, 10), (lamp, 10)]) == [0, 10]
  expect schedule.book(0, [(lamp, 11)]) == [20]
  expect schedule.book(0, [(lamp, 10)]) == [0]
}

test "a gap is passed over if another device would put the two routines the other way round" {
  var schedule = Schedule()
  expect schedule.book(0, [(plug, 10), (lamp, 10)]) == [0, 10]
  expect schedule.book(0, [(lamp, 1), (plug, 1)]) == [20, 21]
}

test "nothing gets between one routine's two steps on a device" {
  var schedule = Schedule()
  expect schedule.book(0, [(lamp, 1), (plug, 10), (lamp, 1)]) == [0, 1, 11]
  expect schedule.book(0, [(lamp, 1)]) == [12]
}

test "a gap is passed over if it would close a circle of three routines" {
  var schedule = Schedule()
  expect schedule.book(0, [(plug, 1), (tv, 100), (lamp, 1)]) == [0, 1, 101]
  schedule.devices.push(Device("fan", "off"))
  expect schedule.book(0, [(plug, 1), (3, 1)]) == [1, 2]
  expect schedule.book(2, [(3, 1), (lamp, 1)]) == [3, 102]
}

test "a routine can't run past the end of the clock" {
  var schedule = Schedule()
  expect schedule.book(0, [(lamp, 1 << 56)]) == [0]
  expect schedule.book(0, [(lamp, 1)]) fails PastEndOfClock {}
}

test "a routine without waits starts late instead of waiting" {
  (without_waits, starts) = each((false, [0, 100, 101]), (true, [90, 100, 101]))
  var schedule = Schedule()
  expect schedule.book(0, [(plug, 100)]) == [0]
  expect schedule.book(0, [(lamp, 10), (plug, 1), (lamp, 1)], without_waits) == starts
}

test "its step may fill a gap exactly" {
  (length, starts) = each((5, [7, 10]), (6, [22, 25]))
  var schedule = Schedule()
  expect schedule.book(0, [(plug, 10)]) == [0]
  expect schedule.book(15, [(plug, 10)]) == [15]
  expect schedule.book(0, [(lamp, 3), (plug, length)], without_waits: true) == starts
}

test "putting it off may cost an earlier step its gap" {
  var schedule = Schedule()
  expect schedule.book(0, [(plug, 10)]) == [0]
  expect schedule.book(9, [(lamp, 10)]) == [9]
  expect schedule.book(20, [(plug, 10)]) == [20]
  expect schedule.book(0, [(lamp, 2), (plug, 2)], without_waits: true) == [28, 30]
}

test "it passes over gaps that fit back to back, if the devices would disagree on the order" {
  var schedule = Schedule()
  expect schedule.book(0, [(plug, 10), (tv, 10), (lamp, 10)]) == [0, 10, 20]
  expect schedule.book(0, [(lamp, 1), (plug, 1)], without_waits: true) == [30, 31]
}

test "it may end with the clock, but can't be put off past it" {
  last = 1 << 56
  var schedule = Schedule()
  expect schedule.book(0, [(plug, last - 2)]) == [0]
  expect schedule.book(0, [(lamp, 1), (plug, 3)], without_waits: true) fails PastEndOfClock {}
  expect schedule.book(0, [(lamp, 1), (plug, 2)], without_waits: true) == [last - 3, last - 2]
}
