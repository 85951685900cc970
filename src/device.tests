fn slot(routine: Size, start: Size, end: Size) -> Slot {
  Slot { routine, setting: "set by {routine}", start, end }
}

// A lamp that routines 0 and 1 have set in turn, and that routine 2 is waiting for.
fn shared_lamp() -> Device {
  var lamp = Device("lamp", "off")
  for routine in 0..3 {
    expect lamp.reserve(slot(routine, routine * 10, routine * 10 + 5))
  }

  lamp.start_next()
  lamp.start_next()
  lamp
}

test "a slot fits a gap exactly, and not a second more" {
  var lamp = shared_lamp()
  expect not lamp.reserve(slot(3, 14, 20))
  expect not lamp.reserve(slot(3, 15, 21))
  expect lamp.reserve(slot(3, 15, 20))
  expect lamp.queue().map(queued => queued.routine) == [3, 2]
}

test "a gap between versions can't be reserved" {
  var lamp = shared_lamp()
  expect not lamp.reserve(slot(3, 5, 10))
}

test "a routine holds a device until its slot ends" {
  expect shared_lamp().holder(14) == 1
  expect shared_lamp().holder(15) is none
}

test "undoing the latest routine restores the version before it" {
  var lamp = shared_lamp()
  lamp.drop_routine(1, 10, 15)
  expect lamp.setting == "set by 0"
}

test "an earlier routine's undo changes nothing, and its version is never restored" {
  var lamp = shared_lamp()
  lamp.drop_routine(0, 0, 5)
  expect lamp.setting == "set by 1"
  lamp.drop_routine(1, 10, 15)
  expect lamp.setting == "off"
  expect lamp.queue() == [slot(2, 20, 25)]
}

test "a device that is down is restored when it's repaired" {
  var lamp = shared_lamp()
  lamp.break_down()
  lamp.drop_routine(1, 10, 15)
  expect lamp.setting == "set by 1"
  lamp.repair()
  expect lamp.setting == "set by 0"
}
