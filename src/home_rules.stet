// What follows from the claims on a Home, and the terms that those claims use.
part of home

// Two routines that haven't been dropped never have steps on one device at the same moment.
pub proof fn steps_never_overlap(home: Home, one: Size, other: Size) {
  require is_live(home.progress, one) and is_live(home.progress, other) and one != other
  claim every a in home.routines[one].steps {
    every b in home.routines[other].steps {
      a.device != b.device or a.end <= b.start or b.end <= a.start
    }
  }
}

// Once the plan has run out, so has every queue, and each routine is done or dropped.
pub proof fn queues_run_out(home: Home) {
  require home.next_due() is none
  claim every progress in home.progress { progress is not :waiting | :running(_) }
  claim every device in home.devices { device.started == device.slots.size }
}

pub spec fn is_live(progress: [Progress], routine: Int) -> Bool {
  0 <= routine < progress.size and progress[routine] is not :undone(_, _) | :cancelled(_)
}

pub spec fn has_started(progress: Progress, step: Int) -> Bool {
  progress is :done or (progress is :running(count) and step < count)
}

// A step that has started is one of its device's versions, and any other is in its queue.
spec fn steps_have_slots(devices: [Device], routines: [Routine], progress: [Progress]) -> Bool {
  every number, routine in routines {
    every i, step in routine.steps {
      step.device < devices.size
        and if is_live(progress, number) {
          if has_started(progress[number], i) {
            devices[step.device].has_started(step.slot(number))
          } else {
            devices[step.device].has_queued(step.slot(number))
          }
        }
    }
  }
}

pub spec fn slots_are_steps(devices: [Device], routines: [Routine]) -> Bool {
  every number, device in devices {
    every slot in device.slots {
      slot.routine < routines.size and any step in routines[slot.routine].steps {
        step.device == number and step.slot(slot.routine) == slot
      }
    }
  }
}

spec fn keeps_time(routines: [Routine], progress: [Progress], now: Int) -> Bool {
  every number, routine in routines {
    if is_live(progress, number) {
      every i, step in routine.steps {
        if has_started(progress[number], i) { step.start <= now } else { now <= step.start }
      }
        and match progress[number] {
          :waiting => now <= routine.end()
          :running(count) => count <= routine.steps.size and now <= routine.end()
          else => routine.end() <= now
        }
    }
  }
}

// No device is down or is going to fail, and no routine has been undone.
pub spec fn Home.is_trouble_free(self) -> Bool {
  every device in @devices { not device.is_down }
    and every entry in @agenda.entries() { entry.value is not :health(_, :down) }
    and every progress in @progress { progress is not :undone(_, _) }
}

// No routine is in the middle of a step on a device that's down.
pub spec fn Home.holds_only_working(self) -> Bool {
  every device in @devices {
    every slot: Slot {
      if device.is_down and device.has_started(slot) { slot.end <= @now }
    }
  }
}

// The change can be made to this home.
pub spec fn suits(change: Change, home: Home) -> Bool {
  match change {
    :add_device(name, _) => home.find_device(name) is none
    :book(routine) => can_book(routine, home)
    :set_health(device, _, at) => device < home.devices.size and at >= home.now
    :advance(to) | :run_plan(to) => to == home.now
      or (to > home.now and every _, repeating in home.repeats { to <= repeating.booking_time() })
    :start_repeat(repeat) => not home.repeats.has(repeat.name)
      and every step in repeat.steps { step.device < home.devices.size }
    :book_turn(routine) => can_book(routine, home)
      and home.awaits_turn(routine.name)
      and home.repeats[routine.name].spans(routine.start(), routine.end())
    :skip_turn(name) => home.awaits_turn(name)
    :stop_repeat(name) => home.repeats.has(name)
  }
}

spec fn can_book(routine: Routine, home: Home) -> Bool {
  routine.start() >= home.now and routine.is_in_sequence() and fits_in(routine.steps, home.devices)
}

pub spec fn is_marked(marks: [Bool], routine: Int) -> Bool { marks.get(routine) else false }

pub spec fn come_first(devices: [Device], marks: [Bool]) -> Bool {
  every device in devices {
    every a in device.slots {
      every b in device.slots {
        if a.start < b.start and is_marked(marks, b.routine) { is_marked(marks, a.routine) }
      }
    }
  }
}

// On every device, the marked routines come first, then the steps, and then the other routines.
pub spec fn goes_between(steps: [TimedStep], devices: [Device], is_ahead: [Bool]) -> Bool {
  come_first(devices, is_ahead) and every step in steps {
    step.device < devices.size and every slot in devices[step.device].slots {
      if is_marked(is_ahead, slot.routine) {
        slot.end <= step.start
      } else {
        step.end <= slot.start
      }
    }
  }
}

pub spec fn fits_in(steps: [TimedStep], devices: [Device]) -> Bool {
  any is_ahead: List<Bool> { goes_between(steps, devices, is_ahead) }
}

spec fn has_gaps_for(devices: [Device], steps: [TimedStep]) -> Bool {
  every step in steps {
    step.device < devices.size and devices[step.device].has_gap(step.start, step.end)
  }
}

pub spec fn follows_from(before: Home, after: Home, change: Change) -> Bool {
  revives_none(before.progress, after.progress)
    and if change is :book(routine) | :book_turn(routine) {
      after.routines == before.routines + [routine]
    } else {
      after.routines == before.routines
    }
}

spec fn revives_none(before: [Progress], after: [Progress]) -> Bool {
  every routine in 0..before.size {
    if is_live(after, routine) { is_live(before, routine) }
  }
}

// Only a change that names a repeat affects it.
spec fn takes_turns_in_order(before: Home, after: Map<Text, Repeating>, change: Change) -> Bool {
  every name: Text {
    match change {
      :start_repeat(repeat) if repeat.name == name => after.get(name) is some(started)
        and not before.repeats.has(name)
        and started.repeat == repeat
        and started.turns.size == 0
        and repeat.timetable.is_first_from(before.now, started.due)
      :book_turn(turn) if turn.name == name => before.repeats.get(name) is some(was)
        and after.get(name) is some(next)
        and takes_one_turn(was, next, before.now)
        and next.turns == was.turns + [before.routines.size]
        and every step in turn.steps { was.due <= step.start and step.end <= next.due }
      :skip_turn(skipped) if skipped == name => before.repeats.get(name) is some(was)
        and after.get(name) is some(next)
        and takes_one_turn(was, next, before.now)
        and next.turns == was.turns
      :stop_repeat(stopped) if stopped == name => not after.has(name)
      else => after.get(name) == before.repeats.get(name)
    }
  }
}

spec fn takes_one_turn(before: Repeating, after: Repeating, now: Int) -> Bool {
  before.due <= now + 86_400
    and before.repeat.timetable.is_first_from(before.due + 1, after.due)
    and after.repeat == before.repeat
}

// No turn that's due within 24 hours is still to be booked or skipped.
pub spec fn Home.is_booked_up(self) -> Bool {
  every _, repeating in @repeats { repeating.due > @now + 86_400 }
}

spec fn turns_stopped_by(change: Change, repeats: Map<Text, Repeating>) -> [Size] {
  if change is :stop_repeat(name) and repeats.get(name) is some(stopped) {
    stopped.turns
  } else {
    []
  }
}

// Those of the turns that were waiting to start are cancelled, and no other routine is.
spec fn cancels_just(turns: [Size], before: [Progress], after: [Progress]) -> Bool {
  before.size <= after.size and every number, progress in after {
    (progress is :cancelled(_))
      == (before.get(number) is some(:cancelled(_))
        or (before.get(number) is some(:waiting) and turns.has(number)))
  }
}

spec fn has_cancelled(turns: [Size], before: Home, after: Home) -> Bool {
  only_drops_queued(before, after)
    and after.progress.size == before.progress.size
    and every number, was in before.progress {
      after.progress[number]
        == if was is :waiting and turns.has(number) { :cancelled(before.now) } else { was }
    }
}

// The clock, the booked times and all that the devices have done are as they were.
spec fn only_drops_queued(before: Home, after: Home) -> Bool {
  after.now == before.now
    and after.routines == before.routines
    and keeps_first_settings(before.devices, after.devices)
    and (if before.is_trouble_free() { after.is_trouble_free() })
    and if before.holds_only_working() { after.holds_only_working() }
}

spec fn is_not_cancelled(what: Happening, progress: [Progress]) -> Bool {
  if what is :set(routine, _) {
    routine < progress.size and progress[routine] is not :cancelled(_)
  }
}

spec fn keeps_first_settings(before: [Device], after: [Device]) -> Bool {
  before.size <= after.size and every number, was in before { after[number].initial == was.initial }
}

spec fn is_on_time(event: Event, routines: [Routine]) -> Bool {
  if event.what is :set(routine, step) { routines.get(routine)?.steps.get(step)?.start == event.at }
}

spec fn keeps_later_settings(before: [Device], after: [Device], undone: Size) -> Bool {
  after.size == before.size and every number, was in before {
    if was.started > 0 and was.slots[was.started - 1].routine != undone {
      after[number].setting == was.setting
    }
  }
}

spec fn is_rid_of(device: Device, routine: Size) -> Bool {
  every slot in device.slots { slot.routine != routine }
}

spec fn drops(before: Device, after: Device, routine: Size) -> Bool {
  every slot: Slot {
    after.has_started(slot) == (before.has_started(slot) and slot.routine != routine)
      and after.has_queued(slot) == (before.has_queued(slot) and slot.routine != routine)
  }
}
