// What stays true while the planner lets routines go ahead.
part of planner

// Each slot that has been counted belongs to a routine that is ahead.
spec fn Ahead.counts_only_ahead(self) -> Bool {
  @slot_counts.size == @devices.size
    and @is_ahead.size == @booked.size
    and every number, device in @devices {
      0 <= @slot_counts[number] <= device.slots.size and every at, slot in device.slots {
        if at < @slot_counts[number] { is_marked(@is_ahead, slot.routine) }
      }
    }
}

// The slots that have been counted are exactly those of the routines that are ahead.
spec fn Ahead.is_closed(self) -> Bool {
  @counts_only_ahead() and every number, device in @devices {
    every at, slot in device.slots {
      if is_marked(@is_ahead, slot.routine) { at < @slot_counts[number] }
    }
  }
}

// Each slot that has to go ahead has been counted, or else one of the cutoffs will count it.
spec fn Ahead.will_reach(self, cutoffs: [(Size, Size)], step: TimedStep) -> Bool {
  @slot_counts.size == @devices.size and every number, device in @devices {
    every at, slot in device.slots {
      if is_marked(@is_ahead, slot.routine) or (number == step.device and slot.start < step.end) {
        at < @slot_counts[number]
          or any pair in cutoffs { pair.0 == number and slot.start < pair.1 }
      }
    }
  }
}

// The step starts after the slots that are ahead on its device.
spec fn Ahead.starts_in_time(self, step: TimedStep) -> Bool {
  step.device < @devices.size == @slot_counts.size
    and every at, slot in @devices[step.device].slots {
      if at < @slot_counts[step.device] { slot.end <= step.start }
    }
}

// The step ends before the rest of them.
spec fn Ahead.ends_in_time(self, step: TimedStep) -> Bool {
  step.device < @devices.size == @slot_counts.size
    and every at, slot in @devices[step.device].slots {
      if at >= @slot_counts[step.device] { step.end <= slot.start }
    }
}

// The device's slots that start before the cutoff all belong to marked routines.
spec fn covers(devices: [Device], marks: [Bool], device: Size, cutoff: Int) -> Bool {
  device < devices.size and every slot in devices[device].slots {
    if slot.start < cutoff { is_marked(marks, slot.routine) }
  }
}

// Another placement, which has the marked routines ahead, has all that are ahead here, and all that
// the cutoffs will add.
spec fn Ahead.is_forced(self, marks: [Bool], cutoffs: [(Size, Size)]) -> Bool {
  come_first(@devices, marks)
    and every routine, is_ahead in @is_ahead {
      if is_ahead { is_marked(marks, routine) }
    }
    and every pair in cutoffs { covers(@devices, marks, pair.0, pair.1) }
}

// The planner ends because this only goes down.
spec fn Ahead.slots_behind(self) -> Int {
  claim if @counts_only_ahead() { result >= 0 }

  @devices.sum(device => device.slots.size) - @slot_counts.sum()
}

// Slots have only been counted, and none at all unless one on the step's own device was.
spec fn Ahead.has_grown_from(self, start: Ahead, step: TimedStep) -> Bool {
  @devices == start.devices
    and @booked == start.booked
    and @counts_only_ahead()
    and start.counts_only_ahead()
    and step.device < @devices.size
    and every device, count in @slot_counts { count >= start.slot_counts[device] }
    and if @slot_counts[step.device] > start.slot_counts[step.device] {
      @slots_behind() < start.slots_behind()
    } else {
      @slot_counts == start.slot_counts
    }
}

// A routine only goes ahead if it would in any placement whose step ends no sooner than this one.
spec fn Ahead.adds_only_forced(
  self,
  start: Ahead,
  step: TimedStep,
  cutoffs: [(Size, Size)],
) -> Bool {
  every marks: List<Bool> {
    if start.is_forced(marks, [(step.device, step.end)]) { @is_forced(marks, cutoffs) }
  }
}

spec fn Ahead.is_giving_way(self, start: Ahead, step: TimedStep, cutoffs: [(Size, Size)]) -> Bool {
  @has_grown_from(start, step)
    and @will_reach(cutoffs, step)
    and @adds_only_forced(start, step, cutoffs)
    and every pair in cutoffs {
      pair.0 < @devices.size
        and (pair.0 == step.device or @slot_counts[step.device] > start.slot_counts[step.device])
    }
}

spec fn Ahead.has_counted(
  self,
  before: Ahead,
  device: Size,
  routine: Size,
  earlier: [(Size, Size)],
  cutoffs: [(Size, Size)],
) -> Bool {
  @devices == before.devices
    and @booked == before.booked
    and device < before.slot_counts.size
    and routine < before.is_ahead.size == @booked.size
    and @slot_counts == before.slot_counts.with_item_at(device, before.slot_counts[device] + 1)
    and @is_ahead == before.is_ahead.with_item_at(routine, true)
    and cutoffs
      == if before.is_ahead[routine] {
        earlier
      } else {
        earlier + @booked[routine].steps.map(theirs => (theirs.device, theirs.end))
      }
}

// Counting a slot that starts before the current cutoff keeps all of that true.
proof fn passes_slot(
  start: Ahead,
  before: Ahead,
  after: Ahead,
  step: TimedStep,
  current: (Size, Size),
  earlier: [(Size, Size)],
  cutoffs: [(Size, Size)],
) {
  require is_schedule(before.devices, before.booked)
    and before.is_giving_way(start, step, [current] + earlier)
  require current.0 < before.devices.size

  spec count = before.slot_counts[current.0]

  require before.devices[current.0].slots.get(count) is some(slot)
    and slot.start < current.1
    and after.has_counted(before, current.0, slot.routine, earlier, cutoffs)

  claim after.is_giving_way(start, step, [current] + cutoffs)

  routine = before.devices[current.0].slots[count].routine
  steps = before.booked[routine].steps
  prove after.has_grown_from(start, step)
  prove before.is_ahead[routine]
    or every theirs in steps { ([current] + cutoffs).has((theirs.device, theirs.end)) }
  prove after.will_reach([current] + cutoffs, step)

  // In any placement that has this routine ahead, so is each one that it follows.
  prove every marks: List<Bool> {
    if come_first(before.devices, marks) and is_marked(marks, routine) {
      every theirs in steps { covers(before.devices, marks, theirs.device, theirs.end) }
    }
  }
}

// Without waits, a run of steps takes just as long as they add up to, wherever it's placed.
proof fn takes_its_length(request: Request, steps: [TimedStep], first: Int, last: Int) {
  require request.without_waits and keeps_steps(request, steps) and 0 <= first <= last < steps.size
  claim steps[last].end - steps[first].start
    == request.steps[first..last + 1].sum(step => step.duration)

  if first < last { takes_its_length(request, steps, first, last - 1) }
}
