// What stays true while the planner lets routines go ahead.
part of planner

// Each slot that has been counted belongs to a routine that is ahead.
spec fn Ahead.counts_only_ahead(self) -> Bool {
  @slot_counts.size == @devices.size
    and @is_ahead.size == @booked.size
    and every number, device in @devices {
      0 <= @slot_counts[number] <= device.slots.size and every at, slot in device.slots {
        if at < @slot_counts[number] { is_marked(@is_ahead, slot.routine) }
      }
    }
}

// The slots that have been counted are exactly those of the routines that are ahead.
spec fn Ahead.is_closed(self) -> Bool {
  @counts_only_ahead() and every number, device in @devices {
    every at, slot in device.slots {
      if is_marked(@is_ahead, slot.routine) { at < @slot_counts[number] }
    }
  }
}

// Each slot that has to go ahead has been counted, or else one of the cutoffs will count it.
spec fn Ahead.will_reach(self, cutoffs: [(Size, Size)], step: TimedStep) -> Bool {
  @slot_counts.size == @devices.size and every number, device in @devices {
    every at, slot in device.slots {
      if is_marked(@is_ahead, slot.routine) or (number == step.device and slot.start < step.end) {
        at < @slot_counts[number]
          or any pair in cutoffs { pair.0 == number and slot.start < pair.1 }
      }
    }
  }
}

// The step starts after the slots that are ahead on its device.
spec fn Ahead.starts_in_time(self, step: TimedStep) -> Bool {
  step.device < @devices.size == @slot_counts.size
    and every at, slot in @devices[step.device].slots {
      if at < @slot_counts[step.device] { slot.end <= step.start }
    }
}

// The step ends before the rest of them.
spec fn Ahead.ends_in_time(self, step: TimedStep) -> Bool {
  step.device < @devices.size == @slot_counts.size
    and every at, slot in @devices[step.device].slots {
      if at >= @slot_counts[step.device] { step.end <= slot.start }
    }
}

// The device's slots that start before the cutoff all belong to marked routines.
spec fn covers(devices: [Device], marks: [Bool], device: Size, cutoff: Int) -> Bool {
  device < devices.size and every slot in devices[device].slots {
    if slot.start < cutoff { is_marked(marks, slot.routine) }
  }
}

// Another placement, which has the marked routines ahead, has all that are ahead here, and all that
// the cutoffs will add.
spec fn Ahead.is_forced(self, marks: [Bool], cutoffs: [(Size, Size)]) -> Bool {
  come_first(@devices, marks)
    and every routine, is_ahead in @is_ahead {
      if is_ahead { is_marked(marks, routine) }
    }
    and every pair in cutoffs { covers(@devices, marks, pair.0, pair.1) }
}

// The planner ends because this only goes down.
spec fn Ahead.slots_behind(self) -> Int {
  claim if @counts_only_ahead() { result >= 0 }

  @devices.sum(device => device.slots.size) - @slot_counts.sum()
}
