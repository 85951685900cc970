// Fits a new routine into the gaps in the devices' queues.
//
// Each booked routine is either ahead of the new one on every device that they share, or behind it
// on all of them. At first none is ahead. If a step can't end before some slot starts, that slot's
// routine has to go ahead, and so does every routine that's ahead of that one anywhere. That may
// delay steps that were already placed, so the planner goes round again until nothing changes. As
// a routine only goes ahead when it must, every step gets the earliest time that it could have.
//
// A routine without waits is placed in the same way. But when one of its steps would have to wait,
// the whole routine is put off by that long, and placed again.
part proofs/planner

import ./device { Device }
import ./home { come_first, fits_in, goes_between, is_marked, slots_are_steps }
import ./routine { Request, Routine, TimedStep }
import ./times { end_of_clock }

pub data PastEndOfClock {}

// The routines that go ahead of the new one. They own the first `slot_counts` slots of each device.
type Ahead { devices: [Device], booked: [Routine], slot_counts: List<Int>, is_ahead: List<Bool> }

fn Ahead.new(devices: [Device], booked: [Routine]) -> Ahead {
  Ahead {
    devices,
    booked,
    slot_counts: List.filled(devices.size, 0),
    is_ahead: List.filled(booked.size, false),
  }
}

// Returns when the routines that are ahead have finished with the device.
fn Ahead.free_from(self, device: Size) -> Size {
  proved require @counts_only_ahead() and device < @devices.size

  count = @slot_counts[device]
  if count == 0 { 0 } else { @devices[device].slots[count - 1].end }
}

// Counts the device's next slot. If its routine wasn't ahead yet, all of its steps become cutoffs.
fn Ahead.count_slot(edit self, device: Size, routine: Size, edit cutoffs: List<(Size, Size)>) {
  proved require @counts_only_ahead() and device < @devices.size and routine < @booked.size
  claim @has_counted(old self, device, routine, old cutoffs, cutoffs)

  @slot_counts[device] += 1
  if @is_ahead[routine] { return }
  @is_ahead[routine] = true
  for theirs in @booked[routine].steps { cutoffs.push((theirs.device, theirs.end)) }
}

// Lets through each routine that the step can't get in front of. Returns whether there were any.
fn Ahead.give_way(edit self, step: TimedStep) -> Bool {
  proved require is_schedule(@devices, @booked) and @is_closed() and step.device < @devices.size
  claim never panics
  claim terminates
  claim @has_grown_from(old self, step) and @is_closed() and @ends_in_time(step)
  claim @adds_only_forced(old self, step, [])
  claim if result {
    @slots_behind() < (old self).slots_behind()
  } else {
    @slot_counts == old @slot_counts
  }

  count_before = @slot_counts[step.device]
  var cutoffs: List<(Size, Size)> = [(step.device, step.end)]
  while cutoffs.pop() is some((device, cutoff)) {
    invariant @is_giving_way(old self, step, cutoffs)
    decreases (@slots_behind(), cutoffs.size)

    spec behind = @slots_behind()
    spec waiting = cutoffs.size
    while @devices[device].slots.get(@slot_counts[device]) is some(slot) and slot.start < cutoff {
      invariant @is_giving_way(old self, step, [(device, cutoff)] + cutoffs)
      invariant @slots_behind() < behind or (@slots_behind() == behind and cutoffs.size == waiting)
      decreases @slots_behind()

      spec before = self
      spec earlier = cutoffs
      @count_slot(device, slot.routine, edit cutoffs)
      proof passes_slot(old self, before, self, step, (device, cutoff), earlier, cutoffs)
    }
  }

  @slot_counts[step.device] > count_before
}

// Gives each step the earliest time at which all the devices still agree on one order. The slots of
// the `booked` routines don't move.
pub fn fit(request: Request, devices: [Device], booked: [Routine]) -> Routine {
  proved require is_schedule(devices, booked)
  proved require every step in request.steps { step.device < devices.size }
  claim never panics
  claim terminates

  // The routine uses gaps only, and has the same routines ahead of it on every device.
  claim if succeeds { fits_in(result.steps, devices) and result.is_in_sequence() }

  // If there's any way to place the routine, it's placed, and no step could have started sooner.
  claim every other: List<TimedStep> {
    every marks: List<Bool> {
      if is_placement(request, other, devices, marks) {
        succeeds and is_no_later(result.steps, other)
      }
    }
  }

  // Every step is kept as it was asked for, in order, and none starts early.
  claim if succeeds {
    keeps_steps(request, result.steps) and result.steps.size == request.steps.size
  }

  // Without waits, nothing that the routine turns on and off stays on longer than its steps take.
  claim if succeeds and request.without_waits {
    every first in 0..request.steps.size {
      every last in first..request.steps.size {
        result.steps[last].end - result.steps[first].start
          == request.steps[first..last + 1].sum(step => step.duration)
      }
    }
  }

  var ahead = Ahead(devices, booked), steps = List<TimedStep>(), earliest = request.not_before
  while request.steps.get(steps.size) is some(step) {
    invariant ahead.devices == devices and ahead.booked == booked and ahead.is_closed()
    invariant keeps_steps(request, steps) and earliest >= request.not_before
    invariant if steps.first() is some(first) { first.start >= earliest }
    invariant every other: List<TimedStep> {
      every marks: List<Bool> {
        if is_placement(request, other, devices, marks) {
          ahead.is_forced(marks, []) and is_no_later(steps, other) and earliest <= other[0].start
        }
      }
    }

    invariant every placed in steps { ahead.starts_in_time(placed) and ahead.ends_in_time(placed) }
    decreases (ahead.slots_behind(), end_of_clock - earliest, request.steps.size - steps.size)

    ready = if steps.last() is some(previous) { previous.end } else { earliest }
    start = max(ready, ahead.free_from(step.device))
    end = Size.of(start + step.duration) else fail PastEndOfClock {}
    if request.without_waits and start > ready and steps.first() is some(first) {
      prove every other: List<TimedStep> {
        if other.size > steps.size and keeps_steps(request, other) {
          other[steps.size].start - other[0].start == ready - first.start
        }
      } by {
        takes_its_length(request, other, 0, steps.size - 1)
        takes_its_length(request, steps, 0, steps.size - 1)
      }

      earliest = first.start + (start - ready)
      steps.clear()
      continue
    }

    timed = TimedStep { device: step.device, setting: step.setting, start, end }
    if not ahead.give_way(timed) {
      steps.push(timed)
    } else if steps.find_where(placed => placed.start < ahead.free_from(placed.device))
        is some(delayed) {
      steps.truncate(delayed)
    }
  }

  prove every first in 0..steps.size {
    every last in first..steps.size {
      if request.without_waits {
        steps[last].end - steps[first].start
          == request.steps[first..last + 1].sum(step => step.duration)
      }
    }
  } by {
    takes_its_length(request, steps, first, last)
  }

  prove goes_between(steps, devices, ahead.is_ahead)
  Routine { name: request.name, steps }
}

spec fn keeps_steps(request: Request, steps: [TimedStep]) -> Bool {
  steps.size <= request.steps.size and every i, timed in steps {
    timed.device == request.steps[i].device
      and timed.setting == request.steps[i].setting
      and timed.end - timed.start == request.steps[i].duration
      and timed.start >= if i == 0 { request.not_before } else { steps[i - 1].end }
      and if request.without_waits and i > 0 { timed.start == steps[i - 1].end }
  }
}

// Each slot is a step of a booked routine, and a routine that has one slot has them all.
spec fn is_schedule(devices: [Device], booked: [Routine]) -> Bool {
  slots_are_steps(devices, booked) and every device in devices {
    every slot in device.slots {
      every step in booked[slot.routine].steps {
        step.device < devices.size and devices[step.device].slots.has(step.slot(slot.routine))
      }
    }
  }
}

spec fn is_placement(
  request: Request,
  steps: [TimedStep],
  devices: [Device],
  is_ahead: [Bool],
) -> Bool {
  steps.size == request.steps.size
    and keeps_steps(request, steps)
    and goes_between(steps, devices, is_ahead)
}

spec fn is_no_later(steps: [TimedStep], others: [TimedStep]) -> Bool {
  steps.size <= others.size and every i, step in steps { step.start <= others[i].start }
}
