// Works out the one order of routines that all the devices agree on.
part proofs/order

import sorted { SortedMap }
import ./device { Slot }
import ./home { Home, queues_run_out }
import ./routine { Routine, TimedStep }

// Returns the routines that haven't been undone, finished or not, in the order to report. It's none
// if the devices disagree, which only a bug could cause.
pub fn serial_order(home: Home) -> List<Size>? {
  claim if result is some(order) { all_devices_follow(home, order) }

  // Once the plan has run out, or just its own queue, a working device shows what running the
  // routines one at a time in this order would leave.
  claim if result is some(order) {
    every number, device in home.devices {
      if not device.is_down and (home.next_due() is none or device.started == device.slots.size) {
        device.setting == after_routines(device.initial, number, home.routines, order)
      }
    }
  }

  order = propose(home)
  if not is_followed(home, order) { return none }

  prove if home.next_due() is none {
    every device in home.devices { device.started == device.slots.size }
  } by {
    queues_run_out(home)
  }

  prove every number, device in home.devices {
    ends_at(device.initial, device.slots)
      == after_routines(device.initial, number, home.routines, order)
  } by {
    last_slot_wins(device.initial, number, home.routines, order)
  }

  order
}

// Sorts the routines so that each follows its neighbors in the queues. Of those that are free to go
// next, it takes the one that starts first.
fn propose(home: Home) -> List<Size> {
  var followers = List.filled(home.routines.size, List<Size>())
  var waits_for = List.filled(home.routines.size, 0)
  for device in home.devices {
    for i in 1..device.slots.size {
      (first, second) = (device.slots[i - 1].routine, device.slots[i].routine)
      if first == second { continue }
      followers[first].push(second)
      waits_for[second] += 1
    }
  }

  var ready = SortedMap<(Size, Size), ()>.new(), order = List<Size>()
  for number, routine in home.routines {
    if waits_for[number] == 0 and home.progress[number] is not :undone(_, _) {
      _ = ready.put((routine.start(), number), ())
    }
  }

  while ready.pop_first() is some(entry) {
    (_, number) = entry.key
    order.push(number)
    for follower in followers[number] {
      waits_for[follower] -= 1
      if waits_for[follower] == 0 {
        _ = ready.put((home.routines[follower].start(), follower), ())
      }
    }
  }

  order
}

// Lays the routines' steps out one routine at a time, and compares that with the real queues.
fn is_followed(home: Home, order: [Size]) -> Bool {
  claim if result { all_devices_follow(home, order) }

  if not lists_each_once(home, order) { return false }
  var queues = List.filled(home.devices.size, List<Slot>())
  for at, number in order {
    invariant every device, queue in queues {
      queue == slots_in_order(device, home.routines, order[..at])
    }

    routine = home.routines.get(number) else return false
    lay_out(edit queues, number, routine.steps)
  }

  every number, device in home.devices { device.slots == queues[number] }
}

fn lay_out(edit queues: List<List<Slot>>, routine: Size, steps: [TimedStep]) {
  claim queues.size == old queues.size
  claim every device, queue in queues {
    queue == (old queues)[device] + slots_of(device, routine, steps)
  }

  for step in steps {
    slot = Slot { routine, setting: step.setting, start: step.start, end: step.end }
    queues[step.device].push(slot)
  }
}

fn lists_each_once(home: Home, order: [Size]) -> Bool {
  claim if result { is_complete(home, order) }

  var counts = List.filled(home.routines.size, 0)
  for at, number in order {
    invariant every other, count in counts { count == order[..at].count(listed => listed == other) }

    if number >= counts.size { return false }
    counts[number] += 1
  }

  every number, count in counts {
    count == if home.progress.get(number) is some(:undone(_, _)) { 0 } else { 1 }
  }
}

// The order has each routine once, apart from the undone ones, which it leaves out.
spec fn is_complete(home: Home, order: [Size]) -> Bool {
  every number in 0..home.routines.size {
    order.count(listed => listed == number)
      == if home.progress.get(number) is some(:undone(_, _)) { 0 } else { 1 }
  }
}

// Each device's slots are exactly its steps of the first routine, then of the second, and so on.
pub spec fn all_devices_follow(home: Home, order: [Size]) -> Bool {
  is_complete(home, order) and every number, device in home.devices {
    device.slots == slots_in_order(number, home.routines, order)
  }
}

spec fn slots_in_order(device: Int, routines: [Routine], order: [Size]) -> [Slot] {
  last = order.last() else return []
  slots_in_order(device, routines, order[..order.size - 1])
    + slots_of(device, last, steps_of(routines, last))
}

spec fn slots_of(device: Int, routine: Size, steps: [TimedStep]) -> [Slot] {
  step = steps.last() else return []
  earlier = slots_of(device, routine, steps[..steps.size - 1])
  if step.device != device { return earlier }
  earlier + [Slot { routine, setting: step.setting, start: step.start, end: step.end }]
}

spec fn steps_of(routines: [Routine], number: Size) -> [TimedStep] {
  if number < routines.size { routines[number].steps } else { [] }
}

// A device's setting after running the routines one at a time.
spec fn after_routines(initial: [u8], device: Int, routines: [Routine], order: [Size]) -> [u8] {
  last = order.last() else return initial
  before = after_routines(initial, device, routines, order[..order.size - 1])
  after_steps(before, device, steps_of(routines, last))
}

spec fn after_steps(setting: [u8], device: Int, steps: [TimedStep]) -> [u8] {
  last = steps.last() else return setting
  if last.device == device {
    last.setting.bytes
  } else {
    after_steps(setting, device, steps[..steps.size - 1])
  }
}
