// Works out the one order of routines that all the devices agree on.
part proofs/agreement, proofs/order, proofs/sorting

import sorted { SortedMap }
import ./device { Device, Slot, never_overlap }
import ./home {
  Change, Home, fits_in, follows_from, goes_between, is_live, is_marked, queues_run_out,
}
import ./routine { Routine, TimedStep, runs_in_sequence }

// Returns the routines that haven't been dropped, finished or not, in the order to report. It's
// none if the devices disagree, which only a bug could cause.
pub fn serial_order(home: Home) -> List<Size>? {
  claim if result is some(order) { all_devices_follow(home, order) }

  // If there's an order, it's found.
  claim if devices_agree(home) { result is not none }

  // Once the plan has run out, or just its own queue, a working device shows what running the
  // routines one at a time in this order would leave.
  claim if result is some(order) {
    every number, device in home.devices {
      if not device.is_down and (home.next_due() is none or device.started == device.slots.size) {
        device.setting == after_routines(device.initial, number, home.routines, order)
      }
    }
  }

  order = propose(home)
  prove if devices_agree(home) { all_devices_follow(home, order) } by { sorting_works(home, order) }
  if not is_followed(home, order) { return none }

  prove if home.next_due() is none {
    every device in home.devices { device.started == device.slots.size }
  } by {
    queues_run_out(home)
  }

  prove every number, device in home.devices {
    ends_at(device.initial, device.slots)
      == after_routines(device.initial, number, home.routines, order)
  } by {
    last_slot_wins(device.initial, number, home.routines, order)
  }

  order
}

// Sorts the routines so that each follows its neighbors in the queues. Of those that are free to go
// next, it takes the one that starts first.
fn propose(home: Home) -> List<Size> {
  claim is_sorted_out(home, result)

  var followers = followers_in_queues(home), waits_for = count_leaders(followers)
  var ready = SortedMap<(Size, Size), ()>.new(), order = List<Size>()
  for number, routine in home.routines {
    invariant holds_starts(ready, home.routines)
    invariant every other in 0..home.routines.size {
      is_ready(ready, home.routines, other)
        == (other < number and waits_for[other] == 0 and is_live(home.progress, other))
    }

    if waits_for[number] == 0 and not home.progress[number].is_dropped() {
      _ = ready.put((routine.start(), number), ())
    }
  }

  while ready.pop_first() is some(entry) {
    invariant holds_starts(ready, home.routines) and counts_leaders(waits_for, followers)
    invariant has_released(home, waits_for, ready, order)
    invariant keeps_rest(home, followers, order)
    invariant every listed in order { listed < followers.size and followers[listed].size == 0 }
    invariant follows_leaders(home.devices, order)

    (_, number) = entry.key
    prove waits_for[number] == 0
    prove every list in followers { not list.has(number) } by { leader_count(followers, number) }
    order.push(number)
    while followers[number].pop() is some(follower) {
      invariant holds_starts(ready, home.routines) and counts_leaders(waits_for, followers)
      invariant has_released(home, waits_for, ready, order)
      invariant keeps_rest(home, followers, order)
      invariant every listed in order { listed == number or followers[listed].size == 0 }

      waits_for[follower] -= 1
      if waits_for[follower] == 0 {
        _ = ready.put((home.routines[follower].start(), follower), ())
      }
    }
  }

  prove every number in 0..home.routines.size {
    waits_for[number] == 0 or any list in followers { list.has(number) }
  } by {
    leader_count(followers, number)
  }

  order
}

// For each routine, the others that come straight after it in some queue.
fn followers_in_queues(home: Home) -> List<List<Size>> {
  claim keeps_rest(home, result, [])

  var followers = List.filled(home.routines.size, List<Size>())
  for number, device in home.devices {
    for i in 1..device.slots.size {
      invariant every first, list in followers {
        every second: Size {
          list.has(second)
            == (leads(home.devices[..number], first, second)
              or leads_in(device.slots, i, first, second))
        }
      }

      (first, second) = (device.slots[i - 1].routine, device.slots[i].routine)
      if first != second { followers[first].push(second) }
    }
  }

  followers
}

// For each routine, the number of times that it's a follower.
fn count_leaders(followers: [List<Size>]) -> List<Int> {
  claim counts_leaders(result, followers)

  var counts = List.filled(followers.size, 0)
  for first, list in followers {
    for at, follower in list {
      invariant counts.size == followers.size and every number, count in counts {
        count
          == times_listed(followers[..first], number) + list[..at].count(listed => listed == number)
      }

      counts[follower] += 1
    }
  }

  counts
}

// Lays the routines' steps out one routine at a time, and compares that with the real queues.
fn is_followed(home: Home, order: [Size]) -> Bool {
  claim result
    == (all_devices_follow(home, order) and order.all(number => number < home.routines.size))

  if not lists_each_once(home, order) { return false }
  var queues = List.filled(home.devices.size, List<Slot>())
  for at, number in order {
    invariant every device, queue in queues {
      queue == slots_in_order(device, home.routines, order[..at])
    }

    routine = home.routines.get(number) else return false
    lay_out(edit queues, number, routine.steps)
  }

  every number, device in home.devices { device.slots == queues[number] }
}

fn lay_out(edit queues: List<List<Slot>>, routine: Size, steps: [TimedStep]) {
  claim queues.size == old queues.size
  claim every device, queue in queues {
    queue == (old queues)[device] + slots_of(device, routine, steps)
  }

  for step in steps { queues[step.device].push(step.slot(routine)) }
}

fn lists_each_once(home: Home, order: [Size]) -> Bool {
  claim result == (is_complete(home, order) and order.all(number => number < home.routines.size))

  var counts = List.filled(home.routines.size, 0)
  for at, number in order {
    invariant every other, count in counts { count == order[..at].count(listed => listed == other) }

    if number >= counts.size { return false }
    counts[number] += 1
  }

  every number, count in counts {
    count == if home.progress[number].is_dropped() { 0 } else { 1 }
  }
}

// Gives each routine a rank below `limit`.
pub spec data Ranking { ranks: List<Int>, limit: Int }

spec fn Ranking.of(self, routine: Int) -> Int { @ranks.get(routine) else 0 }

// Wherever two routines share a device, the one with the lower rank has it first.
spec fn is_respected(ranking: Ranking, devices: [Device]) -> Bool {
  ranking.limit > 0
    and every rank in ranking.ranks { 0 <= rank < ranking.limit }
    and every device in devices {
      every a in device.slots {
        every b in device.slots {
          if a.start < b.start and a.routine != b.routine {
            ranking.of(a.routine) < ranking.of(b.routine)
          }
        }
      }
    }
}

// All the devices agree on which routine comes first.
pub spec fn devices_agree(home: Home) -> Bool {
  any ranking: Ranking { is_respected(ranking, home.devices) }
}

pub proof fn nothing_to_disagree_on(home: Home) {
  require home.devices.is_empty()
  claim devices_agree(home)

  prove is_respected(Ranking { ranks: [], limit: 1 }, home.devices)
}

// No change makes the devices disagree, as long as a booking comes from the planner.
pub proof fn still_agree(before: Home, after: Home, change: Change) {
  require devices_agree(before) and follows_from(before, after, change)
  require if change is :book(routine) | :book_turn(routine) {
    fits_in(routine.steps, before.devices)
  }

  claim devices_agree(after)

  steps = if change is :book(routine) | :book_turn(routine) { routine.steps[..] } else { [] }
  prove only_gains(before.devices, after.devices, before.routines.size, steps) by {
    slots_carry_over(before, after, change)
  }

  // A change that books nothing is like a booking with no steps.
  prove if change is not :book(_) | :book_turn(_) { goes_between(steps, before.devices, []) }
  prove every ranking: Ranking {
    every is_ahead: List<Bool> {
      if is_respected(ranking, before.devices) and goes_between(steps, before.devices, is_ahead) {
        devices_agree(after)
      }
    }
  } by {
    rank_between(before, after, steps, ranking, is_ahead)
  }
}

// The order has each routine once, apart from the dropped ones, which it leaves out.
spec fn is_complete(home: Home, order: [Size]) -> Bool {
  every number in 0..home.routines.size {
    order.count(listed => listed == number) == if is_live(home.progress, number) { 1 } else { 0 }
  }
}

// Each device's slots are exactly its steps of the first routine, then of the second, and so on.
pub spec fn all_devices_follow(home: Home, order: [Size]) -> Bool {
  is_complete(home, order) and every number, device in home.devices {
    device.slots == slots_in_order(number, home.routines, order)
  }
}

spec fn slots_in_order(device: Int, routines: [Routine], order: [Size]) -> [Slot] {
  last = order.last() else return []
  slots_in_order(device, routines, order[..order.size - 1])
    + slots_of(device, last, steps_of(routines, last))
}

// This spells a slot out, so that it doesn't share a slip in `TimedStep.slot` with the code.
spec fn slots_of(device: Int, routine: Size, steps: [TimedStep]) -> [Slot] {
  step = steps.last() else return []
  earlier = slots_of(device, routine, steps[..steps.size - 1])
  if step.device != device { return earlier }
  earlier + [Slot { routine, setting: step.setting, start: step.start, end: step.end }]
}

spec fn steps_of(routines: [Routine], number: Size) -> [TimedStep] {
  if number < routines.size { routines[number].steps } else { [] }
}

// A device's setting after running the routines one at a time.
spec fn after_routines(initial: [u8], device: Int, routines: [Routine], order: [Size]) -> [u8] {
  last = order.last() else return initial
  before = after_routines(initial, device, routines, order[..order.size - 1])
  after_steps(before, device, steps_of(routines, last))
}

spec fn after_steps(setting: [u8], device: Int, steps: [TimedStep]) -> [u8] {
  last = steps.last() else return setting
  if last.device == device {
    last.setting.bytes
  } else {
    after_steps(setting, device, steps[..steps.size - 1])
  }
}
