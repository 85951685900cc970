// Why `propose` finds an order whenever there is one.
part of order

// One of the first `count` slots is `first`'s, and the next of them is another routine's,
// `second`'s.
spec fn leads_in(slots: [Slot], count: Int, first: Int, second: Int) -> Bool {
  first != second and any i in 1..min(count, slots.size) {
    slots[i - 1].routine == first and slots[i].routine == second
  }
}

spec fn leads(devices: [Device], first: Int, second: Int) -> Bool {
  any device in devices { leads_in(device.slots, device.slots.size, first, second) }
}

spec fn times_listed(followers: [List<Size>], routine: Int) -> Int {
  followers.sum(list => list.count(listed => listed == routine))
}

proof fn leader_count(followers: [List<Size>], routine: Size) {
  claim times_listed(followers, routine) >= 0
  claim (times_listed(followers, routine) > 0) == any list in followers { list.has(routine) }
}

spec fn counts_leaders(waits_for: [Int], followers: [List<Size>]) -> Bool {
  waits_for.size == followers.size
    and every number, count in waits_for { count == times_listed(followers, number) }
}

spec fn holds_starts(ready: SortedMap<(Size, Size), ()>, routines: [Routine]) -> Bool {
  ready.is_valid() and every entry in ready.entries() {
    entry.key.1 < routines.size and entry.key.0 == routines[entry.key.1].start()
  }
}

spec fn is_ready(ready: SortedMap<(Size, Size), ()>, routines: [Routine], number: Size) -> Bool {
  number < routines.size and ready.has((routines[number].start(), number))
}

// A routine that waits for nobody is either ready or listed once, and no other is.
spec fn has_released(
  home: Home,
  waits_for: [Int],
  ready: SortedMap<(Size, Size), ()>,
  order: [Size],
) -> Bool {
  waits_for.size == home.routines.size and every number in 0..home.routines.size {
    order.count(listed => listed == number)
        + (if is_ready(ready, home.routines, number) { 1 } else { 0 })
      == if waits_for[number] == 0 and is_live(home.progress, number) { 1 } else { 0 }
  }
}

// Only real followers are listed, and a routine that isn't in the order yet has all of its own.
spec fn keeps_rest(home: Home, followers: [List<Size>], order: [Size]) -> Bool {
  followers.size == home.routines.size and every first, list in followers {
    every second in list {
      is_live(home.progress, second) and leads(home.devices, first, second)
    }
      and every second: Size {
        if leads(home.devices, first, second) { order.has(first) or list.has(second) }
      }
  }
}

spec fn follows_leaders(devices: [Device], order: [Size]) -> Bool {
  every at, second in order {
    every first: Size {
      if leads(devices, first, second) {
        any earlier in 0..at { order[earlier] == first }
      }
    }
  }
}

// The order has no repeats, and only leaves a routine out if it leaves out one of its leaders too.
spec fn is_sorted_out(home: Home, order: [Size]) -> Bool {
  follows_leaders(home.devices, order)
    and every number in order { number < home.routines.size }
    and every number in 0..home.routines.size {
      order.count(listed => listed == number) <= if is_live(home.progress, number) { 1 } else { 0 }
    }
    and every number in 0..home.routines.size {
      if is_live(home.progress, number) and not order.has(number) {
        any first in 0..home.routines.size {
          leads(home.devices, first, number) and not order.has(first)
        }
      }
    }
}

proof fn sorting_works(home: Home, order: [Size]) {
  require is_sorted_out(home, order) and devices_agree(home)
  claim all_devices_follow(home, order)

  prove every ranking: Ranking {
    if is_respected(ranking, home.devices) { lists_all_below(home, order, ranking, ranking.limit) }
  } by {
    nobody_is_left_out(home, order, ranking, ranking.limit)
  }

  prove every number, device in home.devices {
    device.slots == slots_in_order(number, home.routines, order)
  } by {
    device_follows(home, order, number)
  }
}

spec fn lists_all_below(home: Home, order: [Size], ranking: Ranking, rank: Int) -> Bool {
  every number in 0..home.routines.size {
    if is_live(home.progress, number) and ranking.of(number) < rank { order.has(number) }
  }
}

// A routine's leaders have lower ranks, so by induction they're all listed, and so is it.
proof fn nobody_is_left_out(home: Home, order: [Size], ranking: Ranking, rank: Int) {
  require is_sorted_out(home, order) and is_respected(ranking, home.devices)
  claim lists_all_below(home, order, ranking, rank)

  if rank > 0 { nobody_is_left_out(home, order, ranking, rank - 1) }
}

spec fn place(order: [Size], routine: Size) -> Int {
  order.find_where(listed => listed == routine) else order.size
}

proof fn places_rise(slots: [Slot], order: [Size]) {
  require every i in 1..slots.size {
    place(order, slots[i - 1].routine) <= place(order, slots[i].routine)
  }

  claim every later in 0..slots.size {
    every earlier in 0..later {
      place(order, slots[earlier].routine) <= place(order, slots[later].routine)
    }
  }

  if slots.size > 1 { places_rise(slots[..slots.size - 1], order) }
}

// On this device, each routine in the order has finished before any later one starts.
spec fn goes_in_order(device: Int, routines: [Routine], order: [Size]) -> Bool {
  every later in 0..order.size {
    every earlier in 0..later {
      every a in steps_of(routines, order[earlier]) {
        every b in steps_of(routines, order[later]) {
          if a.device == device and b.device == device { a.end <= b.start }
        }
      }
    }
  }
}

// The device's slots and those that the order gives it are the same ones, and both are in time
// order.
proof fn device_follows(home: Home, order: [Size], number: Size) {
  require is_sorted_out(home, order) and is_complete(home, order) and number < home.devices.size
  claim home.devices[number].slots == slots_in_order(number, home.routines, order)

  slots = home.devices[number].slots
  prove every slot in slots { order.has(slot.routine) }
  prove every i in 1..slots.size {
    slots[i - 1].routine == slots[i].routine
      or leads(home.devices, slots[i - 1].routine, slots[i].routine)
  }

  places_rise(slots, order)
  prove every routine in order {
    every step in steps_of(home.routines, routine) {
      if step.device == number { slots.has(step.slot(routine)) }
    }
  }

  prove every at, routine in order { place(order, routine) == at }
  prove goes_in_order(number, home.routines, order)
  lays_out_order(number, home.routines, order)
  same_slots(slots, slots_in_order(number, home.routines, order))
}

spec fn is_step(slot: Slot, device: Int, steps: [TimedStep]) -> Bool {
  any step in steps { step.device == device and step.slot(slot.routine) == slot }
}

proof fn lays_out_steps(device: Int, routine: Size, steps: [TimedStep]) {
  require runs_in_sequence(steps)
  claim every slot: Slot {
    slots_of(device, routine, steps).has(slot)
      == (slot.routine == routine and is_step(slot, device, steps))
  }

  claim never_overlap(slots_of(device, routine, steps))

  if steps.size > 0 { lays_out_steps(device, routine, steps[..steps.size - 1]) }
}

proof fn lays_out_order(device: Int, routines: [Routine], order: [Size]) {
  require goes_in_order(device, routines, order)
  require every routine in routines { runs_in_sequence(routine.steps) }
  claim every slot: Slot {
    slots_in_order(device, routines, order).has(slot)
      == (order.has(slot.routine) and is_step(slot, device, steps_of(routines, slot.routine)))
  }

  claim never_overlap(slots_in_order(device, routines, order))

  if order.last() is some(last) {
    lays_out_order(device, routines, order[..order.size - 1])
    lays_out_steps(device, last, steps_of(routines, last))
  }
}

proof fn same_slots(a: [Slot], b: [Slot]) {
  require never_overlap(a) and never_overlap(b)
  require every slot in a { b.has(slot) }
  require every slot in b { a.has(slot) }
  claim a == b

  if a.size > 0 { same_slots(a[..a.size - 1], b[..b.size - 1]) }
}
