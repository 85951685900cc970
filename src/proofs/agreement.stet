// Why the devices still agree on an order after a change.
part of order

// Each slot was there before, or else is one of the new routine's steps.
spec fn only_gains(
  before: [Device],
  after: [Device],
  new_routine: Int,
  steps: [TimedStep],
) -> Bool {
  every number, device in after {
    every slot in device.slots {
      if slot.routine < new_routine {
        number < before.size and before[number].slots.has(slot)
      } else {
        slot.routine == new_routine and is_step(slot, number, steps)
      }
    }
  }
}

proof fn slots_carry_over(before: Home, after: Home, change: Change) {
  require follows_from(before, after, change)
  claim only_gains(
    before.devices,
    after.devices,
    before.routines.size,
    if change is :book(routine) | :book_turn(routine) { routine.steps[..] } else { [] },
  )
}

// The routines that are ahead keep their ranks, the new one comes next, and the rest move up past
// it.
spec fn new_rank(ranking: Ranking, is_ahead: [Bool], new_routine: Int, routine: Int) -> Int {
  if routine == new_routine {
    ranking.limit
  } else if is_marked(is_ahead, routine) {
    ranking.of(routine)
  } else {
    ranking.limit + 1 + ranking.of(routine)
  }
}

proof fn rank_between(
  before: Home,
  after: Home,
  steps: [TimedStep],
  ranking: Ranking,
  is_ahead: [Bool],
) {
  require only_gains(before.devices, after.devices, before.routines.size, steps)
  require is_respected(ranking, before.devices) and goes_between(steps, before.devices, is_ahead)
  claim devices_agree(after)

  new_routine = before.routines.size
  ranks =
    range_list(0, new_routine + 1).map(routine => new_rank(ranking, is_ahead, new_routine, routine))
  next = Ranking { ranks, limit: 2 * ranking.limit + 1 }

  prove is_respected(next, after.devices)
}
