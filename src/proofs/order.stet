// Why a device whose slots follow an order ends up as that order would leave it.
part of order

spec fn ends_at(initial: [u8], slots: [Slot]) -> [u8] {
  if slots.last() is some(slot) { slot.setting.bytes } else { initial }
}

proof fn last_slot_wins(initial: [u8], device: Int, routines: [Routine], order: [Size]) {
  claim ends_at(initial, slots_in_order(device, routines, order))
    == after_routines(initial, device, routines, order)

  if order.last() is some(last) {
    earlier = order[..order.size - 1]
    last_slot_wins(initial, device, routines, earlier)
    last_step_wins(
      initial,
      slots_in_order(device, routines, earlier),
      device,
      last,
      steps_of(routines, last),
    )
  }
}

proof fn last_step_wins(
  initial: [u8],
  earlier: [Slot],
  device: Int,
  routine: Size,
  steps: [TimedStep],
) {
  claim ends_at(initial, earlier + slots_of(device, routine, steps))
    == after_steps(ends_at(initial, earlier), device, steps)
}
