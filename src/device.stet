// One simulated light or plug, with its schedule and the stored versions of its setting.

// A routine's hold on a device, from `start` up to but not including `end`, in seconds. The device
// takes the setting when the slot starts, and keeps it after the slot ends.
pub data Slot { routine: Size, setting: Text, start: Size, end: Size } where start < end

// The first `started` slots are the stored versions, and the rest are the queue. A routine that was
// undone or cancelled has no slots, so its settings can never be restored.
pub type Device {
  pub readonly name: Text,
  pub readonly initial: Text,
  pub readonly setting: Text,
  pub readonly is_down: Bool = false,
  pub readonly slots: List<Slot> = [],
  pub readonly started: Size = 0,
} where started <= slots.size
  // No two routines hold the device at the same moment.
  claim never_overlap(@slots)
  // A working device shows its latest version.
  claim @is_down or @setting == last_setting(@initial, @slots[..@started])

pub spec fn never_overlap(slots: [Slot]) -> Bool {
  every later in 0..slots.size {
    every earlier in 0..later { slots[earlier].end <= slots[later].start }
  }
}

fn last_setting(initial: Str, versions: [Slot]) -> Text {
  if versions.last() is some(version) { version.setting } else { initial }
}

pub fn Device.new(name: Str, setting: Str) -> Device { Device { name, initial: setting, setting } }

pub fn Device.versions(self) -> [Slot] { @slots[..@started] }

pub fn Device.queue(self) -> [Slot] { @slots[@started..] }

pub spec fn Device.has_started(self, slot: Slot) -> Bool {
  any at in 0..@started { @slots[at] == slot }
}

pub spec fn Device.has_queued(self, slot: Slot) -> Bool {
  any at in @started..@slots.size { @slots[at] == slot }
}

// This span comes after the versions, and overlaps nothing in the queue.
pub spec fn Device.has_gap(self, start: Int, end: Int) -> Bool {
  every at, other in @slots {
    other.end <= start or (at >= @started and end <= other.start)
  }
}

// Returns the routine that is in the middle of a step on this device.
pub fn Device.holder(self, now: Size) -> Size? {
  latest = try @versions().last()
  if now < latest.end { latest.routine } else { none }
}

// Puts the slot in a gap of the queue, or returns false if there's no such gap.
pub fn Device.reserve(edit self, slot: Slot) -> Bool {
  claim @setting == old @setting and @versions() == (old self).versions()
  claim result == (old self).has_gap(slot.start, slot.end)
  claim @is_down == old @is_down
  claim if result { is_permutation(@slots, old @slots + [slot]) } else { @slots == old @slots }
  claim every other: Slot {
    @has_started(other) == (old self).has_started(other)
      and @has_queued(other) == ((old self).has_queued(other) or (result and other == slot))
  }

  at = @slots.partition_point(other => other.end <= slot.start)
  if at < @started or (at < @slots.size and @slots[at].start < slot.end) { return false }
  @slots.insert(at, slot)
  true
}

// Starts the first slot in the queue, which makes it the latest version.
pub fn Device.start_next(edit self) {
  require not @is_down and @started < @slots.size
  claim @setting == (old self).queue()[0].setting
  claim @slots == old @slots and @started == old @started + 1
  claim every slot: Slot {
    is_next = slot == (old @slots)[old @started]
    @has_started(slot) == ((old self).has_started(slot) or is_next)
      and @has_queued(slot) == ((old self).has_queued(slot) and not is_next)
  }

  @setting = @slots[@started].setting
  @started += 1
}

// Drops the routine's versions and queued slots, and goes back to the latest version that's left.
// That undoes a routine that has set the device. For any other, such as a cancelled turn, it only
// frees the slots. They all lie between `start` and `end`, so the rest of the past isn't looked at.
pub fn Device.drop_routine(edit self, routine: Size, start: Size, end: Size) {
  proved require every slot in @slots {
    if slot.routine == routine { start <= slot.start < end }
  }

  // The routine's slots all go, and nobody else's do.
  claim @slots == (old @slots).filter(slot => slot.routine != routine)
  claim @versions() == (old self).versions().filter(slot => slot.routine != routine)
  claim every slot: Slot {
    @has_started(slot) == ((old self).has_started(slot) and slot.routine != routine)
      and @has_queued(slot) == ((old self).has_queued(slot) and slot.routine != routine)
  }

  // A later routine's setting is never overwritten.
  claim if (old self).versions().last() is some(latest) and latest.routine != routine {
    @setting == old @setting
  }

  claim @is_down == old @is_down and @initial == old @initial
  claim if @is_down { @setting == old @setting }

  from = @slots.partition_point(slot => slot.start < start)
  to = from + @slots[from..].partition_point(slot => slot.start < end)
  proof filter_between(@slots, routine, from, to)
  proof filter_between(@versions(), routine, min(from, @started), min(to, @started))
  @started -= @slots[min(from, @started)..min(to, @started)].count(slot => slot.routine == routine)
  @slots.replace_range(from, to, @slots[from..to].filter(slot => slot.routine != routine))
  prove @slots == (old @slots).filter(slot => slot.routine != routine)
  prove @started == (old self).versions().count(slot => slot.routine != routine)
  if not @is_down { @setting = last_setting(@initial, @slots[..@started]) }
}

// To drop a routine's slots, it's enough to drop them from a part that has them all.
proof fn filter_between(slots: [Slot], routine: Size, from: Int, to: Int) {
  require 0 <= from <= to <= slots.size
  require every at, slot in slots {
    if slot.routine == routine { from <= at < to }
  }

  claim slots.filter(slot => slot.routine != routine)
    == slots[..from] + slots[from..to].filter(slot => slot.routine != routine) + slots[to..]
  claim slots.count(slot => slot.routine != routine)
    == slots.size - slots[from..to].count(slot => slot.routine == routine)
}

// A device that is down is stuck at its setting.
pub fn Device.break_down(edit self) { @is_down = true }

// Brings the device back, and makes up for any undo that it missed.
pub fn Device.repair(edit self) {
  claim not @is_down and @slots == old @slots and @started == old @started
  claim @setting == if @started == 0 { @initial } else { @slots[@started - 1].setting }

  @setting = last_setting(@initial, @versions())
  @is_down = false
}
