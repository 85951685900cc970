// The engine's whole state, and the changes that can be made to it. The same changes always give
// the same home, so replaying them brings back the plan, the versions and the clock. Saved homes
// rely on that, so what an existing kind of Change does must stay as it is.
part home_rules

import bytes { Bytes }
import sorted { SortedMap }
import ./device { Device, Slot }
import ./repeat { Repeat, Repeating }
import ./routine { Routine, TimedStep, runs_in_sequence }
import ./timetable { DueTime, Timetable }

pub type Health = up | down

pub type Change =
  | add_device(name: Text, setting: Text)
  | book(Routine)
  | set_health(device: Size, health: Health, at: Size)
  | advance(to: Size)
  | run_plan(limit: Size)  // Like advance, but the clock stops early if the plan runs out.
  | start_repeat(Repeat)
  | book_turn(Routine)  // The next turn of the repeat that has the routine's name.
  | skip_turn(name: Text)
  | stop_repeat(name: Text)

pub Change is Bytes { is_saved = true }

// Something that happened in the home.
pub data Event { at: Size, what: Happening }

pub type Happening =
  | added(device: Size)
  | booked(routine: Size)
  | set(routine: Size, step: Size)
  | finished(routine: Size)
  | failed(device: Size)
  | repaired(device: Size)
  | undone(routine: Size, cause: Size)
  | restored(device: Size, setting: Text)
  | kept(device: Size, later_routine: Size)
  | restore_put_off(device: Size)
  | repeats(name: Text, timetable: Timetable, without_waits: Bool)
  | skipped(name: Text, due: DueTime, deadline: DueTime)
  | stopped(name: Text)
  | cancelled(routine: Size)

// Something on the agenda, which waits there for its time.
type Work = finish(routine: Size) | health(device: Size, health: Health) | step(routine: Size)

// Within one moment, routines finish, then devices fail or come back, and then steps start.
type Phase = finish | health | step

// Orders the agenda by time, then by Phase, and then by what was asked for first.
type AgendaKey = (Size, Int, Int)

pub type StepCount = Size where it > 0

pub type Progress =
  | waiting  // for its first step
  | running(steps_started: StepCount)
  | done
  | undone(at: Size, cause: Size)
  | cancelled(at: Size)

// An undone routine or a cancelled turn has no slots, and no place in the order.
pub fn Progress.is_dropped(self) -> Bool { self is :undone(_, _) | :cancelled(_) }

// Returns none once the routine has ended, in any way.
fn Progress.steps_started(self) -> Size? {
  match self {
    :waiting => 0
    :running(count) => count
    :done | :undone(_, _) | :cancelled(_) => none
  }
}

pub type Home {
  pub readonly now: Size = 0,
  pub readonly devices: List<Device> = [],
  pub readonly routines: List<Routine> = [],
  pub readonly progress: List<Progress> = [],
  pub readonly repeats: Map<Text, Repeating> = Map(),  // by name, oldest first
  device_numbers: Map<Text, Size> = Map(),
  agenda: SortedMap<AgendaKey, Work> = SortedMap.new(),
  health_changes: Size = 0,
}
  claim @progress.size == @routines.size and @agenda.is_valid()
  claim every _, number in @device_numbers { number < @devices.size }
  claim every routine in @routines { runs_in_sequence(routine.steps) }
  // The devices have the steps of the routines that haven't been dropped, and nothing else.
  claim steps_have_slots(@devices, @routines, @progress)
  claim slots_are_steps(@devices, @routines)
  claim every device in @devices {
    every slot in device.slots { is_live(@progress, slot.routine) }
  }
  // No step has started early, and none is overdue.
  claim keeps_time(@routines, @progress, @now)
  // The clock never passes a turn that hasn't been booked or skipped.
  claim every _, repeating in @repeats {
    repeating.due >= @now
      and every step in repeating.repeat.steps { step.device < @devices.size }
      and every turn in repeating.turns { turn < @routines.size }
  }
  // The agenda has the next work of each routine that hasn't ended, and no other work of a
  // routine's.
  claim every number, progress in @progress {
    if progress.steps_started() is some(count) {
      (key, work) = next_work(@routines[number], number, count)
      @agenda.get(key) == work
    }
  }
  claim every entry in @agenda.entries() {
    entry.key.0 >= @now and match entry.value {
      :health(device, _) => entry.key.1 == Int(Phase.health) and device < @devices.size
      :step(number) | :finish(number) => @progress.get(number)?.steps_started() is some(count)
        and next_work(@routines[number], number, count) == (entry.key, entry.value)
    }
  }

pub fn Home.new() -> Home {
  claim result.is_trouble_free() and result.holds_only_working()

  Home {}
}

pub fn Home.find_device(self, name: Str) -> Size? { @device_numbers.get(name) }

// Returns when something that's been booked or scheduled is next due, or none if nothing is left.
pub fn Home.next_due(self) -> Size? { (try @agenda.first()).key.0 }

// Returns the failures and repairs that are still to come.
pub fn Home.planned_health(self) -> List<Event> {
  var planned = List<Event>()
  for entry in @agenda.iter() {
    :health(device, health) = entry.value else continue
    planned.push(Event {
      at: entry.key.0,
      what: if health is :down { :failed(device) } else { :repaired(device) },
    })
  }

  planned
}

// Makes the change, and then does all that is due. It panics on a change that doesn't suit this
// home, so check what a user asks for first.
pub fn Home.apply(edit self, change: Change) -> List<Event> {
  // Each step starts at the time that it was booked for, and nothing that's due is left waiting.
  claim every event in result { is_on_time(event, @routines) }
  claim if @next_due() is some(time) { time > @now }

  // A change that suits the home is always made.
  claim before reject(_) { not suits(change, old self) }

  // Booked times never move, and a dropped routine never comes back.
  claim follows_from(old self, self, change)
  claim match change {
    :advance(to) => @now == to
    :run_plan(limit) => @now <= limit
    else => @now == old @now
  }

  // A repeat's turns are taken in order, each once and never early, and the clock waits for each.
  claim takes_turns_in_order(old self, @repeats, change)
  claim if @now > old @now {
    every _, repeating in @repeats { @now <= repeating.due - 86_400 }
  }

  // A stop cancels just its repeat's turns that haven't started, and they never do start.
  claim cancels_just(turns_stopped_by(change, old @repeats), old @progress, @progress)
  claim every event in result { is_not_cancelled(event.what, @progress) }

  // Until a device is told to fail, no routine is undone.
  claim if (old self).is_trouble_free() and change is not :set_health(_, :down, _) {
    @is_trouble_free()
  }

  // No routine goes on with a step whose device has failed.
  claim if (old self).holds_only_working() { @holds_only_working() }

  // A device's first setting, which an undo may go back to, is always the one it was added with.
  claim keeps_first_settings(old @devices, @devices)
  claim if change is :add_device(_, setting) { @devices.get(old @devices.size)?.initial == setting }

  var events = List<Event>(), until = @now
  match change {
    :add_device(name, setting) => events.push(@event(:added(@add_device(name, setting))))
    :book(routine) => events.push(@event(:booked(@book(routine))))
    :set_health(device, health, at) => @schedule_health(device, health, at)
    :advance(to) | :run_plan(to) => until = to
    :start_repeat(repeat) => events.push(@event(@start_repeat(repeat)))
    :book_turn(routine) => events.push(@event(:booked(@book_turn(routine))))
    :skip_turn(name) => events.push(@event(@skip_turn(name)))
    :stop_repeat(name) => for what in @stop_repeat(name) { events.push(@event(what)) }
  }

  if until < @now { reject("the clock only moves forward") }
  if until > @now and @repeats.any((_, repeating) => repeating.booking_time() < until) {
    reject("the clock waits for each turn to be booked or skipped")
  }

  events.append(@carry_out_until(until))

  // If the plan has run out, `run_plan` leaves the clock at the last work that was done.
  stops_early = change is :run_plan(_) and @next_due() is none
  if not stops_early { @move_clock(until) }
  events
}

// Does all the work that's due by `until`, and leaves the clock at the last of it.
fn Home.carry_out_until(edit self, until: Size) -> List<Event> {
  proved require @now <= until and every _, repeating in @repeats { until <= repeating.due }
  claim old @now <= @now <= until and if @next_due() is some(time) { time > until }
  claim @routines == old @routines and identical(@repeats, old @repeats)
  claim revives_none(old @progress, @progress) and cancels_just([], old @progress, @progress)
  claim every event in result { is_on_time(event, @routines) }
  claim every event in result { is_not_cancelled(event.what, @progress) }
  claim if (old self).is_trouble_free() { @is_trouble_free() }
  claim if (old self).holds_only_working() { @holds_only_working() }
  claim keeps_first_settings(old @devices, @devices)

  var events = List<Event>()
  while @next_due() is some(time) and time <= until {
    invariant every event in events { is_on_time(event, @routines) }
    invariant every event in events { is_not_cancelled(event.what, @progress) }

    @move_clock(time)
    for what in @carry_out_next() { events.push(@event(what)) }
  }

  events
}

// Panics on a change that breaks the rule. Commands are proved not to make one.
fn reject(rule: Str) -> never { panic("a change doesn't suit the home: {rule}") }

fn Home.move_clock(edit self, to: Size) {
  proved require @now <= to and if @next_due() is some(time) { to <= time }
  proved require every _, repeating in @repeats { to <= repeating.due }

  @now = to
}

fn Home.event(self, take what: Happening) -> Event { Event { at: @now, what } }

fn Home.add_device(edit self, name: Str, setting: Str) -> Size {
  if @device_numbers.has(name) { reject("each device has its own name") }

  number = @devices.size
  @device_numbers[name] = number
  @devices.push(Device(name, setting))
  number
}

fn Home.book(edit self, routine: Routine) -> Size {
  claim before reject(_) { not suits(:book(routine), old self) }

  if routine.start() < @now or not routine.is_in_sequence() {
    reject("steps are booked in order, from now on")
  }

  prove if suits(:book(routine), self) { has_gaps_for(@devices, routine.steps) }
  number = @routines.size
  reserve_slots(edit @devices, number, routine.steps)
  @routines.push(routine)
  @progress.push(:waiting)
  (key, work) = next_work(routine, number, 0)
  _ = @agenda.put(key, work)
  number
}

fn reserve_slots(edit devices: List<Device>, routine: Size, steps: [TimedStep]) {
  proved require runs_in_sequence(steps)
  claim before reject(_) { not has_gaps_for(old devices, steps) }
  claim devices.size == old devices.size and keeps_first_settings(old devices, devices)
  claim every number, was in old devices { devices[number].is_down == was.is_down }
  claim every step in steps {
    step.device < devices.size and devices[step.device].has_queued(step.slot(routine))
  }

  claim every number, was in old devices {
    every slot: Slot {
      devices[number].has_started(slot) == was.has_started(slot)
        and devices[number].has_queued(slot)
          == (was.has_queued(slot)
            or any step in steps { step.device == number and step.slot(routine) == slot })
    }
  }

  for at, step in steps {
    invariant if has_gaps_for(old devices, steps) { has_gaps_for(devices, steps[at..]) }

    if step.device >= devices.size or not devices[step.device].reserve(step.slot(routine)) {
      reject("steps are booked in gaps")
    }
  }
}

fn Home.schedule_health(edit self, device: Size, health: Health, at: Size) {
  if device >= @devices.size or at < @now {
    reject("only a real device can fail, and not in the past")
  }

  _ = @agenda.put((at, Int(Phase.health), @health_changes), :health(device, health))
  @health_changes += 1
}

fn Home.start_repeat(edit self, repeat: Repeat) -> Happening {
  if @repeats.has(repeat.name) or repeat.steps.any(step => step.device >= @devices.size) {
    reject("a repeat has its own name, and uses real devices")
  }

  @repeats[repeat.name] = Repeating { repeat, due: repeat.timetable.first_from(@now) }
  :repeats(repeat.name, repeat.timetable, repeat.without_waits)
}

fn Home.book_turn(edit self, routine: Routine) -> Size {
  if not @awaits_turn(routine.name) or not @repeats[routine.name].allows(routine) {
    reject("a turn is booked in its time, and runs between its due time and the next")
  }

  number = @book(routine)
  edit repeating = @repeats[routine.name]
  repeating.due = repeating.deadline()
  repeating.turns.push(number)
  number
}

fn Home.skip_turn(edit self, name: Str) -> Happening {
  if not @awaits_turn(name) { reject("a turn is skipped in its time") }

  edit repeating = @repeats[name]
  skipped = repeating.due
  repeating.due = repeating.deadline()
  :skipped(name, skipped, repeating.due)
}

// The time has come to book or skip this repeat's next turn.
fn Home.awaits_turn(self, name: Str) -> Bool {
  @repeats.get(name) is some(repeating) and repeating.booking_time() <= @now
}

fn Home.stop_repeat(edit self, name: Str) -> List<Happening> {
  claim before reject(_) { not (old @repeats).has(name) }
  claim not @repeats.has(name)
  claim every other: Text {
    other == name or @repeats.get(other) == (old @repeats).get(other)
  }

  claim (old @repeats).get(name) is some(stopped) and has_cancelled(stopped.turns, old self, self)
  claim every what in result { what is not :set(_, _) }

  if not @repeats.has(name) { reject("only a repeat can be stopped") }

  turns = copy @repeats[name].turns
  @repeats.retain((other, _) => other != name)
  var happened: List<Happening> = [:stopped(name)]
  for at, turn in turns {
    invariant has_cancelled(turns[..at], old self, self)

    if @progress[turn] is not :waiting { continue }
    @cancel(turn)
    happened.push(:cancelled(turn))
  }

  happened
}

// Frees the slots of a routine that hasn't started. It has set nothing, so nothing is restored.
fn Home.cancel(edit self, routine: Size) {
  proved require @progress.get(routine) is some(:waiting)
  claim @progress == (old @progress).with_item_at(routine, :cancelled(@now))
  claim only_drops_queued(old self, self)

  (key, _) = next_work(@routines[routine], routine, 0)
  _ = @agenda.remove(key)
  @progress[routine] = :cancelled(@now)
  drop_from_devices(edit @devices, routine, @routines[routine].steps)
}

// Returns what a routine does next, and when.
fn next_work(routine: Routine, number: Size, steps_started: Size) -> (AgendaKey, Work) {
  if routine.steps.get(steps_started) is some(step) {
    ((step.start, Int(Phase.step), number), :step(number))
  } else {
    ((routine.end(), Int(Phase.finish), number), :finish(number))
  }
}

fn Home.steps_started(self, routine: Size) -> Size {
  proved require @progress.get(routine) is some(:waiting | :running(_))

  @progress[routine].steps_started() else panic("the routine hasn't ended")
}

// Does the first work on the agenda, and takes it off.
fn Home.carry_out_next(edit self) -> List<Happening> {
  proved require @next_due() == @now
  claim @now == old @now and @routines == old @routines
  claim revives_none(old @progress, @progress) and cancels_just([], old @progress, @progress)
  claim every what in result { is_on_time(Event { at: @now, what }, @routines) }
  claim every what in result { is_not_cancelled(what, @progress) }
  claim if (old self).is_trouble_free() { @is_trouble_free() }
  claim if (old self).holds_only_working() { @holds_only_working() }
  claim keeps_first_settings(old @devices, @devices)

  entry = copy @agenda.first() else panic("something is due")
  match entry.value {
    :finish(routine) => {
      _ = @agenda.pop_first()
      @progress[routine] = :done
      [:finished(routine)]
    }
    :health(device, health) => {
      _ = @agenda.pop_first()
      if health is :down { @break_down(device) } else { @repair(device) }
    }
    :step(routine) => @start_step(routine)
  }
}

fn Home.start_step(edit self, routine: Size) -> List<Happening> {
  proved require @agenda.first() is some(entry)
    and entry.key.0 == @now
    and entry.value == :step(routine)
  claim revives_none(old @progress, @progress) and cancels_just([], old @progress, @progress)
  claim every what in result { is_on_time(Event { at: @now, what }, @routines) }
  claim every what in result { is_not_cancelled(what, @progress) }
  claim if (old self).is_trouble_free() { @is_trouble_free() }
  claim if (old self).holds_only_working() { @holds_only_working() }

  step = @steps_started(routine)
  device = @routines[routine].steps[step].device
  if @devices[device].is_down { return @abort(routine, device) }

  // No other slot is overdue, so this step's is at the front of the queue.
  prove @devices[device].started < @devices[device].slots.size
    and @devices[device].slots[@devices[device].started]
      == @routines[routine].steps[step].slot(routine)
  @devices[device].start_next()
  @progress[routine] = :running(step + 1)
  _ = @agenda.pop_first()
  (key, work) = next_work(@routines[routine], routine, step + 1)
  _ = @agenda.put(key, work)
  [:set(routine, step)]
}

fn Home.break_down(edit self, device: Size) -> List<Happening> {
  proved require device < @devices.size
  claim revives_none(old @progress, @progress) and cancels_just([], old @progress, @progress)
  claim every what in result { what is not :set(_, _) }
  claim if (old self).holds_only_working() { @holds_only_working() }

  if @devices[device].is_down { return [] }

  prove every at in 0..@devices[device].started { @devices[device].slots[at].start <= @now }
  @devices[device].break_down()
  var happened: List<Happening> = [:failed(device)]
  if @devices[device].holder(@now) is some(routine) { happened.append(@abort(routine, device)) }
  happened
}

fn Home.repair(edit self, number: Size) -> List<Happening> {
  proved require number < @devices.size

  edit device = @devices[number]
  if not device.is_down { return [] }

  stuck_at = copy device.setting
  device.repair()
  var happened: List<Happening> = [:repaired(number)]
  if device.setting != stuck_at { happened.push(:restored(number, device.setting)) }
  happened
}

// Ends a routine because the device `cause` is down, and undoes it everywhere.
fn Home.abort(edit self, routine: Size, cause: Size) -> List<Happening> {
  // A routine is only undone for a device that's down, and that it has a step on at this moment.
  proved require cause < @devices.size and @devices[cause].is_down
  proved require @progress.get(routine) is some(:waiting | :running(_))
    and any step in @routines[routine].steps {
      step.device == cause and step.start <= @now < step.end
    }

  // A device that a later routine has set keeps that setting.
  claim keeps_later_settings(old @devices, @devices, routine)

  // None of its devices keeps a version or a queued slot of the routine's.
  claim every step in (old @routines)[routine].steps { is_rid_of(@devices[step.device], routine) }

  started = @steps_started(routine)
  (key, _) = next_work(@routines[routine], routine, started)
  _ = @agenda.remove(key)
  @progress[routine] = :undone(@now, cause)

  // Only the devices that the routine had set are reported on, in the order that it first set them.
  last_to_set = last_setters(@devices, @routines[routine].steps[..started])
  drop_from_devices(edit @devices, routine, @routines[routine].steps)
  [:undone(routine, cause)] + undo_report(@devices, routine, last_to_set)
}

// For each device that these steps have set, the routine whose version is the latest.
fn last_setters(devices: [Device], started: [TimedStep]) -> Map<Size, Size> {
  Map.of(started, step => {
    latest = devices[step.device].versions().last() else panic("a step has set the device")
    (step.device, latest.routine)
  })
}

// Says what became of each device that `undone` had set, given who had set it last before the undo.
fn undo_report(devices: [Device], undone: Size, last_to_set: Map<Size, Size>) -> List<Happening> {
  claim every what in result { what is not :set(_, _) }

  var happened = List<Happening>()
  for device, last in last_to_set {
    happened.push(
      if last != undone {
        :kept(device, last)
      } else if devices[device].is_down {
        :restore_put_off(device)
      } else {
        :restored(device, devices[device].setting)
      }
    )
  }

  happened
}

// Takes an undone routine or a cancelled turn off each device that its steps use.
fn drop_from_devices(edit devices: List<Device>, routine: Size, steps: [TimedStep]) {
  proved require runs_in_sequence(steps)
  proved require every number, device in devices {
    every slot in device.slots {
      if slot.routine == routine {
        any step in steps { step.device == number and step.slot(routine) == slot }
      }
    }
  }

  claim keeps_later_settings(old devices, devices, routine)
  claim keeps_first_settings(old devices, devices)
  claim every number, was in old devices { devices[number].is_down == was.is_down }
  claim every number, was in old devices {
    if any step in steps { step.device == number } {
      drops(was, devices[number], routine)
    } else {
      devices[number] == was
    }
  }

  used = Set.of(steps.map(step => step.device))
  for number in used {
    invariant keeps_later_settings(old devices, devices, routine)
    invariant every other, was in old devices {
      if used.has(other) and not _rest.has(other) {
        drops(was, devices[other], routine)
      } else {
        devices[other] == was
      }
    }

    first = steps.first_where(step => step.device == number) else panic("a step uses the device")
    last = steps.last_where(step => step.device == number) else panic("a step uses the device")
    devices[number].drop_routine(routine, first.start, last.end)
  }
}
