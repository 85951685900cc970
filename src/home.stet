// The engine's whole state, and the changes that can be made to it. The same changes always give
// the same home, so replaying them brings back the plan, the versions and the clock.
import bytes { Bytes }
import sorted { SortedMap }
import ./device { Device, Slot }
import ./routine { Routine }

pub type Health = up | down

pub type Change =
  | add_device(name: Text, setting: Text)
  | book(Routine)
  | set_health(device: Size, health: Health, at: Size)
  | advance(to: Size)
  | run_plan(limit: Size)  // Like advance, but the clock stops early if the plan runs out.

pub Change is Bytes { is_saved = true }

// Something that happened in the home.
pub data Event { at: Size, what: Happening }

pub type Happening =
  | added(device: Size)
  | booked(routine: Size)
  | set(routine: Size, step: Size)
  | finished(routine: Size)
  | failed(device: Size)
  | repaired(device: Size)
  | undone(routine: Size, cause: Size)
  | restored(device: Size, setting: Text)
  | kept(device: Size, later_routine: Size)
  | restore_put_off(device: Size)

// Work that waits for its time.
type Due = finish(routine: Size) | health(device: Size, health: Health) | step(routine: Size)

// Within one moment, routines finish, then devices fail or come back, and then steps start.
type Phase = finish | health | step

// Orders the agenda by time, then by Phase, and then by what was asked for first.
type Turn = (Size, Int, Int)

pub type Progress = running(steps_started: Size) | done | undone(at: Size, cause: Size)

pub type Home {
  pub readonly now: Size = 0,
  pub readonly devices: List<Device> = [],
  pub readonly routines: List<Routine> = [],
  pub readonly progress: List<Progress> = [],
  device_numbers: Map<Text, Size> = Map(),
  agenda: SortedMap<Turn, Due> = SortedMap.new(),
  health_changes: Size = 0,
}

pub fn Home.new() -> Home { Home {} }

pub fn Home.find_device(self, name: Str) -> Size? { @device_numbers.get(name) }

// Returns when something is next due, or none if the plan has run out.
pub fn Home.next_due(self) -> Size? { (try @agenda.first()).key.0 }

// Returns the failures and repairs that are still to come.
pub fn Home.planned_health(self) -> List<Event> {
  var planned = List<Event>()
  for entry in @agenda.iter() {
    :health(device, health) = entry.value else continue
    planned.push(Event {
      at: entry.key.0,
      what: if health is :down { :failed(device) } else { :repaired(device) },
    })
  }

  planned
}

// Makes the change, and then does all that is due. It panics on a change that doesn't suit this
// home, so check what a user asks for first.
pub fn Home.apply(edit self, change: Change) -> List<Event> {
  var events = List<Event>(), until = @now
  match change {
    :add_device(name, setting) => events.push(@event(:added(@add_device(name, setting))))
    :book(routine) => events.push(@event(:booked(@book(routine))))
    :set_health(device, health, at) => @schedule_health(device, health, at)
    :advance(to) | :run_plan(to) => until = to
  }

  if until < @now { panic("the clock only moves forward") }
  while @next_due() is some(time) and time <= until {
    entry = @agenda.pop_first() else panic("something is due")
    @now = time
    for what in @carry_out(entry.value) { events.push(@event(what)) }
  }

  if change is :advance(_) or @next_due() is not none { @now = until }
  events
}

fn Home.event(self, take what: Happening) -> Event { Event { at: @now, what } }

fn Home.add_device(edit self, name: Str, setting: Str) -> Size {
  require not @device_numbers.has(name)

  number = @devices.size
  @device_numbers[name] = number
  @devices.push(Device(name, setting))
  number
}

fn Home.book(edit self, routine: Routine) -> Size {
  require routine.start() >= @now

  number = @routines.size
  for step in routine.steps {
    slot = Slot { routine: number, setting: step.setting, start: step.start, end: step.end }
    if not @devices[step.device].reserve(slot) { panic("the planner only uses gaps") }
  }

  @routines.push(routine)
  @progress.push(:running(0))
  @schedule_next(number, 0)
  number
}

fn Home.schedule_health(edit self, device: Size, health: Health, at: Size) {
  require device < @devices.size and at >= @now

  _ = @agenda.put((at, Int(Phase.health), @health_changes), :health(device, health))
  @health_changes += 1
}

// Returns what a routine does next, and when.
fn Home.next_work(self, routine: Size, steps_started: Size) -> (Turn, Due) {
  if @routines[routine].steps.get(steps_started) is some(step) {
    ((step.start, Int(Phase.step), routine), :step(routine))
  } else {
    ((@routines[routine].end(), Int(Phase.finish), routine), :finish(routine))
  }
}

fn Home.schedule_next(edit self, routine: Size, steps_started: Size) {
  (turn, due) = @next_work(routine, steps_started)
  _ = @agenda.put(turn, due)
}

fn Home.steps_started(self, routine: Size) -> Size {
  :running(count) = @progress[routine] else panic("the routine hasn't ended")
  count
}

fn Home.carry_out(edit self, due: Due) -> List<Happening> {
  match due {
    :finish(routine) => {
      @progress[routine] = :done
      [:finished(routine)]
    }
    :health(device, :down) => @break_down(device)
    :health(device, :up) => @repair(device)
    :step(routine) => @start_step(routine)
  }
}

fn Home.start_step(edit self, routine: Size) -> List<Happening> {
  step = @steps_started(routine)
  device = @routines[routine].steps[step].device
  if @devices[device].is_down { return @abort(routine, device) }

  @devices[device].start_next()
  @progress[routine] = :running(step + 1)
  @schedule_next(routine, step + 1)
  [:set(routine, step)]
}

fn Home.break_down(edit self, device: Size) -> List<Happening> {
  if @devices[device].is_down { return [] }

  @devices[device].break_down()
  var happened: List<Happening> = [:failed(device)]
  if @devices[device].holder(@now) is some(routine) { happened.append(@abort(routine, device)) }
  happened
}

fn Home.repair(edit self, number: Size) -> List<Happening> {
  edit device = @devices[number]
  if not device.is_down { return [] }

  stuck_at = copy device.setting
  device.repair()
  var happened: List<Happening> = [:repaired(number)]
  if device.setting != stuck_at { happened.push(:restored(number, device.setting)) }
  happened
}

// Ends a routine because the device `cause` is down, and undoes it everywhere.
fn Home.abort(edit self, routine: Size, cause: Size) -> List<Happening> {
  // A device that a later routine has set keeps that setting.
  claim keeps_later_settings(old @devices, @devices, routine)

  // None of its devices keeps a version or a queued slot of the routine's.
  claim every step in (old @routines)[routine].steps { is_rid_of(@devices[step.device], routine) }

  (turn, _) = @next_work(routine, @steps_started(routine))
  _ = @agenda.remove(turn)
  @progress[routine] = :undone(@now, cause)

  var happened: List<Happening> = [:undone(routine, cause)]
  used = Set.of(@routines[routine].steps.map(step => step.device))
  for number in used {
    invariant @devices.size == old @devices.size
    invariant every other, was in old @devices {
      if _rest.has(other) { @devices[other] == was }
    }

    invariant keeps_later_settings(old @devices, @devices, routine)
    invariant every other in used {
      _rest.has(other) or (other < @devices.size and is_rid_of(@devices[other], routine))
    }

    edit device = @devices[number]
    has_set = device.versions().any(version => version.routine == routine)
    last_to_set = device.versions().last()?.routine
    device.undo(routine)
    if not has_set { continue }
    happened.push(
      if last_to_set is some(later) and later != routine {
        :kept(number, later)
      } else if device.is_down {
        :restore_put_off(number)
      } else {
        :restored(number, device.setting)
      }
    )
  }

  happened
}

spec fn keeps_later_settings(before: [Device], after: [Device], undone: Size) -> Bool {
  after.size == before.size and every number, was in before {
    if was.started > 0 and was.slots[was.started - 1].routine != undone {
      after[number].setting == was.setting
    }
  }
}

spec fn is_rid_of(device: Device, routine: Size) -> Bool {
  every slot in device.slots { slot.routine != routine }
}
