// The engine's whole state, and the changes that can be made to it. The same changes always give
// the same home, so replaying them brings back the plan, the versions and the clock.
import sorted { SortedMap }
import ./device { Device, Slot }
import ./routine { Routine }

pub type Change = add_device(name: Text, setting: Text) | book(Routine) | advance(to: Size)

// Something that happened in the home.
pub data Event { at: Size, what: Happening }

pub type Happening =
  | added(device: Size)
  | booked(routine: Size)
  | set(routine: Size, step: Size)
  | finished(routine: Size)

// Work that waits for its time.
type Due = finish(routine: Size) | step(routine: Size)

// A time, and then what orders the work that's due at that time.
type Turn = (Size, Int, Int)

pub type Progress = running(steps_started: Size) | done

pub type Home {
  pub readonly now: Size = 0,
  pub readonly devices: List<Device> = [],
  pub readonly routines: List<Routine> = [],
  pub readonly progress: List<Progress> = [],
  device_numbers: Map<Text, Size> = Map(),
  agenda: SortedMap<Turn, Due> = SortedMap.new(),
}

pub fn Home.new() -> Home { Home {} }

pub fn Home.find_device(self, name: Str) -> Size? { @device_numbers.get(name) }

// Returns when something is next due, or none if the plan has run out.
pub fn Home.next_due(self) -> Size? { (try @agenda.first()).key.0 }

// Makes the change, and then does all that is due. It panics on a change that doesn't suit this
// home, so check what a user asks for first.
pub fn Home.apply(edit self, change: Change) -> List<Event> {
  var events = List<Event>(), until = @now
  match change {
    :add_device(name, setting) => events.push(@event(:added(@add_device(name, setting))))
    :book(routine) => events.push(@event(:booked(@book(routine))))
    :advance(to) => until = to
  }

  if until < @now { panic("the clock only moves forward") }
  while @next_due() is some(time) and time <= until {
    entry = @agenda.pop_first() else panic("something is due")
    @now = time
    for what in @carry_out(entry.value) { events.push(@event(what)) }
  }

  @now = until
  events
}

fn Home.event(self, take what: Happening) -> Event { Event { at: @now, what } }

fn Home.add_device(edit self, name: Str, setting: Str) -> Size {
  require not @device_numbers.has(name)

  number = @devices.size
  @device_numbers[name] = number
  @devices.push(Device(name, setting))
  number
}

fn Home.book(edit self, routine: Routine) -> Size {
  require routine.start() >= @now

  number = @routines.size
  for step in routine.steps {
    slot = Slot { routine: number, setting: step.setting, start: step.start, end: step.end }
    if not @devices[step.device].reserve(slot) { panic("the planner only uses gaps") }
  }

  @routines.push(routine)
  @progress.push(:running(0))
  @schedule_next(number, 0)
  number
}

// Returns what a routine does next, and when. At any moment, routines finish before steps start.
fn Home.next_work(self, routine: Size, steps_started: Size) -> (Turn, Due) {
  if @routines[routine].steps.get(steps_started) is some(step) {
    ((step.start, 2, routine), :step(routine))
  } else {
    ((@routines[routine].end(), 0, routine), :finish(routine))
  }
}

fn Home.schedule_next(edit self, routine: Size, steps_started: Size) {
  (turn, due) = @next_work(routine, steps_started)
  _ = @agenda.put(turn, due)
}

fn Home.steps_started(self, routine: Size) -> Size {
  :running(count) = @progress[routine] else panic("the routine hasn't ended")
  count
}

fn Home.carry_out(edit self, due: Due) -> List<Happening> {
  match due {
    :finish(routine) => {
      @progress[routine] = :done
      [:finished(routine)]
    }
    :step(routine) => @start_step(routine)
  }
}

fn Home.start_step(edit self, routine: Size) -> List<Happening> {
  step = @steps_started(routine)
  device = @routines[routine].steps[step].device
  @devices[device].start_next()
  @progress[routine] = :running(step + 1)
  @schedule_next(routine, step + 1)
  [:set(routine, step)]
}
