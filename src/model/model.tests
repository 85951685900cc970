// A slow model of the engine, which in_memory.tests and command.tests compare it with. The model
// borrows the engine's plain data types, but calls none of its code. It has no queues: it moves a
// tick at a time, and keeps one list of all writes.
import ../home { Event, Happening }
import ../routine { Request, Step }
import ../timetable { Timetable }
import ./actions { Action, SomeDays, TickOfDay, Wants }
import ./placing { Hold }

pub const day = 86_400

// A failure undoes a routine, and a stop cancels a turn that hasn't written anything yet.
pub type Fate = unfinished | done | undone | cancelled

// A routine or a turn that has been booked.
pub data Run { name: Text, holds: List<Hold>, fate: Fate = :unfinished }

fn Run.is_dropped(self) -> Bool { @fate is :undone | :cancelled }

pub data Repeat {
  name: Text,
  timetable: Timetable,
  steps: List<Step>,
  without_waits: Bool,
  runs: List<Int> = [],
}

pub data Fault { device: Int, is_down: Bool, at: Int }

pub data Model {
  tick: Int,  // Every time is a multiple of this many seconds.
  now: Int = 0,
  runs: List<Run> = [],
  repeats: List<Repeat> = [],
  faults: List<Fault> = [],
  writes: List<(Int, Hold)> = [],
  is_down: [Bool; 4] = [false; 4],
  shown: List<Text> = ["off", "off", "off", "off"],
  history: List<Event> = [],
}

// Starts with four devices that are off.
pub fn Model.new(tick: Int) -> Model {
  var model = Model { tick }
  for device in 0..4 { model.report(:added(device)) }
  model
}

fn Model.report(edit self, what: Happening) { @history.push(Event { at: @now, what }) }

fn Model.place(self, not_before: Int, steps: [Step], without_waits: Bool) -> List<Hold> {
  booked = @runs.filter(run => not run.is_dropped()).map(run => copy run.holds)
  placing.place(Request { name: "any", not_before, steps, without_waits }, booked, @tick)
}

// Returns the routine that set the device last, of those that haven't been undone, and its setting.
fn Model.latest_write(self, device: Int) -> (Int, Text)? {
  (run, hold) = try @writes.last_where(
    ((run, hold)) => hold.device == device and @runs[run].fate is not :undone
  )
  (run, hold.setting)
}

fn Model.refresh(edit self) {
  for device in 0..4 {
    if @is_down[device] { continue }
    @shown[device] = if @latest_write(device) is some((_, setting)) { setting } else { "off" }
  }
}

// Reports on each device that the routine had set, in the order that it first set them.
fn Model.undo(edit self, run: Int, cause: Int) {
  last_to_set = List.filled_by(4, device => @latest_write(device).map(write => write.0))
  @runs[run].fate = :undone
  @refresh()
  @report(:undone(run, cause))

  var touched = List<Int>()
  for (writer, hold) in @writes {
    if writer == run { touched.push_unique(hold.device) }
  }

  for device in touched {
    if last_to_set[device] is some(later) and later != run {
      @report(:kept(device, later))
    } else if @is_down[device] {
      @report(:restore_put_off(device))
    } else {
      @report(:restored(device, @shown[device]))
    }
  }
}

fn Model.suffer(edit self, fault: Fault) {
  if @is_down[fault.device] == fault.is_down { return }

  @is_down[fault.device] = fault.is_down
  @report(if fault.is_down { :failed(fault.device) } else { :repaired(fault.device) })
  for (run, hold) in copy @writes {
    if @is_down[hold.device] and @now < hold.to and @runs[run].fate is not :undone {
      @undo(run, hold.device)
    }
  }

  stuck_at = copy @shown[fault.device]
  @refresh()
  if @shown[fault.device] != stuck_at { @report(:restored(fault.device, @shown[fault.device])) }
}

// Does whatever is due at this moment and hasn't been done, apart from booking turns.
fn Model.settle(edit self) {
  for number in 0..@runs.size {
    edit run = @runs[number]
    if run.fate is not :unfinished or run.holds.any(hold => hold.to > @now) { continue }
    run.fate = :done
    @report(:finished(number))
  }

  for fault in @faults.filter(fault => fault.at == @now) { @suffer(fault) }
  @faults = @faults.filter(fault => fault.at > @now)

  for run in 0..@runs.size {
    step = @runs[run].holds.find_where(hold => hold.from == @now) else continue
    hold = copy @runs[run].holds[step]
    if @runs[run].is_dropped() or @writes.has((run, hold)) { continue }
    if @is_down[hold.device] {
      @undo(run, hold.device)
    } else {
      @writes.push((run, hold))
      @refresh()
      @report(:set(run, step))
    }
  }
}

fn Model.has_work(self) -> Bool {
  not @faults.is_empty() or @runs.any(run => run.fate is :unfinished)
}

fn is_due(timetable: Timetable, at: Int) -> Bool {
  names: [Str] = ["mon", "tue", "wed", "thu", "fri", "sat", "sun"]
  at % day == timetable.time_of_day and match timetable.days {
    :daily => true
    :weekly(days) => days.any(weekday => weekday.name == names[at / day % 7])
  }
}

fn next_due(timetable: Timetable, due: Int) -> Int {
  var next = due + day
  while not is_due(timetable, next) { next += day }
  next
}

fn Model.book(edit self, name: Str, holds: List<Hold>) {
  @report(:booked(@runs.size))
  @runs.push(Run { name, holds })
  @settle()
}

// Books or skips the repeat's turn, if it has one at this time.
fn Model.offer_turn(edit self, number: Int, due: Int) {
  Repeat { name, timetable, steps, without_waits, .. } = copy @repeats[number]
  if not is_due(timetable, due) { return }

  holds = @place(due, steps, without_waits)
  next = next_due(timetable, due)
  if holds.any(hold => hold.to > next) {
    @report(:skipped(name, due, next))
  } else {
    @repeats[number].runs.push(@runs.size)
    @book(name, holds)
  }
}

fn Model.pass_tick(edit self) {
  @now += @tick
  @settle()
  for number in 0..@repeats.size { @offer_turn(number, @now + day) }
}

// Returns false if it's refused.
fn Model.start_repeat(edit self, repeat: Repeat) -> Bool {
  if @repeats.any(other => other.name == repeat.name) { return false }
  for due in 0..7 * day by @tick {
    if is_due(repeat.timetable, due)
        and due + repeat.steps.sum(step => step.duration) > next_due(repeat.timetable, due) {
      return false
    }
  }

  @report(:repeats(repeat.name, repeat.timetable, repeat.without_waits))
  @repeats.push(repeat)
  now = @now
  for due in now..=now + day by @tick { @offer_turn(@repeats.size - 1, due) }
  true
}

// Returns false if it's refused.
fn Model.stop_repeat(edit self, name: Str) -> Bool {
  repeat = @repeats.remove(@repeats.find_where(repeat => repeat.name == name) else return false)
  @report(:stopped(name))
  for run in repeat.runs {
    if @runs[run].is_dropped() or @writes.any(write => write.0 == run) { continue }
    @runs[run].fate = :cancelled
    @report(:cancelled(run))
  }

  true
}

// Every step of every routine has a setting of its own, so a device shows who set it.
pub fn Model.steps_for(self, wants: Wants) -> List<Step> {
  List.filled_by(wants.size, i => Step {
    device: wants[i].device,
    setting: "v{@history.size}.{i}",
    duration: wants[i].length * @tick,
  })
}

pub fn Model.timetable_for(self, days: SomeDays, ticks: TickOfDay) -> Timetable {
  Timetable {
    days: if days.is_empty() { :daily } else { :weekly(days) },
    time_of_day: ticks * @tick,
  }
}

// Returns false if the action is refused.
pub fn Model.act(edit self, action: Action) -> Bool {
  match action {
    :submit(delay, wants, without_waits) =>
      @book("any", @place(@now + delay * @tick, @steps_for(wants), without_waits))
    :break_down(device, delay) | :repair(device, delay) => {
      @faults.push(Fault { device, is_down: action is :break_down(_, _), at: @now + delay * @tick })
      @settle()
    }
    :pass(ticks) => for _ in 0..ticks { @pass_tick() }
    :run_out => {
      if not @repeats.is_empty() { return false }
      while @has_work() { @pass_tick() }
    }
    :repeat(name, days, ticks, wants, without_waits) => {
      if Set.of(days).size < days.size { return false }
      timetable = @timetable_for(days, ticks)
      steps = @steps_for(wants)
      return @start_repeat(Repeat { name: name.name, timetable, steps, without_waits })
    }
    :stop(name) => return @stop_repeat(name.name)
  }

  true
}
