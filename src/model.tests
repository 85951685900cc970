// Compares the engine with a slow model that calls none of its code. The model has no queues. It
// moves a tick at a time, and keeps one list of all writes.
import random
import server/scenarios { CommandResult, power_loss, run_command }
import ./fixtures { settings, small_home }
import ./home { Change, Event, Happening, Home }
import ./main
import ./model/placing { Hold }
import ./order
import ./planner
import ./routine { Request, Routine, Step }
import ./times { end_of_clock }
import ./timetable { Timetable, Weekday }

type DeviceNumber = Int where 0 <= it <= 3
type Length = Int where 1 <= it <= 6
type Delay = Int where 0 <= it <= 12

data Want { device: DeviceNumber, length: Length }

type Fate = unfinished | done | undone | cancelled

data Run { name: Text, holds: List<Hold>, fate: Fate = :unfinished }

fn Run.is_dropped(self) -> Bool { @fate is :undone | :cancelled }

data Repeat {
  name: Text,
  timetable: Timetable,
  steps: List<Step>,
  without_waits: Bool,
  runs: List<Int> = [],
}

data Fault { device: Int, is_down: Bool, at: Int }

type Model {
  tick: Int,  // Every time is a multiple of this many seconds.
  now: Int = 0,
  runs: List<Run> = [],
  repeats: List<Repeat> = [],
  faults: List<Fault> = [],
  writes: List<(Int, Hold)> = [],
  is_down: [Bool; 4] = [false; 4],
  shown: List<Text> = ["off", "off", "off", "off"],
  history: List<Event> = [],
}

// Starts with four devices that are off.
fn Model.new(tick: Int) -> Model {
  var model = Model { tick }
  for device in 0..4 { model.report(:added(device)) }
  model
}

fn Model.report(edit self, what: Happening) { @history.push(Event { at: @now, what }) }

fn Model.place(self, not_before: Int, steps: [Step], without_waits: Bool) -> List<Hold> {
  booked = @runs.filter(run => not run.is_dropped()).map(run => copy run.holds)
  placing.place(Request { name: "any", not_before, steps, without_waits }, booked, @tick)
}

// Returns the routine that set the device last, of those that haven't been undone, and its setting.
fn Model.latest_write(self, device: Int) -> (Int, Text)? {
  (run, hold) = try @writes.last_where(
    ((run, hold)) => hold.device == device and @runs[run].fate is not :undone
  )
  (run, hold.setting)
}

fn Model.refresh(edit self) {
  for device in 0..4 {
    if @is_down[device] { continue }
    @shown[device] = if @latest_write(device) is some((_, setting)) { setting } else { "off" }
  }
}

// Reports on each device that the routine had set, in the order that it first set them.
fn Model.undo(edit self, run: Int, cause: Int) {
  last_to_set = List.filled_by(4, device => @latest_write(device).map(write => write.0))
  @runs[run].fate = :undone
  @refresh()
  @report(:undone(run, cause))

  var touched = List<Int>()
  for (writer, hold) in @writes {
    if writer == run { touched.push_unique(hold.device) }
  }

  for device in touched {
    if last_to_set[device] is some(later) and later != run {
      @report(:kept(device, later))
    } else if @is_down[device] {
      @report(:restore_put_off(device))
    } else {
      @report(:restored(device, @shown[device]))
    }
  }
}

fn Model.suffer(edit self, fault: Fault) {
  if @is_down[fault.device] == fault.is_down { return }

  @is_down[fault.device] = fault.is_down
  @report(if fault.is_down { :failed(fault.device) } else { :repaired(fault.device) })
  for (run, hold) in copy @writes {
    if @is_down[hold.device] and @now < hold.to and @runs[run].fate is not :undone {
      @undo(run, hold.device)
    }
  }

  stuck_at = copy @shown[fault.device]
  @refresh()
  if @shown[fault.device] != stuck_at { @report(:restored(fault.device, @shown[fault.device])) }
}

// Does whatever is due at this moment and hasn't been done, apart from booking turns.
fn Model.settle(edit self) {
  for number in 0..@runs.size {
    edit run = @runs[number]
    if run.fate is not :unfinished or run.holds.any(hold => hold.to > @now) { continue }
    run.fate = :done
    @report(:finished(number))
  }

  for fault in @faults.filter(fault => fault.at == @now) { @suffer(fault) }
  @faults = @faults.filter(fault => fault.at > @now)

  for run in 0..@runs.size {
    step = @runs[run].holds.find_where(hold => hold.from == @now) else continue
    hold = copy @runs[run].holds[step]
    if @runs[run].is_dropped() or @writes.has((run, hold)) { continue }
    if @is_down[hold.device] {
      @undo(run, hold.device)
    } else {
      @writes.push((run, hold))
      @refresh()
      @report(:set(run, step))
    }
  }
}

fn Model.has_work(self) -> Bool {
  not @faults.is_empty() or @runs.any(run => run.fate is :unfinished)
}

type Wants = List<Want> where 1 <= it.size <= 4

// One-offs are called "any" too.
type Name = any | b | c
type TickOfDay = Int where 0 <= it <= 7
type SomeDays = List<Weekday> where it.size <= 7  // Every day, if it's empty.

// What a user does. Lengths, delays and times of day are counted in ticks.
type Action =
  | submit(Delay, Wants, without_waits: Bool)
  | break_down(DeviceNumber, Delay)
  | repair(DeviceNumber, Delay)
  | pass(Delay)
  | run_out
  | repeat(Name, SomeDays, TickOfDay, Wants, without_waits: Bool)
  | stop(Name)

type WithoutRepeats = Action where it is not :repeat(_, _, _, _, _) | :stop(_)

// Every step of every routine has a setting of its own, so a device shows who set it.
fn Model.steps_for(self, wants: Wants) -> List<Step> {
  List.filled_by(wants.size, i => Step {
    device: wants[i].device,
    setting: "v{@history.size}.{i}",
    duration: wants[i].length * @tick,
  })
}

fn Model.timetable_for(self, days: SomeDays, ticks: TickOfDay) -> Timetable {
  Timetable {
    days: if days.is_empty() { :daily } else { :weekly(days) },
    time_of_day: ticks * @tick,
  }
}

// Returns false if the action is refused.
fn Model.act(edit self, action: Action) -> Bool {
  match action {
    :submit(delay, wants, without_waits) =>
      @book("any", @place(@now + delay * @tick, @steps_for(wants), without_waits))
    :break_down(device, delay) | :repair(device, delay) => {
      @faults.push(Fault { device, is_down: action is :break_down(_, _), at: @now + delay * @tick })
      @settle()
    }
    :pass(ticks) => for _ in 0..ticks { @pass_tick() }
    :run_out => {
      if not @repeats.is_empty() { return false }
      while @has_work() { @pass_tick() }
    }
    :repeat(name, days, ticks, wants, without_waits) => {
      if Set.of(days).size < days.size { return false }
      timetable = @timetable_for(days, ticks)
      steps = @steps_for(wants)
      return @start_repeat(Repeat { name: name.name, timetable, steps, without_waits })
    }
    :stop(name) => return @stop_repeat(name.name)
  }

  true
}

fn holds_of(routine: Routine) -> List<Hold> {
  routine.steps.map(step => Hold {
    device: step.device,
    setting: step.setting,
    from: step.start,
    to: step.end,
  })
}

fn change_for(action: Action, home: Home, model: Model) -> Change {
  match action {
    :submit(delay, wants, without_waits) => {
      steps = model.steps_for(wants)
      request = Request { name: "any", not_before: home.now + delay, steps, without_waits }
      :book(planner.fit(request, home.devices, home.routines))
    }
    :break_down(device, delay) => :set_health(device, :down, home.now + delay)
    :repair(device, delay) => :set_health(device, :up, home.now + delay)
    :pass(seconds) => :advance(home.now + seconds)
    :run_out => :run_plan(end_of_clock)
    :repeat(_, _, _, _, _) | :stop(_) => panic("only the command books a repeat's turns")
  }
}

fn act(edit home: Home, edit model: Model, action: Action) {
  reported_before = model.history.size
  change = change_for(action, home, model)
  expect model.act(action)
  if change is :book(routine) {
    expect holds_of(routine) == model.runs[model.runs.size - 1].holds
  }

  expect home.apply(change) == model.history[reported_before..]
  expect home.now == model.now and settings(home) == model.shown
  expect home.progress.map(progress => progress is :undone(_, _))
    == model.runs.map(run => run.fate is :undone)
  expect order.serial_order(home) is not none
}

// Takes the actions, lets the plan run out, and compares the home with a serial run.
fn check_in_memory(actions: [Action]) {
  var home = small_home(), model = Model(1)
  for action in actions { act(edit home, edit model, action) }
  while home.next_due() is not none { act(edit home, edit model, :pass(12)) }
  for device in 0..4 { act(edit home, edit model, :repair(device, 0)) }

  var serial: List<Text> = ["off", "off", "off", "off"]
  reported = order.serial_order(home) else panic("the devices disagree")
  for number in reported {
    expect home.progress[number] == :done
    for hold in model.runs[number].holds { serial[hold.device] = hold.setting }
  }

  expect settings(home) == serial
}

// With `mixes_waits`, about half of the routines are without waits.
fn random_actions(seed: Int, count: Int, has_failures: Bool, mixes_waits: Bool) -> List<Action> {
  var rng = random.new(u64(seed)), actions = List<Action>()
  for _ in 0..count {
    actions.push(match rng.below(if has_failures { 10 } else { 7 }) {
      0..=4 => {
        var wants = List<Want>()
        for _ in 0..=rng.below(4) {
          wants.push(Want { device: rng.below(4), length: 1 + rng.below(6) })
        }

        :submit(rng.below(13), wants, mixes_waits and rng.below(2) == 0)
      }
      5 | 6 => :pass(rng.below(13))
      7 => :break_down(rng.below(4), rng.below(13))
      else => :repair(rng.below(4), rng.below(13))
    })
  }

  actions
}

test "the engine matches the model" (actions: List<WithoutRepeats>) { check_in_memory(actions) }

test "it matches on short, crowded evenings" {
  has_failures = each(false, true)
  mixes_waits = each(false, true)
  for seed in 0..400 {
    check_in_memory(random_actions(seed, 12, has_failures, mixes_waits))
  }
}

test "it matches over a long history" {
  check_in_memory(random_actions(each(0..3), 300, each(false, true), each(false, true)))
}

// The rest gives the same actions to the real command, which opens the saved files each time.

const device_names: List<Text> = ["lamp", "plug", "tv", "fan"]

const day = 86_400

fn time_of_day(at: Int) -> Text {
  [at % day / 3600, at % 3600 / 60, at % 60].map(part => part.zero_pad(2)).join(":")
}

fn clock(at: Int) -> Text { "day {at / day + 1} {time_of_day(at)}" }

fn every_days_at(timetable: Timetable) -> Text {
  :weekly(days) = timetable.days else return "every day at {time_of_day(timetable.time_of_day)}"
  "every {days.map(weekday => weekday.name).join(",")} at {time_of_day(timetable.time_of_day)}"
}

fn ending_for(without_waits: Bool) -> Str {
  if without_waits { " without waits" } else { "" }
}

fn Model.label(self, run: Int) -> Text { "{@runs[run].name}#{run + 1}" }

fn Model.describe(self, what: Happening) -> Text {
  match what {
    :added(device) => "{device_names[device]} is added, set to off"
    :booked(run) => {
      holds = @runs[run].holds
      "{@label(run)} is booked for {clock(holds[0].from)} to {clock(holds[holds.size - 1].to)}"
    }
    :set(run, step) => {
      hold = @runs[run].holds[step]
      "{@label(run)} sets {device_names[hold.device]} to {hold.setting}"
    }
    :finished(run) => "{@label(run)} is done"
    :failed(device) => "{device_names[device]} fails"
    :repaired(device) => "{device_names[device]} is repaired"
    :undone(run, cause) => "{@label(run)} is undone, as {device_names[cause]} is down"
    :restored(device, setting) => "  {device_names[device]} is restored to {setting}"
    :kept(device, later) => "  {device_names[device]} is left as {@label(later)} set it"
    :restore_put_off(device) => "  {device_names[device]} will be restored once it's repaired"
    :repeats(name, timetable, without_waits) =>
      "{name} repeats {every_days_at(timetable)}{ending_for(without_waits)}"
    :skipped(name, due, next) =>
      "{name} is skipped for {clock(due)}, as it can't end by {clock(next)}"
    :stopped(name) => "{name} no longer repeats"
    :cancelled(run) => "{@label(run)} is cancelled"
  }
}

// What a command prints if it reports the history from `start` on.
fn Model.printed_from(self, start: Int) -> CommandResult {
  lines = @history[start..].map(event => "{clock(event.at)}  {@describe(event.what)}\n")
  CommandResult { exit_code: 0, stdout: lines.join("") }
}

fn Model.status(self) -> List<Text> {
  var lines: List<Text> = [clock(@now)]
  for device, name in device_names {
    var line = "{name} {@shown[device]}"
    if @is_down[device] { line.add(" down") }
    for (run, hold) in @writes {
      if hold.device == device and @now < hold.to and @runs[run].fate is not :undone {
        line.add(" held by {@label(run)}")
      }
    }

    lines.push(line)
  }

  lines
}

fn submit_steps(heading: Str, steps: [Step], without_waits: Bool) -> CommandResult {
  var text = "routine {heading}{ending_for(without_waits)}\n"
  for step in steps {
    text.add("set {device_names[step.device]} {step.setting} for {step.duration}s\n")
  }

  run_command("home submit -", input: text)
}

fn give_command(action: Action, model: Model) -> CommandResult {
  match action {
    :submit(delay, wants, without_waits) =>
      submit_steps("any at +{delay * model.tick}s", model.steps_for(wants), without_waits)
    :break_down(device, delay) =>
      run_command("home fail {device_names[device]} --at +{delay * model.tick}s")
    :repair(device, delay) =>
      run_command("home repair {device_names[device]} --at +{delay * model.tick}s")
    :pass(ticks) => run_command("home run --until +{ticks * model.tick}s")
    :run_out => run_command("home run")
    :repeat(name, days, ticks, wants, without_waits) => {
      heading = "{name.name} {every_days_at(model.timetable_for(days, ticks))}"
      submit_steps(heading, model.steps_for(wants), without_waits)
    }
    :stop(name) => run_command("home stop {name.name}")
  }
}

// Returns the lines of a table, with one space between words.
fn rows_of(command: Str) -> List<Text> {
  run_command("home {command}").stdout.lines().map(line => line.words().list().join(" "))
}

// The order that's printed explains what each working device shows.
fn expect_serial_order(model: Model) {
  var serial: List<Text> = ["off", "off", "off", "off"]
  rows = rows_of("order")
  expect rows.size == model.runs.size
  for place, row in rows[..model.runs.count(run => run.fate is :done)] {
    number = List
        .filled_by(model.runs.size, run => "{place + 1} {model.label(run)} ")
        .find_where(start => row.starts_with(start))
      else panic("no routine")
    expect model.runs[number].fate is :done
    for hold in model.runs[number].holds { serial[hold.device] = hold.setting }
  }

  for device in 0..4 {
    expect model.is_down[device] or model.shown[device] == serial[device]
  }
}

// The actions have to end with the plan run out.
fn check_command(actions: [Action], tick: Int) {
  scenarios.run(main.main, autostart: false, () => {
    var model = Model(tick)
    expect run_command("home add lamp=off plug=off tv=off fan=off") == model.printed_from(0)

    for action in actions {
      reported_before = model.history.size
      result = give_command(action, model)
      if model.act(action) {
        expect result == model.printed_from(reported_before)
      } else {
        expect result.exit_code == 1 and result.stdout == ""
      }

      power_loss()
      expect rows_of("status") == model.status()
    }

    expect run_command("home history") == model.printed_from(0)
    expect_serial_order(model)
  })
}

fn check_evening(actions: [Action]) {
  check_in_memory(actions + [:run_out])
  check_command(actions + [:run_out], tick: 1)
}

// These are few enough to be quick.
type Evening = List<WithoutRepeats> where it.size <= 20
type Weeks = List<Action> where it.size <= 20

test "the command and its saved files match the model" (actions: Evening) with scenarios {
  check_evening(actions)
}

test "they match on crowded evenings with failures" with scenarios {
  check_evening(random_actions(each(0..40), 20, true, each(false, true)))
}

// The rest adds repeats.

fn is_due(timetable: Timetable, at: Int) -> Bool {
  names: [Str] = ["mon", "tue", "wed", "thu", "fri", "sat", "sun"]
  at % day == timetable.time_of_day and match timetable.days {
    :daily => true
    :weekly(days) => days.any(weekday => weekday.name == names[at / day % 7])
  }
}

fn next_due(timetable: Timetable, due: Int) -> Int {
  var next = due + day
  while not is_due(timetable, next) { next += day }
  next
}

fn Model.book(edit self, name: Str, holds: List<Hold>) {
  @report(:booked(@runs.size))
  @runs.push(Run { name, holds })
  @settle()
}

// Books or skips the repeat's turn, if it has one at this time.
fn Model.offer_turn(edit self, number: Int, due: Int) {
  Repeat { name, timetable, steps, without_waits, .. } = copy @repeats[number]
  if not is_due(timetable, due) { return }

  holds = @place(due, steps, without_waits)
  next = next_due(timetable, due)
  if holds.any(hold => hold.to > next) {
    @report(:skipped(name, due, next))
  } else {
    @repeats[number].runs.push(@runs.size)
    @book(name, holds)
  }
}

fn Model.pass_tick(edit self) {
  @now += @tick
  @settle()
  for number in 0..@repeats.size { @offer_turn(number, @now + day) }
}

// Returns false if it's refused.
fn Model.start_repeat(edit self, repeat: Repeat) -> Bool {
  if @repeats.any(other => other.name == repeat.name) { return false }
  for due in 0..7 * day by @tick {
    if is_due(repeat.timetable, due)
        and due + repeat.steps.sum(step => step.duration) > next_due(repeat.timetable, due) {
      return false
    }
  }

  @report(:repeats(repeat.name, repeat.timetable, repeat.without_waits))
  @repeats.push(repeat)
  now = @now
  for due in now..=now + day by @tick { @offer_turn(@repeats.size - 1, due) }
  true
}

// Returns false if it's refused.
fn Model.stop_repeat(edit self, name: Str) -> Bool {
  repeat = @repeats.remove(@repeats.find_where(repeat => repeat.name == name) else return false)
  @report(:stopped(name))
  for run in repeat.runs {
    if @runs[run].is_dropped() or @writes.any(write => write.0 == run) { continue }
    @runs[run].fate = :cancelled
    @report(:cancelled(run))
  }

  true
}

// A tick is three hours here, so that ties are common and weeks go by.
fn check_weeks(actions: [Action]) {
  check_command(actions + [:pass(12), :stop(:any), :stop(:b), :stop(:c), :run_out], tick: day / 8)
}

// Turns most of the routines of `random_actions` into repeats, and stops some of those.
fn random_weeks(seed: Int, count: Int, mixes_waits: Bool) -> List<Action> {
  var rng = random.new(u64(seed)), actions = List<Action>()
  for action in random_actions(seed, count, seed % 2 == 0, mixes_waits) {
    name = Name.all[rng.below(3)]
    if action is :submit(_, wants, without_waits) and rng.below(3) > 0 {
      var days = copy Weekday.all[..]
      rng.shuffle(edit days)
      days.truncate(rng.below(2) * rng.below(8))
      actions.push(
        :repeat(name, days, rng.below(8), wants.first_items(1 + rng.below(3)), without_waits)
      )
    } else {
      actions.push(action)
    }

    if rng.below(3) == 0 { actions.push(:pass(rng.below(13))) }
    if rng.below(8) == 0 { actions.push(:stop(name)) }
  }

  actions
}

test "repeats match the model" (actions: Weeks) with scenarios { check_weeks(actions) }

test "they match over crowded weeks" with scenarios {
  check_weeks(random_weeks(each(0..40), 30, each(false, true)))
}
