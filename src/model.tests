// Compares the engine with a slow model that shares none of its code. The model has no queues. It
// tries every way to place a routine, moves a second at a time, and keeps one list of all writes.
import random
import server/scenarios { CommandResult, power_loss, run_command }
import ./fixtures { settings, small_home }
import ./home { Change, Event, Happening, Home }
import ./main
import ./order
import ./planner
import ./routine { Request, Step }
import ./times { end_of_clock }

type DeviceNumber = Int where 0 <= it <= 3
type Length = Int where 1 <= it <= 6
type Delay = Int where 0 <= it <= 12

data Want { device: DeviceNumber, length: Length }
data Hold { device: Int, setting: Text, from: Int, to: Int }
data Run { holds: List<Hold>, is_undone: Bool = false, is_done: Bool = false }
data Fault { device: Int, is_down: Bool, at: Int }

type Model {
  now: Int = 0,
  runs: List<Run> = [],
  faults: List<Fault> = [],
  writes: List<(Int, Hold)> = [],
  is_down: [Bool; 4] = [false; 4],
  shown: List<Text> = ["off", "off", "off", "off"],
  history: List<Event> = [],
}

fn Model.report(edit self, what: Happening) { @history.push(Event { at: @now, what }) }

fn comes_before(first: [Hold], second: [Hold]) -> Bool {
  first.any(a => second.any(b => a.device == b.device and a.from < b.to))
}

// Returns the earliest holds for each set of routines that could be the ones ahead.
fn Model.placements(self, not_before: Int, steps: [Step]) -> List<List<Hold>> {
  live = @runs.filter(run => not run.is_undone)
  var found = List<List<Hold>>()
  for choice in 0..1 << live.size {
    var ahead = List<Hold>(), behind = List<Hold>(), mine = List<Hold>(), time = not_before
    for i, run in live {
      if ((choice >> i) & 1) == 1 { ahead.extend(run.holds) } else { behind.extend(run.holds) }
    }

    for step in steps {
      while ahead.any(hold => hold.device == step.device and hold.to > time) { time += 1 }
      mine.push(Hold {
        device: step.device,
        setting: step.setting,
        from: time,
        to: time + step.duration,
      })

      time += step.duration
    }

    if not comes_before(behind, ahead) and not comes_before(behind, mine) { found.push(mine) }
  }

  found
}

// Returns the routine that set the device last, of those that haven't been undone, and its setting.
fn Model.latest_write(self, device: Int) -> (Int, Text)? {
  (run, hold) =
    try @writes.last_where(((run, hold)) => hold.device == device and not @runs[run].is_undone)
  (run, hold.setting)
}

fn Model.refresh(edit self) {
  for device in 0..4 {
    if @is_down[device] { continue }
    @shown[device] = if @latest_write(device) is some((_, setting)) { setting } else { "off" }
  }
}

// Reports on each device that the routine had set, in the order that it first set them.
fn Model.undo(edit self, run: Int, cause: Int) {
  last_to_set = List.filled_by(4, device => @latest_write(device).map(write => write.0))
  @runs[run].is_undone = true
  @refresh()
  @report(:undone(run, cause))

  var touched = List<Int>()
  for (writer, hold) in @writes {
    if writer == run { touched.push_unique(hold.device) }
  }

  for device in touched {
    if last_to_set[device] is some(later) and later != run {
      @report(:kept(device, later))
    } else if @is_down[device] {
      @report(:restore_put_off(device))
    } else {
      @report(:restored(device, @shown[device]))
    }
  }
}

fn Model.suffer(edit self, fault: Fault) {
  if @is_down[fault.device] == fault.is_down { return }

  @is_down[fault.device] = fault.is_down
  @report(if fault.is_down { :failed(fault.device) } else { :repaired(fault.device) })
  for (run, hold) in copy @writes {
    if @is_down[hold.device] and @now < hold.to and not @runs[run].is_undone {
      @undo(run, hold.device)
    }
  }

  stuck_at = copy @shown[fault.device]
  @refresh()
  if @shown[fault.device] != stuck_at { @report(:restored(fault.device, @shown[fault.device])) }
}

// Does whatever is due in this second and hasn't been done.
fn Model.settle(edit self) {
  for number in 0..@runs.size {
    edit run = @runs[number]
    if run.is_undone or run.is_done or run.holds.any(hold => hold.to > @now) { continue }
    run.is_done = true
    @report(:finished(number))
  }

  for fault in @faults.filter(fault => fault.at == @now) { @suffer(fault) }
  @faults = @faults.filter(fault => fault.at > @now)

  for run in 0..@runs.size {
    step = @runs[run].holds.find_where(hold => hold.from == @now) else continue
    hold = copy @runs[run].holds[step]
    if @runs[run].is_undone or @writes.has((run, hold)) { continue }
    if @is_down[hold.device] {
      @undo(run, hold.device)
    } else {
      @writes.push((run, hold))
      @refresh()
      @report(:set(run, step))
    }
  }
}

type Wants = List<Want> where 1 <= it.size <= 4

type Action =
  | submit(Delay, Wants)
  | break_down(DeviceNumber, Delay)
  | repair(DeviceNumber, Delay)
  | pass(Delay)
  | run_out

// The number of placements doubles with each routine, so past this many they aren't all tried.
const max_searched = 7

fn act(edit home: Home, edit model: Model, action: Action) {
  reported_before = model.history.size
  change: Change = match action {
    :submit(delay, wants) => {
      var steps = List<Step>()
      for i, want in wants {
        steps.push(Step {
          device: want.device,
          setting: "{model.runs.size}.{i}",
          duration: want.length,
        })
      }

      request = Request { name: "any", not_before: home.now + delay, steps }
      fitted = planner.fit(request, home.devices, home.routines)
      holds = fitted.steps.map(step => Hold {
        device: step.device,
        setting: step.setting,
        from: step.start,
        to: step.end,
      })

      if model.runs.count(run => not run.is_undone) <= max_searched {
        options = model.placements(model.now + delay, request.steps)
        expect options.has(holds)
        for option in options {
          for i, hold in holds { expect hold.from <= option[i].from }
        }
      }

      model.report(:booked(model.runs.size))
      model.runs.push(Run { holds })
      :book(fitted)
    }
    :break_down(device, delay) => {
      model.faults.push(Fault { device, is_down: true, at: model.now + delay })
      :set_health(device, :down, home.now + delay)
    }
    :repair(device, delay) => {
      model.faults.push(Fault { device, is_down: false, at: model.now + delay })
      :set_health(device, :up, home.now + delay)
    }
    :pass(seconds) => {
      for _ in 0..seconds {
        model.now += 1
        model.settle()
      }

      :advance(home.now + seconds)
    }
    :run_out => {
      while not model.faults.is_empty()
          or model.runs.any(run => not run.is_undone and not run.is_done) {
        model.now += 1
        model.settle()
      }

      :run_plan(end_of_clock)
    }
  }

  model.settle()
  expect home.apply(change) == model.history[reported_before..]
  expect home.now == model.now and settings(home) == model.shown
  expect home.progress.map(progress => progress is :undone(_, _))
    == model.runs.map(run => run.is_undone)
  expect order.serial_order(home) is not none
}

// Takes the actions, lets the plan run out, and compares the home with a serial run.
fn check(actions: [Action]) {
  var home = small_home(), model = Model {}
  for action in actions { act(edit home, edit model, action) }
  while home.next_due() is not none { act(edit home, edit model, :pass(12)) }
  for device in 0..4 { act(edit home, edit model, :repair(device, 0)) }

  var serial: List<Text> = ["off", "off", "off", "off"]
  reported = order.serial_order(home) else panic("the devices disagree")
  for number in reported {
    expect home.progress[number] == :done
    for hold in model.runs[number].holds { serial[hold.device] = hold.setting }
  }

  expect settings(home) == serial
}

fn random_actions(seed: Int, count: Int, has_failures: Bool) -> List<Action> {
  var rng = random.new(u64(seed)), actions = List<Action>()
  for _ in 0..count {
    actions.push(match rng.below(if has_failures { 10 } else { 7 }) {
      0..=4 => {
        var wants = List<Want>()
        for _ in 0..=rng.below(4) {
          wants.push(Want { device: rng.below(4), length: 1 + rng.below(6) })
        }

        :submit(rng.below(13), wants)
      }
      5 | 6 => :pass(rng.below(13))
      7 => :break_down(rng.below(4), rng.below(13))
      else => :repair(rng.below(4), rng.below(13))
    })
  }

  actions
}

test "the engine matches the model" (actions: List<Action>) { check(actions) }

test "it matches on short, crowded evenings" {
  has_failures = each(false, true)
  for seed in 0..400 { check(random_actions(seed, 12, has_failures)) }
}

test "it matches over a long history" { check(random_actions(each(0..3), 300, each(false, true))) }

// The rest gives the same actions to the real command, which opens the saved files each time.

const device_names: List<Text> = ["lamp", "plug", "tv", "fan"]

fn clock(at: Int) -> Text { "day 1 00:{(at / 60).zero_pad(2)}:{(at % 60).zero_pad(2)}" }

fn label(run: Int) -> Text { "any#{run + 1}" }

fn Model.describe(self, what: Happening) -> Text {
  match what {
    :added(device) => "{device_names[device]} is added, set to off"
    :booked(run) => {
      holds = @runs[run].holds
      "{label(run)} is booked for {clock(holds[0].from)} to {clock(holds[holds.size - 1].to)}"
    }
    :set(run, step) => {
      hold = @runs[run].holds[step]
      "{label(run)} sets {device_names[hold.device]} to {hold.setting}"
    }
    :finished(run) => "{label(run)} is done"
    :failed(device) => "{device_names[device]} fails"
    :repaired(device) => "{device_names[device]} is repaired"
    :undone(run, cause) => "{label(run)} is undone, as {device_names[cause]} is down"
    :restored(device, setting) => "  {device_names[device]} is restored to {setting}"
    :kept(device, later) => "  {device_names[device]} is left as {label(later)} set it"
    :restore_put_off(device) => "  {device_names[device]} will be restored once it's repaired"
    :repeats(name, timetable) => "{name} repeats {timetable.format()}"
    :skipped(name, due, next) =>
      "{name} is skipped for {clock(due)}, as it can't end by {clock(next)}"
    :stopped(name) => "{name} no longer repeats"
    :cancelled(run) => "{label(run)} is cancelled"
  }
}

// What a command prints if it reports the history from `start` on.
fn Model.printed_from(self, start: Int) -> CommandResult {
  lines = @history[start..].map(event => "{clock(event.at)}  {@describe(event.what)}\n")
  CommandResult { exit_code: 0, stdout: lines.join("") }
}

fn Model.status(self) -> List<Text> {
  var lines: List<Text> = [clock(@now)]
  for device, name in device_names {
    var line = "{name} {@shown[device]}"
    if @is_down[device] { line.add(" down") }
    for (run, hold) in @writes {
      if hold.device == device and @now < hold.to and not @runs[run].is_undone {
        line.add(" held by {label(run)}")
      }
    }

    lines.push(line)
  }

  lines
}

fn give_command(action: Action, next_run: Int) -> CommandResult {
  match action {
    :submit(delay, wants) => {
      var text = "routine any at +{delay}s\n"
      for i, want in wants {
        text.add("set {device_names[want.device]} {next_run}.{i} for {want.length}s\n")
      }

      run_command("home submit -", input: text)
    }
    :break_down(device, delay) => run_command("home fail {device_names[device]} --at +{delay}s")
    :repair(device, delay) => run_command("home repair {device_names[device]} --at +{delay}s")
    :pass(seconds) => run_command("home run --until +{seconds}s")
    :run_out => run_command("home run")
  }
}

// Returns the lines of a table, with one space between words.
fn rows_of(command: Str) -> List<Text> {
  run_command("home {command}").stdout.lines().map(line => line.words().list().join(" "))
}

fn check_saved(actions: [Action]) {
  scenarios.run(main.main, autostart: false, () => {
    var home = small_home(), model = Model {}
    for device in 0..4 { model.report(:added(device)) }
    expect run_command("home add lamp=off plug=off tv=off fan=off") == model.printed_from(0)

    for action in actions + [:run_out] {
      reported_before = model.history.size
      result = give_command(action, model.runs.size)
      act(edit home, edit model, action)
      expect result == model.printed_from(reported_before)
      power_loss()
      expect rows_of("status") == model.status()
    }

    expect run_command("home history") == model.printed_from(0)

    // The order that's printed explains what each working device shows.
    var serial: List<Text> = ["off", "off", "off", "off"]
    rows = rows_of("order")
    expect rows.size == model.runs.size
    for place, row in rows[..model.runs.count(run => run.is_done)] {
      number = row.strip_prefix("{place + 1} any#")?.cut(' ').0.to_int() else panic("no routine")
      expect model.runs[number - 1].is_done
      for hold in model.runs[number - 1].holds { serial[hold.device] = hold.setting }
    }

    for device in 0..4 {
      expect model.is_down[device] or model.shown[device] == serial[device]
    }
  })
}

// Few enough that the clock stays within its first hour.
type Evening = List<Action> where it.size <= 20

test "the command and its saved files match the model" (actions: Evening) with scenarios {
  check_saved(actions)
}

test "they match on crowded evenings with failures" with scenarios {
  check_saved(random_actions(each(0..40), 20, true))
}
