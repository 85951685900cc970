// Compares the engine with a slow model that shares none of its code. The model has no queues. It
// tries every way to place a routine, moves a second at a time, and keeps one list of all writes.
import random
import ./fixtures { settings, small_home }
import ./home { Change, Event, Happening, Home }
import ./order
import ./planner
import ./routine { Request, Step }

type DeviceNumber = Int where 0 <= it <= 3
type Length = Int where 1 <= it <= 6
type Delay = Int where 0 <= it <= 12

data Want { device: DeviceNumber, length: Length }
data Hold { device: Int, setting: Text, from: Int, to: Int }
data Run { holds: List<Hold>, is_undone: Bool = false, is_done: Bool = false }
data Fault { device: Int, is_down: Bool, at: Int }

type Model {
  now: Int = 0,
  runs: List<Run> = [],
  faults: List<Fault> = [],
  writes: List<(Int, Hold)> = [],
  is_down: [Bool; 4] = [false; 4],
  shown: List<Text> = ["off", "off", "off", "off"],
  history: List<Event> = [],
}

fn Model.report(edit self, what: Happening) { @history.push(Event { at: @now, what }) }

fn comes_before(first: [Hold], second: [Hold]) -> Bool {
  first.any(a => second.any(b => a.device == b.device and a.from < b.to))
}

// Returns the earliest holds for each set of routines that could be the ones ahead.
fn Model.placements(self, not_before: Int, steps: [Step]) -> List<List<Hold>> {
  live = @runs.filter(run => not run.is_undone)
  var found = List<List<Hold>>()
  for choice in 0..1 << live.size {
    var ahead = List<Hold>(), behind = List<Hold>(), mine = List<Hold>(), time = not_before
    for i, run in live {
      if ((choice >> i) & 1) == 1 { ahead.extend(run.holds) } else { behind.extend(run.holds) }
    }

    for step in steps {
      while ahead.any(hold => hold.device == step.device and hold.to > time) { time += 1 }
      mine.push(Hold {
        device: step.device,
        setting: step.setting,
        from: time,
        to: time + step.duration,
      })

      time += step.duration
    }

    if not comes_before(behind, ahead) and not comes_before(behind, mine) { found.push(mine) }
  }

  found
}

// Returns the routine that set the device last, of those that haven't been undone, and its setting.
fn Model.latest_write(self, device: Int) -> (Int, Text)? {
  (run, hold) =
    try @writes.last_where(((run, hold)) => hold.device == device and not @runs[run].is_undone)
  (run, hold.setting)
}

fn Model.refresh(edit self) {
  for device in 0..4 {
    if @is_down[device] { continue }
    @shown[device] = if @latest_write(device) is some((_, setting)) { setting } else { "off" }
  }
}

// Reports on each device that the routine had set, in the order that it first set them.
fn Model.undo(edit self, run: Int, cause: Int) {
  last_to_set = List.filled_by(4, device => @latest_write(device).map(write => write.0))
  @runs[run].is_undone = true
  @refresh()
  @report(:undone(run, cause))

  var touched = List<Int>()
  for (writer, hold) in @writes {
    if writer == run { touched.push_unique(hold.device) }
  }

  for device in touched {
    if last_to_set[device] is some(later) and later != run {
      @report(:kept(device, later))
    } else if @is_down[device] {
      @report(:restore_put_off(device))
    } else {
      @report(:restored(device, @shown[device]))
    }
  }
}

fn Model.suffer(edit self, fault: Fault) {
  if @is_down[fault.device] == fault.is_down { return }

  @is_down[fault.device] = fault.is_down
  @report(if fault.is_down { :failed(fault.device) } else { :repaired(fault.device) })
  for (run, hold) in copy @writes {
    if @is_down[hold.device] and @now < hold.to and not @runs[run].is_undone {
      @undo(run, hold.device)
    }
  }

  stuck_at = copy @shown[fault.device]
  @refresh()
  if @shown[fault.device] != stuck_at { @report(:restored(fault.device, @shown[fault.device])) }
}

// Does whatever is due in this second and hasn't been done.
fn Model.settle(edit self) {
  for number in 0..@runs.size {
    edit run = @runs[number]
    if run.is_undone or run.is_done or run.holds.any(hold => hold.to > @now) { continue }
    run.is_done = true
    @report(:finished(number))
  }

  for fault in @faults.filter(fault => fault.at == @now) { @suffer(fault) }
  @faults = @faults.filter(fault => fault.at > @now)

  for run in 0..@runs.size {
    step = @runs[run].holds.find_where(hold => hold.from == @now) else continue
    hold = copy @runs[run].holds[step]
    if @runs[run].is_undone or @writes.has((run, hold)) { continue }
    if @is_down[hold.device] {
      @undo(run, hold.device)
    } else {
      @writes.push((run, hold))
      @refresh()
      @report(:set(run, step))
    }
  }
}

type Wants = List<Want> where 1 <= it.size <= 4

type Action =
  | submit(Delay, Wants)
  | break_down(DeviceNumber, Delay)
  | repair(DeviceNumber, Delay)
  | pass(Delay)

// The number of placements doubles with each routine, so past this many they aren't all tried.
const max_searched = 7

fn act(edit home: Home, edit model: Model, action: Action) {
  reported_before = model.history.size
  change: Change = match action {
    :submit(delay, wants) => {
      var steps = List<Step>()
      for i, want in wants {
        steps.push(Step {
          device: want.device,
          setting: "{model.runs.size}.{i}",
          duration: want.length,
        })
      }

      request = Request { name: "any", not_before: home.now + delay, steps }
      fitted = planner.fit(request, home.devices, home.routines)
      holds = fitted.steps.map(step => Hold {
        device: step.device,
        setting: step.setting,
        from: step.start,
        to: step.end,
      })

      if model.runs.count(run => not run.is_undone) <= max_searched {
        options = model.placements(model.now + delay, request.steps)
        expect options.has(holds)
        for option in options {
          for i, hold in holds { expect hold.from <= option[i].from }
        }
      }

      model.report(:booked(model.runs.size))
      model.runs.push(Run { holds })
      :book(fitted)
    }
    :break_down(device, delay) => {
      model.faults.push(Fault { device, is_down: true, at: model.now + delay })
      :set_health(device, :down, home.now + delay)
    }
    :repair(device, delay) => {
      model.faults.push(Fault { device, is_down: false, at: model.now + delay })
      :set_health(device, :up, home.now + delay)
    }
    :pass(seconds) => {
      for _ in 0..seconds {
        model.now += 1
        model.settle()
      }

      :advance(home.now + seconds)
    }
  }

  model.settle()
  expect home.apply(change) == model.history[reported_before..]
  expect settings(home) == model.shown
  expect home.progress.map(progress => progress is :undone(_, _))
    == model.runs.map(run => run.is_undone)
  expect order.serial_order(home) is not none
}

// Takes the actions, lets the plan run out, and compares the home with a serial run.
fn check(actions: [Action]) {
  var home = small_home(), model = Model {}
  for action in actions { act(edit home, edit model, action) }
  while home.next_due() is not none { act(edit home, edit model, :pass(12)) }
  for device in 0..4 { act(edit home, edit model, :repair(device, 0)) }

  var serial: List<Text> = ["off", "off", "off", "off"]
  reported = order.serial_order(home) else panic("the devices disagree")
  for number in reported {
    expect home.progress[number] == :done
    for hold in model.runs[number].holds { serial[hold.device] = hold.setting }
  }

  expect settings(home) == serial
}

fn random_actions(seed: Int, count: Int, has_failures: Bool) -> List<Action> {
  var rng = random.new(u64(seed)), actions = List<Action>()
  for _ in 0..count {
    actions.push(match rng.below(if has_failures { 10 } else { 7 }) {
      0..=4 => {
        var wants = List<Want>()
        for _ in 0..=rng.below(4) {
          wants.push(Want { device: rng.below(4), length: 1 + rng.below(6) })
        }

        :submit(rng.below(13), wants)
      }
      5 | 6 => :pass(rng.below(13))
      7 => :break_down(rng.below(4), rng.below(13))
      else => :repair(rng.below(4), rng.below(13))
    })
  }

  actions
}

test "the engine matches the model" (actions: List<Action>) { check(actions) }

test "it matches on short, crowded evenings" {
  has_failures = each(false, true)
  for seed in 0..400 { check(random_actions(seed, 12, has_failures)) }
}

test "it matches over a long history" { check(random_actions(each(0..3), 300, each(false, true))) }
