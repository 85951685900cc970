// Compares the engine with a slow model that shares none of its code. The model has no queues. It
// tries every way to place a routine, moves a second at a time, and keeps one list of all writes.
import random
import ./fixtures { settings, small_home }
import ./home { Home }
import ./order
import ./planner
import ./routine { Request, Step }

type DeviceNumber = Int where 0 <= it <= 3
type Length = Int where 1 <= it <= 6
type Delay = Int where 0 <= it <= 12

data Want { device: DeviceNumber, length: Length }
data Hold { device: Int, setting: Text, from: Int, to: Int }
data Run { holds: List<Hold>, is_undone: Bool = false }
data Fault { device: Int, is_down: Bool, at: Int }

type Model {
  now: Int = 0,
  runs: List<Run> = [],
  faults: List<Fault> = [],
  writes: List<(Int, Hold)> = [],
  is_down: [Bool; 4] = [false; 4],
  shown: List<Text> = ["off", "off", "off", "off"],
}

fn comes_before(first: [Hold], second: [Hold]) -> Bool {
  first.any(a => second.any(b => a.device == b.device and a.from < b.to))
}

// Returns the earliest holds for each set of routines that could be the ones ahead.
fn Model.placements(self, not_before: Int, steps: [Step]) -> List<List<Hold>> {
  live = @runs.filter(run => not run.is_undone)
  var found = List<List<Hold>>()
  for choice in 0..1 << live.size {
    var ahead = List<Hold>(), behind = List<Hold>(), mine = List<Hold>(), time = not_before
    for i, run in live {
      if ((choice >> i) & 1) == 1 { ahead.extend(run.holds) } else { behind.extend(run.holds) }
    }

    for step in steps {
      while ahead.any(hold => hold.device == step.device and hold.to > time) { time += 1 }
      mine.push(Hold {
        device: step.device,
        setting: step.setting,
        from: time,
        to: time + step.duration,
      })

      time += step.duration
    }

    if not comes_before(behind, ahead) and not comes_before(behind, mine) { found.push(mine) }
  }

  found
}

fn Model.refresh(edit self) {
  for device in 0..4 {
    if @is_down[device] { continue }
    @shown[device] = "off"
    for (run, hold) in @writes {
      if hold.device == device and not @runs[run].is_undone { @shown[device] = hold.setting }
    }
  }
}

// Does whatever is due in this second and hasn't been done.
fn Model.settle(edit self) {
  for fault in @faults.filter(fault => fault.at == @now) {
    @is_down[fault.device] = fault.is_down
    for (run, hold) in @writes {
      if @is_down[hold.device] and @now < hold.to { @runs[run].is_undone = true }
    }

    @refresh()
  }

  @faults = @faults.filter(fault => fault.at > @now)
  for run in 0..@runs.size {
    for hold in @runs[run].holds.filter(hold => hold.from == @now) {
      if @runs[run].is_undone or @writes.has((run, hold)) { continue }
      if @is_down[hold.device] { @runs[run].is_undone = true } else { @writes.push((run, hold)) }
      @refresh()
    }
  }
}

type Wants = List<Want> where 1 <= it.size <= 4

type Action =
  | submit(Delay, Wants)
  | break_down(DeviceNumber, Delay)
  | repair(DeviceNumber, Delay)
  | pass(Delay)

// The number of placements doubles with each routine, so past this many they aren't all tried.
const max_searched = 7

fn act(edit home: Home, edit model: Model, action: Action) {
  match action {
    :submit(delay, wants) => {
      var steps = List<Step>()
      for i, want in wants {
        steps.push(Step {
          device: want.device,
          setting: "{model.runs.size}.{i}",
          duration: want.length,
        })
      }

      request = Request { name: "any", not_before: home.now + delay, steps }
      fitted = planner.fit(request, home.devices, home.routines)
      holds = fitted.steps.map(step => Hold {
        device: step.device,
        setting: step.setting,
        from: step.start,
        to: step.end,
      })

      if model.runs.count(run => not run.is_undone) <= max_searched {
        options = model.placements(model.now + delay, request.steps)
        expect options.has(holds)
        for option in options {
          for i, hold in holds { expect hold.from <= option[i].from }
        }
      }

      model.runs.push(Run { holds })
      _ = home.apply(:book(fitted))
    }
    :break_down(device, delay) => {
      model.faults.push(Fault { device, is_down: true, at: model.now + delay })
      _ = home.apply(:set_health(device, :down, home.now + delay))
    }
    :repair(device, delay) => {
      model.faults.push(Fault { device, is_down: false, at: model.now + delay })
      _ = home.apply(:set_health(device, :up, home.now + delay))
    }
    :pass(seconds) => {
      for _ in 0..seconds {
        model.now += 1
        model.settle()
      }

      _ = home.apply(:advance(home.now + seconds))
    }
  }

  model.settle()
  expect settings(home) == model.shown
  expect home.progress.map(progress => progress is :undone(_, _))
    == model.runs.map(run => run.is_undone)
  expect order.serial_order(home) is not none
}

// Takes the actions, lets the plan run out, and compares the home with a serial run.
fn check(actions: [Action]) {
  var home = small_home(), model = Model {}
  for action in actions { act(edit home, edit model, action) }
  while home.next_due() is not none { act(edit home, edit model, :pass(12)) }
  for device in 0..4 { act(edit home, edit model, :repair(device, 0)) }

  var serial: List<Text> = ["off", "off", "off", "off"]
  reported = order.serial_order(home) else panic("the devices disagree")
  for number in reported {
    expect home.progress[number] == :done
    for hold in model.runs[number].holds { serial[hold.device] = hold.setting }
  }

  expect settings(home) == serial
}

fn random_actions(seed: Int, count: Int, has_failures: Bool) -> List<Action> {
  var rng = random.new(u64(seed)), actions = List<Action>()
  for _ in 0..count {
    actions.push(match rng.below(if has_failures { 10 } else { 7 }) {
      0..=4 => {
        var wants = List<Want>()
        for _ in 0..=rng.below(4) {
          wants.push(Want { device: rng.below(4), length: 1 + rng.below(6) })
        }

        :submit(rng.below(13), wants)
      }
      5 | 6 => :pass(rng.below(13))
      7 => :break_down(rng.below(4), rng.below(13))
      else => :repair(rng.below(4), rng.below(13))
    })
  }

  actions
}

test "the engine matches the model" (actions: List<Action>) { check(actions) }

test "it matches on short, crowded evenings" {
  has_failures = each(false, true)
  for seed in 0..400 { check(random_actions(seed, 12, has_failures)) }
}

test "it matches over a long history" { check(random_actions(each(0..3), 300, each(false, true))) }
