// Gives the same actions to the slow model and to the real command, which opens the saved files
// each time.
import server/scenarios { CommandResult, power_loss, run_command }
import ../main
import ../routine { Step }
import ./actions { Action, WithoutRepeats, random_actions, random_weeks }
import ./in_memory { check_in_memory }
import ./model { Model, day }
import ./printing { device_names, ending_for, every_days_at, label, printed_from }

fn submit_steps(heading: Str, steps: [Step], without_waits: Bool) -> CommandResult {
  var text = "routine {heading}{ending_for(without_waits)}\n"
  for step in steps {
    text.add("set {device_names[step.device]} {step.setting} for {step.duration}s\n")
  }

  run_command("home submit -", input: text)
}

fn give_command(action: Action, model: Model) -> CommandResult {
  match action {
    :submit(delay, wants, without_waits) =>
      submit_steps("any at +{delay * model.tick}s", model.steps_for(wants), without_waits)
    :break_down(device, delay) =>
      run_command("home fail {device_names[device]} --at +{delay * model.tick}s")
    :repair(device, delay) =>
      run_command("home repair {device_names[device]} --at +{delay * model.tick}s")
    :pass(ticks) => run_command("home run --until +{ticks * model.tick}s")
    :run_out => run_command("home run")
    :repeat(name, days, ticks, wants, without_waits) => {
      heading = "{name.name} {every_days_at(model.timetable_for(days, ticks))}"
      submit_steps(heading, model.steps_for(wants), without_waits)
    }
    :stop(name) => run_command("home stop {name.name}")
  }
}

// Returns the lines of a table, with one space between words.
fn rows_of(command: Str) -> List<Text> {
  run_command("home {command}").stdout.lines().map(line => line.words().list().join(" "))
}

// The order that's printed explains what each working device shows.
fn expect_serial_order(model: Model) {
  var serial: List<Text> = ["off", "off", "off", "off"]
  rows = rows_of("order")
  expect rows.size == model.runs.size
  for place, row in rows[..model.runs.count(run => run.fate is :done)] {
    number = List
        .filled_by(model.runs.size, run => "{place + 1} {label(model, run)} ")
        .find_where(start => row.starts_with(start))
      else panic("no routine")
    expect model.runs[number].fate is :done
    for hold in model.runs[number].holds { serial[hold.device] = hold.setting }
  }

  for device in 0..4 {
    expect model.is_down[device] or model.shown[device] == serial[device]
  }
}

// The actions have to end with the plan run out.
fn check_command(actions: [Action], tick: Int) {
  scenarios.run(main.main, autostart: false, () => {
    var model = Model(tick)
    expect run_command("home add lamp=off plug=off tv=off fan=off") == printed_from(model, 0)

    for action in actions {
      reported_before = model.history.size
      result = give_command(action, model)
      if model.act(action) {
        expect result == printed_from(model, reported_before)
      } else {
        expect result.exit_code == 1 and result.stdout == ""
      }

      power_loss()
      expect rows_of("status") == printing.status(model)
    }

    expect run_command("home history") == printed_from(model, 0)
    expect_serial_order(model)
  })
}

fn check_evening(actions: [Action]) {
  check_in_memory(actions + [:run_out])
  check_command(actions + [:run_out], tick: 1)
}

// These are few enough to be quick.
type Evening = List<WithoutRepeats> where it.size <= 20
type Weeks = List<Action> where it.size <= 20

test "the command and its saved files match the model" (actions: Evening) with scenarios {
  check_evening(actions)
}

test "they match on crowded evenings with failures" with scenarios {
  check_evening(random_actions(each(0..40), 20, true, each(false, true)))
}

// A tick is three hours here, so that ties are common and weeks go by.
fn check_weeks(actions: [Action]) {
  check_command(actions + [:pass(12), :stop(:any), :stop(:b), :stop(:c), :run_out], tick: day / 8)
}

test "repeats match the model" (actions: Weeks) with scenarios { check_weeks(actions) }

test "they match over crowded weeks" with scenarios {
  check_weeks(random_weeks(each(0..40), 30, each(false, true)))
}
