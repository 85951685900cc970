// Gives the same actions to a Home and to the slow model, with a tick of one second.
import ../fixtures { settings, small_home }
import ../home { Change, Home }
import ../order
import ../planner
import ../routine { Request, Routine }
import ../times { end_of_clock }
import ./actions { Action, WithoutRepeats, random_actions }
import ./model { Model }
import ./placing { Hold }

fn holds_of(routine: Routine) -> List<Hold> {
  routine.steps.map(step => Hold {
    device: step.device,
    setting: step.setting,
    from: step.start,
    to: step.end,
  })
}

fn change_for(action: Action, home: Home, model: Model) -> Change {
  match action {
    :submit(delay, wants, without_waits) => {
      steps = model.steps_for(wants)
      request = Request { name: "any", not_before: home.now + delay, steps, without_waits }
      :book(planner.fit(request, home.devices, home.routines))
    }
    :break_down(device, delay) => :set_health(device, :down, home.now + delay)
    :repair(device, delay) => :set_health(device, :up, home.now + delay)
    :pass(seconds) => :advance(home.now + seconds)
    :run_out => :run_plan(end_of_clock)
    :repeat(_, _, _, _, _) | :stop(_) => panic("only the command books a repeat's turns")
  }
}

fn act(edit home: Home, edit model: Model, action: Action) {
  reported_before = model.history.size
  change = change_for(action, home, model)
  expect model.act(action)
  if change is :book(routine) {
    expect holds_of(routine) == model.runs[model.runs.size - 1].holds
  }

  expect home.apply(change) == model.history[reported_before..]
  expect home.now == model.now and settings(home) == model.shown
  expect home.progress.map(progress => progress is :undone(_, _))
    == model.runs.map(run => run.fate is :undone)
  expect order.serial_order(home) is not none
}

// Takes the actions, lets the plan run out, and compares the home with a serial run.
pub fn check_in_memory(actions: [Action]) {
  var home = small_home(), model = Model(1)
  for action in actions { act(edit home, edit model, action) }
  while home.next_due() is not none { act(edit home, edit model, :pass(12)) }
  for device in 0..4 { act(edit home, edit model, :repair(device, 0)) }

  var serial: List<Text> = ["off", "off", "off", "off"]
  reported = order.serial_order(home) else panic("the devices disagree")
  for number in reported {
    expect home.progress[number] == :done
    for hold in model.runs[number].holds { serial[hold.device] = hold.setting }
  }

  expect settings(home) == serial
}

test "the engine matches the model" (actions: List<WithoutRepeats>) { check_in_memory(actions) }

test "it matches on short, crowded evenings" {
  has_failures = each(false, true)
  mixes_waits = each(false, true)
  for seed in 0..400 {
    check_in_memory(random_actions(seed, 12, has_failures, mixes_waits))
  }
}

test "it matches over a long history" {
  check_in_memory(random_actions(each(0..3), 300, each(false, true), each(false, true)))
}
