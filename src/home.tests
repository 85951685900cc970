import sim
import tasks
import ./fixtures { fan, lamp, plug, settings, small_home, submit, tv }
import ./routine { Step }
import ./times { seconds_per_day }

test "a step that can start now does, and the rest wait for the clock" {
  var home = small_home()
  expect submit(edit home, "movie", [(lamp, 10), (plug, 10)]).map(event => event.what)
    == [:booked(0), :set(0, 0)]
  expect home.apply(:advance(9)) == []
  expect settings(home) == ["movie", "off", "off", "off"]
  expect home.apply(:advance(10)) == [Event { at: 10, what: :set(0, 1) }]
  expect home.apply(:advance(99)) == [Event { at: 20, what: :finished(0) }]
  expect home.now == 99 and home.next_due() is none and home.progress == [:done]
}

test "two routines overlap, and the later one's settings last" {
  var home = small_home()
  _ = submit(edit home, "movie", [(lamp, 10), (plug, 10)])
  _ = submit(edit home, "bed", [(lamp, 5), (plug, 5)])
  expect home.apply(:advance(99)).map(event => (event.at, event.what)) == [
    (10, :set(0, 1)),
    (10, :set(1, 0)),
    (20, :finished(0)),
    (20, :set(1, 1)),
    (25, :finished(1)),
  ]
  expect settings(home) == ["bed", "bed", "off", "off"]
}

fn happenings(edit home: Home, change: Change) -> List<Happening> {
  home.apply(change).map(event => event.what)
}

test "an undo restores one device, leaves one to a later routine, and waits for the broken one" {
  var home = small_home()
  _ = submit(edit home, "movie", [(lamp, 1), (plug, 1), (tv, 100)])
  _ = submit(edit home, "bed", [(lamp, 1)])
  _ = home.apply(:advance(50))
  expect happenings(edit home, :set_health(tv, :down, 50))
    == [:failed(tv), :undone(0, tv), :kept(lamp, 1), :restored(plug, "off"), :restore_put_off(tv)]
  expect settings(home) == ["bed", "off", "movie", "off"]
  expect home.progress == [:undone(50, tv), :done] and home.next_due() is none
  expect happenings(edit home, :set_health(tv, :up, 50)) == [:repaired(tv), :restored(tv, "off")]
}

test "a step that comes due on a broken device undoes its routine" {
  var home = small_home()
  _ = submit(edit home, "movie", [(lamp, 10), (tv, 10), (plug, 10)])
  _ = home.apply(:set_health(tv, :down, each(5, 10)))
  expect happenings(edit home, :advance(99))
    == [:failed(tv), :undone(0, tv), :restored(lamp, "off")]
  expect home.progress == [:undone(10, tv)]
}

test "a failure just outside a step doesn't undo the routine" {
  var home = small_home()
  _ = submit(edit home, "movie", [(lamp, 10), (tv, 10), (plug, 10)])
  _ = home.apply(:set_health(tv, :down, 0))
  _ = home.apply(:set_health(tv, :up, 10))
  _ = home.apply(:set_health(tv, :down, 20))
  _ = home.apply(:advance(99))
  expect home.progress == [:done]
}

test "an undone routine's slots are free for a new one" {
  var home = small_home()
  _ = submit(edit home, "movie", [(tv, 10), (lamp, 100)])
  _ = home.apply(:set_health(tv, :down, 0))
  _ = submit(edit home, "bed", [(lamp, 50)])
  expect home.routines[1].start() == 0
}

// A home in which the lamp is set each day, ten seconds after midnight.
fn repeating_home() -> Home {
  var home = small_home()
  _ = home.apply(:start_repeat(Repeat {
    name: "dark",
    timetable: Timetable { days: :daily, time_of_day: 10 },
    steps: [Step { device: lamp, setting: "dim", duration: 5 }],
  }))

  home
}

fn turn_at(start: Size) -> Change {
  step = TimedStep { device: lamp, setting: "dim", start, end: start + 5 }
  :book_turn(Routine { name: "dark", steps: [step] })
}

test "a booked turn is an ordinary routine, and a skipped one takes no number" {
  var home = repeating_home()
  expect happenings(edit home, turn_at(10)) == [:booked(0)]
  expect happenings(edit home, :advance(10)) == [:set(0, 0)]
  expect happenings(edit home, :skip_turn("dark"))
    == [:skipped("dark", seconds_per_day + 10, 2 * seconds_per_day + 10)]
  expect happenings(edit home, :advance(seconds_per_day + 10)) == [:finished(0)]
  expect happenings(edit home, turn_at(3 * seconds_per_day + 5)) == [:booked(1)]
}

test "the home won't pass over a turn, take one early, or let one run outside its time" {
  changes: List<Change> = each(
    [:advance(1)],
    [turn_at(10), :advance(11)],
    [turn_at(10), :skip_turn("dark")],
    [turn_at(10), turn_at(seconds_per_day + 10)],
    [turn_at(9)],
    [turn_at(seconds_per_day + 6)],
  )

  var home = repeating_home()
  for change in changes[..changes.size - 1] { _ = home.apply(change) }
  sim.allow_panics(1)
  expect tasks.isolated(() => {
    var changed = copy home
    changed.apply(changes[changes.size - 1])
  }) fails tasks.StopReport { .. }
}

// Books a routine that has each of the devices for a second, and runs the plan out. Opening a home
// does just this for each routine in its journal.
fn replay_routine(edit home: Home, devices: [Size]) {
  steps = List.filled_by(devices.size, i => TimedStep {
    device: devices[i],
    setting: "on",
    start: home.now + i,
    end: home.now + i + 1,
  })

  _ = home.apply(:book(Routine { name: "daily", steps }))
  _ = home.apply(:advance(home.now + devices.size))
}

// Allows each routine a few times the work that one takes in a new home. A test counts work and
// doesn't time it, so this is the same on every machine.
fn expect_linear_work(routines: Int, replay: fn()) {
  tasks.isolated(limits: tasks.Limits { cpu: :total(5us * routines) }, () => replay())
}

test "ten years with a broken tv replay quickly" {
  expect_linear_work(36_500, () => {
    var home = small_home()
    _ = home.apply(:set_health(tv, :down, 0))
    for number in 0..36_500 {
      replay_routine(edit home, [lamp, if number % 10 == 0 { tv } else { plug }])
    }

    expect home.progress.count(progress => progress is :undone(_, _)) == 3650
  })
}

test "a hundred years of turns replay quickly" {
  expect_linear_work(36_500, () => {
    var home = repeating_home()
    for day in 0..36_500 {
      _ = home.apply(turn_at(day * seconds_per_day + 10))
      _ = home.apply(:advance(day * seconds_per_day + 10))
    }

    expect happenings(edit home, :stop_repeat("dark")) == [:stopped("dark")]
  })
}

type DeviceNumber = Int where 0 <= it <= 3
type Visits = List<DeviceNumber> where 1 <= it.size <= 4

// A routine, and the seconds after its start at which a device fails. It's repaired afterward.
data Habit { devices: Visits, failure: (DeviceNumber, Delay)? }
type Delay = Int where 0 <= it <= 4
type Day = List<Habit> where 1 <= it.size <= 3

test "whatever happens each day, a long past doesn't make it slower to replay" (day: Day) {
  expect_linear_work(3650 * (day.size + 1), () => {
    var home = small_home()
    for _ in 0..3650 {
      replay_routine(edit home, [lamp, plug, tv, fan])
      for habit in day {
        if habit.failure is some((device, delay)) {
          _ = home.apply(:set_health(device, :down, home.now + delay))
        }

        replay_routine(edit home, habit.devices.map(device => Size(device)))
        if habit.failure is some((device, _)) { _ = home.apply(:set_health(device, :up, home.now)) }
      }
    }

    expect home.progress.all(progress => progress is not :waiting | :running(_))
  })
}
