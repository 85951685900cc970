// These tests give repeats to the real command, on a simulated machine.
import server/scenarios { check_all_or_nothing, check_concurrent, run_command, start_command, wait }
import ./scenes { Setup, expect_refusal, lines_of, submit, with_home }

const week = """
  routine charge at 06:00
    set plug charger for 26h
  routine coffee every day at 07:00
    set plug coffee for 5m
    set plug off for 1s
  routine reading every wed,mon at 21:00
    set lamp dim for 30m
    set lamp off for 1s
  routine dark every day at 21:00
    set lamp night-light for 10m
  """

const lamp_and_plug = Setup { devices: "lamp=off plug=off", files: [("week", week)] }

const unbounded =
  "while routines repeat, run needs --until at most 366 days ahead, or --speed at most 31622400"

test "a week's turns are booked, skipped, undone and cancelled" with scenarios {
  with_home(lamp_and_plug, () => {
    expect lines_of("submit week") == [
      "day 1 00:00:00  charge#1 is booked for day 1 06:00:00 to day 2 08:00:00",
      "day 1 00:00:00  coffee repeats every day at 07:00:00",
      "day 1 00:00:00  coffee is skipped for day 1 07:00:00, as it can't end by day 2 07:00:00",
      "day 1 00:00:00  reading repeats every wed,mon at 21:00:00",
      "day 1 00:00:00  reading#2 is booked for day 1 21:00:00 to day 1 21:30:01",
      "day 1 00:00:00  dark repeats every day at 21:00:00",
      "day 1 00:00:00  dark#3 is booked for day 1 21:30:01 to day 1 21:40:01",
    ]
    expect lines_of("fail lamp --at 'day 2 21:05'").is_empty()
    expect_refusal("run", unbounded)
    expect lines_of("run --until 'day 3 07:02'") == [
      "day 1 06:00:00  charge#1 sets plug to charger",
      "day 1 07:00:00  coffee#4 is booked for day 2 08:00:00 to day 2 08:05:01",
      "day 1 21:00:00  reading#2 sets lamp to dim",
      "day 1 21:00:00  dark#5 is booked for day 2 21:00:00 to day 2 21:10:00",
      "day 1 21:30:00  reading#2 sets lamp to off",
      "day 1 21:30:01  reading#2 is done",
      "day 1 21:30:01  dark#3 sets lamp to night-light",
      "day 1 21:40:01  dark#3 is done",
      "day 2 07:00:00  coffee#6 is booked for day 3 07:00:00 to day 3 07:05:01",
      "day 2 08:00:00  charge#1 is done",
      "day 2 08:00:00  coffee#4 sets plug to coffee",
      "day 2 08:05:00  coffee#4 sets plug to off",
      "day 2 08:05:01  coffee#4 is done",
      "day 2 21:00:00  dark#5 sets lamp to night-light",
      "day 2 21:00:00  reading#7 is booked for day 3 21:00:00 to day 3 21:30:01",
      "day 2 21:00:00  dark#8 is booked for day 3 21:30:01 to day 3 21:40:01",
      "day 2 21:05:00  lamp fails",
      "day 2 21:05:00  dark#5 is undone, as lamp is down",
      "day 2 21:05:00    lamp will be restored once it's repaired",
      "day 3 07:00:00  coffee#6 sets plug to coffee",
      "day 3 07:00:00  coffee#9 is booked for day 4 07:00:00 to day 4 07:05:01",
    ]
    expect lines_of("stop coffee")
      == ["day 3 07:02:00  coffee no longer repeats", "day 3 07:02:00  coffee#9 is cancelled"]
    expect lines_of("plan") == [
      "lamp",
      "  day 3 21:00:00 to day 3 21:30:00  reading#7  dim",
      "  day 3 21:30:00 to day 3 21:30:01  reading#7  off",
      "  day 3 21:30:01 to day 3 21:40:01  dark#8     night-light",
      "plug",
      "  day 3 07:00:00 to day 3 07:05:00  coffee#6  coffee",
      "  day 3 07:05:00 to day 3 07:05:01  coffee#6  off",
      "reading repeats every wed,mon at 21:00:00",
      "dark repeats every day at 21:00:00",
    ]
    expect lines_of("order") == [
      "1  charge#1   done       day 1 06:00:00 to day 2 08:00:00",
      "2  reading#2  done       day 1 21:00:00 to day 1 21:30:01",
      "3  dark#3     done       day 1 21:30:01 to day 1 21:40:01",
      "4  coffee#4   done       day 2 08:00:00 to day 2 08:05:01",
      "5  coffee#6   running    day 3 07:00:00 to day 3 07:05:01",
      "6  reading#7  waiting    day 3 21:00:00 to day 3 21:30:01",
      "7  dark#8     waiting    day 3 21:30:01 to day 3 21:40:01",
      "-  dark#5     undone     day 2 21:05:00, as lamp was down",
      "-  coffee#9   cancelled  day 3 07:02:00",
    ]
  })
}

test "the plan ends with the repeats, oldest first" with scenarios {
  with_home(lamp_and_plug, () => {
    _ = lines_of("submit week")
    _ = lines_of("fail lamp --at 23:00")
    expect lines_of("plan").last_items(4) == [
      "day 1 23:00:00  lamp fails",
      "coffee repeats every day at 07:00:00",
      "reading repeats every wed,mon at 21:00:00",
      "dark repeats every day at 21:00:00",
    ]
  })
}

const nightly = "routine dark every day at 0:00\nset lamp dim for 1h\n"

test "submit books the turns that are due now and in 24 hours, before the next routine"
    with scenarios {
  with_home(lamp_and_plug, () => {
    expect submit("{nightly}routine dark\nset lamp on for 1m") == [
      "day 1 00:00:00  dark repeats every day at 00:00:00",
      "day 1 00:00:00  dark#1 is booked for day 1 00:00:00 to day 1 01:00:00",
      "day 1 00:00:00  dark#1 sets lamp to dim",
      "day 1 00:00:00  dark#2 is booked for day 2 00:00:00 to day 2 01:00:00",
      "day 1 00:00:00  dark#3 is booked for day 1 01:00:00 to day 1 01:01:00",
    ]
  })
}

test "a name can't repeat twice" with scenarios {
  with_home(lamp_and_plug, () => {
    expect_refusal("submit -", "line 3: dark already repeats", nightly + nightly)
    _ = submit(nightly)
    expect_refusal("submit -", "line 9: dark already repeats", week)
  })
}

test "a turn may end just as the next is due, but no later" with scenarios {
  with_home(lamp_and_plug, () => {
    (wait, report) = each(
      ("23h", "dark#2 is booked for day 1 23:00:00 to day 2 00:00:00"),
      ("23h1s", "dark is skipped for day 1 00:00:00, as it can't end by day 2 00:00:00"),
    )

    expect submit("routine long\nset lamp on for {wait}\n{nightly}")[3]
      == "day 1 00:00:00  {report}"
  })
}

const weekly = "routine bins every sun at 20:00\nset lamp red for 1h\n"

test "while anything repeats, a run's end or its speed has to be within 366 days" with scenarios {
  with_home(lamp_and_plug, () => {
    _ = submit(weekly)
    for options in ["--until +366d1s", "--speed 31622401", "--until +366d1s --speed 31622401"] {
      expect_refusal("run {options}", unbounded)
    }

    (options, clock) = each(
      ("--until +366d", "day 367 00:00:00"),
      ("--until +366d --speed 31622401", "day 367 00:00:00"),
      ("--until +366d1s --speed 31622400", "day 367 00:00:01"),
    )

    expect lines_of("run {options}").count(line => line.ends_with("is done")) == 52
    expect lines_of("status")[0] == clock
  })
}

test "a run that's playing heeds a new repeat, even with nothing booked" with scenarios {
  with_home(lamp_and_plug, () => {
    _ = submit("routine nap\nset plug on for 36h")
    process = start_command("home run --speed 86400")
    wait(1500ms)
    _ = submit(weekly)
    expect process.wait_for_exit(6s) is none
    process.signal(:kill)
    expect process.stdout().lines() == [
      "day 2 12:00:00  nap#1 is done",
      "day 6 20:00:00  bins#2 is booked for day 7 20:00:00 to day 7 21:00:00",
      "day 7 20:00:00  bins#2 sets lamp to red",
      "day 7 21:00:00  bins#2 is done",
    ]
  })
}

test "a run that's too fast for a new repeat is refused from then on" with scenarios {
  with_home(lamp_and_plug, () => {
    process = start_command("home run --speed {400 * 86_400} --until +4000d")
    wait(1500ms)
    _ = submit(weekly)
    expect process.wait_for_exit(1s) == 1 and process.stderr() == "routines: {unbounded}\n"
    expect lines_of("status")[0] == "day 401 00:00:00"
  })
}

test "turns past the end of the clock are skipped, and a run ends there" with scenarios {
  with_home(lamp_and_plug, () => {
    _ = lines_of("run --until 'day 833999930995 00:00'")
    _ = submit("routine late every day at 12:00\nset lamp on for 1h")
    expect lines_of("run --speed 86400") == [
      "day 833999930995 12:00:00  late is skipped for day 833999930996 12:00:00, as it can't end by day 833999930997 12:00:00",
    ]
    expect lines_of("status")[0] == "day 833999930995 12:52:16"
  })
}

test "a stop cancels each waiting turn, leaves one-offs alone, and frees the slots" with scenarios {
  with_home(lamp_and_plug, () => {
    _ = submit("routine long\nset lamp on for 2h\n{nightly}routine dark\nset lamp on for 1h")
    expect lines_of("stop dark") == [
      "day 1 00:00:00  dark no longer repeats",
      "day 1 00:00:00  dark#2 is cancelled",
      "day 1 00:00:00  dark#3 is cancelled",
    ]
    _ = submit("routine read\nset lamp on for 1h")
    expect lines_of("run") == [
      "day 1 02:00:00  long#1 is done",
      "day 1 02:00:00  read#5 sets lamp to on",
      "day 1 03:00:00  read#5 is done",
      "day 1 03:00:00  dark#4 sets lamp to on",
      "day 1 04:00:00  dark#4 is done",
    ]
    expect lines_of("status")[0] == "day 1 04:00:00"
  })
}

test "only a name that repeats can be stopped, and it may then repeat again" with scenarios {
  with_home(lamp_and_plug, () => {
    _ = lines_of("submit week")
    _ = lines_of("stop coffee")
    for name in ["coffee", "charge", "tea"] {
      expect_refusal("stop {name}", "{name} isn't repeating")
    }

    _ = submit("routine coffee every sat at 9:00\nset plug coffee for 5m")
    expect lines_of("plan").last_items(3).map(line => line.cut(' ').0)
      == ["reading", "dark", "coffee"]
  })
}

test "a run that's playing ends once the last repeat is stopped and its turn is done"
    with scenarios {
  with_home(lamp_and_plug, () => {
    _ = submit(nightly)
    process = start_command("home run --speed 600")
    wait(1500ms)
    _ = lines_of("stop dark")
    expect process.wait_for_exit(5s) == 0
    expect process.stdout() == "day 1 01:00:00  dark#1 is done\n"
  })
}

// Gives the home and its twin the week's routines, and runs the twin for a week without a break.
fn with_twin(scene: fn()) {
  with_home(lamp_and_plug, () => {
    _ = run_command("twin add lamp=off plug=off")
    for command in [
      "submit week",
      "fail lamp --at 'day 2 21:05'",
      "repair lamp --at 'day 4 9:00'",
    ] {
      for home in ["home", "twin"] { expect run_command("{home} {command}").exit_code == 0 }
    }

    expect run_command("twin run --until 'day 8 00:00'").exit_code == 0
    scene()
    _ = lines_of("run --until 'day 8 00:00'")
    for view in ["history", "plan", "order", "status"] {
      expect run_command("home {view}") == run_command("twin {view}")
    }
  })
}

test "a week is the same in many runs, even if they stop just as a turn is booked" with scenarios {
  with_twin(() => {
    for day in 1..=7 {
      for clock in ["06:59:59", "07:00", "07:00", "21:00", "21:00:01"] {
        _ = lines_of("run --until 'day {day} {clock}'")
      }
    }
  })
}

test "whatever fails while repeats play, each turn is still taken once" with scenarios {
  set_time_limit(120s)
  with_twin(() => {
    printed = simulate(() => run_command("home run --speed 200000 --until 'day 8 00:00'")).stdout
    expect run_command("home history").stdout.contains(printed)
  })
}

test "two runs that play at once take each turn once between them" with scenarios {
  with_twin(() => {
    first = start_command("home run --speed 25200 --until 'day 8 00:00'")
    second = start_command("home run --speed 50000 --until 'day 8 00:00'")
    expect first.wait_for_exit(1m) == 0 and second.wait_for_exit(1m) == 0
    expect first.stdout().contains("is booked") and second.stdout().contains("is booked")
  })
}

const writers: List<Text> = ["home submit nightly", "home stop dark", "home run --until +2d"]
const reads: List<Text> = ["home plan", "home history"]

fn with_writers(scene: fn()) {
  with_home(lamp_and_plug, () => {
    scenarios.write_file("nightly", "routine night every day at 0:00\nset lamp off for 1h")
    _ = lines_of("submit week")
    scene()
  })
}

test "whatever fails, a command on repeats is done wholly or not at all" with scenarios {
  set_time_limit(120s)
  with_writers(() => check_all_or_nothing(each(writers), reads: reads))
}

test "two commands on repeats act as if one ran after the other" with scenarios {
  set_time_limit(120s)
  with_writers(() => check_concurrent(each(writers), each(writers), reads: reads))
}
