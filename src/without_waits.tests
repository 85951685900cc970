// These tests give routines without waits to the real command, on a simulated machine.
import server/scenarios { check_concurrent, run_command }
import ./scenes { Setup, expect_refusal, lines_of, submit, with_home }

const evening = """
  routine air at 19:00
    set fan high for 3h
  routine warm at 19:30 without waits
    set heater on for 10m
    set fan low for 1m
    set heater off for 1s
  routine glow at 19:30
    set lamp dim for 10m
    set fan off for 1m
  """

const misplaced = """
  routine fine without waits
    set lamp on for 1s
  routine wrong without waits at 10:00
    set lamp off for 1s
  """

const edges = """
  routine late at day 1 18:49:01 without waits
    set heater low for 10m
    set fan low for 1m
  routine snug at 18:49 without waits
    set heater low for 10m
    set fan low for 1m
  routine blink without waits
    set lamp on for 1s
    set lamp off for 1s
  """

const week = """
  routine paint at 06:00
    set fan high for 26h
  routine dry every day at 07:00 without waits
    set heater on for 20m
    set fan low for 5m
    set heater off for 1s
  """

const three_devices = Setup { devices: "heater=off fan=off lamp=off" }

test "routines without waits start late, and the others still wait" with scenarios {
  with_home(three_devices, () => {
    expect submit(evening) == [
      "day 1 00:00:00  air#1 is booked for day 1 19:00:00 to day 1 22:00:00",
      "day 1 00:00:00  warm#2 is booked for day 1 21:50:00 to day 1 22:01:01",
      "day 1 00:00:00  glow#3 is booked for day 1 19:30:00 to day 1 22:02:00",
    ]
    expect_refusal(
      "submit -",
      "line 3: 'without waits' can only come at the end of the line",
      misplaced,
    )
    expect submit(edges) == [
      "day 1 00:00:00  late#4 is booked for day 1 22:01:01 to day 1 22:12:01",
      "day 1 00:00:00  snug#5 is booked for day 1 18:49:00 to day 1 19:00:00",
      "day 1 00:00:00  blink#6 is booked for day 1 00:00:00 to day 1 00:00:02",
      "day 1 00:00:00  blink#6 sets lamp to on",
    ]
    expect lines_of("run --until 23:00") == [
      "day 1 00:00:01  blink#6 sets lamp to off",
      "day 1 00:00:02  blink#6 is done",
      "day 1 18:49:00  snug#5 sets heater to low",
      "day 1 18:59:00  snug#5 sets fan to low",
      "day 1 19:00:00  snug#5 is done",
      "day 1 19:00:00  air#1 sets fan to high",
      "day 1 19:30:00  glow#3 sets lamp to dim",
      "day 1 21:50:00  warm#2 sets heater to on",
      "day 1 22:00:00  air#1 is done",
      "day 1 22:00:00  warm#2 sets fan to low",
      "day 1 22:01:00  warm#2 sets heater to off",
      "day 1 22:01:00  glow#3 sets fan to off",
      "day 1 22:01:01  warm#2 is done",
      "day 1 22:01:01  late#4 sets heater to low",
      "day 1 22:02:00  glow#3 is done",
      "day 1 22:11:01  late#4 sets fan to low",
      "day 1 22:12:01  late#4 is done",
    ]
  })
}

test "so do the turns of a repeat, which are skipped if they then can't end in time"
    with scenarios {
  with_home(three_devices, () => {
    _ = submit(evening)
    _ = submit(edges)
    _ = lines_of("run --until 23:00")
    expect submit(week) == [
      "day 1 23:00:00  paint#7 is booked for day 2 06:00:00 to day 3 08:00:00",
      "day 1 23:00:00  dry repeats every day at 07:00:00 without waits",
      "day 1 23:00:00  dry is skipped for day 2 07:00:00, as it can't end by day 3 07:00:00",
    ]
    expect lines_of("run --until 'day 3 09:00'") == [
      "day 2 06:00:00  paint#7 sets fan to high",
      "day 2 07:00:00  dry#8 is booked for day 3 07:40:00 to day 3 08:05:01",
      "day 3 07:00:00  dry#9 is booked for day 4 07:00:00 to day 4 07:25:01",
      "day 3 07:40:00  dry#8 sets heater to on",
      "day 3 08:00:00  paint#7 is done",
      "day 3 08:00:00  dry#8 sets fan to low",
      "day 3 08:05:00  dry#8 sets heater to off",
      "day 3 08:05:01  dry#8 is done",
    ]
    expect lines_of("plan") == [
      "heater",
      "  day 4 07:00:00 to day 4 07:20:00  dry#9  on",
      "  day 4 07:25:00 to day 4 07:25:01  dry#9  off",
      "fan",
      "  day 4 07:20:00 to day 4 07:25:00  dry#9  low",
      "dry repeats every day at 07:00:00 without waits",
    ]
    expect lines_of("history")
      .has("day 1 23:00:00  dry repeats every day at 07:00:00 without waits")
  })
}

// The turn has to start before the heater is taken at 01:00, and can't have the fan until 02:00.
const awkward = """
  routine air
    set fan high for 2h
  routine bake at 01:00
    set heater high for 23h
  """

test "a turn never falls back to waiting" with scenarios {
  with_home(three_devices, () => {
    (ending, report) = each(
      ("", "dry#3 is booked for day 1 00:00:00 to day 1 02:05:00"),
      ("without waits", "dry is skipped for day 1 00:00:00, as it can't end by day 2 00:00:00"),
    )

    _ = submit(awkward)
    expect submit(
      "routine dry every day at 0:00 {ending}\nset heater on for 20m\nset fan low for 5m"
    )[1] == "day 1 00:00:00  {report}"
  })
}

test "a name that repeats again makes its own choice" with scenarios {
  with_home(three_devices, () => {
    for ending in [" without waits", "", " without waits"] {
      _ = submit("routine dry every sat,sun at 7:00{ending}\nset heater on for 20m")
      expect lines_of("plan") == ["dry repeats every sat,sun at 07:00:00{ending}"]
      _ = lines_of("stop dry")
    }
  })
}

test "whatever fails while they play, routines and turns still don't wait" with scenarios {
  set_time_limit(120s)
  with_home(three_devices, () => {
    _ = submit("{evening}\n{week.replace("at 06:00", "at day 2 06:00")}")
    _ = simulate(() => run_command("home run --speed 100000 --until 'day 3 09:00'"))
    _ = lines_of("run --until 'day 3 09:00'")
    expect lines_of("history").filter(line => line.contains("sets heater")) == [
      "day 1 07:00:00  dry#5 sets heater to on",
      "day 1 07:25:00  dry#5 sets heater to off",
      "day 1 21:50:00  warm#2 sets heater to on",
      "day 1 22:01:00  warm#2 sets heater to off",
      "day 3 07:40:00  dry#6 sets heater to on",
      "day 3 08:05:00  dry#6 sets heater to off",
    ]
  })
}

test "routines that are submitted at once are placed one after the other" with scenarios {
  set_time_limit(120s)
  with_home(three_devices, () => {
    scenarios.write_file("evening", evening)
    scenarios.write_file("week", week)
    other = each("home submit week", "home run --until 19:45")
    check_concurrent("home submit evening", other, reads: ["home plan", "home history"])
  })
}
