// These tests run the real command on a simulated machine.
import sim
import server/scenarios {
  CommandResult, check_all_or_nothing, check_concurrent, power_loss, run_command, set_disk_fault,
  start_command, wait,
}
import ./scenes { Setup, expect_refusal, lines_of, with_home }

const evening: Str = embed "../examples/evening.routines"

const booked_evening = Setup {
  devices: "lamp=bright hall=off plug=off tv=off",
  files: [("evening", evening)],
  submitted: "evening",
}

test "an evening runs in two parts" with scenarios {
  with_home(booked_evening, () => {
    expect lines_of("run --until 20:30") == [
      "day 1 20:00:00  laundry#1 sets plug to washer",
      "day 1 20:15:00  movie#3 sets lamp to dim",
    ]
    expect lines_of("status") == [
      "day 1 20:30:00",
      "lamp  dim",
      "hall  off",
      "plug  washer  held by laundry#1",
      "tv    off",
    ]
    expect lines_of("run").last() == "day 1 22:10:03  bedtime#2 is done"
    expect lines_of("run").is_empty()
    expect lines_of("status")
      == ["day 1 22:10:03", "lamp  off", "hall  night-light", "plug  off", "tv    off"]
  })
}

test "a refused command saves nothing, even of its good parts" with scenarios {
  with_home(booked_evening, () => {
    expect_refusal("add fan=off fan=on", "there's already a device called fan")
    expect_refusal("add fan", "'fan' needs a setting, as in lamp=off")
    expect_refusal("add fan=", "in 'fan=', the name and the setting each have to be one word")
    expect_refusal("run --until dusk", "'dusk' isn't a time such as 22:30, +10m or day 2 07:00")
    expect_refusal("submit -", "the file isn't UTF-8", [0xff])
    expect_refusal(
      "submit -",
      "last would run past the end of the clock",
      "{evening}routine last at day 833999930995 00:00\nset tv on for 48h",
    )
  })
}

test "files are booked as they were written, or refused" with scenarios {
  with_home(Setup { devices: "heater=off lamp=off" }, () => {
    for text in [
      "routine warm at 19:30\n  set heater on for 10m\n  # and off again\r  set heater off for 1s\n",
      "# Only carriage returns.\rroutine glow at 19:35\rset lamp dim for 1m\r\rset lamp off for 1s\r",
      "routine whole at 12:00\nset lamp on for 1.5m\nset lamp dim for 0.5h\nset lamp off for 1000ms",
    ] {
      expect run_command("home submit -", input: text).exit_code == 0
    }

    expect_refusal(
      "submit -",
      "line 3: '1s1ns' isn't a length in whole seconds, such as 1s, 10m or 1h30m",
      "routine tiny at 11:00\n  set lamp on for 1s\n  set lamp off for 1s1ns\n",
    )
    expect_refusal(
      "run --until +1.0000001s",
      "'+1.0000001s' isn't a time such as 22:30, +10m or day 2 07:00",
    )
    expect lines_of("run") == [
      "day 1 12:00:00  whole#3 sets lamp to on",
      "day 1 12:01:30  whole#3 sets lamp to dim",
      "day 1 12:31:30  whole#3 sets lamp to off",
      "day 1 12:31:31  whole#3 is done",
      "day 1 19:30:00  warm#1 sets heater to on",
      "day 1 19:35:00  glow#2 sets lamp to dim",
      "day 1 19:36:00  glow#2 sets lamp to off",
      "day 1 19:36:01  glow#2 is done",
      "day 1 19:40:00  warm#1 sets heater to off",
      "day 1 19:40:01  warm#1 is done",
    ]
  })
}

test "each kind of failure has its exit code" with scenarios {
  with_home(booked_evening, () => {
    expect_refusal(
      each("status", "run"),
      "there's no home in that folder yet: start with 'add'",
      folder: "hmoe",
    )
    expect run_command("home dance").exit_code == 2
    expect run_command("home submit missing").exit_code == 3

    scenarios.write_file("home/journal", "scribbled over")
    for command in ["status", "run", "add fan=off"] {
      expect run_command("home {command}").exit_code == 4
    }

    expect scenarios.read_file("home/journal") == "scribbled over"
  })
}

test "a failure undoes the laundry, but not the movie's use of its plug" with scenarios {
  with_home(booked_evening, () => {
    expect lines_of("fail hall --at 20:47").is_empty()
    expect lines_of("run --until 20:48")[4..] == [
      "day 1 20:47:00  hall fails",
      "day 1 20:47:00  laundry#1 is undone, as hall is down",
      "day 1 20:47:00    plug is left as movie#3 set it",
      "day 1 20:47:00    hall will be restored once it's repaired",
    ]
    expect lines_of("status")[2] == "hall  bright   down"
    expect lines_of("fail hall").is_empty()
    expect lines_of("repair hall")
      == ["day 1 20:48:00  hall is repaired", "day 1 20:48:00    hall is restored to off"]
    expect_refusal("fail oven", "there's no device called oven")
  })
}

const film = """
  routine film at 19:00
    set heater off for 1s
    set lamp dim for 1s
    set tv on for 3h
    set fan off for 1s
  routine warm at 19:30
    set heater on for 10m
    set fan low for 1m
    set heater off for 1s
  routine read at 20:00
    set lamp low for 1h
  """

test "a routine waits for an idle device, even once the routine ahead is undone" with scenarios {
  devices = "lamp=bright tv=off heater=low fan=off"
  with_home(Setup { devices, files: [("film.routines", film)] }, () => {
    expect lines_of("submit film.routines") == [
      "day 1 00:00:00  film#1 is booked for day 1 19:00:00 to day 1 22:00:03",
      "day 1 00:00:00  warm#2 is booked for day 1 19:30:00 to day 1 22:01:04",
      "day 1 00:00:00  read#3 is booked for day 1 20:00:00 to day 1 21:00:00",
    ]
    expect lines_of("fail tv --at 20:00").is_empty()
    expect lines_of("run --until 20:30 --speed 86400") == [
      "day 1 19:00:00  film#1 sets heater to off",
      "day 1 19:00:01  film#1 sets lamp to dim",
      "day 1 19:00:02  film#1 sets tv to on",
      "day 1 19:30:00  warm#2 sets heater to on",
      "day 1 20:00:00  tv fails",
      "day 1 20:00:00  film#1 is undone, as tv is down",
      "day 1 20:00:00    heater is left as warm#2 set it",
      "day 1 20:00:00    lamp is restored to bright",
      "day 1 20:00:00    tv will be restored once it's repaired",
      "day 1 20:00:00  read#3 sets lamp to low",
    ]
    expect lines_of("status") == [
      "day 1 20:30:00",
      "lamp    low  held by read#3",
      "tv      on   down",
      "heater  on",
      "fan     off",
    ]
    expect lines_of("repair tv --at 20:30")
      == ["day 1 20:30:00  tv is repaired", "day 1 20:30:00    tv is restored to off"]
    expect lines_of("versions heater")
      == ["heater, at first low", "  day 1 19:30:00 to day 1 19:40:00  warm#2  on"]

    // The rest of the plan isn't carried out in a damaged home.
    scenarios.write_file("home/journal", "scribbled over\n")
    expect run_command("home run") == CommandResult {
      exit_code: 4,
      stderr: "routines: the home's files are damaged, and were left as they are\n",
    }

    expect scenarios.read_file("home/journal") == "scribbled over\n"
  })
}

test "the plan shows the movie fitted in ahead of bedtime" with scenarios {
  with_home(booked_evening, () => {
    _ = lines_of("run --until 20:50")
    _ = lines_of("fail tv --at 7:00")
    expect lines_of("plan") == [
      "lamp",
      "  day 1 22:10:01 to day 1 22:10:02  bedtime#2  off",
      "hall",
      "  day 1 20:50:00 to day 1 20:50:01  laundry#1  off",
      "  day 1 22:00:00 to day 1 22:10:00  bedtime#2  night-light",
      "plug",
      "  day 1 22:10:02 to day 1 22:10:03  bedtime#2  off",
      "tv",
      "  day 1 20:50:00 to day 1 21:50:00  movie#3    on",
      "  day 1 22:10:00 to day 1 22:10:01  bedtime#2  off",
      "day 2 07:00:00  tv fails",
    ]
    expect lines_of("order") == [
      "1  laundry#1  running  day 1 20:00:00 to day 1 20:50:01",
      "2  movie#3    running  day 1 20:15:00 to day 1 21:50:00",
      "3  bedtime#2  waiting  day 1 22:00:00 to day 1 22:10:03",
    ]
  })
}

test "an undone routine leaves the order and the versions, but stays in the history"
    with scenarios {
  with_home(booked_evening, () => {
    _ = lines_of("fail tv --at 21:00")
    _ = lines_of("repair tv --at 21:30")
    earlier = lines_of("history")
    printed = lines_of("run")
    expect lines_of("history") == earlier + printed
    expect lines_of("order") == [
      "1  laundry#1  done    day 1 20:00:00 to day 1 20:50:01",
      "2  bedtime#2  done    day 1 22:00:00 to day 1 22:10:03",
      "-  movie#3    undone  day 1 21:00:00, as tv was down",
    ]
    expect lines_of("versions plug") == [
      "plug, at first off",
      "  day 1 20:00:00 to day 1 20:45:00  laundry#1  washer",
      "  day 1 22:10:02 to day 1 22:10:03  bedtime#2  off",
    ]
  })
}

test "a reader that goes away ends the command with 141, and its change is kept" with scenarios {
  with_home(booked_evening, () => {
    process = start_command("home run")
    process.close_output()
    expect process.wait_for_exit(1m) == 141
    expect lines_of("plan").is_empty()
  })
}

test "a run that is killed goes on from where it was, and ends as an unbroken one does"
    with scenarios {
  with_home(booked_evening, () => {
    _ = run_command("twin add lamp=bright hall=off plug=off tv=off")
    _ = run_command("twin submit evening")
    unbroken = run_command("twin run").stdout

    process = start_command("home run --speed 3600")
    wait(each(20500ms, 21500ms, 22500ms))
    process.signal(:kill)
    rest = run_command("home run --speed 600").stdout
    expect process.stdout() != "" and rest != ""
    expect process.stdout() + rest == unbroken
    expect run_command("home status") == run_command("twin status")
  })
}

test "routines and failures can arrive while the plan is playing" with scenarios {
  with_home(booked_evening, () => {
    process = start_command("home run --speed 60 --until 0:10:30")
    wait(2500ms)
    _ = run_command("home submit -", input: "routine snack\nset hall on for 1m\nset tv on for 1m")
    _ = lines_of("fail tv")
    expect process.wait_for_exit(1m) == 0
    expect process.stdout().lines() == [
      "day 1 00:03:00  snack#4 is undone, as tv is down",
      "day 1 00:03:00    hall is restored to off",
    ]
    expect lines_of("status")[0] == "day 1 00:10:30"
  })
}

test "a run that's playing stops at its next save once its journal is damaged" with scenarios {
  with_home(booked_evening, () => {
    _ = run_command("a add lamp=off")
    _ = run_command("a submit -", input: "routine x\nset lamp on for 2s\nset lamp dim for 2s")
    process = start_command("a run --speed 1")
    wait(1500ms)

    var changed = scenarios.read_file_bytes("a/journal") else panic("a has a journal")
    changed[3] ^= 1
    longer = scenarios.read_file_bytes("home/journal") else panic("home has a journal")
    damaged = each(longer, changed)
    scenarios.write_file("a/journal", damaged)
    committed = scenarios.read_file_bytes("a/commit")

    expect process.wait_for_exit(1s) == 4
    expect process.stdout() == ""
    expect scenarios.read_file_bytes("a/journal") == damaged
    expect scenarios.read_file_bytes("a/commit") == committed
  })
}

test "a slow run stops when another run overtakes it" with scenarios {
  with_home(booked_evening, () => {
    process = start_command("home run --speed 1 {each("", "--until 20:00")}")
    wait(1500ms)
    _ = lines_of("run")
    expect process.wait_for_exit(2s) == 0
    expect lines_of("status")[0] == "day 1 22:10:03"
  })
}

test "a minute at speed 1 takes a minute, even on a slow disk" with scenarios {
  with_home(booked_evening, () => {
    set_disk_fault(:slow(100ms))
    expect start_command("home run --speed 1 --until +1m").wait_for_exit(61s) == 0
  })
}

type Speed = Int where 1 <= it <= 86_400
type PlayingSeconds = Int where 1 <= it <= 60
type SyncMs = Int where 0 <= it <= 200  // So a save takes less than a second.

test "a run keeps to its speed" (speed: Speed, seconds: PlayingSeconds, sync: SyncMs)
    with scenarios {
  with_home(booked_evening, () => {
    set_disk_fault(:slow(1ms * sync))
    began = Clock.monotonic()
    _ = lines_of("run --speed {speed} --until +{speed * seconds}s")
    expect (Clock.monotonic() - began).seconds() == seconds
  })
}

test "a run that was held up doesn't race to make up the time" with scenarios {
  with_home(booked_evening, () => {
    process = start_command("home run --speed 1 --until +20s")
    wait(1500ms)
    scenarios.main_host().pause(1m)
    expect process.wait_for_exit(75s) is none
    expect process.wait_for_exit(5s) == 0
  })
}

test "another command gets its turn while a run can't keep up" with scenarios {
  with_home(booked_evening, () => {
    set_disk_fault(:slow(500ms))
    process = start_command("home run --speed 1 --until +1m")
    wait(2s)
    expect start_command("home fail tv").wait_for_exit(6s) == 0
    expect process.wait_for_exit(2m) == 0
  })
}

table Writer | arguments: Str {
  add        | "home add fan=off kettle=off"
  submit     | "home submit evening"
  run        | "home run --until 22:05"
  break_down | "home fail hall"
  repair     | "home repair hall --at 23:00"
}

const reads: List<Text> = ["home status", "home plan", "home history"]

test "whatever fails, a command is done wholly or not at all" with scenarios {
  set_time_limit(120s)
  with_home(booked_evening, () => {
    _ = lines_of("run --until 20:47")
    check_all_or_nothing(each(Writer.all).arguments, reads: reads)
  })
}

test "whatever fails, a new home is made wholly or not at all" with scenarios {
  scenarios.run(
    main,
    autostart: false,
    () => check_all_or_nothing(Writer.add.arguments, reads: reads),
  )
}

test "whatever fails while the plan plays, the next run finishes it" with scenarios {
  set_time_limit(120s)
  with_home(booked_evening, () => {
    _ = run_command("twin add lamp=bright hall=off plug=off tv=off")
    _ = run_command("twin submit evening")
    for home in ["home", "twin"] { _ = run_command("{home} fail tv --at 21:00") }
    _ = run_command("twin run")
    _ = lines_of("run --until 19:50")

    printed = simulate(() => run_command("home run --speed 3600")).stdout
    expect run_command("home history").stdout.contains(printed)
    _ = lines_of("run")
    expect run_command("home history") == run_command("twin history")
    expect run_command("home status") == run_command("twin status")
  })
}

test "a booking that the history shows after a file error outlasts a power cut" with scenarios {
  with_home(booked_evening, () => {
    set_disk_fault(:error_after(3))  // Only the last sync of the commit fails.
    expect run_command("home submit evening").exit_code == 3
    set_disk_fault(:ok)

    shown = lines_of("history")
    expect shown.any(line => line.contains("movie#6 is booked"))
    power_loss()
    expect lines_of("history") == shown
  })
}

test "wherever a writer is killed, a power cut takes back nothing that was said afterward"
    with scenarios {
  set_time_limit(120s)
  with_home(booked_evening, () => {
    _ = lines_of("run --until 20:47")
    (writer, operation) = (each(Writer.all), each(1..=60))
    (_, kill) = sim.pause_at_file_operation(
      operation,
      1m,
      () => run_command(writer.arguments),
      caller => sim.kill(caller),
    )

    if operation == 60 { expect kill is none }  // So no operation was left out.

    // The last of these is refused, with a message that tells the time.
    question = each(reads + ["home run --until 'day 1 00:00'"])
    answer = run_command(question)
    expect answer.exit_code == if reads.has(question) { 0 } else { 1 }
    power_loss()
    expect run_command(question) == answer
  })
}

test "two commands at once act as if one ran after the other" with scenarios {
  set_time_limit(120s)
  commands_tried = Writer.all.map(writer => writer.arguments) + ["home history"]
  with_home(booked_evening, () => {
    _ = lines_of("run --until 20:47")
    check_concurrent(each(commands_tried), each(commands_tried), reads: reads)
  })
}

test "a command can run while another makes the home" with scenarios {
  commands_tried = ["home add lamp=off", "home add tv=off", "home status"]
  scenarios.run(main, autostart: false, () => {
    check_concurrent(each(commands_tried), each(commands_tried), reads: reads)
  })
}
