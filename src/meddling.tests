// Other programs ignore a home's lock. These tests have one move, copy or change a home while a
// command is using it.
import file_details
import io
import sim
import server/scenarios { CommandResult, run_command, set_disk_fault, start_command, wait }
import ./scenes { HomeFile, Setup, files_of, output_of, with_home }

const blink = "routine blink every day at 00:00\nset lamp on for 1s\nset lamp off for 1s"
const glow = "routine glow\nset lamp dim for 1m"

// `fifths` is how many fifths of a second the command takes, if each sync takes one.
table Command | arguments: Str              | fifths: Int {
  add         | "add fan=off"               | 4
  submit      | "submit glow"               | 4
  stop        | "stop blink"                | 4
  run         | "run --until +2s"           | 4
  play        | "run --until +2s --speed 1" | 14
  break_down  | "fail lamp"                 | 4
  history     | "history"                   | 1
}

// Something happens in this home in each of the next two seconds.
const blinking_a = Setup {
  folder: "a",
  devices: "lamp=off",
  files: [("blink", blink), ("glow", glow)],
  submitted: "blink",
}

fn copy_home(from: Path, to: Path) {
  io.make_folders(to)
  for name in io.list_names(from) { io.copy_file("{from}/{name}", "{to}/{name}") }
}

const max_operations = 100

// Runs the command on a, and meddles before one of its file operations. Returns none if it had
// fewer than that.
fn interrupted(command: Command, meddle: concurrent fn() fails io.Error) -> CommandResult? {
  operation = each(1..=max_operations)
  (result, meddled) = sim.pause_at_file_operation(
    operation,
    1m,
    () => run_command("a {command.arguments}"),
    _ => meddle() catch error { panic("{error}") },
  )

  if operation == max_operations { expect meddled is none }  // So no operation was left out.
  if meddled is none { none } else { result }
}

test "a command keeps to one home, even if another is given its name" with scenarios {
  set_time_limit(120s)
  with_home(blinking_a, () => {
    // b's journal starts with all of a's, so no checksum can tell that it's another home.
    copy_home("a", "b")
    _ = output_of("b submit glow")

    // Twins show what the command does to each home when it's left in peace.
    command = each(Command.all)
    copy_home("a", "first_twin")
    copy_home("b", "second_twin")
    printed = ["first_twin", "second_twin"].map(twin => output_of("{twin} {command.arguments}"))
    if_first = (printed[0], files_of("first_twin"), files_of("b"))
    if_second = (printed[1], files_of("a"), files_of("second_twin"))

    is_link = each(false, true)
    if is_link {
      io.rename("a", "aside")
      file_details.make_symlink("aside", "a")
    }

    result = interrupted(command, () => if is_link {
      io.remove("a")
      file_details.make_symlink("b", "a")
    } else {
      io.rename("a", "aside")
      io.rename("b", "a")
    }) else return

    expect result.exit_code == 0
    outcome = (result.stdout, files_of("aside"), files_of(if is_link { "b" } else { "a" }))
    expect outcome == if_first or outcome == if_second
  })
}

type Edit = flip(at: u8) | cut(at: u8) | take_from_b
type Damage = write_over(HomeFile, Edit) | replace(HomeFile, Edit) | remove(HomeFile)

fn edited(file: HomeFile, change: Edit, committed_size: Size) -> List<u8> {
  var contents = io.read("a/{file.name}")
  size = if file is :journal { committed_size } else { contents.size }
  match change {
    :flip(at) => contents[Int(at) % size] ^= 1
    :cut(at) => contents.truncate(Int(at) % size)
    :take_from_b => contents = io.read("b/{file.name}")
  }

  contents
}

fn Damage.inflict(self, committed_size: Size) {
  match self {
    :write_over(file, change) => {
      contents = edited(file, change, committed_size)
      opened = io.open_to_write("a/{file.name}", durable: false)
      opened.resize(0)
      opened.add(contents)
    }
    :replace(file, change) =>
      io.save("a/{file.name}", edited(file, change, committed_size), durable: false)
    :remove(file) => io.remove("a/{file.name}", durable: false)
  }
}

test "whenever a home is damaged, no more is saved in it or confirmed" (
  command: Command,
  damage: Damage,
) with scenarios {
  set_time_limit(120s)
  with_home(blinking_a, () => {
    _ = output_of("b add lamp=dim a_device_that_makes_this_the_longer_journal=off")
    _ = output_of("b submit blink")
    committed_size = io.read("a/journal").size
    earlier = output_of("a history")
    copy_home("a", "twin")
    whole_output = output_of("twin {command.arguments}")

    // The damage comes halfway through each of the command's syncs, and while it sleeps.
    set_disk_fault(:slow(200ms))
    process = start_command("a {command.arguments}")
    wait(100ms + 200ms * each(0..command.fifths))
    expect process.exit_code() is none
    sound = files_of("a")
    damage.inflict(committed_size)
    damaged = files_of("a")

    exit_code = process.wait_for_exit(2s)
    expect files_of("a") == damaged
    if sound == files_of("twin") {
      expect exit_code == 0 and process.stdout() == whole_output
    } else {
      expect exit_code == 4
      for index, file in HomeFile.all {
        scenarios.write_file("sound/{file.name}", sound[index] else panic("it had both files"))
      }

      expect earlier + process.stdout() == output_of("sound history")
    }
  })
}

// Copies a home as `cp -al` does.
fn link_home(from: Path, to: Path) {
  io.make_folders(to)
  for name in io.list_names(from) { file_details.make_hard_link("{from}/{name}", "{to}/{name}") }
}

type Action = link(home: u8) | give(home: u8, Command)
type Actions = List<Action> where it.size <= 12

test "copies that share their files each go their own way" (actions: Actions) with scenarios {
  set_time_limit(120s)
  with_home(blinking_a, () => {
    // Each has a twin that shares nothing.
    copy_home("a", "home0")
    copy_home("a", "twin0")
    var count = 1
    for action in actions {
      match action {
        :link(home) => {
          link_home("home{Int(home) % count}", "home{count}")
          copy_home("twin{Int(home) % count}", "twin{count}")
          count += 1
        }
        :give(home, command) => {
          rest = "{Int(home) % count} {command.arguments}"
          expect run_command("home{rest}") == run_command("twin{rest}")
        }
      }

      for index in 0..count { expect files_of("home{index}") == files_of("twin{index}") }
    }
  })
}

test "so does one that's made in the middle of a command" with scenarios {
  set_time_limit(120s)
  with_home(blinking_a, () => {
    command = each(Command.submit, Command.play)
    copy_home("a", "a_twin")
    expected = run_command("a_twin {command.arguments}")
    result = interrupted(command, () => {
      link_home("a", "b")
      copy_home("a", "b_twin")
    }) else return

    expect result == expected
    expect output_of("b add tv=off") == output_of("b_twin add tv=off")
    for home in ["a", "b"] { expect files_of(home) == files_of("{home}_twin") }
  })
}

test "whatever fails, a change to such a copy is done wholly or not at all" with scenarios {
  set_time_limit(120s)
  with_home(blinking_a, () => {
    link_home("a", "b")
    scenarios.check_all_or_nothing("b submit glow", reads: ["a history", "b history"])
  })
}

test "two such copies can be changed at once" with scenarios {
  set_time_limit(120s)
  with_home(blinking_a, () => {
    link_home("a", "b")
    scenarios.check_concurrent("a submit glow", "b run --until +1s", reads: [
      "a history", "b history",
    ])
  })
}
