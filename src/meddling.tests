// Other programs ignore a home's lock. These tests have one move, copy or change a home just before
// each of a command's file operations in turn.
import file_details
import io
import sim
import server/scenarios { CommandResult, main_host, read_file_bytes, run_command }
import ./main

const blink = "routine blink every day at 00:00\nset lamp on for 1s\nset lamp off for 1s"
const glow = "routine glow\nset lamp dim for 1m"

table Command | arguments: Str {
  add         | "add fan=off"
  submit      | "submit glow"
  stop        | "stop blink"
  run         | "run --until +2s"
  play        | "run --until +2s --speed 1"
  break_down  | "fail lamp"
  history     | "history"
}

// Runs a command that has to succeed, and returns what it prints.
fn output_of(arguments: Str) -> Text {
  result = run_command(arguments)
  expect result.exit_code == 0 and result.stderr == ""
  result.stdout
}

// Starts with a home called a, in which something happens in each of the next two seconds.
fn with_home(scene: fn() fails io.Error) {
  scenarios.run(main.main, autostart: false, files: [("blink", blink), ("glow", glow)], () => {
    _ = output_of("a add lamp=off")
    _ = output_of("a submit blink")
    scene() catch error { panic("{error}") }
  })
}

fn files_of(home: Str) -> List<List<u8>?> {
  ["journal", "commit"].map(name => read_file_bytes("{home}/{name}"))
}

fn copy_home(from: Path, to: Path) {
  io.make_folders(to)
  for name in io.list_names(from) { io.copy_file("{from}/{name}", "{to}/{name}") }
}

const max_operations = 100

// Runs the command on a, and meddles before one of its file operations. Returns none if it had
// fewer than that.
fn interrupted(command: Command, meddle: concurrent fn() fails io.Error) -> CommandResult? {
  operation = each(1..=max_operations)
  (result, meddled) = sim.pause_at_file_operation(
    operation,
    1m,
    () => run_command("a {command.arguments}"),
    _ => meddle() catch error { panic("{error}") },
  )

  if operation == max_operations { expect meddled is none }  // So no operation was left out.
  if meddled is none { none } else { result }
}

test "a command keeps to one home, even if another is given its name" with scenarios {
  set_time_limit(120s)
  with_home(() => {
    // b's journal starts with all of a's, so no checksum can tell that it's another home.
    copy_home("a", "b")
    _ = output_of("b submit glow")

    // Twins show what the command does to each home when it's left in peace.
    command = each(Command.all)
    copy_home("a", "first_twin")
    copy_home("b", "second_twin")
    printed = ["first_twin", "second_twin"].map(twin => output_of("{twin} {command.arguments}"))
    if_first = (printed[0], files_of("first_twin"), files_of("b"))
    if_second = (printed[1], files_of("a"), files_of("second_twin"))

    is_link = each(false, true)
    if is_link {
      io.rename("a", "aside")
      file_details.make_symlink("aside", "a")
    }

    result = interrupted(command, () => if is_link {
      io.remove("a")
      file_details.make_symlink("b", "a")
    } else {
      io.rename("a", "aside")
      io.rename("b", "a")
    }) else return

    expect result.exit_code == 0
    outcome = (result.stdout, files_of("aside"), files_of(if is_link { "b" } else { "a" }))
    expect outcome == if_first or outcome == if_second
  })
}
