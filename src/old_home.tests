// The journal keeps commands, so opening a home works out every step and undo again. Each of these
// three homes was saved by an earlier release. If a test here fails, the change would rewrite the
// past of homes that people already have. Leave the files as they are, and give the new rule a new
// kind of Change.
import server/scenarios { CommandResult, run_command }
import ./main

const first_release = embed "../test/old_home/"
const first_with_repeats = embed "../test/repeating_home/"
const first_without_waits = embed "../test/without_waits_home/"

fn file_in(folder: [(Str, [u8])], name: Str) -> [u8] {
  (folder.first_where(file => file.0 == name) else panic("a saved home has no {name}")).1
}

// Beside the home's two files is shows.txt, in which each command is on a line that starts with
// "$ ", and is followed by what it prints.
fn check_home(folder: [(Str, [u8])], commands: Int) {
  files: [(Str, [u8])] = [
    ("home/journal", file_in(folder, "journal")),
    ("home/commit", file_in(folder, "commit")),
  ]

  transcript = file_in(folder, "shows.txt").utf8() else panic("shows.txt is text")
  scenarios.run(main.main, autostart: false, files: files, () => {
    exchanges = transcript.trim_prefix("$ ").split_text("$ ").list()
    expect exchanges.size == commands
    for exchange in exchanges {
      (command, printed) = exchange.cut('\n')
      expect run_command("home {command}")
        == CommandResult { exit_code: 0, stdout: printed else "" }
    }
  })
}

test "a home that was saved earlier keeps its past, and goes on with its plan" with scenarios {
  check_home(first_release, commands: 12)
}

test "so does one with repeats" with scenarios { check_home(first_with_repeats, commands: 6) }

test "so does one with a repeat without waits" with scenarios {
  check_home(first_without_waits, commands: 4)
}
