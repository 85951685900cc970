// The journal keeps commands, so opening a home works out every step and undo again. This home was
// saved by the first release. If a test here fails, the change would rewrite the past of homes that
// people already have. Leave the files as they are, and give the new rule a new kind of Change.
import server/scenarios { CommandResult, run_command }
import ./main

const journal: [u8] = embed "../test/old_home/journal"
const commit: [u8] = embed "../test/old_home/commit"

// Each command is on a line that starts with "$ ", and is followed by what it prints.
const transcript: Str = embed "../test/old_home/shows.txt"

fn check_home(files: [(Str, [u8])], shows: Str, commands: Int) {
  scenarios.run(main.main, autostart: false, files: files, () => {
    exchanges = shows.trim_prefix("$ ").split_text("$ ").list()
    expect exchanges.size == commands
    for exchange in exchanges {
      (command, printed) = exchange.cut('\n')
      expect run_command("home {command}")
        == CommandResult { exit_code: 0, stdout: printed else "" }
    }
  })
}

test "a home that was saved earlier keeps its past, and goes on with its plan" with scenarios {
  check_home([("home/journal", journal), ("home/commit", commit)], transcript, 12)
}

// This one was saved by the first release that had repeats.
const repeating_journal: [u8] = embed "../test/repeating_home/journal"
const repeating_commit: [u8] = embed "../test/repeating_home/commit"
const repeating_transcript: Str = embed "../test/repeating_home/shows.txt"

test "so does one with repeats" with scenarios {
  check_home(
    [("home/journal", repeating_journal), ("home/commit", repeating_commit)],
    repeating_transcript,
    6,
  )
}

// This one was saved by the first release that had routines without waits.
const without_waits_journal: [u8] = embed "../test/without_waits_home/journal"
const without_waits_commit: [u8] = embed "../test/without_waits_home/commit"
const without_waits_transcript: Str = embed "../test/without_waits_home/shows.txt"

test "so does one with a repeat without waits" with scenarios {
  check_home(
    [("home/journal", without_waits_journal), ("home/commit", without_waits_commit)],
    without_waits_transcript,
    4,
  )
}
