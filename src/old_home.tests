// The journal keeps commands, so opening a home works out every step and undo again. This home was
// saved by the first release. If a test here fails, the change would rewrite the past of homes that
// people already have. Leave the files as they are, and give the new rule a new kind of Change.
import server/scenarios { CommandResult, run_command }
import ./main

const journal: [u8] = embed "../test/old_home/journal"
const commit: [u8] = embed "../test/old_home/commit"

// Each command is on a line that starts with "$ ", and is followed by what it prints.
const transcript: Str = embed "../test/old_home/shows.txt"

test "a home that was saved earlier keeps its past, and goes on with its plan" with scenarios {
  files: [(Str, [u8])] = [("home/journal", journal), ("home/commit", commit)]
  scenarios.run(main.main, autostart: false, files: files, () => {
    exchanges = transcript.trim_prefix("$ ").split_text("$ ").list()
    expect exchanges.size == 12
    for exchange in exchanges {
      (command, printed) = exchange.cut('\n')
      expect run_command("home {command}")
        == CommandResult { exit_code: 0, stdout: printed else "" }
    }
  })
}
