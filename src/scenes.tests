// Helpers for the tests that run the real command on a simulated machine.
import io
import server/scenarios { CommandResult, run_command }
import ./main

// The home that a test starts with.
pub data Setup {
  folder: Text = "home",
  devices: Text,                   // as they're given to `add`
  files: List<(Text, Text)> = [],  // each with its name and its text
  submitted: Text? = none,         // the one of those files that has been submitted
}

pub fn with_home(setup: Setup, scene: fn() fails io.Error) {
  files = setup.files.map(((name, text)) => (name[..], text.bytes))
  scenarios.run(main.main, autostart: false, files: files, () => {
    added = setup.devices.words()
      .map(device => "day 1 00:00:00  {device.replace("=", " is added, set to ")}\n")
    expect output_of("{setup.folder} add {setup.devices}") == added.join("")
    if setup.submitted is some(file) { _ = output_of("{setup.folder} submit {file}") }
    scene() catch error { panic("{error}") }
  })
}

// Runs a whole command line that has to succeed, and returns what it prints.
pub fn output_of(arguments: Str, input: Str = "") -> Text {
  result = run_command(arguments, input: input)
  expect result.exit_code == 0 and result.stderr == ""
  result.stdout
}

// Likewise, but gives the command to the folder `home`, and returns the lines.
pub fn lines_of(command: Str, input: Str = "") -> List<Text> {
  output_of("home {command}", input).lines().map(line => copy line)
}

pub fn submit(routines: Str) -> List<Text> { lines_of("submit -", routines) }

// The command is refused with this message, and saves nothing.
pub fn expect_refusal(command: Str, message: Str, input: [u8] = [], folder: Str = "home") {
  before = files_of(folder)
  expect run_command("{folder} {command}", input: input)
    == CommandResult { exit_code: 1, stderr: "routines: {message}\n" }
  expect files_of(folder) == before
}

pub type HomeFile = journal | commit

// Returns each file's bytes, or none if it's missing.
pub fn files_of(folder: Str) -> List<List<u8>?> {
  HomeFile.all.map(
    file => some(io.read("./{folder}/{file.name}")) catch io.Error { reason: :missing, .. } { none }
  )
}
