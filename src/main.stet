import cli
import io
import system
import tasks
import ./commands
import ./home { Event, Health, Home }
import ./journal { Damaged }
import ./refusal { Refusal }
import ./report
import ./routine { Seconds }
import ./store { Store, Transaction }

// A home is only changed by a transaction, so Store.transact's claims cover all that's saved.
claim never uses journal.append except [Store.transact]

claim never uses files except [
  files.read,
  journal.append,
  io.make_folders,
  io.Folder.open_to_edit,
  io.Folder.lock,
  io.Folder.sync,
]

// A path can come to lead to another home at any moment, but an open folder stays the same one.
claim before io.Folder.open_to_edit(_) { not io.Folder.open_to_edit called }

// Runs overlapping household routines on simulated devices.
data Options {
  home: cli.File,  // the folder that keeps the home
  command: Command,
}

type Command =
  | add(devices: NewDevices)  // add devices, each as NAME=SETTING, and make the home if it's new
  | submit(file: cli.FileOrDash)  // fit the routines in a file into the plan
  | stop(name: Text)  // stop a routine repeating, and cancel its turns that haven't started
  | run(Run)  // carry out the plan, from wherever it had got to
  | break_down(device: Text, HealthOptions)  // make a device fail
  | repair(device: Text, HealthOptions)  // make a device work again
  | status  // show the clock and each device's setting
  | plan  // show each device's queue, and what repeats
  | order  // show the order that all the devices agree on
  | versions(device: Text)  // show the stored versions of a device's setting
  | history  // show all that has happened

type NewDevices = List<Text> where it.size > 0

data Run {
  until: Text?,     // stop at 22:30, +10m or 'day 2 07:00', and not when the plan runs out
  speed: Seconds?,  // play N simulated seconds each second, and not all at once
}

data HealthOptions {
  at: Text?,  // do it when the clock gets to this time, and not at once
}

Options is cli.Cli { home as "HOME", command as "COMMAND" }
Command is cli.Cli { break_down as "fail" }
HealthOptions is cli.Cli { at as "--at TIME" }
Run is cli.Cli { until as "--until TIME", speed as "--speed N" }

const no_home = "there's no home in that folder yet: start with 'add'"

// A home begins with its first device, so a folder without one isn't a home.
fn require_home(home: Home) {
  if home.devices.is_empty() { fail Refusal(no_home) }
}

fn open_folder(path: Path) -> io.Folder {
  io.Folder.open_to_edit(path) catch io.Error { reason: :missing, .. } { fail Refusal(no_home) }
}

fn open(folder: io.Folder, on_event: fn(Event)) -> Store {
  var store = Store()
  store.catch_up(folder, on_event)
  require_home(store.home)
  store
}

// This is kept apart from other file errors, since it comes after a change has been saved.
type OutputLost { cause: io.Error }

fn print(text: Str) {
  io.write_stdout(text) catch cause { fail OutputLost { cause } }
}

fn show(path: Path, view: fn(Home) -> Text fails Refusal) {
  print(view(open(open_folder(path), _ => {}).home))
}

// Nothing is printed until the work is on disk.
fn save_and_print(edit store: Store, folder: io.Folder, work: fn(edit Transaction) fails Refusal) {
  events = store.transact(folder, work)
  print(report.events(store.home, events))
}

fn change(path: Path, work: fn(edit Transaction) fails Refusal) {
  folder = open_folder(path)
  var store = open(folder, _ => {})
  save_and_print(edit store, folder, work)
}

fn add_devices(path: Path, devices: [Text]) {
  io.make_folders(path)
  var store = Store()
  save_and_print(edit store, open_folder(path), (edit transaction) => {
    for device in devices { commands.add_device(edit transaction, device) }
  })
}

fn set_health(path: Path, device: Str, health: Health, at: Text?) {
  change(path, (edit transaction) => commands.set_health(edit transaction, device, health, at))
}

// However slow a save is, the lock is then left free for this long, so that others get a turn.
const min_rest = 100ms

// Each second is a transaction of its own, so other commands can get in between them, and a kill
// loses none that was printed.
fn play(path: Path, until: Text?, speed: Seconds) {
  folder = open_folder(path)
  var store = open(folder, _ => {})
  end = commands.parse_until(store.home, until)
  commands.require_bound(store.home, end, speed)
  var tick = Clock.monotonic() + 1s
  while not commands.has_reached(store.home, end)
      and tasks.sleep(tick - Clock.monotonic()) is :woke {
    save_and_print(
      edit store,
      folder,
      (edit transaction) => commands.run(edit transaction, end, speed),
    )
    tick = max(tick + 1s, Clock.monotonic() + min_rest)
  }
}

fn carry_out(path: Path, command: Command) {
  match command {
    :add(devices) => add_devices(path, devices)
    :submit(file) => {
      text = io.reader_or_stdin(file.path()).read_all().into_text()
        else fail Refusal("the file isn't UTF-8")
      change(path, (edit transaction) => commands.submit(edit transaction, text))
    }
    :stop(name) => change(path, (edit transaction) => commands.stop_repeat(edit transaction, name))
    :run(run) if run.speed is some(speed) => play(path, run.until, speed)
    :run(run) => change(path, (edit transaction) => {
      commands.run(edit transaction, commands.parse_until(transaction.home, run.until))
    })
    :break_down(device, options) => set_health(path, device, :down, options.at)
    :repair(device, options) => set_health(path, device, :up, options.at)
    :status => show(path, report.status)
    :plan => show(path, report.plan)
    :order => show(path, report.order)
    :versions(device) =>
      show(path, home => report.versions(home, commands.device_named(home, device)))
    :history => {
      var events = List<Event>()
      store = open(open_folder(path), event => events.push(event))
      print(report.events(store.home, events))
    }
  }
}

fn main() -> u8 {
  options = cli.read<Options>("routines") catch e { return cli.report(e) }
  carry_out(options.home.path(), options.command) catch failure {
    return match failure {
      Refusal(refusal) => io.report(1, "routines: {system.unquoted_line(refusal.message)}")
      io.Error(error) => io.report(3, "routines: {error}")
      OutputLost(lost) if lost.cause.reason is :closed => 141
      OutputLost(lost) =>
        io.report(5, "routines: any change was saved, but the output was lost: {lost.cause}")
      Damaged(_) =>
        io.report(4, "routines: the home's files are damaged, and were left as they are")
    }
  }

  0
}
