import system { FakeDisk }
import ./refusal { Refusal }
import ./routine { Routine, TimedStep }

with Fs, Disk, FileInfo, FileControl = FakeDisk.new()

fn folder() -> io.Folder { io.Folder.open_or_create("home") }

fn save(edit store: Store, change: Change) -> List<Event> {
  store.transact(folder(), (edit transaction) => transaction.apply(change))
}

fn device_names(store: Store) -> List<Text> { store.home.devices.map(device => copy device.name) }

test "a new store has the same history, and goes on with the plan" {
  var first = Store(), second = Store(), replayed = List<Event>()
  step = TimedStep { device: 0, setting: "on", start: 10, end: 20 }
  happened = save(edit first, :add_device("lamp", "off"))
    + save(edit first, :book(Routine { name: "read", steps: [step] }))
    + save(edit first, :advance(15))

  second.catch_up(folder(), event => replayed.push(event))
  expect replayed == happened
  expect save(edit second, :advance(30)) == [Event { at: 20, what: :finished(0) }]
}

test "a transaction sees what another store saved" {
  var first = Store(), second = Store()
  _ = save(edit first, :add_device("lamp", "off"))
  _ = save(edit second, :add_device("plug", "off"))
  _ = save(edit first, :add_device("tv", "off"))
  expect device_names(first) == ["lamp", "plug", "tv"]
}

test "a transaction that fails leaves nothing, even in memory" {
  var store = Store()
  _ = save(edit store, :add_device("lamp", "off"))
  expect store.transact(folder(), (edit transaction) => {
    transaction.apply(:add_device("plug", "off"))
    fail Refusal("no")
  }) fails Refusal { .. }

  _ = save(edit store, :add_device("tv", "off"))
  expect device_names(store) == ["lamp", "tv"]
}

test "a committed record that can't be read is damage, and leaves no half-replayed home" {
  var first = Store(), second = Store()
  _ = save(edit first, :add_device("lamp", "off"))
  _ = journal.append(folder(), first.mark, [0xff])
  expect second.catch_up(folder(), _ => {}) fails Damaged {}
  expect device_names(second).is_empty()
}

test "a home that's put back to an earlier state during a transaction isn't saved over" {
  var store = Store()
  _ = save(edit store, :add_device("lamp", "off"))
  older = folder().read("commit")
  _ = save(edit store, :add_device("plug", "off"))
  newer = folder().read("journal")
  expect store.transact(folder(), (edit transaction) => {
    transaction.apply(:add_device("tv", "off"))
    folder().save("commit", older)
  }) fails Damaged {}

  expect folder().read("commit") == older and folder().read("journal") == newer
}
