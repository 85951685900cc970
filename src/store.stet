// Keeps a home in a folder, as a journal of the changes that were made to it. A booking is saved
// with its times, so opening a home never plans anything again.
part proofs/store

import bytes
import io
import ./home { Change, Event, Home, suits }
import ./journal { Damaged, Mark }
import ./order { devices_agree }

// The home as of `mark` in the journal.
pub type Store { pub readonly home: Home, mark: Mark }

pub fn Store.new() -> Store {
  claim devices_agree(result.home) by { order.nothing_to_disagree_on(result.home) }

  Store { home: Home(), mark: journal.beginning }
}

// Replays what has been committed since this store last looked, and passes on what happened in it.
pub fn Store.catch_up(edit self, folder: io.Folder, on_event: fn(Event)) {
  claim if succeeds { has_caught_up(old self, self) }

  (records, mark) = journal.read_since(folder, @mark)
  if not replay(edit @home, records, on_event) {
    self = Store()
    fail Damaged {}
  }

  @mark = mark
}

// Makes the changes that the records hold. Returns false if one can't be read.
fn replay(edit home: Home, records: [u8], on_event: fn(Event)) -> Bool {
  claim every saved: Home {
    if replays_to(old home, records, saved) { result and identical(home, saved) }
  }

  var at = 0
  while at < records.size {
    invariant every saved: Home {
      if replays_to(old home, records, saved) {
        0 <= at <= records.size and replays_to(home, records[at..], saved)
      }
    }

    spec before = home
    spec rest = records[max(at, 0)..]
    prove every saved: Home {
      if replays_to(before, rest, saved) {
        any first: Change { begins_with(before, rest, saved, first) }
      }
    } by {
      first_record(before, rest, saved)
    }

    change = bytes.try_decode_at<Change>(records, edit at) else return false
    for event in home.apply(change) { on_event(event) }
  }

  prove every saved: Home {
    if at == records.size and replays_to(home, records[at..], saved) { identical(home, saved) }
  } by {
    nothing_happens(home, records[at..], saved)
  }

  true
}

// Changes that are saved together. `home` includes those made so far.
pub type Transaction {
  pub readonly home: Home,
  records: List<u8> = [],
  events: List<Event> = [],
  opened: ProofOnly<Home>,
}
  claim replays_to(@opened, @records, @home)
  claim if devices_agree(@opened) { devices_agree(@home) }

fn Transaction.new(take home: Home) -> Transaction {
  claim identical(result.opened, old home)

  proof no_records(home)
  Transaction { opened: proof_only(home), home }
}

pub fn Transaction.apply(edit self, change: Change) {
  proved require suits(change, @home)

  spec before = @home
  spec earlier = @records
  @events.append(@home.apply(change))
  bytes.encode_to(change, edit @records)
  prove if devices_agree(before) { devices_agree(@home) } by {
    order.still_agree(before, @home, change)
  }

  proof one_record(before, change, @home)
  proof replays_join(@opened, earlier, before, bytes.written(change), @home)
}

// Runs `work` on the latest home while other writers wait, and returns what happened once that is
// on disk.
pub fn Store.transact<E>(
  edit self,
  folder: io.Folder,
  work: fn(edit Transaction) fails E,
) -> List<Event> {
  // Nothing is saved unless the devices have just been found to agree on an order. The home that
  // was checked is the one that the new records replay to, from the latest home.
  claim before journal.append(_, end, records) {
    last Store.take_latest returned latest
      and last order.serial_order(checked) returned some(_)
      and end == latest.mark
      and replays_to(latest.home, records, checked)
  }

  // That check can only fail for a home that was already wrong when it was opened.
  claim before disagree() {
    last Store.take_latest returned latest and not devices_agree(latest.home)
  }

  // Success means that the records were saved, and the store goes on from just that home.
  claim if succeeds {
    last journal.append returned end
      and @mark == end
      and last order.serial_order(checked) returned _
      and identical(@home, checked)
  }

  _lock = folder.lock()
  Store { home, mark } = @take_latest(folder)
  var transaction = Transaction(home)
  work(edit transaction)
  if order.serial_order(transaction.home) is none { disagree() }

  committed = journal.append(folder, mark, transaction.records)
  self = Store { home: take transaction.home, mark: committed }
  take transaction.events
}

// Leaves the store empty until the commit, so that a failure can't leave unsaved changes in it.
fn Store.take_latest(edit self, folder: io.Folder) -> Store {
  claim if succeeds { has_caught_up(old self, result) }

  @catch_up(folder, _ => {})
  replace(edit self, Store())
}

fn disagree() -> never { panic("the devices disagree on the order") }

// `after` is `before`, with the records that the journal has gained since then replayed.
spec fn has_caught_up(before: Store, after: Store) -> Bool {
  last journal.read_since(_, since) returned added
    and since == before.mark
    and after.mark == added.1
    and every saved: Home {
      if replays_to(before.home, added.0, saved) { identical(after.home, saved) }
    }
}

spec data Changes { list: List<Change> }

// The records are those of some changes that take the home from `start` to `end`.
spec fn replays_to(start: Home, records: [u8], end: Home) -> Bool {
  opaque
  any changes: Changes { is_log(start, records, end, changes.list) }
}

spec fn is_log(start: Home, records: [u8], end: Home, changes: [Change]) -> Bool {
  records == changes.flat_map(change => bytes.written(change))
    and changes.all(change => bytes.fits(change))
    and identical(after_changes(start, changes), some(end))
}

spec fn after_changes(start: Home, changes: [Change]) -> Home? {
  first = changes.first() else return start
  after_changes(try applied(start, first), changes[1..])
}

// To a proof, this is none if `apply` doesn't return.
fn applied(home: Home, change: Change) -> Home? {
  var next = copy home
  _ = next.apply(change)
  next
}
