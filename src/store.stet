// Keeps a home in a folder, as a journal of the changes that were made to it. A booking is saved
// with its times, so opening a home never plans anything again.
import bytes
import io
import ./home { Change, Event, Home, suits }
import ./journal { Damaged, Mark }
import ./order { devices_agree }

// The home as of `mark` in the journal.
pub type Store { pub readonly home: Home, mark: Mark }

pub fn Store.new() -> Store { Store { home: Home(), mark: journal.beginning } }

// Replays what has been committed since this store last looked, and passes on what happened in it.
pub fn Store.catch_up(edit self, folder: Path, on_event: fn(Event)) {
  (records, mark) = journal.read_since(folder, @mark)
  var at = 0
  while at < records.size {
    change = bytes.try_decode_at<Change>(records, edit at) else {
      self = Store()
      fail Damaged {}
    }

    for event in @home.apply(change) { on_event(event) }
  }

  @mark = mark
}

// Changes that are saved together. `home` includes those made so far.
pub type Transaction { pub readonly home: Home, records: List<u8> = [], events: List<Event> = [] }

pub fn Transaction.apply(edit self, change: Change) {
  proved require suits(change, @home)
  claim if devices_agree(old @home) { devices_agree(@home) } by {
    order.still_agree(old @home, @home, change)
  }

  @events.append(@home.apply(change))
  bytes.encode_to(change, edit @records)
}

// Runs `work` on the latest home while other writers wait, and returns what happened once that is
// on disk.
pub fn Store.transact<E>(
  edit self,
  folder: Path,
  work: fn(edit Transaction) fails E,
) -> List<Event> {
  // Nothing is saved unless the devices have just been found to agree on an order.
  claim before journal.append(_, _, _) { last order.serial_order returned some(_) } except [work]

  _lock = io.lock("{folder}/")
  @catch_up(folder, _ => {})

  // The store is empty until the commit, so that a failure can't leave unsaved changes in it.
  Store { home, mark } = replace(edit self, Store())
  var transaction = Transaction { home }
  work(edit transaction)
  if order.serial_order(transaction.home) is none { panic("the devices disagree on the order") }

  committed = journal.append(folder, mark, transaction.records)
  self = Store { home: take transaction.home, mark: committed }
  take transaction.events
}
