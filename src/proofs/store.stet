// How records add up to a replay.
part of store

proof fn no_records(home: Home) {
  claim replays_to(home, [], home)

  prove is_log(home, [], home, Changes { list: [] }.list)
}

proof fn nothing_happens(start: Home, records: [u8], end: Home) {
  require records.size == 0 and replays_to(start, records, end)
  claim identical(start, end)
}

// The records start with this change's, and the rest of them do the rest of the replay.
spec fn begins_with(start: Home, records: [u8], end: Home, first: Change) -> Bool {
  size = bytes.written(first).size
  size <= records.size
    and records[..size] == bytes.written(first)
    and bytes.fits(first)
    and applied(start, first) is some(next)
    and replays_to(next, records[size..], end)
}

proof fn first_record(start: Home, records: [u8], end: Home) {
  require records.size > 0 and replays_to(start, records, end)
  claim any first: Change { begins_with(start, records, end, first) }

  prove every changes: Changes {
    if is_log(start, records, end, changes.list) {
      changes.list.size > 0 and begins_with(start, records, end, changes.list[0])
    }
  } by {
    prove changes.list.size > 0 and changes.list == [changes.list[0]] + changes.list[1..]
  }
}

proof fn one_record(start: Home, change: Change, end: Home) {
  require identical(applied(start, change), some(end)) and bytes.fits(change)
  claim replays_to(start, bytes.written(change), end)

  prove is_log(start, bytes.written(change), end, Changes { list: [change] }.list)
}

proof fn changes_join(start: Home, first: [Change], middle: Home, second: [Change], end: Home) {
  require identical(after_changes(start, first), some(middle))
  require identical(after_changes(middle, second), some(end))
  claim identical(after_changes(start, first + second), some(end))

  if first.size > 0 and applied(start, first[0]) is some(next) {
    changes_join(next, first[1..], middle, second, end)
  }
}

// A journal that grows a transaction at a time replays to the last transaction's home.
pub proof fn replays_join(start: Home, first: [u8], middle: Home, second: [u8], end: Home) {
  require replays_to(start, first, middle) and replays_to(middle, second, end)
  claim replays_to(start, first + second, end)

  prove every a: Changes {
    every b: Changes {
      if is_log(start, first, middle, a.list) and is_log(middle, second, end, b.list) {
        replays_to(start, first + second, end)
      }
    }
  } by {
    changes_join(start, a.list, middle, b.list, end)
  }
}
