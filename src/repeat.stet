// A routine that repeats, as it's asked for, and as a home keeps it.
import ./routine { Routine, Step }
import ./times { seconds_per_day }
import ./timetable { DueTime, Timetable }

// How long before it's due a turn is booked.
const notice = seconds_per_day

pub data Repeat {
  name: Text,
  timetable: Timetable,
  steps: List<Step>,
  without_waits: Bool = false,  // Repeats that were saved before this choice existed may wait.
} where steps.size > 0

// A repeat, and how far the home has got with its turns.
pub data Repeating {
  repeat: Repeat,
  due: DueTime,            // of the first turn that hasn't been booked or skipped
  turns: List<Size> = [],  // the routines that have been booked for it, lowest number first
}

// This has already passed for a turn that's near when its repeat is submitted.
pub fn Repeating.booking_time(self) -> Int { @due - notice }

// The turn has to end by the time that the one after it is due.
pub fn Repeating.deadline(self) -> DueTime { @repeat.timetable.next_after(@due) }

pub fn Repeating.allows(self, turn: Routine) -> Bool {
  claim result == @spans(turn.start(), turn.end())

  @due <= turn.start() and turn.end() <= @deadline()
}

// This starts no sooner than the turn is due, and no other turn is due before it ends.
pub spec fn Repeating.spans(self, start: Int, end: Int) -> Bool {
  @due <= start and every at in @due + 1..end { not @repeat.timetable.is_due(at) }
}
