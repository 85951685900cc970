// When a repeat's turns are due. Saved homes rely on this, as they do on what a Change does.
import ./refusal { Refusal }
import ./times { TimeOfDay, seconds_per_day }

// Day 1 is a Monday.
pub type Weekday = mon | tue | wed | thu | fri | sat | sun

// These are in the order that they were written.
pub type Weekdays = List<Weekday> where it.size > 0

pub type Days = daily | weekly(Weekdays)

pub data Timetable { days: Days, time_of_day: TimeOfDay }

// When a turn is due. It's wider than a Size, since that may be just past the end of the clock.
pub type DueTime = Int where it >= 0

// Reads the DAYS and the CLOCK of "every DAYS at CLOCK".
pub fn parse(days: Str, clock: Str) -> Timetable {
  Timetable {
    days: parse_days(days)
      else fail Refusal("'{days}' isn't 'day' or different days such as mon,wed,sun"),
    time_of_day: times.time_of_day(clock)
      else fail Refusal("'{clock}' isn't a time of day such as 22:00 or 22:00:30"),
  }
}

fn parse_days(text: Str) -> Days? {
  if text == "day" { return :daily }

  var weekdays = List<Weekday>()
  for name in text.split(',') {
    weekday = try Weekday.from_name(name)
    if weekdays.has(weekday) { return none }
    weekdays.push(weekday)
  }

  :weekly(weekdays)
}

pub fn Timetable.format(self) -> Text {
  days: Text = match @days {
    :daily => "day"
    :weekly(weekdays) => weekdays.map(weekday => weekday.name).join(",")
  }

  "every {days} at {times.format_time_of_day(@time_of_day)}"
}

pub spec fn Timetable.is_due(self, at: Int) -> Bool {
  at % 86_400 == @time_of_day and match @days {
    :daily => true
    :weekly(weekdays) => any weekday in weekdays { Int(weekday) == at / 86_400 % 7 }
  }
}

// A turn is due at `due`, and none is from `from` until then.
pub spec fn Timetable.is_first_from(self, from: Int, due: Int) -> Bool {
  from <= due and @is_due(due) and every at in from..due { not @is_due(at) }
}

// Returns when the first turn is due, from this very moment on.
pub fn Timetable.first_from(self, from: DueTime) -> DueTime {
  claim @is_first_from(from, result)

  var due = from + (@time_of_day - from).floor_mod(seconds_per_day)
  while @days is :weekly(weekdays)
      and not weekdays.any(weekday => Int(weekday) == due / seconds_per_day % 7) {
    due += seconds_per_day
  }

  due
}

pub fn Timetable.next_after(self, due: DueTime) -> DueTime { @first_from(due + 1) }

// Returns the shortest time between two turns.
pub fn Timetable.shortest_gap(self) -> Int {
  gaps = List.filled_by(7, day => {
    due = @first_from(day * seconds_per_day)
    @next_after(due) - due
  })

  gaps.min() else panic("a week has days")
}
