// Where the slow model puts a new routine. It has no queues, and tries one time after another.
import ../routine { Request, Step }

// A step, with the time for which it has its device.
pub data Hold { device: Int, setting: Text, from: Int, to: Int }

// The number of placements doubles with each routine, so past this many they aren't all tried.
const max_searched = 7

// Returns the earliest holds for the request, given those of each routine that's already booked.
// Every time is a multiple of `tick`.
pub fn place(request: Request, booked: [List<Hold>], tick: Int) -> List<Hold> {
  holds = place_by_giving_way(request, booked, tick)
  if booked.size > max_searched { return holds }

  options = every_placement(request, booked, tick)
  expect options.has(holds)
  for option in options {
    for i, hold in holds { expect hold.from <= option[i].from }
  }

  holds
}

// Returns the earliest holds for each set of routines that could be the ones ahead.
fn every_placement(request: Request, booked: [List<Hold>], tick: Int) -> List<List<Hold>> {
  var found = List<List<Hold>>()
  for choice in 0..1 << booked.size {
    var ahead = List<Hold>(), behind = List<Hold>()
    for i, holds in booked {
      if ((choice >> i) & 1) == 1 { ahead.extend(holds) } else { behind.extend(holds) }
    }

    mine = earliest_after(ahead, request, tick)
    if not comes_before(behind, ahead) and not comes_before(behind, mine) { found.push(mine) }
  }

  found
}

// Starts with no routine ahead, and adds those that can't be behind until there are no more.
fn place_by_giving_way(request: Request, booked: [List<Hold>], tick: Int) -> List<Hold> {
  var ahead = List<Hold>(), behind = copy booked
  loop {
    mine = earliest_after(ahead, request, tick)
    in_front = ahead + mine
    in_the_way = behind.filter(holds => comes_before(holds, in_front))
    if in_the_way.is_empty() { return mine }

    behind.retain(holds => not comes_before(holds, in_front))
    ahead = last_on_each_device(ahead + in_the_way.join([]))
  }
}

// Whatever comes after these comes after all of the holds.
fn last_on_each_device(holds: [Hold]) -> List<Hold> {
  Map.of(holds.sorted_by(hold => hold.to), hold => (hold.device, hold)).values()
}

fn earliest_after(ahead: [Hold], request: Request, tick: Int) -> List<Hold> {
  var time: Int = request.not_before
  if request.without_waits {
    while comes_before(back_to_back(request.steps, time), ahead) { time += tick }
    return back_to_back(request.steps, time)
  }

  var holds = List<Hold>()
  for step in request.steps {
    while ahead.any(hold => hold.device == step.device and hold.to > time) { time += tick }
    holds.append(back_to_back([step], time))
    time += step.duration
  }

  holds
}

fn comes_before(first: [Hold], second: [Hold]) -> Bool {
  first.any(a => second.any(b => a.device == b.device and a.from < b.to))
}

fn back_to_back(steps: [Step], start: Int) -> List<Hold> {
  List.filled_by(steps.size, i => {
    from = start + steps[..i].sum(step => step.duration)
    Hold { device: steps[i].device, setting: steps[i].setting, from, to: from + steps[i].duration }
  })
}
