import ./fixtures { lamp, plug, small_home, submit, tv }

// The third routine slips in ahead of the first, and the second follows the first.
fn busy_home() -> Home {
  var home = small_home()
  _ = submit(edit home, "laundry", [(plug, 100), (lamp, 10)])
  _ = submit(edit home, "bed", [(plug, 1), (tv, 1)])
  _ = submit(edit home, "read", [(lamp, 10)])
  home
}

test "the order is the devices', and not the one in which routines were submitted" {
  expect serial_order(busy_home()) is some([2, 0, 1])
}

test "an undone routine is left out" {
  var home = busy_home()
  _ = home.apply(:set_health(plug, :down, 0))
  expect serial_order(home) is some([2, 1])
}

test "the check refuses an order that is wrong, short, repeated or made up" {
  home = busy_home()
  expect not is_followed(home, [0, 1, 2])
  expect not is_followed(home, [2, 0])
  expect not is_followed(home, [2, 0, 1, 1])
  expect not is_followed(home, [2, 0, 1, 3])
}

test "there's no order if two devices disagree" {
  var home = small_home()
  for (first, second) in [(lamp, plug), (plug, lamp)] {
    steps: List<TimedStep> = [
      TimedStep { device: first, setting: "on", start: 0, end: 1 },
      TimedStep { device: second, setting: "on", start: 1, end: 2 },
    ]
    _ = home.apply(:book(Routine { name: "crossed", steps }))
  }

  expect serial_order(home) is none
}
