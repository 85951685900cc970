import ./fixtures { lamp, plug, settings, small_home, submit }

test "a step that can start now does, and the rest wait for the clock" {
  var home = small_home()
  expect submit(edit home, "movie", [(lamp, 10), (plug, 10)]).map(event => event.what)
    == [:booked(0), :set(0, 0)]
  expect home.apply(:advance(9)) == []
  expect settings(home) == ["movie", "off", "off", "off"]
  expect home.apply(:advance(10)) == [Event { at: 10, what: :set(0, 1) }]
  expect home.apply(:advance(99)) == [Event { at: 20, what: :finished(0) }]
  expect home.now == 99 and home.next_due() is none and home.progress == [:done]
}

test "two routines overlap, and the later one's settings last" {
  var home = small_home()
  _ = submit(edit home, "movie", [(lamp, 10), (plug, 10)])
  _ = submit(edit home, "bed", [(lamp, 5), (plug, 5)])
  expect home.apply(:advance(99)).map(event => (event.at, event.what)) == [
    (10, :set(0, 1)),
    (10, :set(1, 0)),
    (20, :finished(0)),
    (20, :set(1, 1)),
    (25, :finished(1)),
  ]
  expect settings(home) == ["bed", "bed", "off", "off"]
}
