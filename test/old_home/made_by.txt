# The commands that made `journal` and `commit`, as a record. Don't make them again: they stand for
# a home that somebody already has. For a new kind of change, save another home beside this one.

routines home add lamp=bright hall=off plug=off tv=off
routines home submit - <<END
routine laundry at 20:00
  set plug washer for 10m
  set lamp low for 5m
  set hall bright for 5m
  set hall dim for 10m
  set tv news for 1m
routine popcorn at 20:05
  set plug popcorn for 5m
  set tv film for 30m
routine early at 19:00
  set lamp warm for 1h
END

# An undo that keeps one setting, restores one and puts one off. A second failure does nothing.
routines home fail hall --at 20:25
routines home run --until 20:26
routines home fail hall

# A gap that the undo left is used again. The second undo skips the first one's version.
routines home submit - <<END
routine weather
  set tv weather for 5m
END
routines home fail tv --at 20:40
routines home run --speed 600 --until 20:45
routines home repair hall
routines home repair hall

# Steps come due on a device that is down, both as a first step and as a later one.
routines home add fan=off
routines home submit - <<END
routine cartoons at 21:00
  set tv cartoons for 5m
routine breeze at 21:00
  set fan high for 5m
  set tv off for 1s
END
routines home run

# Ties: a finish, a repair, two failures and two steps, all at 22:10.
routines home submit - <<END
routine read at 22:00
  set lamp reading for 10m
routine wash at 22:00
  set plug washer for 10m
  set tv radio for 5m
routine cool at 22:10
  set fan low for 1m
END
routines home repair tv --at 22:10
routines home fail plug --at 22:10
routines home fail lamp --at 22:10
routines home repair lamp --at 22:30
routines home run --speed 3600

# It's left in the middle of a step, with a device down and with work still to come.
routines home submit - <<END
routine bedtime
  set hall night-light for 20m
  set lamp off for 1s
  set fan off for 1s
routine morning at 7:00
  set lamp bright for 1m
  set plug kettle for 3m
  set tv news for 30m
END
routines home repair plug --at 6:00
routines home fail tv --at 7:10
routines home run --until 22:40
