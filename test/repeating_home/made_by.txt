# The commands that made `journal` and `commit`, with the first release that had repeats. As with
# ../old_home, don't make them again.

routines home add lamp=off plug=off
routines home submit - <<END
routine charge at 06:00
  set plug charger for 26h
routine coffee every day at 07:00
  set plug coffee for 5m
routine reading every wed,mon,sun at 21:00:30
  set lamp dim for 30m
  set plug kettle for 1m
END

# Turns are skipped, put off, undone and cancelled, and a name repeats again.
routines home fail lamp --at 'day 3 21:05'
routines home repair lamp --at 'day 4 09:00'
routines home run --until 'day 4 07:02'
routines home stop coffee
routines home submit - <<END
routine coffee every thu,fri at 07:02
  set plug espresso for 1m
END
