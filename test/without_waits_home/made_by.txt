# The commands that made `journal` and `commit`, with the first release that had routines without
# waits. As with ../old_home, don't make them again.

routines home add heater=off fan=off
routines home submit - <<END
routine air every day at 06:00
  set fan high for 2h
routine dry every day at 07:00 without waits
  set heater on for 20m
  set fan low for 5m
  set heater off for 1s
routine warm at 06:00 without waits
  set heater on for 10m
  set fan low for 1m
END
routines home run --until 07:50
