# Three routines that fight over the lamp, the hall light and one plug.

routine laundry at 20:00
  set plug washer for 45m
  set hall bright for 5m
  set hall off for 1s

routine bedtime at 22:00
  set hall night-light for 10m
  set tv off for 1s
  set lamp off for 1s
  set plug off for 1s

routine movie at 20:15
  set lamp dim for 1m
  set plug popcorn for 5m
  set tv on for 1h
