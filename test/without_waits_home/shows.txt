$ history
day 1 00:00:00  heater is added, set to off
day 1 00:00:00  fan is added, set to off
day 1 00:00:00  air repeats every day at 06:00:00
day 1 00:00:00  air#1 is booked for day 1 06:00:00 to day 1 08:00:00
day 1 00:00:00  dry repeats every day at 07:00:00 without waits
day 1 00:00:00  dry#2 is booked for day 1 07:40:00 to day 1 08:05:01
day 1 00:00:00  warm#3 is booked for day 1 08:05:01 to day 1 08:16:01
day 1 06:00:00  air#1 sets fan to high
day 1 06:00:00  air#4 is booked for day 2 06:00:00 to day 2 08:00:00
day 1 07:00:00  dry#5 is booked for day 2 07:40:00 to day 2 08:05:01
day 1 07:40:00  dry#2 sets heater to on
$ plan
heater
  day 1 07:40:00 to day 1 08:00:00  dry#2   on
  day 1 08:05:00 to day 1 08:05:01  dry#2   off
  day 1 08:05:01 to day 1 08:15:01  warm#3  on
  day 2 07:40:00 to day 2 08:00:00  dry#5   on
  day 2 08:05:00 to day 2 08:05:01  dry#5   off
fan
  day 1 06:00:00 to day 1 08:00:00  air#1   high
  day 1 08:00:00 to day 1 08:05:00  dry#2   low
  day 1 08:15:01 to day 1 08:16:01  warm#3  low
  day 2 06:00:00 to day 2 08:00:00  air#4   high
  day 2 08:00:00 to day 2 08:05:00  dry#5   low
air repeats every day at 06:00:00
dry repeats every day at 07:00:00 without waits
$ run --until 'day 3 09:00'
day 1 08:00:00  air#1 is done
day 1 08:00:00  dry#2 sets fan to low
day 1 08:05:00  dry#2 sets heater to off
day 1 08:05:01  dry#2 is done
day 1 08:05:01  warm#3 sets heater to on
day 1 08:15:01  warm#3 sets fan to low
day 1 08:16:01  warm#3 is done
day 2 06:00:00  air#4 sets fan to high
day 2 06:00:00  air#6 is booked for day 3 06:00:00 to day 3 08:00:00
day 2 07:00:00  dry#7 is booked for day 3 07:40:00 to day 3 08:05:01
day 2 07:40:00  dry#5 sets heater to on
day 2 08:00:00  air#4 is done
day 2 08:00:00  dry#5 sets fan to low
day 2 08:05:00  dry#5 sets heater to off
day 2 08:05:01  dry#5 is done
day 3 06:00:00  air#6 sets fan to high
day 3 06:00:00  air#8 is booked for day 4 06:00:00 to day 4 08:00:00
day 3 07:00:00  dry#9 is booked for day 4 07:40:00 to day 4 08:05:01
day 3 07:40:00  dry#7 sets heater to on
day 3 08:00:00  air#6 is done
day 3 08:00:00  dry#7 sets fan to low
day 3 08:05:00  dry#7 sets heater to off
day 3 08:05:01  dry#7 is done
$ order
1  air#1   done     day 1 06:00:00 to day 1 08:00:00
2  dry#2   done     day 1 07:40:00 to day 1 08:05:01
3  warm#3  done     day 1 08:05:01 to day 1 08:16:01
4  air#4   done     day 2 06:00:00 to day 2 08:00:00
5  dry#5   done     day 2 07:40:00 to day 2 08:05:01
6  air#6   done     day 3 06:00:00 to day 3 08:00:00
7  dry#7   done     day 3 07:40:00 to day 3 08:05:01
8  air#8   waiting  day 4 06:00:00 to day 4 08:00:00
9  dry#9   waiting  day 4 07:40:00 to day 4 08:05:01
