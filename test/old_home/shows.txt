$ history
day 1 00:00:00  lamp is added, set to bright
day 1 00:00:00  hall is added, set to off
day 1 00:00:00  plug is added, set to off
day 1 00:00:00  tv is added, set to off
day 1 00:00:00  laundry#1 is booked for day 1 20:00:00 to day 1 20:31:00
day 1 00:00:00  popcorn#2 is booked for day 1 20:10:00 to day 1 21:01:00
day 1 00:00:00  early#3 is booked for day 1 19:00:00 to day 1 20:00:00
day 1 19:00:00  early#3 sets lamp to warm
day 1 20:00:00  early#3 is done
day 1 20:00:00  laundry#1 sets plug to washer
day 1 20:10:00  laundry#1 sets lamp to low
day 1 20:10:00  popcorn#2 sets plug to popcorn
day 1 20:15:00  laundry#1 sets hall to bright
day 1 20:20:00  laundry#1 sets hall to dim
day 1 20:25:00  hall fails
day 1 20:25:00  laundry#1 is undone, as hall is down
day 1 20:25:00    plug is left as popcorn#2 set it
day 1 20:25:00    lamp is restored to warm
day 1 20:25:00    hall will be restored once it's repaired
day 1 20:26:00  weather#4 is booked for day 1 20:26:00 to day 1 20:31:00
day 1 20:26:00  weather#4 sets tv to weather
day 1 20:31:00  weather#4 is done
day 1 20:31:00  popcorn#2 sets tv to film
day 1 20:40:00  tv fails
day 1 20:40:00  popcorn#2 is undone, as tv is down
day 1 20:40:00    plug is restored to off
day 1 20:40:00    tv will be restored once it's repaired
day 1 20:45:00  hall is repaired
day 1 20:45:00    hall is restored to off
day 1 20:45:00  fan is added, set to off
day 1 20:45:00  cartoons#5 is booked for day 1 21:00:00 to day 1 21:05:00
day 1 20:45:00  breeze#6 is booked for day 1 21:00:00 to day 1 21:05:01
day 1 21:00:00  cartoons#5 is undone, as tv is down
day 1 21:00:00  breeze#6 sets fan to high
day 1 21:05:00  breeze#6 is undone, as tv is down
day 1 21:05:00    fan is restored to off
day 1 21:05:00  read#7 is booked for day 1 22:00:00 to day 1 22:10:00
day 1 21:05:00  wash#8 is booked for day 1 22:00:00 to day 1 22:15:00
day 1 21:05:00  cool#9 is booked for day 1 22:10:00 to day 1 22:11:00
day 1 22:00:00  read#7 sets lamp to reading
day 1 22:00:00  wash#8 sets plug to washer
day 1 22:10:00  read#7 is done
day 1 22:10:00  tv is repaired
day 1 22:10:00    tv is restored to weather
day 1 22:10:00  plug fails
day 1 22:10:00  lamp fails
day 1 22:10:00  wash#8 sets tv to radio
day 1 22:10:00  cool#9 sets fan to low
day 1 22:11:00  cool#9 is done
day 1 22:15:00  wash#8 is done
day 1 22:30:00  lamp is repaired
day 1 22:30:00  bedtime#10 is booked for day 1 22:30:00 to day 1 22:50:02
day 1 22:30:00  bedtime#10 sets hall to night-light
day 1 22:30:00  morning#11 is booked for day 2 07:00:00 to day 2 07:34:00
$ status
day 1 22:40:00
lamp  reading
hall  night-light  held by bedtime#10
plug  washer       down
tv    radio
fan   low
$ plan
lamp
  day 1 22:50:00 to day 1 22:50:01  bedtime#10  off
  day 2 07:00:00 to day 2 07:01:00  morning#11  bright
hall
  day 1 22:30:00 to day 1 22:50:00  bedtime#10  night-light
plug
  day 2 07:01:00 to day 2 07:04:00  morning#11  kettle
tv
  day 2 07:04:00 to day 2 07:34:00  morning#11  news
fan
  day 1 22:50:01 to day 1 22:50:02  bedtime#10  off
day 2 06:00:00  plug is repaired
day 2 07:10:00  tv fails
$ order
1  early#3     done     day 1 19:00:00 to day 1 20:00:00
2  weather#4   done     day 1 20:26:00 to day 1 20:31:00
3  read#7      done     day 1 22:00:00 to day 1 22:10:00
4  wash#8      done     day 1 22:00:00 to day 1 22:15:00
5  cool#9      done     day 1 22:10:00 to day 1 22:11:00
6  bedtime#10  running  day 1 22:30:00 to day 1 22:50:02
7  morning#11  waiting  day 2 07:00:00 to day 2 07:34:00
-  laundry#1   undone   day 1 20:25:00, as hall was down
-  popcorn#2   undone   day 1 20:40:00, as tv was down
-  cartoons#5  undone   day 1 21:00:00, as tv was down
-  breeze#6    undone   day 1 21:05:00, as tv was down
$ versions lamp
lamp, at first bright
  day 1 19:00:00 to day 1 20:00:00  early#3  warm
  day 1 22:00:00 to day 1 22:10:00  read#7   reading
$ versions hall
hall, at first off
  day 1 22:30:00 to day 1 22:50:00  bedtime#10  night-light
$ versions plug
plug, at first off
  day 1 22:00:00 to day 1 22:10:00  wash#8  washer
$ versions tv
tv, at first off
  day 1 20:26:00 to day 1 20:31:00  weather#4  weather
  day 1 22:10:00 to day 1 22:15:00  wash#8     radio
$ versions fan
fan, at first off
  day 1 22:10:00 to day 1 22:11:00  cool#9  low
$ run
day 1 22:50:00  bedtime#10 sets lamp to off
day 1 22:50:01  bedtime#10 sets fan to off
day 1 22:50:02  bedtime#10 is done
day 2 06:00:00  plug is repaired
day 2 07:00:00  morning#11 sets lamp to bright
day 2 07:01:00  morning#11 sets plug to kettle
day 2 07:04:00  morning#11 sets tv to news
day 2 07:10:00  tv fails
day 2 07:10:00  morning#11 is undone, as tv is down
day 2 07:10:00    lamp is restored to off
day 2 07:10:00    plug is restored to washer
day 2 07:10:00    tv will be restored once it's repaired
$ status
day 2 07:10:00
lamp  off
hall  night-light
plug  washer
tv    news         down
fan   off
$ order
1  early#3     done    day 1 19:00:00 to day 1 20:00:00
2  weather#4   done    day 1 20:26:00 to day 1 20:31:00
3  read#7      done    day 1 22:00:00 to day 1 22:10:00
4  wash#8      done    day 1 22:00:00 to day 1 22:15:00
5  cool#9      done    day 1 22:10:00 to day 1 22:11:00
6  bedtime#10  done    day 1 22:30:00 to day 1 22:50:02
-  laundry#1   undone  day 1 20:25:00, as hall was down
-  popcorn#2   undone  day 1 20:40:00, as tv was down
-  cartoons#5  undone  day 1 21:00:00, as tv was down
-  breeze#6    undone  day 1 21:05:00, as tv was down
-  morning#11  undone  day 2 07:10:00, as tv was down
