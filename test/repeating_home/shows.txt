$ history
day 1 00:00:00  lamp is added, set to off
day 1 00:00:00  plug is added, set to off
day 1 00:00:00  charge#1 is booked for day 1 06:00:00 to day 2 08:00:00
day 1 00:00:00  coffee repeats every day at 07:00:00
day 1 00:00:00  coffee is skipped for day 1 07:00:00, as it can't end by day 2 07:00:00
day 1 00:00:00  reading repeats every wed,mon,sun at 21:00:30
day 1 00:00:00  reading#2 is booked for day 1 21:00:30 to day 2 08:01:00
day 1 06:00:00  charge#1 sets plug to charger
day 1 07:00:00  coffee#3 is booked for day 2 08:01:00 to day 2 08:06:00
day 1 21:00:30  reading#2 sets lamp to dim
day 2 07:00:00  coffee#4 is booked for day 3 07:00:00 to day 3 07:05:00
day 2 08:00:00  charge#1 is done
day 2 08:00:00  reading#2 sets plug to kettle
day 2 08:01:00  reading#2 is done
day 2 08:01:00  coffee#3 sets plug to coffee
day 2 08:06:00  coffee#3 is done
day 2 21:00:30  reading#5 is booked for day 3 21:00:30 to day 3 21:31:30
day 3 07:00:00  coffee#4 sets plug to coffee
day 3 07:00:00  coffee#6 is booked for day 4 07:00:00 to day 4 07:05:00
day 3 07:05:00  coffee#4 is done
day 3 21:00:30  reading#5 sets lamp to dim
day 3 21:05:00  lamp fails
day 3 21:05:00  reading#5 is undone, as lamp is down
day 3 21:05:00    lamp will be restored once it's repaired
day 4 07:00:00  coffee#6 sets plug to coffee
day 4 07:00:00  coffee#7 is booked for day 5 07:00:00 to day 5 07:05:00
day 4 07:02:00  coffee no longer repeats
day 4 07:02:00  coffee#7 is cancelled
day 4 07:02:00  coffee repeats every thu,fri at 07:02:00
day 4 07:02:00  coffee#8 is booked for day 4 07:05:00 to day 4 07:06:00
day 4 07:02:00  coffee#9 is booked for day 5 07:02:00 to day 5 07:03:00
$ status
day 4 07:02:00
lamp  dim     down
plug  coffee  held by coffee#6
$ plan
plug
  day 4 07:00:00 to day 4 07:05:00  coffee#6  coffee
  day 4 07:05:00 to day 4 07:06:00  coffee#8  espresso
  day 5 07:02:00 to day 5 07:03:00  coffee#9  espresso
day 4 09:00:00  lamp is repaired
reading repeats every wed,mon,sun at 21:00:30
coffee repeats every thu,fri at 07:02:00
$ order
1  charge#1   done       day 1 06:00:00 to day 2 08:00:00
2  reading#2  done       day 1 21:00:30 to day 2 08:01:00
3  coffee#3   done       day 2 08:01:00 to day 2 08:06:00
4  coffee#4   done       day 3 07:00:00 to day 3 07:05:00
5  coffee#6   running    day 4 07:00:00 to day 4 07:05:00
6  coffee#8   waiting    day 4 07:05:00 to day 4 07:06:00
7  coffee#9   waiting    day 5 07:02:00 to day 5 07:03:00
-  reading#5  undone     day 3 21:05:00, as lamp was down
-  coffee#7   cancelled  day 4 07:02:00
$ run --until +3d
day 4 07:05:00  coffee#6 is done
day 4 07:05:00  coffee#8 sets plug to espresso
day 4 07:06:00  coffee#8 is done
day 4 09:00:00  lamp is repaired
day 5 07:02:00  coffee#9 sets plug to espresso
day 5 07:03:00  coffee#9 is done
day 6 21:00:30  reading#10 is booked for day 7 21:00:30 to day 7 21:31:30
$ stop reading
day 7 07:02:00  reading no longer repeats
day 7 07:02:00  reading#10 is cancelled
