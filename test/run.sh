#!/bin/sh
# Runs two overlapping routines through the built program.
set -e

"$PROGRAM" home add lamp=off plug=off > /dev/null
"$PROGRAM" home submit - > /dev/null <<END
routine movie
  set lamp dim for 1m
  set plug popcorn for 5m
routine bedtime
  set lamp off for 1s
END
"$PROGRAM" home run > got
diff - got <<END
day 1 00:01:00  movie#1 sets plug to popcorn
day 1 00:01:00  bedtime#2 sets lamp to off
day 1 00:01:01  bedtime#2 is done
day 1 00:06:00  movie#1 is done
END
