#!/bin/sh
# Plays ten daily repeats for the longest run that's allowed, kills the built program along the way,
# and compares the resumed home with a twin.
set -e
. "$(dirname "$0")/helpers.sh"

for r in $(seq 0 9); do
  echo "routine r$r every day at $((r + 7)):00"
  echo "set d$((r % 3)) on$r for 90m"
  echo "set d$(((r + 1) % 3)) off$r for 1m"
done > routines

for home in home twin; do
  "$PROGRAM" $home add d0=off d1=off d2=off
  "$PROGRAM" $home submit routines
done > /dev/null
"$PROGRAM" twin run --until +366d > /dev/null

# A second of this prints more than a pipe holds, so the run can't get ahead of the kill.
play_and_kill $((100 * 86400))
[ "$first_line" = "day 1 07:00:00  r0#1 sets d0 to on0" ]

"$PROGRAM" home run --until 'day 367 00:00' > /dev/null
expect_same_as_twin status plan order history
[ "$("$PROGRAM" home history | grep -c ' is booked ')" = 3670 ]
