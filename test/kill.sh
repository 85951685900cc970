#!/bin/sh
# Kills the built program in the middle of its plan, and compares the resumed home with a twin.
set -e
. "$(dirname "$0")/helpers.sh"

for home in home twin; do
  "$PROGRAM" $home add lamp=off plug=off tv=off
  "$PROGRAM" $home submit - <<END
routine movie
  set lamp dim for 1m
  set plug popcorn for 1h
  set tv on for 2h
routine bedtime
  set lamp off for 1s
END
  "$PROGRAM" $home fail tv --at 2:00
done > /dev/null
"$PROGRAM" twin run > /dev/null

play_and_kill 60
[ "$first_line" = "day 1 00:01:00  movie#1 sets plug to popcorn" ]
"$PROGRAM" home status | grep -q 'held by movie#1'

"$PROGRAM" home run > /dev/null
expect_same_as_twin status order history
