#!/bin/sh
# Books 3,000 routines that all want the same 20 devices at once, half of them without waits, and a
# repeat without waits. Kills the built program along the way, and then checks in the history that
# each of their steps started just as the one before it ended.
set -e
. "$(dirname "$0")/helpers.sh"

"$PROGRAM" home add $(seq -f 'd%g=off' 0 19) > /dev/null
# Each step's setting is its length in seconds.
awk 'function steps(count) {
  while (count--) {
    seed = seed * 16807 % 2147483647
    seconds = int(seed / 20) % 600 + 1
    print "set d" seed % 20, seconds, "for", seconds "s"
  }
}
BEGIN {
  seed = 1
  for (r = 1; r <= 3000; r++) {
    print r % 2 ? "routine loose" : "routine tight without waits"
    steps(5)
  }
  print "routine tight every day at 7:00 without waits"
  steps(2)
}' > routines
"$PROGRAM" home submit routines > /dev/null

# A second of this prints more than a pipe holds, so the run can't get ahead of the kill.
play_and_kill $((5 * 86400))
"$PROGRAM" home order | grep -q 'tight.* waiting '

"$PROGRAM" home run --until +366d > /dev/null
"$PROGRAM" home history | awk '
  $5 == "sets" {
    split($3, clock, ":")
    now = $2 * 86400 + clock[1] * 3600 + clock[2] * 60 + clock[3]
    split($4, label, "#")
    if ($4 in ends && now != ends[$4]) waits[label[1]]++
    ends[$4] = now + $8
    steps[label[1]]++
  }
  END { exit !(steps["tight"] > 1500 * 5 && !waits["tight"] && waits["loose"]) }
'
