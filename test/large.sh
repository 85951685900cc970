#!/bin/sh
# Books 3,000 routines that all want the same 20 devices at once, and checks the final settings
# against running them one at a time in the reported order.
set -e

"$PROGRAM" home add $(seq -f 'd%g=off' 0 19) > /dev/null
awk 'BEGIN {
  seed = 1
  for (r = 1; r <= 3000; r++) {
    print "routine r"
    for (s = 1; s <= 5; s++) {
      seed = seed * 16807 % 2147483647
      print "set d" seed % 20, "v" r "." s, "for", int(seed / 20) % 600 + 1 "s"
    }
  }
}' > routines
"$PROGRAM" home submit routines > /dev/null
"$PROGRAM" home run > /dev/null
"$PROGRAM" home order > order
[ "$(grep -c ' done ' order)" = 3000 ]

awk '
  $1 == "routine" { name = "r#" ++count }
  $1 == "set" { steps[name] = steps[name] " " $2 " " $3 }
  FILENAME == "order" {
    size = split(steps[$2], words)
    for (i = 1; i < size; i += 2) setting[words[i]] = words[i + 1]
  }
  END { for (d = 0; d < 20; d++) print "d" d, setting["d" d] }
' routines order > expected
"$PROGRAM" home status | awk 'NR > 1 { print $1, $2 }' | diff expected -
