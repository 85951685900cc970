#!/bin/sh
# Changes both a home and a copy of it that was made with hard links.
set -e

"$PROGRAM" a add lamp=off > /dev/null
chmod 640 a/journal
cp -al a b
printf 'routine mine at 12:00\nset lamp on for 1s\n' | "$PROGRAM" a submit - > /dev/null
"$PROGRAM" b run --until +1s

for home in a b; do
  "$PROGRAM" $home status
  "$PROGRAM" $home order
  ls -l $home/journal | cut -c 1-10
done > got
diff - got <<END
day 1 00:00:00
lamp  off
1  mine#1  waiting  day 1 12:00:00 to day 1 12:00:01
-rw-r-----
day 1 00:00:01
lamp  off
-rw-r-----
END
