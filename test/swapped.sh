#!/bin/sh
# Gives a home's name to another home while the built program works out a year of the first.
set -e

"$PROGRAM" a add fan=off > /dev/null
for time in $(seq -f '%g:00' 0 23) $(seq -f '%g:30' 0 23); do
  printf 'routine r%s every day at %s\nset fan on for 5m\nset fan off for 1s\n' $time $time
done | "$PROGRAM" a submit - > /dev/null
cp -a a copy
cp -a a linked

# Returns once the run has locked the home, which leaves it some seconds of work.
start_year() {
  : > printed
  "$PROGRAM" "$1" run --until +366d > printed 2>&1 &
  run=$!
  while [ ! -s printed ] && flock -n "$1" true; do sleep 0.05; done
  sleep 0.1
}

expect_year_in() {
  wait $run
  [ "$("$PROGRAM" "$1" status | sed -n 1p)" = "day 367 00:00:00" ]
}

start_year a
mv a aside
mv copy a
printf 'routine mine at 12:10\nset fan low for 1m\n' | "$PROGRAM" a submit - > /dev/null
"$PROGRAM" a history > expected
grep -q 'mine#50 is booked' expected
expect_year_in aside
"$PROGRAM" a history | cmp expected -

ln -s linked link
start_year link
ln -sfn a link
expect_year_in linked
"$PROGRAM" a history | cmp expected -
