#!/bin/sh
# Checks that a home with ten years of ten daily repeats opens about as fast as one where they were
# submitted by hand. It takes about a minute. Run it as `slow/ten_years.sh tmp/main`.
set -e

program=$(realpath "$1")
work=$(mktemp -d)
trap 'rm -r "$work"' EXIT
cd "$work"

# Prints the ten routines once for each line of input, which says when they run.
routines() {
  awk '{
    for (r = 0; r < 10; r++) {
      print "routine r" r, $0, r + 7 ":00"
      for (s = 0; s < 3; s++) print "set d" (r + s) % 5, "v" r "." s, "for 5m"
    }
  }'
}

{
  for home in repeats by_hand; do "$program" $home add $(seq -f 'd%g=off' 0 4); done
  echo 'every day at' | routines | "$program" repeats submit -
  seq -f 'at day %g' 3651 | routines | "$program" by_hand submit -
  for year in $(seq 10); do
    for home in repeats by_hand; do "$program" $home run --until +365d; done
  done
} > /dev/null

"$program" by_hand order > expected
"$program" repeats order | cmp expected -

milliseconds_to_open() {
  began=$(date +%s%N)
  for attempt in $(seq 20); do "$program" "$1" status > /dev/null; done
  echo $((($(date +%s%N) - began) / 20000000))
}

repeats=$(milliseconds_to_open repeats)
by_hand=$(milliseconds_to_open by_hand)
echo "with repeats: $repeats ms, by hand: $by_hand ms"
[ $((2 * repeats)) -le $((3 * by_hand)) ]
