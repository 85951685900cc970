# Helpers for the scripts in this folder. It has no #! line, so it isn't run as a test.

# Plays the folder `home` at the given speed, kills the program as soon as it has printed a line,
# and leaves that line in $first_line.
play_and_kill() {
  mkfifo output
  "$PROGRAM" home run --speed "$1" > output &
  player=$!
  exec 3< output
  read -r first_line <&3
  kill -9 $player
  wait $player 2> /dev/null || [ $? = 137 ]
}

# Fails unless the folders `home` and `twin` print the same for each of the given commands.
expect_same_as_twin() {
  for view in "$@"; do
    "$PROGRAM" twin $view > expected
    "$PROGRAM" home $view | diff expected -
  done
}
