# Reviews

## 2027-01-08, at 3a2ffe4

One bug, in storage. None found in planning, undoing, repeats or `without waits`.

### Bug: a run that's playing goes on in a damaged home, and overwrites its journal

    tmp/main tmp/b add lamp=bright hall=off plug=off tv=off
    tmp/main tmp/b submit examples/evening.routines
    tmp/main tmp/a add lamp=off
    printf 'routine x\nset lamp on for 2s\nset lamp dim for 2s\n' | tmp/main tmp/a submit -
    (sleep 1.5; cp tmp/b/journal tmp/a/journal) &
    tmp/main tmp/a run --speed 1

This is someone who copies a saved home in, a file at a time, while a run is still playing.

**The right answer** is exit 4, with the files left alone. NOTES.md says "A damaged home is refused
by every command, and is never repaired or overwritten." The run does just that if the journal is
cut short, or if the whole folder is swapped for an older copy.

**What it did:** it cut the copied journal from 272 bytes to 61, printed `x#1 sets lamp to dim` and
`x#1 is done`, and exited with 0. The home then gives exit 4, even once b's `commit` is copied in
too. If one early byte of the journal is changed in place of the `cp`, the run likewise goes on
confirming steps that can never be read back, and exits with 0.

### For the owner to decide

I saw each of these. They may be wanted, but could hurt a user.

- **An older `commit` silently loses confirmed work.** Copy `commit` aside, submit a routine, and
  put the copy back, as a file-syncing tool might. `plan` is then empty, with no warning, and the
  next `run` cuts the booking out of the journal for good.
- **A copy made with hard links can ruin the original.** After `cp -al a b`, submit a routine to `a`
  and give `b` a `run --until +1s`. Both succeed, and `a` is then damaged. README.md doesn't say how
  to back a home up or restore it.
- **Many repeats make a long run take minutes.** With 288 daily repeats on one device, which is how
  to say "every five minutes", `run --until +366d` takes 68 s, and the next year takes 186 s. With
  96 it's 8 s. The cost of a large home has been accepted, but repeats get there much sooner.
- **A lone carriage return doesn't end a comment.** In a file whose other lines end normally,
  `# c\rset heater off for 1s` is all comment, so the routine is booked without its last step.
- **Changing a repeat at the very time of a turn runs that turn twice,** as NOTES.md allows. Submit
  `feed every day at 00:00` at that time, stop it and submit it again: it's booked for both 00:00
  and 00:01.
- **A routine still waits for one that was cancelled,** since booked times never move. If
  README.md's `warm` may wait, and the repeat that has the fan is stopped beforehand, the heater is
  still on from 19:30 to 22:01, beside an idle fan.

### What else I tried, on the built program

- 1,500 random homes of 45 commands each, against a model of my own that finds placements by brute
  force. They mixed one-offs and repeats, with and without waits, ties, gaps that are exact or a
  second short, stops, failures and repairs. Every event and setting matched, and the devices
  followed `order`: 63,988 bookings, 17,679 undos, 6,992 skips and 2,598 cancellations.
- 600 commands, six at a time, of which 76 were killed: nothing confirmed was lost, and no file was
  half booked. Thirty killed runs, two at a time, gave the same history as one run.
- Both files cut at every length, zeroed, or with a bit flipped: all 1,090 gave exit 4.
- A home inside a home, a home and a routine file behind symbolic links, the same file twice, the
  program piped into itself, signals, and full or closed output. Links from a home's two files to
  another folder are refused.
- Odd lengths and times, the last second of the clock, CRLF, byte order marks, emoji, and names such
  as `without`, `waits`, `every`, `#` and `-x`.
- Routines of 100,000 steps on 20,000 devices (under a second to book, run or undo), and a file of
  10,000 routines without waits (4 s).

I didn't try real power cuts, or a forged journal with a good checksum.

## 2027-01-08, second review, at 4ae626e

One more bug, also in storage. The code hasn't changed, so the first review's bug is still open.

### Bug: a run whose folder is replaced destroys confirmed work in the new one

Unlike in the first review's bug, every home here is sound, and the run has no `--speed`. Both cases
are for bash, and start afresh from this home, whose first year takes about 3 s to run:

    tmp/main tmp/a add fan=off
    for t in {0..23}:{00,30}; do
      printf "routine r$t every day at $t\nset fan on for 5m\nset fan off for 1s\n"
    done | tmp/main tmp/a submit -

**A confirmed booking vanishes.** The folder is replaced by a copy, as when restoring a backup:

    tmp/main tmp/a run --until +366d &
    sleep 0.5; mv tmp/a tmp/old; cp -a tmp/old tmp/a
    printf 'routine mine at 12:10\nset fan low for 1m\n' | tmp/main tmp/a submit -
    wait $!

`submit` printed `mine#50 is booked`, and both commands exited with 0. Afterward `mine` is in
neither folder's `history`, number 50 is another routine's, and nothing warns of the loss.

**Another home is ruined.** A link to the current home is pointed at a different one:

    tmp/main tmp/b add lamp=bright hall=off plug=off tv=off
    for i in {1..30}; do tmp/main tmp/b submit examples/evening.routines; done
    ln -s a tmp/home
    tmp/main tmp/home run --until +366d &
    sleep 0.5; ln -sfn b tmp/home; wait $!

The run printed a's whole year and exited with 0, but `a` is still on day 1. No command was meant
for `b`, yet its `commit` and its later bookings are overwritten, and it now gives exit 4.

**The right answer** is to save in the home that the run began with, or else to fail and leave the
files alone. What a command has confirmed mustn't be lost (NOTES.md, rule 6), and "A saved home's
past never changes" (rule 7). The run does fail safely if b's journal is shorter than a's, and both
cases come out right if the swap falls between two seconds of a `--speed` run. As written above,
each went wrong three times out of three.

### For the owner to decide

I saw each of these. They may be wanted, but could hurt a user.

- **A routine can wait for hours for a device that nobody is using.** Book `film` at 19:00, with
  `heater off for 1s`, `tv on for 3h` and `fan off for 1s`. Then book README.md's `warm`, and let it
  wait. The heater is on from 19:30 to 22:01, though the fan is free until 22:00, and a routine that
  would turn it off at 20:00 is put off until 22:01 too. One consistent order needs that, but
  README.md and NOTES.md only warn of waiting while the next device "is taken".
- **A few long repeats are slow too.** With ten daily repeats that each set the same 40 devices for
  1s, the first year takes 5 s to run and the tenth 98 s. That's nine minutes in all, for what
  `history` replays in 1.4 s. README.md gives 0.2 s and 6 s for ten daily repeats, and doesn't say
  that those have three steps each.
- **A mistyped one-off or `fail --at` can't be withdrawn.** `fail tv --at 'day 200 07:00'` prints
  nothing, and the next plain `run` takes the clock to day 200 for good.
- **`run --until 20:30` does nothing, silently, if the clock is at 20:30.** So giving it once a day
  only works the first time. README.md calls that "the next time that the clock shows it".
- **Names that look the same can be different devices.** `add` takes `café` in both of its Unicode
  spellings, and `lamp` again with a zero-width space after it. `status` shows them alike.

### What else I tried, on the built program

- 2,044 commands, each with one system call made to fail (EIO, ENOSPC or EINTR) or to kill the
  program. They covered every call of 17 kinds in a first `add`, `submit`, `stop`, `fail`, `run` and
  `history`. Each change was saved whole or not at all, nothing unsaved was printed, and the next
  `add` worked and left no stray file.
- 300 random homes made by three older releases (e03dd59, 9ec901e and 136d7ad). Today's gives each
  the same history, plan, order, status and versions, and goes on from there. Once it has saved a
  repeat, the older ones exit with 4 and change nothing, as README.md says.
- 200 homes played by one or two `--speed` runs, with failures, while routines were submitted and
  repeats stopped. Each matched the same commands given one by one, and printed every event once.
- 1,592 journals with a flipped bit and a forged checksum. 1,240 gave exit 4, and 174 panicked, as
  NOTES.md allows, all with the files unchanged. The other 178 opened.
- About 140 ways to write the home's path. One that ends in `/.` can be read, but any change is
  refused with exit 3. The rest work. Also odd command lines, routine files from a named pipe or
  /dev/stdin, and 35 ways to write a length.
- Long routines in a year of hourly bookings. Without waits, 3,600 steps take 1 s to book, and
  86,400 take 40 s, against 2 s if they may wait.

I didn't try real power cuts, a network disk, or a home that several users share.
