# Reviews

## 2027-01-08, at 3a2ffe4

One bug, in storage. None found in planning, undoing, repeats or `without waits`.

### Bug: a run that's playing goes on in a damaged home, and overwrites its journal

    tmp/main tmp/b add lamp=bright hall=off plug=off tv=off
    tmp/main tmp/b submit examples/evening.routines
    tmp/main tmp/a add lamp=off
    printf 'routine x\nset lamp on for 2s\nset lamp dim for 2s\n' | tmp/main tmp/a submit -
    (sleep 1.5; cp tmp/b/journal tmp/a/journal) &
    tmp/main tmp/a run --speed 1

This is someone who copies a saved home in, a file at a time, while a run is still playing.

**The right answer** is exit 4, with the files left alone. NOTES.md says "A damaged home is refused
by every command, and is never repaired or overwritten." The run does just that if the journal is
cut short, or if the whole folder is swapped for an older copy.

**What it did:** it cut the copied journal from 272 bytes to 61, printed `x#1 sets lamp to dim` and
`x#1 is done`, and exited with 0. The home then gives exit 4, even once b's `commit` is copied in
too. If one early byte of the journal is changed in place of the `cp`, the run likewise goes on
confirming steps that can never be read back, and exits with 0.

### For the owner to decide

I saw each of these. They may be wanted, but could hurt a user.

- **An older `commit` silently loses confirmed work.** Copy `commit` aside, submit a routine, and
  put the copy back, as a file-syncing tool might. `plan` is then empty, with no warning, and the
  next `run` cuts the booking out of the journal for good.
- **A copy made with hard links can ruin the original.** After `cp -al a b`, submit a routine to `a`
  and give `b` a `run --until +1s`. Both succeed, and `a` is then damaged. README.md doesn't say how
  to back a home up or restore it.
- **Many repeats make a long run take minutes.** With 288 daily repeats on one device, which is how
  to say "every five minutes", `run --until +366d` takes 68 s, and the next year takes 186 s. With
  96 it's 8 s. The cost of a large home has been accepted, but repeats get there much sooner.
- **A lone carriage return doesn't end a comment.** In a file whose other lines end normally,
  `# c\rset heater off for 1s` is all comment, so the routine is booked without its last step.
- **Changing a repeat at the very time of a turn runs that turn twice,** as NOTES.md allows. Submit
  `feed every day at 00:00` at that time, stop it and submit it again: it's booked for both 00:00
  and 00:01.
- **A routine still waits for one that was cancelled,** since booked times never move. If
  README.md's `warm` may wait, and the repeat that has the fan is stopped beforehand, the heater is
  still on from 19:30 to 22:01, beside an idle fan.

### What else I tried, on the built program

- 1,500 random homes of 45 commands each, against a model of my own that finds placements by brute
  force. They mixed one-offs and repeats, with and without waits, ties, gaps that are exact or a
  second short, stops, failures and repairs. Every event and setting matched, and the devices
  followed `order`: 63,988 bookings, 17,679 undos, 6,992 skips and 2,598 cancellations.
- 600 commands, six at a time, of which 76 were killed: nothing confirmed was lost, and no file was
  half booked. Thirty killed runs, two at a time, gave the same history as one run.
- Both files cut at every length, zeroed, or with a bit flipped: all 1,090 gave exit 4.
- A home inside a home, a home and a routine file behind symbolic links, the same file twice, the
  program piped into itself, signals, and full or closed output. Links from a home's two files to
  another folder are refused.
- Odd lengths and times, the last second of the clock, CRLF, byte order marks, emoji, and names such
  as `without`, `waits`, `every`, `#` and `-x`.
- Routines of 100,000 steps on 20,000 devices (under a second to book, run or undo), and a file of
  10,000 routines without waits (4 s).

I didn't try real power cuts, or a forged journal with a good checksum.
