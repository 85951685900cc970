# Notes

## Open questions
- **Is the clock simulated too?** The spec only says that the devices are. Here the clock is saved
  with the home and only `run` moves it, so no time passes while the engine is dead.
- **Which routines does a failure undo?** Here, the one that holds the device when it fails, and any
  whose step on it comes due while it's down. One that has finished with the device goes on.
- **May a routine wait between its steps?** Here it may, for as long as its next device is taken.
  So a heater that one step turns on can stay on for longer than the steps add up to.
- **What should an undo say of a stuck device?** Say a, b and c set the lamp, and it fails during
  c's step. If a is then undone, it says "lamp is left as b#2 set it", though the lamp shows c's
  setting until it's repaired. Saying so would change the history of saved homes (rule 7).
- **How large may a home get?** Here the journal is never trimmed, and booking goes through a
  device's whole past. README.md has the costs. Snapshots and a tree for each queue would cut them.
- **Is a journal with a good checksum but impossible contents damage?** Here it's taken for a bug.
  A change that doesn't suit the home panics every command. If the devices disagree, `order` and
  the writers panic, and the other views work. They could all exit with 4, at the cost of a search
  for the order at each opening.

## Rules that must always hold
1. No two routines hold one device at the same moment.
2. All the devices agree on which routine comes first, and that is the reported order.
3. With no failures, my devices end up as if the routines had run one at a time in that order.
4. Undoing a routine never overwrites a later routine's setting.
5. An undone routine leaves nothing behind on a working device.
6. A kill or a power cut loses nothing that a command has confirmed or shown, and the plan goes on
   from there, with no step skipped or done twice.
7. A saved home's past never changes. A later release gives it the same history and settings.

## Other rules
- Routines are booked first come, first served, and a file's from top to bottom. Each gets the
  earliest times it can have, so `at` means "not before".
- Booked times never move. An undone routine's slots are only offered to routines booked afterward.
- Routines that no chain of shared devices puts in order may change places in the reported order as
  others are booked or undone. Of those free to go next, the one that starts first is listed first.
- Within one moment, routines finish, then devices fail or are repaired, and then steps start. Each
  command comes after all that was due at the current moment.
- A routine is booked even if one of its devices is down, since it may be repaired in time.
- An undo takes no time, and an undone routine isn't tried again. A device that is down stays stuck
  at its setting, and is restored when it's repaired.
- Failing a device that is down, or repairing one that works, does nothing.
- Submitting a routine again books it again, under a new number.
- `run` without `--until` goes through scheduled failures and repairs too, and stops the clock at
  the last thing that was due.
- A run with `--speed` that's held up for over a second goes on at that speed, and doesn't catch up.
- A damaged home is refused by every command, and is never repaired or overwritten.
- A command that only looks syncs the home's folder first, and exits with 3 if that fails.
