# Notes

## Open questions
None.

## Rules that must always hold
1. No two routines hold one device at the same moment.
2. All the devices agree on which routine comes first, and that is the reported order. So nothing
   gets between one routine's two steps on a device.
3. With no failures, my devices end up as if the routines had run one at a time in that order.
4. Undoing a routine never overwrites a later routine's setting, and leaves nothing behind on a
   working device.
5. A routine is booked with just the steps and lengths that I wrote, or its file is refused.
6. Booked times never move, whatever is booked, undone or cancelled later. The slots that an undo or
   a stop frees are only offered to routines booked afterward.
7. A routine or a turn that's asked for without waits starts as early as it can, and never waits
   between its steps.
8. Each turn of a repeat is booked or skipped exactly once. It never starts before it's due or ends
   after the next is due, and none starts once its repeat is stopped.
9. A kill or a power cut loses nothing that a command has confirmed or shown, and breaks none of
   these rules. The plan goes on from there, with no step skipped or done twice, so the history is
   the same whether the clock gets there in one run, in many, or across kills.
10. A saved home's past never changes. A later release gives it the same history and settings.
11. What a command confirms is saved in the home that it read, and no command harms another home.
12. A damaged home is refused by every command, and is never repaired or overwritten, even by a run
    that's already playing. README.md says what meddling can't be noticed.

## Other rules
- Only `run` moves the clock, so no time passes while the engine is dead.
- Routines are booked first come, first served, and a file's from top to bottom. Each gets the
  earliest times it can have, so `at` means "not before".
- Submitting a routine again books it again, under a new number.
- A routine is booked even if one of its devices is down, since it may be repaired in time.
- Routines that no chain of shared devices puts in order may change places in the reported order as
  others are booked or undone. Of those free to go next, the one that starts first is listed first.
- Within one moment, routines finish, then devices fail or are repaired, then steps start, and then
  turns are booked, oldest repeat first. Each command comes after all that was due at the current
  moment.
- A failure undoes the routine that holds the device, and any whose step on it comes due while it's
  down. One that has finished with the device goes on.
- An undo takes no time, and an undone routine isn't tried again. A device that is down stays stuck
  at its setting, and is restored when it's repaired.
- An undo says "lamp is left as b#2 set it" of the latest version that's left, even while the lamp
  is down and stuck at another setting.
- Failing a device that is down, or repairing one that works, does nothing.
- A repeat that's submitted at the very time of a turn has that turn booked, and started if it can
  be, before a turn that's 24 hours off is booked.
- A name that repeats again is the newest repeat. It owes nothing to the stopped one, so it may have
  a turn for a time that the stopped one had too.
- A turn that would run past the end of the clock is skipped.
- While nothing repeats, `run` without `--until` goes through scheduled failures and repairs too,
  and stops the clock at the last thing that was due.
- If a repeat arrives while a run plays faster than 366 days a second, that run is refused at its
  next second, unless its `--until` is by then within 366 days. What it had played stays.
- A run with `--speed` that's held up for over a second goes on at that speed, and doesn't catch up.
- A journal with a good checksum but impossible contents is taken for a bug, and panics.
- A command that only looks syncs the home's folder first, and exits with 3 if that fails.
