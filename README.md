# routines

A durable engine for household routines that overlap. It treats each routine as a transaction, fits
its steps into the gaps in each simulated device's queue, undoes it if a device fails, and goes on
with its plan after a kill.

## Try it

`stet build` writes the program to tmp/main. Its first argument is the folder that keeps the home.

    tmp/main tmp/home add lamp=bright hall=off plug=off tv=off
    tmp/main tmp/home submit examples/evening.routines
    tmp/main tmp/home fail hall --at 20:47
    tmp/main tmp/home run --until 21:00

The laundry is undone, but the plug keeps the movie's later setting:

    day 1 20:00:00  laundry#1 sets plug to washer
    day 1 20:15:00  movie#3 sets lamp to dim
    day 1 20:45:00  laundry#1 sets hall to bright
    day 1 20:45:00  movie#3 sets plug to popcorn
    day 1 20:47:00  hall fails
    day 1 20:47:00  laundry#1 is undone, as hall is down
    day 1 20:47:00    plug is left as movie#3 set it
    day 1 20:47:00    hall will be restored once it's repaired
    day 1 20:50:00  movie#3 sets tv to on

Now watch the rest at ten minutes a second. You can kill that run and start it again, or give other
commands from a second terminal while it plays.

    tmp/main tmp/home repair hall
    tmp/main tmp/home run --speed 600
    tmp/main tmp/home order

## Commands

| Command | What it does |
|-|-|
| `add NAME=SETTING...` | Adds devices, and makes the home if it's new |
| `submit FILE` | Books all the routines in a file, or none. `-` is standard input |
| `stop NAME` | Stops a routine repeating, and cancels its turns that haven't started |
| `run [--until TIME] [--speed N]` | Carries out the plan, at once or at N seconds a second |
| `fail DEVICE [--at TIME]` | Makes a device fail |
| `repair DEVICE [--at TIME]` | Makes it work again |
| `status` | Shows the clock, and each device's setting and holder |
| `plan` | Shows each device's queue, the failures and repairs to come, and the repeats |
| `order` | Shows the one order that all the devices agree on |
| `versions DEVICE` | Shows the stored settings that an undo could go back to |
| `history` | Shows all that has happened |

A routine file looks like this. Each step holds its device for a whole number of seconds, and the
setting stays after the step ends. Names and settings are single words, and `at TIME` is optional.

    # A line like this one is a comment.
    routine movie at 20:15
      set lamp dim for 1m
      set tv on for 1h30m

A length, in a step or after the `+` in a time, has to come to whole seconds, as `1.5m`, `0.5h` and
`1000ms` do. Any unit below `ms` is refused, and so is any number with over three decimals.

A line ends at a line feed, a lone carriage return, or a carriage return and then a line feed. A
file may mix them, and the line numbers in refusals count all three.

The clock is simulated, and starts at midnight on day 1. A TIME is `+10m`, `day 2 07:00`, or `22:30`
for the next time that the clock shows it.

The exit code is 1 for a refused request, 2 for a wrong command line, 3 for a file error, 4 for a
damaged home, and 5 if only the output was lost, or 141 if its pipe was closed. After a 3 or a kill,
a change is either saved whole or not at all, so look at `history` before you submit the same file
again.

## Repeats

    routine bedtime every day at 22:00
      set lamp off for 1s
    routine reading every wed,mon at 21:00:30
      set lamp dim for 30m

The days are `day`, or different names from mon, tue, wed, thu, fri, sat and sun, joined by commas.
Day 1 is a Monday. The file is refused if the name already repeats, or if the steps add up to more
than the shortest time between two turns. A one-off may share a repeat's name.

A turn is due at each such time, from the very moment that it's submitted. It's booked 24 hours
before it's due, or by `submit` if it's already that near. From then on it's an ordinary routine
with a number of its own, and if it's undone, later turns still come. A turn that couldn't end by
the time the next is due is skipped, and isn't tried again.

`stop bedtime` ends the repeat, and cancels its turns that are still waiting to start. Their slots
are free for later bookings, and `order` lists them among the undone. A turn that has started
carries on, and the name may repeat again.

While anything repeats, the plan never runs out. So `run` then needs `--until` at most 366 days
ahead, or `--speed` at most 31622400, which is 366 days a second. With `--speed` alone, it plays
until it's killed or nothing is left, and heeds repeats that are submitted or stopped meanwhile.

## Waiting, or starting late

A routine starts as soon as it can, and then waits between its steps whenever its next device is
taken. That suits lights, but it can leave a heater on for hours. To have it start late instead, end
its line with `without waits`:

    routine warm at 19:30 without waits
      set heater on for 10m
      set fan low for 1m
      set heater off for 1s

Each step then starts at the very moment that the one before it ends. If another routine has the fan
until 22:00, `warm` runs from 21:50:00 to 22:01:01. Without those words, the heater would be on from
19:30 until 22:01.

The routine gets the earliest start at which its steps fit back to back into the gaps, with all the
devices still agreeing on one order. A step may fill a gap exactly, and nothing that's already
booked moves. So it can start much later, and may finish later, than if it had waited.

The words can end any `routine` line, with `at TIME`, `every DAYS at CLOCK` or neither. Anywhere
else on the line, they refuse the file. In a repeat they apply to each turn, and `submit`, `plan`
and `history` show them. A turn that can't then end by the time the next is due is skipped, even if
it could have by waiting.

## Storage

A home is two files. `journal` has every change, and `commit` has the length and checksum of the
part that counts. Each command replays the journal, which is never trimmed. With ten routines a day
for ten years it's 4 MB, and a command takes about 0.15 s. Booking a routine may look at every other
one, so a single file of 10,000 takes 3 s, and those ten years in one file take 36 s.

A turn is saved with its times, so ten years of ten daily repeats open as fast as that. Booking one
costs the same too, so the first of those years takes 0.2 s to run, and the tenth takes 6 s. A
release from before repeats takes a home that has had one for damaged, and leaves it as it is. So
does one from before `without waits`, once this release has saved any repeat in the home.

Booking or undoing a routine also moves the queue behind it, at every replay. So if all ten years
are booked in advance, and out of order or with many undone, each command takes 2 to 8 s. A run with
`--speed` saves every second, which adds about 18 MB a month. Each save checks all of the journal,
which takes under 0.1 s after a year of that.

## Moving, copying and restoring a home

To back a home up, copy its whole folder to a new name while no command is changing it, and check
that the copy opens. On Linux, `flock` makes changes wait, so this is safe even while a run plays:

    flock tmp/home cp -a tmp/home/. tmp/backup
    tmp/main tmp/backup status

To restore it, stop any run, move the home aside, and copy the whole backup to its name. Give no
command until the copy is finished, and never copy files into a folder that has a home.

    mv tmp/home tmp/aside
    cp -a tmp/backup tmp/home

A copy that's made with hard links, as by `cp -al`, goes its own way too: a home that shares its
journal gets one of its own at its next save. Until then, damage to that file is damage to both.
Earlier releases don't do that, so don't let one change such a copy.

A command keeps to the folder that it opened. If you move that folder aside, or point a link to it
elsewhere, the command still saves there, and leaves alone whatever now has the name. So does a run
that's playing. The home's path may be a symbolic link, but if `journal` or `commit` is one, every
command exits with 3.

A save checks both files before it changes either. If they've been damaged, removed or written over
since the command read them, it exits with 4, prints no more events and leaves them as they are. A
run that's playing does that at its next save.

Some meddling can't be noticed:
- Putting back only an older `commit` silently drops all that was saved after it, since the rest of
  the journal then looks like a save that a kill cut short. The next save removes that part for
  good. Only a command that had already read the newer `commit` can tell.
- If you copy in only the `journal` of a copy that has all of this home's past and more, then what
  it adds is ignored, and removed at the next save.
- If both files are replaced by a sound home's, later commands take that for the home. So does one
  that's already running, if the new files carry on from all that it had read.
- Other programs ignore the lock. If one writes to a file during a save's check, or in the instant
  after it, the save may still write over that, or confirm its change. Any damage that's left is
  found by the next save or command.

## What's proved, checked and tested

Proved, of every home:
- No two routines hold one device at the same moment. A device is booked for just the steps that use
  it, apart from those of undone or cancelled routines.
- Each step starts at its booked time, unless its routine was undone or cancelled first. Booked
  times never move. Once the plan has run out, each routine is done, undone or cancelled.
- Until a device is told to fail, no routine is undone. An undo only begins for a device that is
  down while the routine has a step on it. No routine goes on holding a device that is down.
- Undoing a routine never changes a device whose latest version is another routine's. No device
  keeps a version or a slot of an undone routine, and a working device always shows the latest
  version that's left, or else the setting that it was added with.

Proved, of the planner and the order:
- The planner keeps a routine's steps, with their order and lengths, and starts none early.
- The times that it picks fit: each step is in a gap, and the same routines are ahead on every
  device. No other times that fit would start any step sooner.
- For a routine without waits, each step starts just as the one before it ends, and the planner
  picks the earliest start at which they fit that way.
- The planner always ends, never panics, and only refuses a routine that can't fit before the end of
  the clock.
- The devices of a new home agree on which routine comes first, and no command makes them disagree.
  The home accepts every change that a command makes, including each booking from the planner.
- If the devices agree, an order is found. Every device follows it, and it has each routine once
  unless it was undone or cancelled. When the plan has run out, a working device shows what running
  the routines one at a time in that order would leave.

Proved, of repeats:
- A booked turn is a routine like any other, so what's proved of every home and of the order holds
  of it.
- A repeat's turns are booked or skipped in order, each once, with none left out.
- No turn is booked or skipped over 24 hours before it's due. Once it's that near, the clock doesn't
  move until it has been, and `submit` and `run` don't leave it for later.
- The times that are worked out for a turn keep its repeat's steps, start no sooner than it's due,
  and end by the time the next is. If the repeat is without waits, the steps are back to back. If
  any such times fit, some are found.
- A stop cancels just those of its repeat's turns that haven't started, and nothing else cancels a
  routine. A cancelled turn never starts, and a stopped repeat gets no more.

Proved, of what's saved:
- Replaying what one or more commands saved gives just the home that they left.
- That the devices agree is also checked before every save. The check can only fail, with a panic,
  for a home whose devices already disagreed when it was opened.
- The files are only written by that checked save. It never replaces `commit` while something that
  it has written to the journal is still to be synced.
- A command that reads a new `commit` syncs before it uses it.
- A command opens the home's folder at most once, and only takes its lock or writes a file through
  an open folder, never by a path.

Where the proofs stop:
- They don't show that a command passes on just what you asked for, or acts on the planner's answer.
  So it's only tested that a routine is booked with the steps, the time and the `without waits` that
  you wrote, that it or a turn gets the planner's earliest times, that a turn which fits is booked
  and not skipped, and that `stop` stops the repeat that you named.
- They don't show that a home survives a kill or a power cut. It's only tested that the journal is
  written before `commit` counts it, that it gives back what was committed, that the syncs are
  enough, and that the lock keeps other writers out between the read and the save.
- They're about replaying with today's rules, so they wouldn't notice a change that gave an old
  journal a different past. Tests open the saved homes in test/ for that.
- Apart from the planner's, they're about calls that return, and don't rule out every panic.
- A change that's read from the journal is checked as it's replayed, and one that doesn't suit the
  home panics. Accidental damage is caught before that, by the checksum.

Only tested:
- Against a slow model, both in memory and through the real command and its saved files: that a
  device fails and is repaired when it's told to, what an undo reports, what happens first within
  one moment, where the clock stops, and the history.
- Against that model, through the real command: that the oldest repeat's turn is booked first, which
  repeats are refused, and what's reported of turns and stops.
- That repeats give the same history in one run, in many, and across kills, and when `run` is
  refused or ends.
- On a simulated machine: kills, power cuts, failing disks, damaged files and commands that run at
  once. A script also kills the real program.
- That a command saves in the home that it read when a folder or a link is swapped, that a save
  notices damage and leaves it alone, and that copies made with hard links go their own ways.
- Routines and turns without waits, from the file to what's printed: against the model, and across
  kills.
- That a run keeps to its speed, and that a long past doesn't make each day slower to replay.
  slow/ten_years.sh times the opening of ten years of repeats.
- Reading routines, line endings, lengths, days and times, that `submit` takes each routine in its
  file, which routine is listed first when several could be, and all that's printed.
