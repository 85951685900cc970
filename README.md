# routines

This program runs timed household routines, such as bedtime, laundry and a movie, that want the same
simulated lights and plugs. You list each routine's settings and how long each step takes, and it
fits the steps into the gaps in each device's queue. If a device fails, it undoes the routine that
needed it. It keeps the home in files, so it goes on with its plan after a kill.

## Try it

Build the program, add four devices, and book the three routines in examples/evening.routines. The
first argument is the folder that keeps the home, and this example needs one that doesn't exist yet.

    stet build
    tmp/main tmp/home add lamp=bright hall=off plug=off tv=off
    tmp/main tmp/home submit examples/evening.routines

`submit` prints the times that each routine was given:

    day 1 00:00:00  laundry#1 is booked for day 1 20:00:00 to day 1 20:50:01
    day 1 00:00:00  bedtime#2 is booked for day 1 22:00:00 to day 1 22:10:03
    day 1 00:00:00  movie#3 is booked for day 1 20:15:00 to day 1 21:50:00

Now tell the hall light to fail during the laundry, and run the plan until nine o'clock.

    tmp/main tmp/home fail hall --at 20:47
    tmp/main tmp/home run --until 21:00

The laundry is undone, but the plug keeps the movie's later setting:

    day 1 20:00:00  laundry#1 sets plug to washer
    day 1 20:15:00  movie#3 sets lamp to dim
    day 1 20:45:00  laundry#1 sets hall to bright
    day 1 20:45:00  movie#3 sets plug to popcorn
    day 1 20:47:00  hall fails
    day 1 20:47:00  laundry#1 is undone, as hall is down
    day 1 20:47:00    plug is left as movie#3 set it
    day 1 20:47:00    hall will be restored once it's repaired
    day 1 20:50:00  movie#3 sets tv to on

Repair the light, and watch the rest at ten minutes a second. You can kill that run and start it
again, or give other commands from a second terminal while it plays.

    tmp/main tmp/home repair hall
    tmp/main tmp/home run --speed 600
    tmp/main tmp/home order

`order` prints the one order that all the devices agreed on:

    1  movie#3    done    day 1 20:15:00 to day 1 21:50:00
    2  bedtime#2  done    day 1 22:00:00 to day 1 22:10:03
    -  laundry#1  undone  day 1 20:47:00, as hall was down

## Commands

| Command | What it does |
|-|-|
| `add NAME=SETTING...` | Adds devices, and makes the home if it's new |
| `submit FILE` | Books all the routines in a file, or none. `-` is standard input |
| `stop NAME` | Stops a routine repeating, and cancels its turns that haven't started |
| `run [--until TIME] [--speed N]` | Carries out the plan, at once or at N seconds a second |
| `fail DEVICE [--at TIME]` | Makes a device fail |
| `repair DEVICE [--at TIME]` | Makes it work again |
| `status` | Shows the clock, and each device's setting and holder |
| `plan` | Shows each device's queue, the failures and repairs to come, and the repeats |
| `order` | Shows the one order that all the devices agree on |
| `versions DEVICE` | Shows the stored settings that an undo could go back to |
| `history` | Shows all that has happened |

A routine file looks like this. Each step holds its device for a whole number of seconds, and the
setting stays after the step ends. Names and settings are single words, and `at TIME` is optional.

    # A line like this one is a comment.
    routine movie at 20:15
      set lamp dim for 1m
      set tv on for 1h30m

A length, in a step or after the `+` in a time, has to come to whole seconds, as `1.5m`, `0.5h` and
`1000ms` do. Any unit below `ms` is refused, and so is any number with over three decimals.

A line ends at a line feed, a lone carriage return, or a carriage return and then a line feed, and
at no other character. A file may mix them, and the line numbers in refusals count all three.

The clock is simulated, and starts at midnight on day 1. A TIME is `+10m`, `day 2 07:00`, or `22:30`
for the next time that the clock shows it, which may be now.

The exit code is 1 for a refused request, 2 for a wrong command line, 3 for a file error, 4 for a
damaged home, and 5 if only the output was lost, or 141 if its pipe was closed. After a 3 or a kill,
a change is either saved whole or not at all, so look at `history` before you submit the same file
again.

## Repeats

    routine bedtime every day at 22:00
      set lamp off for 1s
    routine reading every wed,mon at 21:00:30
      set lamp dim for 30m

The days are `day`, or different names from mon, tue, wed, thu, fri, sat and sun, joined by commas.
Day 1 is a Monday. The file is refused if the name already repeats, or if the steps add up to more
than the shortest time between two turns. A one-off may share a repeat's name.

A turn is due at each such time, from the very moment that it's submitted. It's booked 24 hours
before it's due, or by `submit` if it's already that near. From then on it's an ordinary routine
with a number of its own, and if it's undone, later turns still come. A turn that couldn't end by
the time the next is due is skipped, and isn't tried again.

`stop bedtime` ends the repeat, and cancels its turns that are still waiting to start. Their slots
are free for later bookings, and `order` lists them among the undone. A turn that has started
carries on, and the name may repeat again.

While anything repeats, the plan never runs out. So `run` then needs `--until` at most 366 days
ahead, or `--speed` at most 31622400, which is 366 days a second. With `--speed` alone, it plays
until it's killed or nothing is left, and heeds repeats that are submitted or stopped meanwhile.

## Waiting, or starting late

A routine starts as soon as it can, and then waits between its steps until it may have its next
device. That suits lights, but it can leave a heater on for hours. To have it start late instead,
end its line with `without waits`:

    routine warm at 19:30 without waits
      set heater on for 10m
      set fan low for 1m
      set heater off for 1s

Each step then starts at the very moment that the one before it ends. If another routine has the fan
until 22:00, `warm` runs from 21:50:00 to 22:01:01. Without those words, the heater would be on from
19:30 until 22:01.

The routine gets the earliest start at which its steps fit back to back into the gaps, with all the
devices still agreeing on one order. A step may fill a gap exactly, and nothing that's already
booked moves. So it can start much later, and may finish later, than if it had waited.

The words can end any `routine` line, with `at TIME`, `every DAYS at CLOCK` or neither. Anywhere
else on the line, they refuse the file. In a repeat they apply to each turn, and `submit`, `plan`
and `history` show them. A turn that can't then end by the time the next is due is skipped, even if
it could have by waiting.

## Limits

- To keep one order, a routine may wait for a device that's idle. Say that a film turns the heater
  off at 19:00 and the fan off at 22:00. A routine that uses the heater after the film has to use
  the fan after it too, so it waits until 22:00 though the fan is free. Booked times never move, so
  it still waits if the routine ahead is later undone or cancelled.
- A TIME such as `20:30` means now if the clock shows it, so `run --until 20:30` then does nothing.
  To run for a whole day, use `--until +24h`.
- A one-off routine or a `fail --at` can't be withdrawn, and a plain `run` goes all the way to it.
  So a mistyped `day 200` takes the clock there for good.
- Names are compared exactly, so two Unicode spellings of `café` are two devices that look alike.
- Long runs grow slow with many or long repeats, and each year is slower than the last. With ten
  daily repeats of three steps each, the first year takes 0.2 s to run, and the tenth takes 6 s.
  With 40 steps each, they take 5 s and 98 s. With 288 daily repeats on one device, the first year
  takes about a minute, and the second takes three.

## Storage

A home is two files. `journal` has every change, and `commit` has the length and checksum of the
part that counts. Each command replays the journal, which is never trimmed. With ten routines a day
for ten years it's 4 MB, and a command takes about 0.15 s. Booking a routine may look at every other
one, so a single file of 10,000 takes 3 s, and those ten years in one file take 36 s.

A turn is saved with its times, so ten years of ten daily repeats, of three steps each, open as fast
as that. A release from before repeats takes a home that has had one for damaged, and leaves it as
it is. So does one from before `without waits`, once this release has saved any repeat in the home.

Booking or undoing a routine also moves the queue behind it, at every replay. So if all ten years
are booked in advance, and out of order or with many undone, each command takes 2 to 8 s. A run with
`--speed` saves every second, which adds about 18 MB a month. Each save checks all of the journal,
which takes under 0.1 s after a year of that.

## Moving, copying and restoring a home

To back a home up, copy its whole folder to a new name while no command is changing it, and check
that the copy opens. On Linux, `flock` makes changes wait, so this is safe even while a run plays:

    flock tmp/home cp -a tmp/home/. tmp/backup
    tmp/main tmp/backup status

To restore it, stop any run, move the home aside, and copy the whole backup to its name. Give no
command until the copy is finished, and never copy files into a folder that has a home.

    mv tmp/home tmp/aside
    cp -a tmp/backup tmp/home

A copy that's made with hard links, as by `cp -al`, goes its own way too: a home that shares its
journal gets one of its own at its next save. Until then, damage to that file is damage to both.
Earlier releases don't do that, so don't let one change such a copy.

A command keeps to the folder that it opened. If you move that folder aside, or point a link to it
elsewhere, the command still saves there, and leaves alone whatever now has the name. So does a run
that's playing. The home's path may be a symbolic link, but if `journal` or `commit` is one, every
command exits with 3.

A save checks both files before it changes either. If they've been damaged, removed or written over
since the command read them, it exits with 4, prints no more events and leaves them as they are. A
run that's playing does that at its next save.

Some meddling can't be noticed:
- Putting back only an older `commit` silently drops all that was saved after it, since the rest of
  the journal then looks like a save that a kill cut short. The next save removes that part for
  good. Only a command that had already read the newer `commit` can tell.
- If you copy in only the `journal` of a copy that has all of this home's past and more, then what
  it adds is ignored, and removed at the next save.
- If both files are replaced by a sound home's, later commands take that for the home. So does one
  that's already running, if the new files carry on from all that it had read.
- Other programs ignore the lock. If one writes to a file during a save's check, or in the instant
  after it, the save may still write over that, or confirm its change. Any damage that's left is
  found by the next save or command.

## What's proved, and what's only tested

The program makes three promises, and all three are proved:

1. **With no failures, the devices end up as if the routines had run one at a time in the reported
   order.** That order is always found, since no command can make the devices disagree on it.
2. **Undoing a routine never overwrites a later routine's setting.** A working device shows the
   latest setting of a routine that wasn't undone, or else the one that it was added with.
3. **No two routines hold one device at the same moment.**

These are proved too:
- Booked times never move, and each step starts at its time unless its routine was undone or
  cancelled first. A routine is only undone for a device that is down while it has a step on it, and
  none goes on holding such a device.
- The planner keeps a routine's steps, and finds the earliest times that fit, which are back to back
  for a routine without waits. It only refuses one that can't fit before the end of the clock.
- A repeat's turns are booked or skipped in order, each once, and no more than 24 hours ahead. The
  clock waits for each. The times that are worked out for a turn lie between its due time and the
  next, and are found whenever any fit. A stop cancels just the turns that haven't started.
- Replaying what commands saved gives just the home that they left. A save syncs what it wrote to
  the journal before it replaces `commit`, and a command syncs a new `commit` before it uses it.
- A command opens the home's folder at most once, and writes no file by its path.

The rest is only tested:
- Tests check that a command reads your routines, lengths and times as you wrote them, passes on
  just what you asked for, books the times that the planner found, and prints the right things.
- A slow model in src/model checks when devices fail and are repaired, what an undo reports, what
  happens first within one moment, where the clock stops, and which repeats are refused.
- A simulated machine checks that a home survives kills, power cuts, failing disks and commands that
  run at once, with the same history as in one unbroken run. Scripts also kill the real program.
- That machine also checks that damage is noticed and left alone, that a command keeps to its home
  when a folder or a link is swapped, and that copies made with hard links go their own ways.
- The proofs are about today's rules, so tests open three homes that earlier releases saved, and
  check that their past hasn't changed.
- Tests check that a run keeps to its speed, and that a long past doesn't make each day slower to
  replay.

Apart from the planner's, the proofs don't rule out every panic. The program panics rather than save
a home whose devices disagree, or replay a change that doesn't suit the home. Accidental damage is
caught before that, by the checksum.

`stet prove` checks the proofs, and `stet test --scripts` runs the tests. After `stet build`,
`slow/ten_years.sh tmp/main` times the opening of ten years of repeats.
