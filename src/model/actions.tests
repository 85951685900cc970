// What a user may do to a home of four devices. The engine and the slow model both carry it out.
import random
import ../timetable { Weekday }

pub type DeviceNumber = Int where 0 <= it <= 3
pub type Length = Int where 1 <= it <= 6
pub type Delay = Int where 0 <= it <= 12

pub data Want { device: DeviceNumber, length: Length }
pub type Wants = List<Want> where 1 <= it.size <= 4

// One-offs are called "any" too.
pub type Name = any | b | c
pub type TickOfDay = Int where 0 <= it <= 7
pub type SomeDays = List<Weekday> where it.size <= 7  // Every day, if it's empty.

// Lengths, delays and times of day are counted in ticks.
pub type Action =
  | submit(Delay, Wants, without_waits: Bool)
  | break_down(DeviceNumber, Delay)
  | repair(DeviceNumber, Delay)
  | pass(Delay)
  | run_out
  | repeat(Name, SomeDays, TickOfDay, Wants, without_waits: Bool)
  | stop(Name)

pub type WithoutRepeats = Action where it is not :repeat(_, _, _, _, _) | :stop(_)

// With `mixes_waits`, about half of the routines are without waits.
pub fn random_actions(
  seed: Int,
  count: Int,
  has_failures: Bool,
  mixes_waits: Bool,
) -> List<Action> {
  var rng = random.new(u64(seed)), actions = List<Action>()
  for _ in 0..count {
    actions.push(match rng.below(if has_failures { 10 } else { 7 }) {
      0..=4 => {
        var wants = List<Want>()
        for _ in 0..=rng.below(4) {
          wants.push(Want { device: rng.below(4), length: 1 + rng.below(6) })
        }

        :submit(rng.below(13), wants, mixes_waits and rng.below(2) == 0)
      }
      5 | 6 => :pass(rng.below(13))
      7 => :break_down(rng.below(4), rng.below(13))
      else => :repair(rng.below(4), rng.below(13))
    })
  }

  actions
}

// Turns most of the routines of `random_actions` into repeats, and stops some of those.
pub fn random_weeks(seed: Int, count: Int, mixes_waits: Bool) -> List<Action> {
  var rng = random.new(u64(seed)), actions = List<Action>()
  for action in random_actions(seed, count, seed % 2 == 0, mixes_waits) {
    name = Name.all[rng.below(3)]
    if action is :submit(_, wants, without_waits) and rng.below(3) > 0 {
      var days = copy Weekday.all[..]
      rng.shuffle(edit days)
      days.truncate(rng.below(2) * rng.below(8))
      actions.push(
        :repeat(name, days, rng.below(8), wants.first_items(1 + rng.below(3)), without_waits)
      )
    } else {
      actions.push(action)
    }

    if rng.below(3) == 0 { actions.push(:pass(rng.below(13))) }
    if rng.below(8) == 0 { actions.push(:stop(name)) }
  }

  actions
}
