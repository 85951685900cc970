// A routine as it's asked for, and as it's booked. Devices and routines are identified by their
// positions in the home's lists, and times are seconds on the simulated clock.
import ./device { Slot }
import ./times { end_of_clock }

pub type Seconds = Int where 1 <= it <= end_of_clock

pub data Step { device: Size, setting: Text, duration: Seconds }

pub data Request {
  name: Text,
  not_before: Size,
  steps: List<Step>,
  without_waits: Bool = false,  // Each step has to start just as the one before it ends.
} where steps.size > 0

pub data TimedStep { device: Size, setting: Text, start: Size, end: Size } where start < end

// The hold that the step takes on its device.
pub fn TimedStep.slot(self, routine: Size) -> Slot {
  Slot { routine, setting: @setting, start: @start, end: @end }
}

pub data Routine { name: Text, steps: List<TimedStep> } where steps.size > 0

pub fn Routine.start(self) -> Size { @steps[0].start }

pub fn Routine.end(self) -> Size { @steps[@steps.size - 1].end }

// Each step ends before the next one starts.
pub fn Routine.is_in_sequence(self) -> Bool {
  claim result == runs_in_sequence(@steps)

  every i in 1..@steps.size { @steps[i - 1].end <= @steps[i].start }
}

pub spec fn runs_in_sequence(steps: [TimedStep]) -> Bool {
  every later in 0..steps.size {
    every earlier in 0..later { steps[earlier].end <= steps[later].start }
  }
}
