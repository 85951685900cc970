// A routine as it's asked for, and as it's booked. Devices and routines are identified by their
// positions in the home's lists, and times are seconds on the simulated clock.
import ./times { end_of_clock }

pub type Seconds = Int where 1 <= it <= end_of_clock

pub data Step { device: Size, setting: Text, duration: Seconds }

pub data Request { name: Text, not_before: Size, steps: List<Step> } where steps.size > 0

pub data TimedStep { device: Size, setting: Text, start: Size, end: Size } where start < end

pub data Routine { name: Text, steps: List<TimedStep> } where steps.size > 0

pub fn Routine.start(self) -> Size { @steps[0].start }

pub fn Routine.end(self) -> Size { @steps[@steps.size - 1].end }
