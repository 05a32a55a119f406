// Where a running firing has got to, in a form that outlasts a restart.
import time
import ./program { Step }
import ./units { Millidegrees }

// A ramp of one degree an hour crosses every temperature in less than this.
const longest_ramp = 11_000h

// The setpoint follows from the step, where it began and the time in it.
pub data Place {
  date: Moment,
  rank: Int,
  finished_steps: Size,
  start_temperature: Millidegrees,
  time_in_step: time.Seconds,
  time_stalled: time.Seconds,
  is_start_saved: Bool = false,  // an earlier save of the firing as running had worked
}

// Whether a firing of `steps` could have saved this. If not, the file is damaged.
pub fn Place.is_in(self, steps: [Step]) -> Bool {
  step = steps.get(@finished_steps) else return false
  length = if step is :soak(soak) { soak.hold.length } else { longest_ramp }
  if steps.get(@finished_steps - 1) is some(before)
      and @start_temperature != before.target() * 1000 {
    return false
  }

  0s <= @time_in_step < length and @time_stalled >= 0s and Size.of(@rank) is not none
}
