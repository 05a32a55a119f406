// Controlled cooling: a heater's way down the operator's schedule. It goes by what the heater
// confirms and by the clock, so it needs no sensor, and a restart needs nothing saved. If there are
// readings, they cut short a step whose power is enough to go on heating the kiln.
import ./config { CoolingStep }
import ./units { Millidegrees, Reading, Watts }

// How many millidegrees a step may warm the kiln by.
const max_warming = 5000

pub type Cooling =
  | asking                  // the heater's power isn't known yet
  | lowering(limit: Watts)  // it hasn't confirmed this step yet
  | holding(Hold)
  | off

pub data Hold {
  limit: Watts,
  since: MonotonicTime,  // when the heater confirmed the step
  until: MonotonicTime,
  start_temperature: Millidegrees? = none,
}

// The most that the heater should draw, or none if it should be left as it is.
pub fn Cooling.limit(self) -> Watts? {
  claim (result is none) == (self is :asking | :off)
  claim if self is :lowering(watts) | :holding(Hold { limit: watts, .. }) { result == watts }

  match self {
    :asking | :off => none
    :lowering(limit) => limit
    :holding(hold) => hold.limit
  }
}

// Whether `lower` is the schedule's very next step down from `watts`, or 0 if it has none.
pub spec fn is_next_step(schedule: [CoolingStep], watts: Int, lower: Int) -> Bool {
  (lower == 0 or (lower < watts and any step in schedule { step.watts == lower }))
    and every step in schedule { not (lower < step.watts < watts) }
}

// Whether `hold` is the lowest step that covers `watts`, with all of its time ahead of it.
pub spec fn is_new_hold(
  schedule: [CoolingStep],
  watts: Int,
  now: MonotonicTime,
  hold: Hold,
) -> Bool {
  watts <= hold.limit
    and hold.since == now
    and hold.start_temperature is none
    and (any step in schedule {
      step.watts == hold.limit and hold.until == now + step.hold.length
    })
    and every step in schedule { not (watts <= step.watts < hold.limit) }
}

// Moves on when the heater confirms that it draws `watts`. A step's time begins only then, so a
// heater that comes back from a silence doesn't drop several steps at once.
pub fn Cooling.next(self, schedule: [CoolingStep], watts: Watts, now: MonotonicTime) -> Cooling {
  // Cooling is over exactly when the heater says that it's off.
  claim (result is :off) == (watts == 0)

  // A step is held for its time, and then left for the next one down.
  claim if self is :holding(hold) and watts > 0 {
    if now < hold.until {
      result == self
    } else {
      result is :lowering(lower) and is_next_step(schedule, hold.limit, lower)
    }
  }

  // Each step begins afresh, with its full time.
  claim if result is :holding(hold) and result != self { is_new_hold(schedule, watts, now, hold) }

  claim if self is :lowering(limit) and watts > 0 {
    if watts > limit {
      result == self
    } else {
      result is :holding(_) or schedule.all(step => step.watts < watts)
    }
  }

  // The load is never shocked: no step of the schedule is skipped on the way down.
  claim if result is :lowering(lower) and result != self {
    from = if self is :holding(hold) { hold.limit } else { watts }
    every step in schedule { not (lower < step.watts < from) }
  }

  if watts == 0 { return :off }
  match self {
    :asking | :off => join(schedule, watts, now)
    :lowering(limit) => if watts <= limit { join(schedule, watts, now) } else { self }
    :holding(hold) => if now < hold.until { self } else { hold.end(schedule) }
  }
}

// Moves on if a good reading shows that the step has warmed the kiln.
pub fn Hold.after_reading(self, schedule: [CoolingStep], reading: Reading) -> Cooling {
  // It goes on to the very next step down.
  claim if result is :lowering(lower) { is_next_step(schedule, @limit, lower) }

  match @start_temperature {
    some(start) if reading.temperature - start > max_warming => @end(schedule)
    // A reading that was asked for any earlier may show the kiln as it was before this step.
    none if reading.at >= @since =>
      :holding(Hold { ..self, start_temperature: reading.temperature })
    else => :holding(self)
  }
}

fn Hold.end(self, schedule: [CoolingStep]) -> Cooling { :lowering(step_below(schedule, @limit)) }

// A heater joins the schedule at the lowest step that covers its power. If it's above them all, it
// goes down to the first at once, since that's the most that the operator lets it draw unwatched.
fn join(schedule: [CoolingStep], watts: Watts, now: MonotonicTime) -> Cooling {
  match schedule.filter(step => step.watts >= watts).min_by(step => step.watts) {
    some(step) => :holding(Hold { limit: step.watts, since: now, until: now + step.hold.length })
    none => :lowering(step_below(schedule, watts))
  }
}

fn step_below(schedule: [CoolingStep], watts: Watts) -> Watts {
  schedule.filter(step => step.watts < watts).max_by(step => step.watts)?.watts else 0
}
