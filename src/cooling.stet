// Controlled cooling: a heater's way down the operator's schedule. It goes by what the heater
// confirms and by the clock, so it needs no sensor, and a restart needs nothing saved.
import ./config { CoolingStep }
import ./units { Watts }

pub type Cooling =
  | asking                  // the heater's power isn't known yet
  | lowering(limit: Watts)  // it hasn't confirmed this step yet
  | holding(limit: Watts, until: MonotonicTime)
  | off

// The most that the heater should draw, or none if it should be left as it is.
pub fn Cooling.limit(self) -> Watts? {
  match self {
    :asking | :off => none
    :lowering(limit) | :holding(limit, _) => limit
  }
}

// Moves on when the heater confirms that it draws `watts`. A step's time begins only then, so a
// heater that comes back from a silence doesn't drop several steps at once.
pub fn Cooling.next(self, schedule: [CoolingStep], watts: Watts, now: MonotonicTime) -> Cooling {
  // Cooling is over exactly when the heater says that it's off.
  claim (result is :off) == (watts == 0)

  // A step is held for its time, and then left for a lower one.
  claim if self is :holding(limit, until) and watts > 0 {
    if now < until {
      result == self
    } else {
      result is :lowering(lower) and (lower < limit or lower == 0)
    }
  }

  claim if result is :holding(limit, until) and result != self {
    watts <= limit
      and any step in schedule { step.watts == limit and until == now + step.hold.length }
  }

  claim if self is :lowering(limit) and watts > 0 {
    if watts > limit {
      result == self
    } else {
      result is :holding(_, _) or schedule.all(step => step.watts < watts)
    }
  }

  // The load is never shocked: no step of the schedule is skipped on the way down.
  claim if result is :lowering(lower) and result != self {
    from = if self is :holding(limit, _) { limit } else { watts }
    every step in schedule { not (lower < step.watts < from) }
  }

  if watts == 0 { return :off }
  match self {
    :asking | :off => join(schedule, watts, now)
    :lowering(limit) => if watts <= limit { join(schedule, watts, now) } else { self }
    :holding(limit, until) => if now < until {
      self
    } else {
      :lowering(step_below(schedule, limit))
    }
  }
}

// A heater joins the schedule at the lowest step that covers its power. If it's above them all, it
// goes down to the first at once, since that's the most that the operator lets it draw unwatched.
fn join(schedule: [CoolingStep], watts: Watts, now: MonotonicTime) -> Cooling {
  match schedule.filter(step => step.watts >= watts).min_by(step => step.watts) {
    some(step) => :holding(step.watts, now + step.hold.length)
    none => :lowering(step_below(schedule, watts))
  }
}

fn step_below(schedule: [CoolingStep], watts: Watts) -> Watts {
  schedule.filter(step => step.watts < watts).max_by(step => step.watts)?.watts else 0
}
