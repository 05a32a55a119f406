// A firing program, as the operator writes it.
import json { Json }
import ./units { Band, Celsius, Period, Watts }

// `reserve_watts` is the power that's set aside for the whole firing. It should be enough to hold
// the hottest soak. A restart fails the firing, unless its place is at most `resume_within` old.
pub data Program { reserve_watts: Watts, steps: Steps, resume_within: Period? = none }
  where reserve_watts > 0, "reserve_watts must be above 0"

// A soak anywhere else would jump to its temperature, at no set rate.
pub type Steps = List<Step>
  where it.size > 0, "must have at least one step",
    has_no_jump(it), "a soak must follow a step that ends at its temperature"

pub type Step = ramp(Ramp) | soak(Soak)
pub data Ramp { to: Celsius, per_hour: Rate, band: Band = 20 }
pub data Soak { at: Celsius, band: Band, hold: Period }

pub type Rate = Int where 1 <= it <= 1_000_000  // degrees per hour

pub Program is Json
pub Step is Json { tag = :member("type") }

// The temperature that the step ends at.
pub fn Step.target(self) -> Celsius {
  match self {
    :ramp(ramp) => ramp.to
    :soak(soak) => soak.at
  }
}

pub fn Step.band(self) -> Band {
  match self {
    :ramp(ramp) => ramp.band
    :soak(soak) => soak.band
  }
}

fn has_no_jump(steps: [Step]) -> Bool {
  every i, step in steps {
    if step is :soak(soak) { i > 0 and steps[i - 1].target() == soak.at } else { true }
  }
}

// Why a kiln can't run a program.
pub table Misfit | message: Str {
  too_hot        | "the program goes above the kiln's max_celsius"
  over_rating    | "the program reserves more than the kiln's rating"
  over_cap       | "the program reserves more than the cap, so it could never start"
}

pub fn Program.misfit(self, max_celsius: Celsius, rating: Watts, cap: Watts) -> Misfit? {
  if @steps.any(step => hottest_allowed(step) > max_celsius) { return :too_hot }
  if @reserve_watts > rating { return :over_rating }
  if @reserve_watts > cap { return :over_cap }
  none
}

// A ramp's band is left out, since a ramp doesn't stay at its temperature.
fn hottest_allowed(step: Step) -> Int {
  match step {
    :ramp(ramp) => ramp.to
    :soak(soak) => soak.at + soak.band
  }
}
