// Words the state of the kilns for the operator.
import time
import ./kiln { Kiln, Run }
import ./supply { Supply }
import ./units { Watts }

// Returns a line for each kiln, and one for the supply.
pub fn status(kilns: [Kiln], supply: Supply, now: MonotonicTime) -> Text {
  var text = ""
  for index, kiln in kilns {
    text += "{kiln.config.name}: {condition(kiln, supply.heaters[index].counted, now)}"
    if kiln.firing_summary() is some(summary) { text += "; {summary}" }
    if kiln.firing_save is :unsaved or kiln.service_save is :unsaved { text += " (not saved)" }
    text += "\n"
  }

  text + "total: {supply.total()} W of {supply.cap} W"
}

fn condition(kiln: Kiln, counted: Watts, now: MonotonicTime) -> Text {
  if kiln.is_withdrawn { return "out of service" }
  temperature = if kiln.sensor_is_fresh(now) and kiln.latest is some(reading) {
    degrees(reading.temperature)
  } else {
    "no reading"
  }

  doubt = if kiln.heater_is_obeying(now) { "" } else { " (unconfirmed)" }
  "{temperature}, {counted} W{doubt}, {activity(kiln)}"
}

fn degrees(millidegrees: Int) -> Text { "{(F64(millidegrees) / 1000.0).to_fixed(1)} C" }

fn activity(kiln: Kiln) -> Text {
  match kiln.mode {
    :heating(run) => position(run)
    :cooling(:asking) => "waiting for the heater"
    :cooling(:lowering(_) | :holding(_)) => "cooling"
    :cooling(:off) => "off"
  }
}

fn position(run: Run) -> Text {
  progress = run.progress
  in_band = time.format_duration(progress.time_in_step.round_down(1s))
  step = "step {progress.finished_steps + 1} of {progress.steps.size}"
  "{step}, aiming at {degrees(progress.setpoint())}, {in_band} in band"
}
