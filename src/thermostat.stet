// Works out the power that keeps a kiln at its setpoint, by proportional and integral control.
import ./config { Tuning }
import ./units { Watts }

pub type Thermostat {
  rating: Watts,
  tuning: Tuning,
  output: F64 = 0.0,
  bias: F64 = 0.0,  // the integral term, which settles at the power that the kiln loses
}

pub fn Thermostat.new(rating: Watts, tuning: Tuning) -> Thermostat { Thermostat { rating, tuning } }

// Takes `watts` to be both the present power and what the kiln loses, so a steady kiln stays so.
pub fn Thermostat.go_on_from(edit self, watts: Watts) {
  @output = F64(watts)
  @bias = F64(watts)
}

pub fn Thermostat.demand(self) -> Watts { @output.to_int_clamped(0, @rating) }

// `shortfall` is how many millidegrees the kiln is below its setpoint, and `allowance` is the most
// power that it may have.
pub fn Thermostat.update(edit self, shortfall: Int, elapsed: Duration, allowance: Watts) {
  require elapsed >= 0s

  (rating, ceiling) = (F64(@rating), F64(min(allowance, @rating)))
  seconds = elapsed.float_seconds()
  push = rating * F64(shortfall) / F64(@tuning.proportional_band * 1000)

  // The bias doesn't grow while power is short, or the kiln would overshoot once it wasn't.
  if push < 0.0 or @bias + push < ceiling {
    @bias += push * seconds / @tuning.integral_time.length.float_seconds()
  }

  @bias = @bias.clamp(0.0, ceiling)

  // Cooling starts from the present power, so a failing sensor's last few readings mustn't be able
  // to throw it far.
  swing = rating * seconds / @tuning.swing_time.length.float_seconds()
  @output = (@bias + push).clamp(@output - swing, @output + swing).clamp(0.0, ceiling)
}
