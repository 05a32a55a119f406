// Configs and programs that several modules' tests use.
import system
import ./config { Config, CoolingStep, KilnConfig }
import ./program { Program, Ramp, Soak }
import ./units { Celsius, Period, Watts }

pub fn at(second: Int) -> MonotonicTime { MonotonicTime.distant_past() + 1s * second }

pub fn date(second: Int) -> Moment { Moment.epoch() + 1s * second }

// Kilns of 40 kW, which cool by 8 kW every five minutes.
pub fn factory(cap: Watts, kiln_count: Int) -> Config {
  Config {
    cap_watts: cap,
    kilns: List.filled_by(kiln_count, i => KilnConfig {
      name: "k{i}",
      rated_watts: 40_000,
      max_celsius: 1300,
      sensor: system.any_setting("unused"),
      heater: system.any_setting("unused"),
      cooling: List.filled_by(4, n => CoolingStep {
        watts: 32_000 - 8000 * n,
        hold: Period { length: 5m },
      }),
    }),
  }
}

// Ramps at 600 degrees an hour, and soaks within 5 degrees.
pub fn ramp_and_soak(reserve: Watts, top: Celsius, hold: Duration) -> Program {
  Program {
    reserve_watts: reserve,
    steps: [
      :ramp(Ramp { to: top, per_hour: 600 }),
      :soak(Soak { at: top, band: 5, hold: Period { length: hold } }),
    ],
  }
}
