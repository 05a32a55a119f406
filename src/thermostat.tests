// A kiln of 150 kJ per degree, which loses 20 W for each degree above the room. Its elements take a
// minute to pass a change of power on.
data Oven { degrees: F64, radiating: F64 = 0.0 }

fn Oven.run_for_a_second(edit self, edit thermostat: Thermostat, setpoint: F64, allowance: Watts) {
  shortfall = ((setpoint - @degrees) * 1000.0).to_int() else panic("it's a real temperature")
  thermostat.update(shortfall, 1s, allowance)
  expect thermostat.demand() <= allowance
  @radiating += (F64(thermostat.demand()) - @radiating) / 60.0
  @degrees += (@radiating - 20.0 * (@degrees - 20.0)) / 150_000.0
}

test "the default tuning follows a ramp of 150 degrees an hour, and then holds within 5" {
  var oven = Oven { degrees: 20.0 }, thermostat = Thermostat.new(40_000, Tuning {})
  for second in 0..36_000 {
    setpoint = min(20.0 + F64(second) * 150.0 / 3600.0, 1100.0)
    oven.run_for_a_second(edit thermostat, setpoint, 40_000)
    expect (oven.degrees - setpoint).abs() < 5.0
  }
}

test "hours of scarce power don't lead to an overshoot" {
  var oven = Oven { degrees: 990.0 }, thermostat = Thermostat.new(40_000, Tuning {})
  for second in 0..14_400 {
    oven.run_for_a_second(edit thermostat, 1000.0, if second < 10_800 { 19_300 } else { 40_000 })
    expect oven.degrees < 1005.0
  }

  expect oven.degrees > 999.0
}

test "one wild reading moves the power only a little" {
  var thermostat = Thermostat.new(60_000, Tuning {})
  for _ in 0..30 { thermostat.update(1_000_000, 1s, 60_000) }
  expect thermostat.demand() == 30_000
  thermostat.update(-1_000_000, 1s, 60_000)
  expect thermostat.demand() == 29_000
}
