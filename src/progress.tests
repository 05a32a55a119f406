import ./units { Band, Celsius, Period }

const start = MonotonicTime.distant_past()

fn reading(second: Int, degrees: Int) -> Reading {
  Reading { temperature: degrees * 1000, at: start + 1s * second }
}

// A firing that has just begun a soak at 995 to 1005 degrees.
fn soaking(hold: Duration) -> Progress {
  steps: Steps = [
    :ramp(Ramp { to: 1000, per_hour: 100 }),
    :soak(Soak { at: 1000, band: 5, hold: Period { length: hold } }),
  ]
  var progress = Progress.new(steps, reading(0, 1000))
  progress.observe(reading(0, 1000))
  expect progress.finished_steps == 1
  progress
}

fn soak_time(polls: [Reading?]) -> Duration {
  var progress = soaking(1h)
  for poll in polls { progress.observe(poll) }
  progress.time_in_step
}

test "soak time counts between readings that are in band, edges included" {
  expect soak_time([reading(1, 995), reading(2, 1005), reading(4, 1000)]) == 3s
}

test "a reading out of band, on either side, stops the clock and keeps the time so far" {
  stray = reading(3, each(994, 1006))
  expect soak_time([reading(1, 1000), reading(2, 1000), stray, reading(4, 1000), reading(5, 1000)])
    == 2s
}

test "a silence or a failed poll earns no soak time" {
  expect soak_time([reading(1, 1000), reading(6, 1000)]) == 5s
  expect soak_time([reading(1, 1000), reading(7, 1000)]) == 0s
  expect soak_time([reading(1, 1000), reading(1_000_000_000, 1000)]) == 0s
  expect soak_time([reading(1, 1000), none, reading(3, 1000)]) == 0s
  expect soak_time([reading(1, 1000), reading(1, 1000)]) == 0s
}

test "a firing is done when its last soak has had all of its time" {
  var progress = soaking(10s)
  for second in 1..=10 { progress.observe(reading(second, 1000)) }
  expect not progress.is_done()
  progress.observe(reading(11, 1000))
  expect progress.is_done()
}

test "a ramp moves at its rate, up or down, from the measured temperature" {
  (target, direction) = each((160, 1), (40, -1))
  var progress = Progress.new([:ramp(Ramp { to: target, per_hour: 3600 })], reading(0, 100))
  for second in 0..=60 {
    expect not progress.is_done()
    progress.observe(reading(second, 100 + direction * second))
    expect progress.setpoint() == (100 + direction * second) * 1000
  }

  expect progress.is_done()
}

test "a ramp waits for a kiln that lags" {
  var progress = Progress.new([:ramp(Ramp { to: 900, per_hour: 3600 })], reading(0, 100))
  for second in 0..600 { progress.observe(reading(second, 100)) }
  expect progress.setpoint() == 121_000 and progress.last_advanced == start + 21s
}

fn steep(to: Celsius, band: Band = 20) -> Step { :ramp(Ramp { to, per_hour: 36_000, band }) }

// Follows `steps` with one reading a second, of which the first is where the kiln starts.
fn after_readings(steps: Steps, degrees: [Int]) -> Progress {
  var progress = Progress.new(steps, reading(0, degrees[0]))
  for second, shown in degrees { progress.observe(reading(second, shown)) }
  progress
}

test "a peak needs its setpoint to arrive, and a reading in band" {
  expect not after_readings([steep(90)], [75]).is_done()
  expect not after_readings([steep(90)], [75, 90]).is_done()
  expect not after_readings([steep(90)], [75, 75, 75, 111]).is_done()
  expect after_readings([steep(90)], [75, 75, 75, 111, 110]).is_done()
  expect not after_readings([steep(90, band: 1)], [87, 88, 88]).is_done()
  expect after_readings([steep(90, band: 1)], [87, 88, 89]).is_done()
}

test "a later ramp rises from the step before it, wherever the kiln began" {
  expect after_readings([steep(60), steep(70)], [75, 65, 65, 65, 65, 65, 67]).finished_steps == 1
  expect after_readings([steep(90), steep(90)], [80, 88, 75]).is_done()
}

test "the wait for a peak isn't held against the next step" {
  progress = after_readings([steep(90), steep(70)], [80, 80, 80, 80, 88])
  expect progress.finished_steps == 1 and progress.last_advanced == start + 4s
}
