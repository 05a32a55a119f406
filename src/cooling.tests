import ./units { Period }

const start = MonotonicTime.distant_past()

const schedule = [
  CoolingStep { watts: 30, hold: Period { length: 60s } },
  CoolingStep { watts: 20, hold: Period { length: 120s } },
  CoolingStep { watts: 10, hold: Period { length: 180s } },
]

// Cools a heater that's asked once a second, and that's quiet from second `quiet.0` to `quiet.1`.
// Returns each change of its power, with the second that it came in.
fn changes(from: Watts, quiet: (Int, Int) = (0, 0)) -> List<(Int, Int)> {
  var cooling = Cooling.asking, watts = from, seen = List<(Int, Int)>()
  for second in 0..2000 {
    if quiet.0 <= second < quiet.1 { continue }
    if cooling.limit() is some(limit) and limit < watts {
      watts = limit
      seen.push((second, watts))
    }

    cooling = cooling.next(schedule, watts, start + 1s * second)
  }

  expect cooling == :off
  seen
}

test "a heater above the schedule goes through every step" {
  expect changes(40) == [(1, 30), (62, 20), (183, 10), (364, 0)]
}

test "a heater on a step, or between two, first keeps its power for that step's time" {
  expect changes(each(20, 11)) == [(121, 10), (302, 0)]
  expect changes(1) == [(181, 0)]
}

test "a heater that's off stays off" { expect changes(0).is_empty() }

test "a heater that comes back from a long silence skips no step" {
  expect changes(30, quiet: (10, 1000)) == [(1001, 20), (1122, 10), (1303, 0)]
}

test "a step's time doesn't begin until the heater obeys" {
  expect Cooling.lowering(20).next(schedule, 30, start + 24h) == :lowering(20)
}

test "a heater that's found on is cooled, and not cut" {
  expect Cooling.off.next(schedule, 15, start)
    == :holding(Hold { limit: 20, since: start, until: start + 120s })
}
