import ./samples { at, factory, ramp_and_soak }

// A kiln with its log and a clock. Its heater obeys at once.
data Bench { kiln: Kiln, log: Journal, second: Int = 0, watts: Watts = 0 }

fn Bench.run(edit self, seconds: Int, degrees: Int?, heater_answers: Bool = true) {
  for _ in 0..seconds {
    @second += 1
    now = at(@second)
    @kiln.sense(degrees.map(d => Reading { temperature: d * 1000, at: now }), now, edit @log)
    if not heater_answers { continue }
    @watts = match @kiln.wish(now) {
      :exactly(watts) => watts
      :at_most(watts) => min(watts, @watts)
    }

    @kiln.hear(@watts, true, now, edit @log)
  }
}

fn Bench.status(self) -> Status? { @kiln.firing?.status }

// A kiln that has just started a ten-minute soak at `top` degrees.
fn soaking(top: Int = 1000) -> Bench {
  config = factory(70_000, 1)
  var bench = Bench { kiln: Kiln.new(config.kilns[0], config), log: Journal.new() }
  bench.run(1, top)
  bench.kiln.load(Firing { id: 1, program: ramp_and_soak(20_000, top, 10m) }, edit bench.log)
  bench.kiln.mark_saved(copy bench.kiln.firing)
  bench.kiln.start(at(1), edit bench.log)
  bench.kiln.mark_saved(copy bench.kiln.firing)
  bench.run(1, top)
  bench
}

test "a firing is done after its soak, and then the kiln cools" {
  var bench = soaking()
  bench.run(600, 996)
  expect bench.status() == :running
  bench.run(1, 996)
  expect bench.status() == :done and bench.watts > 8000
  bench.run(900, 900)
  expect bench.kiln.is_off()
}

test "a short silence holds the power, and a long one cools the kiln for good" {
  var bench = soaking()
  bench.run(60, 990)
  before = bench.watts
  bench.run(30, none)
  expect bench.status() == :running and bench.watts == before and 8000 < before < 16_000
  bench.run(1, none)
  expect bench.status() == :failed(:sensor_lost)

  bench.run(299, 990)
  expect bench.watts == before
  bench.run(2, 990)
  expect bench.watts == 8000 and bench.status() == :failed(:sensor_lost)
}

test "a sensor that jumps is a lost sensor, and isn't steered by" {
  var bench = soaking()
  bench.run(60, 990)
  before = bench.watts
  bench.run(40, each(20, 1800))
  expect bench.status() == :failed(:sensor_lost) and bench.watts == before
}

test "a reading that ends a long pause doesn't excuse it" {
  var bench = soaking()
  bench.second += 3600
  bench.run(1, 1000)
  expect bench.status() == :failed(:sensor_lost)
}

test "a quiet heater fails the firing" {
  var bench = soaking()
  bench.run(30, 1000, heater_answers: false)
  expect bench.status() == :running
  bench.run(1, 1000, heater_answers: false)
  expect bench.status() == :failed(:heater_lost)
}

test "a kiln that never gets into band fails, and is never done" {
  var bench = soaking()
  bench.run(1805, 994)
  expect bench.status() == :failed(:stalled)
}

test "a kiln above its rating fails" {
  var bench = soaking(1280)
  bench.run(5, 1300)
  expect bench.status() == :running
  bench.run(2, 1301)
  expect bench.status() == :failed(:too_hot)
}

test "a firing's outcome is final" {
  var bench = soaking()
  bench.run(601, 1000)
  bench.kiln.end(:failed(:canceled), edit bench.log)
  expect bench.status() == :done
}

test "readings that are stale by the time they arrive earn no soak time" {
  var bench = soaking()
  for second in 3..1000 {
    late = Reading { temperature: 1_000_000, at: at(second) }
    bench.kiln.sense(late, at(second + 6), edit bench.log)
    bench.kiln.hear(0, true, at(second + 6), edit bench.log)
  }

  expect bench.status() == :failed(:sensor_lost)
}

test "a firing gets no heat until its start is saved" {
  var bench = soaking()
  bench.kiln.mark_saved(none)
  bench.run(60, 990)
  expect bench.watts == 0
}
