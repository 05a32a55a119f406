import ./config { CoolingStep }
import ./program { Program, Ramp }
import ./samples { at, factory, ramp_and_soak }
import ./units { Millidegrees, Period }

// A kiln with its log and a clock. Its heater obeys at once.
data Bench { kiln: Kiln, log: Journal, second: Int = 0, watts: Watts = 0 }

// One second, in which the sensor is polled and then the heater.
fn Bench.poll(edit self, reading: Millidegrees?, heater_answers: Bool = true) {
  @second += 1
  @sense(reading.map(temperature => Reading { temperature, at: at(@second) }))
  if heater_answers { @command() }
}

fn Bench.sense(edit self, poll: Reading?) { @kiln.sense(poll, at(@second), false, edit @log) }

fn Bench.hear(edit self) { @kiln.hear(@watts, true, at(@second), false, edit @log) }

fn Bench.command(edit self) {
  @watts = match @kiln.wish(at(@second)) {
    :exactly(watts) => watts
    :at_most(watts) => min(watts, @watts)
    :off => 0
  }

  @hear()
}

fn Bench.run(edit self, seconds: Int, degrees: Int?, heater_answers: Bool = true) {
  for _ in 0..seconds { @poll(degrees.map(d => d * 1000), heater_answers) }
}

fn Bench.status(self) -> Status? { @kiln.firing?.status }

// Queues a firing and starts it, and saves each of those changes.
fn Bench.start(edit self, program: Program) {
  @kiln.load(Firing { id: 1, program }, edit @log)
  @kiln.mark_saved(copy @kiln.firing, false)
  @kiln.start(0, at(@second), edit @log)
  @kiln.mark_saved(copy @kiln.firing, false)
}

// A kiln that has just started a ten-minute soak at `top` degrees.
fn soaking(top: Int = 1000) -> Bench {
  config = factory(70_000, 1)
  var bench = Bench { kiln: Kiln.new(config.kilns[0], false, config, at(0)), log: Journal.new() }
  bench.run(1, top)
  bench.start(ramp_and_soak(20_000, top, 10m))
  bench.run(1, top)
  bench
}

// Returns how many early ends have been logged since the last call.
fn Bench.early_ends(edit self) -> Int {
  @log.drain().count("k0: still warming, so this cooling step ends early\n")
}

// Gives a reading each second, and expects the heater to be at `watts` after each.
fn Bench.stays_at(edit self, watts: Watts, readings: [Millidegrees]) {
  for reading in readings {
    @poll(reading)
    expect @watts == watts
  }
}

// A kiln at a start, whose heater hasn't yet said that it's at `watts`.
fn restarted(watts: Watts) -> Bench {
  config = factory(70_000, 1)
  cooling = [
    CoolingStep { watts: 30_000, hold: Period { length: 30s } },
    CoolingStep { watts: 5000, hold: Period { length: 10s } },
  ]

  kiln = Kiln.new(KilnConfig { ..config.kilns[0], max_celsius: 180, cooling }, false, config, at(0))
  Bench { kiln, log: Journal.new(), watts }
}

fn found_at(watts: Watts) -> Bench {
  var bench = restarted(watts)
  bench.command()
  bench
}

// Starts a soak at 150 degrees, and shows the kiln as cold until it has `watts`.
fn Bench.fire(edit self, watts: Watts) {
  @run(1, 150)
  @start(ramp_and_soak(watts, 150, 10s))
  @kiln.allowance = watts
  @run(1, 150)
  @run(60, 120)
  expect @watts == watts and @status() == :running
}

// How a firing ends.

test "a firing is done after its soak, and then the kiln cools" {
  var bench = soaking()
  bench.run(600, 996)
  expect bench.status() == :running
  bench.run(1, 996)
  expect bench.status() == :done and bench.watts > 8000
  bench.run(900, 900)
  expect bench.kiln.is_off()
}

test "a short silence holds the power, and a long one cools the kiln for good" {
  var bench = soaking()
  bench.run(60, 990)
  before = bench.watts
  bench.run(30, none)
  expect bench.status() == :running and bench.watts == before and 8000 < before < 16_000
  bench.run(1, none)
  expect bench.status() == :failed(:sensor_lost)

  bench.run(299, 990)
  expect bench.watts == before
  bench.run(2, 990)
  expect bench.watts == 8000 and bench.status() == :failed(:sensor_lost)
}

test "a sensor that jumps is a lost sensor, and isn't steered by" {
  var bench = soaking()
  bench.run(60, 990)
  before = bench.watts
  bench.run(40, each(20, 1800))
  expect bench.status() == :failed(:sensor_lost) and bench.watts == before
}

test "a reading that ends a long pause doesn't excuse it" {
  var bench = soaking()
  bench.second += 3600
  bench.run(1, 1000)
  expect bench.status() == :failed(:sensor_lost)
}

test "a quiet heater fails the firing" {
  var bench = soaking()
  bench.run(30, 1000, heater_answers: false)
  expect bench.status() == :running
  bench.run(1, 1000, heater_answers: false)
  expect bench.status() == :failed(:heater_lost)
}

test "a kiln that never gets into band fails, and is never done" {
  var bench = soaking()
  bench.run(1805, 994)
  expect bench.status() == :failed(:stalled)
}

test "a kiln above its rating fails" {
  var bench = soaking(1280)
  bench.run(5, 1300)
  expect bench.status() == :running
  bench.run(2, 1301)
  expect bench.status() == :failed(:too_hot)
}

test "a reading above the rating fails a firing, even if it's the last of its program" {
  var bench = found_at(0)
  bench.run(1, 170)
  program = Program { reserve_watts: 1000, steps: [:ramp(Ramp { to: 172, per_hour: 3600 })] }
  bench.start(program)
  (last, outcome) = each((180, Status.done), (181, Status.failed(:too_hot)))
  for degrees in [173, 177, last] { bench.run(1, degrees) }
  expect bench.status() == outcome
}

test "a firing's outcome is final" {
  var bench = soaking()
  bench.run(601, 1000)
  bench.kiln.end(:failed(:canceled), edit bench.log)
  expect bench.status() == :done
}

test "readings that are stale by the time they arrive earn no soak time" {
  var bench = soaking()
  for second in 3..1000 {
    bench.second = second + 6
    bench.sense(Reading { temperature: 1_000_000, at: at(second) })
    bench.hear()
  }

  expect bench.status() == :failed(:sensor_lost)
}

test "a firing gets no heat until its start is saved" {
  var bench = soaking()
  bench.kiln.mark_saved(none, false)
  bench.run(60, 990)
  expect bench.watts == 0
}

// When warming ends a cooling step.

test "just over 5 degrees ends a step, and the next has its own start and its whole time" {
  var bench = found_at(25_000)
  bench.stays_at(25_000, [150_000, 153_000, 155_000, 155_000])
  bench.stays_at(5000, [155_100])
  bench.stays_at(5000, [158_000, 161_000, 163_000])
  bench.stays_at(5000, List.filled_by(7, n => 162_000 - 1000 * n))
  bench.stays_at(0, [155_000])
  expect bench.early_ends() == 1
}

test "the heater goes off if the last step warms the kiln too" {
  var bench = found_at(25_000)
  bench.stays_at(25_000, [150_000, 153_000, 155_000, 155_000])
  bench.stays_at(5000, [155_100, 158_000, 161_000])
  bench.stays_at(0, [163_100])
  expect bench.early_ends() == 2
}

test "a reading that jumps ends no step" {
  var bench = found_at(25_000)
  bench.stays_at(25_000, [150_000, 400_000])
  bench.stays_at(25_000, List.filled(28, 150_000))
  bench.stays_at(5000, [150_000])
  expect bench.early_ends() == 0
}

test "a sensor that was lost in the firing ends no step when it comes back" {
  var bench = found_at(0)
  bench.fire(25_000)
  bench.run(31, none)
  expect bench.status() == :failed(:sensor_lost)
  bench.stays_at(25_000, List.filled_by(30, n => 120_000 + 3000 * n))
  bench.stays_at(5000, List.filled_by(11, n => 210_000 + 3000 * n))
  bench.stays_at(0, [243_000])
  expect bench.early_ends() == 0
}

test "a sensor that's lost while cooling, or since the start, ends no step when it comes back" {
  var bench = restarted(25_000)
  bench.poll(each(150_000, none), heater_answers: false)
  bench.run(29, none, heater_answers: false)
  bench.run(2, none)
  bench.stays_at(25_000, List.filled_by(29, n => 150_000 + 3000 * n))
  bench.stays_at(5000, List.filled_by(11, n => 237_000 + 3000 * n))
  bench.stays_at(0, [270_000])
  expect bench.early_ends() == 0
}

test "a reading that was asked for before the heater confirmed isn't the step's start" {
  var bench = restarted(25_000)
  bench.second = 2
  bench.command()
  bench.sense(Reading { temperature: 145_000, at: at(1) })
  bench.stays_at(25_000, [150_000, 155_000])
  bench.stays_at(5000, [155_001])
}

test "readings end just one step while the heater is quiet, and not early if its time was up" {
  var bench = found_at(25_000)
  (steady_seconds, early_ends) = each((28, 1), (29, 0))
  bench.run(steady_seconds, 150, heater_answers: false)
  for degrees in [156, 162, 168, 174] { bench.run(1, degrees, heater_answers: false) }
  bench.stays_at(5000, List.filled(11, 174_000))
  bench.stays_at(0, [174_000])
  expect bench.early_ends() == early_ends
}

// What README.md says of cooling, for `restarted`'s kiln. Times are in seconds.
data Model {
  watts: Watts,
  heard_at: Int,  // when the last good reading was asked for, or else the start
  last_good: Int?,
  obeyed_at: Int,  // when the heater last answered, or else the start
  steps_left: List<(Watts, Int)> = [(30_000, 30), (5000, 10)],
  is_power_known: Bool = false,
  confirmed_at: Int? = none,
  start: Int? = none,
  is_blind: Bool = false,
  is_switching_off: Bool = false,
  early_ends: Int = 0,
}

fn Model.end_step(edit self) {
  @steps_left.remove(0)
  @confirmed_at = none
  @start = none
}

fn Model.check_maximum(edit self, now: Int) {
  is_hot = @last_good is some(last) and last > 180_000 and now - @heard_at <= 5
  if is_hot and now - @obeyed_at > 5 and not @is_blind { @is_switching_off = true }
}

fn Model.sense(edit self, poll: Int?, asked_at: Int, now: Int) {
  @check_maximum(now)
  @take_reading(poll, asked_at, now)
  @check_maximum(now)
}

fn Model.take_reading(edit self, poll: Int?, asked_at: Int, now: Int) {
  is_lost = now - @heard_at > 30
  if is_lost { @is_blind = true }
  temperature = poll else return
  is_jump = @last_good is some(last) and (temperature - last).abs() > 50_000 and not is_lost
  if is_jump or now - asked_at > 5 { return }
  @last_good = temperature
  @heard_at = asked_at

  confirmed_at = @confirmed_at else return
  if @is_blind or @is_switching_off or asked_at < confirmed_at { return }
  start = @start else temperature
  @start = start
  if temperature - start > 5000 {
    if now < confirmed_at + @steps_left[0].1 { @early_ends += 1 }
    @end_step()
  }
}

fn Model.command(edit self, now: Int) {
  if @is_switching_off { @watts = 0 }
  @check_maximum(now)
  @obeyed_at = now

  (limit, hold) = @steps_left.first() else (0, 0)
  was_known = replace(edit @is_power_known, true)
  if @watts > limit and not was_known { return }
  @watts = min(@watts, limit)
  if @watts == 0 { return }
  confirmed_at = @confirmed_at else now
  @confirmed_at = confirmed_at
  if now >= confirmed_at + hold { @end_step() }
}

type Beginning = start | above_schedule | turned_on | done | canceled | shut_down | too_hot | blind

// Returns a kiln that has just begun to cool, and the model of it.
fn begin(beginning: Beginning) -> (Bench, Model) {
  var bench = found_at(0)
  if beginning is not :start | :above_schedule | :turned_on { bench.fire(25_000) }
  match beginning {
    :start | :above_schedule => bench = restarted(if beginning is :start { 25_000 } else { 40_000 })
    :turned_on => {
      // An earlier cooling was blind, which says nothing about this one.
      bench = found_at(25_000)
      bench.run(60, none)
      bench.run(1, 150)
      bench.watts = 25_000
    }
    :done => while bench.status() == :running { bench.poll(150_000, heater_answers: false) }
    :canceled => bench.kiln.end(:failed(:canceled), edit bench.log)
    :shut_down => bench.kiln.end(:failed(:shut_down), edit bench.log)
    :too_hot => for degrees in [160, 181, 181] { bench.run(1, degrees, heater_answers: false) }
    :blind => {
      bench.run(30, none)
      bench.poll(none, heater_answers: false)
    }
  }

  expect bench.kiln.mode is :cooling(_)
  latest = bench.kiln.latest
  heard_at = if latest is some(reading) { (reading.at - at(0)).seconds() } else { 0 }
  obeyed_at = ((bench.kiln.heater_obeyed else at(0)) - at(0)).seconds()
  var model = Model { watts: bench.watts, heard_at, last_good: latest?.temperature, obeyed_at }
  if beginning is :turned_on {
    // This cooling begins only once the heater has said that it's on.
    bench.command()
    model.command(bench.second)
  }

  (bench, model)
}

// How a reading differs from the last good one.
table Change   | millidegrees: Int? {
  half_of_five | 2500
  five         | 5000
  least        | 1
  steady       | 0
  fall         | -2500
  largest      | 50_000
  jump_up      | 50_001
  jump_down    | -50_001
  fault        | none
}

// The seconds before a poll is sent, and until it's answered.
table Pace    | pause: Int | delay: Int {
  usual       | 1          | 0
  slow        | 1          | 1
  just_fresh  | 1          | 5
  stale       | 1          | 6
  long_pause  | 8          | 0
  nearly_lost | 30         | 0
  lost        | 31         | 0
}

// When the heater confirms a command, relative to the sensor's answer.
type Turn = after | before | quiet
type Polls = List<(Change, Pace?, Turn)> where it.size <= 20

test "a step ends early when it has warmed a watched kiln, and only then" (polls: Polls) {
  var (bench, model) = begin(each(Beginning.all))
  for (change, drawn_pace, turn) in polls {
    pace = drawn_pace else Pace.usual
    asked_at = bench.second + pace.pause
    bench.second = asked_at + pace.delay
    if turn is :before {
      bench.command()
      model.command(bench.second)
    }

    poll = change.millidegrees.map(by => max((model.last_good else 150_000) + by, 0))
    reading = poll.map(temperature => Reading { temperature, at: at(asked_at) })
    bench.sense(reading)
    model.sense(poll, asked_at, bench.second)
    if turn is :after {
      bench.command()
      model.command(bench.second)
    }

    expect bench.watts == model.watts
  }

  expect bench.early_ends() == model.early_ends
}
