// These tests play the kilns and the clock, a second at a time, with no sockets. The rules are
// checked against the played kilns, and not against the supervisor's own accounts.
import ./firing { Status }
import ./samples { at, factory, ramp_and_soak }

type HeaterFault = ok | deaf | mute | stuck_on

// A kiln that loses 50 W for each degree above the room, so it holds 420 degrees on 20 kW.
data Oven {
  degrees: F64 = 20.0,
  watts: Watts = 0,
  has_sensor: Bool = true,
  heater: HeaterFault = :ok,
  seconds_in_band: Int = 0,
  history: List<Watts> = [],  // each power that it has been at
}

data Works { supervisor: Supervisor, ovens: List<Oven>, cap: Watts, second: Int = 0 }

fn works(cap: Watts, found_at: [Watts] = [0, 0, 0]) -> Works {
  var started = Works {
    supervisor: Supervisor.new(factory(cap, found_at.size), Ledger {}, 1, at(0)),
    ovens: found_at.map(watts => Oven { watts }),
    cap,
  }

  started.run(1s)
  started
}

fn Works.total(self) -> Int { @ovens.sum(oven => oven.watts) }

fn Works.save(edit self) {
  if not @supervisor.is_saved() { @supervisor.mark_saved(@supervisor.ledger()) }
}

fn Works.run(edit self, time: Duration) {
  for _ in 0..time.seconds() {
    @second += 1
    @save()
    @supervisor.tick(at(@second))
    @save()
    for index in 0..@ovens.size { @play(index, at(@second)) }
  }
}

fn Works.play(edit self, index: Size, now: MonotonicTime) {
  total_before = @total()
  edit oven = @ovens[index]
  oven.degrees += (F64(oven.watts) - 50.0 * (oven.degrees - 20.0)) / 60_000.0
  temperature = (oven.degrees * 1000.0).to_int() else panic("it's a real temperature")
  if oven.has_sensor and 415_000 <= temperature <= 425_000 { oven.seconds_in_band += 1 }
  @supervisor.sense(
    index,
    if oven.has_sensor { Reading { temperature, at: now } } else { none },
    now,
  )

  command = @supervisor.command(index, now)
  if command.order is :set(watts) and oven.heater is :ok | :mute and watts != oven.watts {
    expect watts < oven.watts or @supervisor.kilns[index].sensor_is_fresh(now)
    oven.watts = watts
    oven.history.push(watts)
  }

  if oven.heater is :ok | :stuck_on { @supervisor.confirm(index, command.number, oven.watts, now) }
  expect @total() <= max(@cap, total_before)
  if @status(index) == :done { expect @ovens[index].seconds_in_band >= 600 }
}

fn Works.queue(edit self, index: Size, reserve: Watts = 25_000) {
  _ = @supervisor.queue("k{index}", ramp_and_soak(reserve, 420, 10m))
  @ovens[index].seconds_in_band = 0
}

fn Works.status(self, index: Size) -> Status? { @supervisor.kilns[index].firing?.status }

fn Works.statuses(self) -> List<Text> {
  @supervisor.kilns.map(kiln => if kiln.firing is some(load) { "{load.status}" } else { "-" })
}

test "three firings share power for two, and all get done" {
  var site = works(55_000)
  for index in [2, 0, 1] { site.queue(index) }
  site.run(45m)
  expect site.statuses() == ["running", "waiting", "running"]
  site.run(2h)
  expect site.statuses() == ["done", "done", "done"] and site.total() == 0
}

test "a new firing takes its reserve back from a borrower, once that has confirmed" {
  var site = works(50_000)
  site.queue(0)
  site.run(35m)
  expect site.ovens[0].watts > 26_000
  site.queue(1)
  site.run(2s)
  expect site.status(1) == :running and site.ovens[0].watts == 25_000
}

test "a lost sensor steps that kiln down, and leaves the others firing" {
  var site = works(70_000)
  for index in [0, 1] { site.queue(index) }
  site.run(35m)
  site.ovens[0].has_sensor = false
  site.run(10s)
  site.ovens[0].history = []
  site.run(1h)
  expect site.ovens[0].history == [24_000, 16_000, 8000, 0]
  expect site.status(0) == :failed(:sensor_lost) and site.status(1) == :done
}

test "a heater that won't turn down keeps its power from the next firing" {
  var site = works(50_000)
  site.queue(0)
  site.run(35m)
  site.ovens[0].heater = each(:deaf, :mute, :stuck_on)
  site.run(6s)
  site.supervisor.cancel("k0")
  site.queue(1)
  site.run(1h)
  expect site.status(1) == :waiting

  site.ovens[0].heater = :ok
  site.run(2h)
  expect site.status(1) == :done
}

test "a kiln with no sensor is passed over, but a firing that lacks power isn't" {
  var site = works(50_000)
  site.ovens[0].has_sensor = false
  site.run(10s)
  site.queue(0)
  site.queue(1, 40_000)
  site.run(1s)
  site.queue(2, 5000)
  site.ovens[0].has_sensor = true
  site.supervisor.sense(0, Reading { temperature: 20_000, at: at(site.second) }, at(site.second))
  site.run(1m)
  expect site.statuses() == ["waiting", "running", "waiting"]
}

test "heaters that are found on are cooled by the schedule" {
  var site = works(70_000, found_at: [40_000, 20_000, 0])
  site.run(21m)
  expect site.ovens[0].history == [32_000, 24_000, 16_000, 8000, 0]
  expect site.ovens[1].history == [16_000, 8000, 0]
}

test "heaters that are found above the cap are cut to it" {
  var site = works(50_000, found_at: [30_000, 30_000, 0])
  site.run(1s)
  expect site.total() == 50_000
}

test "a request that can't be met is refused" {
  var site = works(30_000, found_at: [0, 100])
  expect site.queue(2) fails :no_such_kiln
  expect site.queue(1) fails :not_off
  expect site.queue(0, 30_001) fails :misfit(:over_cap)
  expect site.supervisor.cancel("k0") fails :has_no_firing
  site.queue(0)
  expect site.queue(0) fails :has_firing
}

type Which = Int where 0 <= it <= 2
type Pause = moment | short | long | very_long
type Event = queue(Which) | cancel(Which) | sensor(Which, Bool) | heater(Which, HeaterFault)
type Story = List<(Event, Pause)> where it.size <= 12

test "whatever fails, the rules hold, and everything ends once it's mended" (story: Story) {
  set_time_limit(120s)
  var site = works(55_000)
  for index in 0..3 { site.queue(index) }
  site.run(30m)
  for (event, pause) in story {
    match event {
      :queue(index) => site.queue(index) catch _ {}
      :cancel(index) => site.supervisor.cancel("k{index}") catch _ {}
      :sensor(index, is_up) => site.ovens[index].has_sensor = is_up
      :heater(index, fault) => site.ovens[index].heater = fault
    }

    site.run(match pause {
      :moment => 1s
      :short => 8s
      :long => 40s
      :very_long => 6m
    })
  }

  for edit oven in site.ovens { oven = Oven { ..oven, has_sensor: true, heater: :ok } }
  site.run(3h)
  expect site.total() == 0
  expect site.supervisor.kilns.all(kiln => kiln.is_off() and not kiln.has_unfinished_firing())
}
