// These tests play the kilns and the clock, a second at a time, with no sockets. The rules are
// checked against the played kilns, and not against the supervisor's own accounts.
import ./firing { Cause, Status }
import ./samples { at, date, factory, ramp_and_soak }
import ./units { Millidegrees, Period }

// A `patchy` heater hears and answers just one command in every few.
type HeaterFault = ok | deaf | mute | stuck_on | patchy(one_in: Few)
type Few = Int where 2 <= it <= 5

// A `jumping` sensor is first 100 degrees low, and then ever higher. It never shows the same error
// twice within `lost_after`.
type SensorFault = ok | quiet | jumping

// A kiln that loses 50 W for each degree above the room, so it holds 420 degrees on 20 kW.
data Oven {
  degrees: F64 = 20.0,
  watts: Watts = 0,
  sensor: SensorFault = :ok,
  heater: HeaterFault = :ok,
  seconds_unread: Int = 0,  // since its sensor last told the truth
  seconds_blind: Int = 0,   // how many of those were in a firing
  seconds_sound: Int = 0,   // since either device last failed, or the supervisor started
  step: Step? = none,       // while it's on outside a firing
  cutout: Cutout = Cutout {},
  history: List<Watts> = [],  // each power that it has been at
}

// A cooling kiln's stay at one power.
data Step { start_degrees: F64, seconds: Int = 0, has_warmed: Bool = false }

// What README.md says of a quiet heater in a hot kiln. Times are in seconds.
data Cutout {
  obeyed_at: Int = 0,
  read_at: Int = 0,
  last_good: Int? = none,
  is_off: Bool = false,
  is_blind: Bool = false,
  is_tripped: Bool = false,
  trips: Int = 0,
}

fn Cutout.check(edit self, now: Int) {
  if now - @read_at > 30 and not @is_off { @is_blind = true }
  is_hot = @last_good is some(last) and last > 1_300_000 and now - @read_at <= 5
  if is_hot and now - @obeyed_at > 5 and not @is_blind and not @is_tripped {
    @is_tripped = true
    @trips += 1
  }
}

fn Cutout.sense(edit self, poll: Int?, now: Int) {
  @check(now)
  temperature = poll else return
  is_jump = @last_good is some(last) and (temperature - last).abs() > 50_000
  if is_jump and now - @read_at <= 30 { return }
  @last_good = temperature
  @read_at = now
  @check(now)
}

fn Cutout.hear(edit self, obeyed: Bool, is_off: Bool, now: Int) {
  if obeyed { @obeyed_at = now }
  @is_off = is_off
  if is_off {
    @is_blind = false
    @is_tripped = false
  }
}

// What has really happened to a load of tiles.
data Load {
  started_in_second: Int,
  saved_in_second: Int = 0,
  seconds_in_band: Int = 0,
  heated_in_run: Int? = none,
}

// What README.md says of kilns that are out of service, by their indexes.
data Repairs {
  withdrawn: Set<Size> = Set(),
  on_disk: Set<Size> = Set(),
  unsaved: Set<Size> = Set(),
  has_saved: Bool = false,  // in this run
}

data Works {
  supervisor: Supervisor,
  ovens: List<Oven>,
  cap: Watts,
  second: Int = 0,
  disk: Ledger = Ledger {},
  can_save: Bool = true,
  was_told_to_stop: Bool = false,
  resume_within: Period? = none,  // for the firings that are queued
  loads: Map<Int, Load> = Map(),  // by their firings' ids
  repairs: Repairs = Repairs {},
}

fn works(cap: Watts, found_at: [Watts] = [0, 0, 0]) -> Works {
  var started = Works {
    supervisor: Supervisor.new(factory(cap, found_at.size), Ledger {}, 1, at(0), date(0)),
    ovens: found_at.map(watts => Oven { watts }),
    cap,
  }

  started.run(1s)
  started
}

fn resumable_works(cap: Watts) -> Works {
  Works { ..works(cap), resume_within: Period { length: 1m } }
}

fn Works.total(self) -> Int { @ovens.sum(oven => oven.watts) }

fn Works.save(edit self) {
  is_due = @supervisor.needs_save() or (@second % 5 == 0 and @supervisor.count_moving_places() > 0)
  if not is_due or not @can_save { return }
  loop {
    places = @supervisor.count_moving_places()
    @disk = @supervisor.begin_save(at(@second), date(@second))
    @supervisor.mark_saved(@disk)
    if @supervisor.count_moving_places() == places { break }
  }

  @repairs = Repairs { withdrawn: @repairs.withdrawn, on_disk: @repairs.withdrawn, has_saved: true }
  for index, kiln in @supervisor.kilns {
    if @status(index) == :running and not kiln.is_resuming() {
      @loads[@id(index)].saved_in_second = @second
    }
  }
}

// Replaces the supervisor, after `downtime`, with one that knows only what was saved.
fn Works.restart(edit self, downtime: Duration = 0s) {
  for _ in 0..downtime.seconds() {
    @second += 1
    for edit oven in @ovens { oven.pass_a_second() }
  }

  before = copy @supervisor
  @supervisor =
    Supervisor.new(factory(@cap, @ovens.size), @disk, before.run + 1, at(@second), date(@second))
  @was_told_to_stop = false
  @repairs = Repairs { withdrawn: @repairs.on_disk, on_disk: @repairs.on_disk }
  cutout = Cutout { obeyed_at: @second, read_at: @second }
  for edit oven in @ovens {
    oven = Oven { ..oven, seconds_sound: 0, seconds_blind: 0, cutout }
  }

  // Only a load that's being resumed may be heated by another run.
  for index, kiln in @supervisor.kilns {
    if not kiln.is_resuming() { continue }
    expect @after_restart(@disk.firings[kiln.config.name]) == :running
    @loads[@id(index)].heated_in_run = none
  }

  if not before.are_kilns_saved() { return }
  for index, kiln in before.kilns {
    expect @supervisor.kilns[index].firing
      == kiln.firing.map(firing => Firing { ..firing, status: @after_restart(firing) })
  }
}

fn Works.after_restart(self, saved: Firing) -> Status {
  if saved.status is not :running { return saved.status }
  limit = saved.program.resume_within else return :failed(:interrupted)
  age = 1s * (@second - @loads[saved.id].saved_in_second)
  if age > limit.length { :failed(:expired) } else { :running }
}

fn Works.shut_down(edit self) {
  @supervisor.shut_down()
  @was_told_to_stop = true
}

// A supervisor that has finished shutting down is started again.
fn Works.run(edit self, time: Duration) {
  for _ in 0..time.seconds() {
    @second += 1
    @save()
    @tick()
    @save()
    for index in 0..@ovens.size { @play(index, at(@second)) }

    if @was_told_to_stop and @supervisor.still_on().is_empty() {
      expect @total() == 0
      @restart()
    }
  }
}

fn Works.tick(edit self) {
  @supervisor.tick(at(@second))
  for index in 0..@ovens.size {
    if @status(index) == :running and not @loads.has(@id(index)) {
      @loads[@id(index)] = Load { started_in_second: @second }
    }
  }
}

fn Oven.pass_a_second(edit self) {
  @degrees += (F64(@watts) - 50.0 * (@degrees - 20.0)) / 60_000.0
  @seconds_unread = if @sensor is :ok { 0 } else { @seconds_unread + 1 }
  @seconds_sound = if @sensor is :ok and @heater is :ok { @seconds_sound + 1 } else { 0 }
  if edit @step is some(step) {
    step.seconds += 1
    if @sensor is :ok and @degrees > step.start_degrees + 4.999 { step.has_warmed = true }
    if @degrees < step.start_degrees { step.start_degrees = @degrees }
  }
}

fn Oven.reading(self, now: MonotonicTime) -> Reading? {
  error = match @sensor {
    :ok => 0
    :quiet => return none
    :jumping => if @seconds_unread % 40 == 1 { -100 } else { 100 * (1 + @seconds_unread % 40) }
  }

  temperature = (@degrees * 1000.0).to_int() else panic("it's a real temperature")
  Reading { temperature: temperature + error * 1000, at: now }
}

fn HeaterFault.in_second(self, second: Int) -> HeaterFault {
  :patchy(one_in) = self else return self
  if second % one_in == 0 { :ok } else { :deaf }
}

fn Works.play(edit self, index: Size, now: MonotonicTime) {
  total_before = @total()
  @ovens[index].pass_a_second()
  was_running = @status(index) == :running
  was_resuming = @supervisor.kilns[index].is_resuming()
  reading = @ovens[index].reading(now)
  @supervisor.sense(index, reading, now)
  @ovens[index].cutout.sense(reading?.temperature, @second)
  if was_running { @check_firing(index, was_resuming) } else { @check_cooling(index) }

  command = @supervisor.command(index, now)
  heater = @ovens[index].heater.in_second(@second)
  if command.order is :set(watts) and heater is :ok | :mute {
    if watts > @ovens[index].watts {
      @check_rise(index, now)
      @check_reserves(index, watts)
    }

    if watts < @ovens[index].watts and not was_running { @check_step_down(index, watts) }
    @ovens[index].set(watts)
  }

  oven = @ovens[index]
  if heater is :ok | :stuck_on {
    @supervisor.confirm(index, command.number, oven.watts, now)
    obeyed = not (command.order is :set(told) and oven.watts > told)
    @ovens[index].cutout.hear(obeyed, oven.watts == 0 and @status(index) != :running, @second)
  }

  expect @total() <= max(@cap, total_before)
  if @repairs.withdrawn.has(index) { expect oven.watts == 0 and @status(index) != :running }
  if @status(index) == :done { expect @loads[@id(index)].seconds_in_band >= 600 }
}

fn Oven.set(edit self, watts: Watts) {
  if watts == @watts { return }
  @watts = watts
  @history.push(watts)
  @step = if @step is none or watts == 0 { none } else { Step { start_degrees: @degrees } }
}

// A firing soaks only while its sensor tells the truth, and doesn't outlive that for long.
fn Works.check_firing(edit self, index: Size, was_resuming: Bool) {
  edit load = @loads[@id(index)]
  edit oven = @ovens[index]
  is_in_band = oven.sensor is :ok and 415.0 <= oven.degrees < 425.001
  if is_in_band and not was_resuming { load.seconds_in_band += 1 }
  oven.seconds_blind = if oven.sensor is :ok { 0 } else { oven.seconds_blind + 1 }
  expect oven.seconds_blind <= 31 and not @was_told_to_stop
  oven.step = none
}

// Outside a firing, a sound kiln isn't left at any power for longer than a step.
fn Works.check_cooling(edit self, index: Size) {
  edit oven = @ovens[index]
  oven.seconds_blind = 0
  if oven.watts == 0 { return }
  step = oven.step else Step { start_degrees: oven.degrees }
  expect min(step.seconds, oven.seconds_sound) <= 302
  oven.step = step
}

// Heat goes only to a kiln that's being measured, for a load that no restart will fire again.
fn Works.check_rise(edit self, index: Size, now: MonotonicTime) {
  expect @supervisor.kilns[index].sensor_is_fresh(now) and @ovens[index].seconds_unread <= 5
  expect @disk.firings.get("k{index}")?.status == :running and not @disk.off.has("k{index}")

  edit load = @loads[@id(index)]
  expect load.heated_in_run is none or load.heated_in_run == @supervisor.run
  load.heated_in_run = @supervisor.run
}

// No firing is turned up into the reserve of one that started before it, or borrows any reserve.
fn Works.check_reserves(self, index: Size, watts: Watts) {
  total = @total() - @ovens[index].watts + watts
  for other, oven in @ovens {
    if other == index or @status(other) != :running { continue }
    if @seniority(other) < @seniority(index) or watts > @reserve(index) {
      expect total - oven.watts + @reserve(other) <= @cap
    }
  }
}

// Unless the cap is broken or it has to be switched off, a cooling heater goes down by one step of
// 8 kW, and only when it's above the schedule, has had its five minutes or has warmed the kiln.
fn Works.check_step_down(self, index: Size, watts: Watts) {
  if @total() > @cap { return }
  oven = @ovens[index]
  if oven.cutout.is_tripped {
    expect watts == 0
    return
  }

  step = oven.step else panic("a kiln that's on outside a firing has a step")
  expect watts == (oven.watts - 1) / 8000 * 8000
  expect oven.watts > 32_000 or step.seconds >= 300 or step.has_warmed
}

// A kiln's line has the warning exactly when its firing isn't the one on the disk, or its
// service has been asked for and not saved.
fn Works.check_status(self) {
  status = @supervisor.status(at(@second))
  for index, kiln in @supervisor.kilns {
    is_on_disk = kiln.firing == @disk.firings.get(kiln.config.name)
    line = status.lines()[index]
    expect line.ends_with(" (not saved)") == (not is_on_disk or @repairs.unsaved.has(index))
    expect line.contains("out of service") == @repairs.withdrawn.has(index)
    if @repairs.withdrawn.has(index) { expect @supervisor.supply.heaters[index].counted == 0 }
  }
}

fn Works.queue(edit self, index: Size, reserve: Watts = 25_000) {
  program = Program { ..ramp_and_soak(reserve, 420, 10m), resume_within: @resume_within }
  _ = @supervisor.queue("k{index}", program)
}

fn Works.withdraw(edit self, index: Size) {
  @supervisor.withdraw("k{index}")
  if @repairs.withdrawn.add(index) or not @repairs.has_saved { @repairs.unsaved.add(index) }
}

fn Works.reinstate(edit self, index: Size) {
  @supervisor.reinstate("k{index}", at(@second))
  if @repairs.withdrawn.swap_remove(index) or not @repairs.has_saved { @repairs.unsaved.add(index) }
}

fn Works.id(self, index: Size) -> Int { @supervisor.firing_at(index).id }

fn Works.reserve(self, index: Size) -> Watts { @supervisor.firing_at(index).program.reserve_watts }

fn Works.seniority(self, index: Size) -> (Int, Int) {
  (@loads[@id(index)].started_in_second, @id(index))
}

fn Works.status(self, index: Size) -> Status? { @supervisor.kilns[index].firing?.status }

fn Works.statuses(self) -> List<Text> {
  @supervisor.kilns.map(kiln => if kiln.firing is some(load) { "{load.status}" } else { "-" })
}

// What a sensor says, near the maximum of 1300 degrees.
table Heat   | millidegrees: Millidegrees? {
  just_above | 1_300_001
  at_maximum | 1_300_000
  below      | 1_290_000
  wild       | 1_500_000
  fault      | none
}

// The seconds from one poll to the next.
table Gap      | seconds: Int {
  usual        | 1
  nearly_quiet | 5
  quiet        | 6
  lost         | 31
}

type Answer = obeys | silent | stuck_on

data Poll { gap: Gap, heat: Heat, answer: Answer }

type Polls = List<Poll> where it.size <= 20

// Polls a lone kiln's sensor, and returns the command that its heater is then sent.
fn Works.ask(edit self, poll: Poll) -> Command {
  @second += poll.gap.seconds
  now = at(@second)
  @tick()
  reading = poll.heat.millidegrees.map(temperature => Reading { temperature, at: now })
  @supervisor.sense(0, reading, now)
  @supervisor.command(0, now)
}

fn Works.answer(edit self, command: Command, answer: Answer) {
  match answer {
    :silent => return
    :stuck_on => @ovens[0].watts = 25_000
    :obeys => if command.order is :set(watts) { @ovens[0].watts = watts }
  }

  @supervisor.confirm(0, command.number, @ovens[0].watts, at(@second))
}

// Requests.

test "a request that can't be met is refused" {
  var site = works(30_000, found_at: [0, 100])
  expect site.queue(2) fails :no_such_kiln
  expect site.queue(1) fails :not_off
  expect site.queue(0, 30_001) fails :misfit(:over_cap)
  expect site.supervisor.cancel("k0") fails :has_no_firing
  site.queue(0)
  expect site.queue(0) fails :has_firing
}

// Cooling.

test "heaters that are found on are cooled by the schedule" {
  var site = works(70_000, found_at: [40_000, 20_000, 0])
  site.run(21m)
  expect site.ovens[0].history == [32_000, 24_000, 16_000, 8000, 0]
  expect site.ovens[1].history == [16_000, 8000, 0]
}

test "a lost sensor steps that kiln down, and leaves the others firing" {
  var site = works(70_000)
  for index in [0, 1] { site.queue(index) }
  site.run(35m)
  site.ovens[0].sensor = :quiet
  site.run(10s)
  site.ovens[0].history = []
  site.run(1h)
  expect site.ovens[0].history == [24_000, 16_000, 8000, 0]
  expect site.status(0) == :failed(:sensor_lost) and site.status(1) == :done
}

test "a sensor that jumps in a soak fails its firing, and that cooling goes by time alone" {
  var site = works(55_000)
  site.queue(0)
  site.run(45m)
  site.ovens[0].sensor = :jumping
  site.run(1h)
  expect site.status(0) == :failed(:sensor_lost) and site.total() == 0
}

type Power = Int where 1 <= it <= 40_000

test "a heater that answers every few seconds is cooled to the end" (watts: Power, one_in: Few) {
  var site = works(70_000, found_at: [watts])
  site.ovens[0].heater = :patchy(one_in)
  site.ovens[0].sensor = each(SensorFault.all)
  site.run(21m)
  expect site.total() == 0
}

test "a heater that was reset while it was quiet isn't turned back on by its cooling" {
  var site = works(70_000, found_at: [40_000])
  site.ovens[0].heater = :deaf
  site.run(each(5s, 1h))
  site.ovens[0].watts = 0
  site.ovens[0].heater = :ok
  site.run(1m)
  expect site.ovens[0].history.is_empty()
}

// Switching a quiet heater off.

type Outset = unheard | cooling | off | firing

// Plays one poll, and compares the command with `model`.
fn Works.check_cutout(edit self, edit model: Cutout, poll: Poll) {
  @save()
  before = copy @supervisor.supply.heaters[0]
  command = @ask(poll)
  model.sense(poll.heat.millidegrees, @second)
  if model.is_tripped {
    expect command.order == :set(0) and @supervisor.supply.total() == before.counted
  } else if @second - model.obeyed_at > 5 and not before.is_settled and @status(0) != :running {
    expect command.order == :hold
  }

  @answer(command, poll.answer)
  if poll.answer is :silent { return }
  obeyed = not (command.order is :set(told) and @total() > told)
  model.hear(obeyed, @total() == 0 and @status(0) != :running, @second)
}

test "a heater is switched off when it's quiet in a kiln that's too hot, and only then" (
  polls: Polls,
) {
  outset = each(Outset.all)
  var model = Cutout {}
  var site = Works {
    supervisor: Supervisor.new(factory(70_000, 1), Ledger {}, 1, at(0), date(0)),
    ovens: [Oven { watts: if outset is :off | :firing { 0 } else { 25_000 } }],
    cap: 70_000,
  }

  sound = Poll { gap: :usual, heat: :below, answer: :obeys }
  if outset is not :unheard { site.check_cutout(edit model, sound) }
  if outset is :firing {
    _ = site.supervisor.queue("k0", ramp_and_soak(25_000, 1295, 10m))
    for _ in 0..10 { site.check_cutout(edit model, sound) }
    expect site.status(0) == :running and site.total() > 0
  }

  for poll in polls { site.check_cutout(edit model, poll) }
  expect site.supervisor.take_news().count("k0: too hot with a quiet heater") == model.trips
}

test "a wild first reading after a restart switches a quiet heater off" {
  var site = works(55_000)
  site.queue(0)
  site.run(30m)
  site.ovens[0].heater = :mute
  site.ovens[0].sensor = :jumping
  site.run(8s)
  site.restart()
  site.run(8s)
  expect site.ovens[0].history.last_items(2) is [before, 0] and before > 24_000
}

// Restarting and resuming.

test "a restart or a shutdown fails the running firings, cools them, and fires the waiting one" {
  var site = works(55_000)
  for index in 0..3 { site.queue(index) }
  site.run(45m)
  cause = each(Cause.interrupted, :shut_down)
  if cause is :interrupted { site.restart() } else { site.shut_down() }
  site.run(2h)
  expect site.status(0) == :failed(cause) and site.status(1) == :failed(cause)
  expect site.status(2) == :done and site.ovens[0].history.last_items(3) == [16_000, 8000, 0]
}

test "a firing that's restarted over and over is done, with all of its soak" {
  var site = resumable_works(55_000)
  site.queue(0)
  for _ in 0..150 {
    site.run(33s)
    site.restart(10s)
  }

  expect site.status(0) == :done
}

test "a place is good from its own date until resume_within after it" {
  var site = resumable_works(55_000)
  site.queue(0)
  site.run(1m)
  saved_at = site.disk.places["k0"].date
  for (age, status) in [
    (-1us, Status.failed(:expired)),
    (0s, Status.running),
    (1m, Status.running),
    (1m + 1us, Status.failed(:expired)),
  ] {
    site.supervisor = Supervisor.new(factory(55_000, 3), site.disk, 2, at(0), saved_at + age)
    expect site.status(0) == status
  }
}

test "firings keep the order that they started in, and a later one comes after them" {
  var site = resumable_works(60_000)
  site.ovens[1].sensor = :quiet
  site.run(6s)
  for index in [1, 2] { site.queue(index, 20_000) }
  site.run(5s)
  site.ovens[1].sensor = :ok
  site.run(5s)
  site.restart()
  site.run(2s)
  site.queue(0, 10_000)
  site.run(2s)
  site.restart()
  expect site.supervisor.firings_in_order() == [2, 1, 0]

  // One that doesn't fit takes no room from those after it.
  site.supervisor = Supervisor.new(factory(30_000, 3), site.disk, 9, at(0), date(site.second))
  expect [0, 1, 2].map(index => site.status(index)) == [:running, :failed(:outdated), :running]
}

// Drawn stories, which mix all of those.

type Which = Int where 0 <= it <= 2

table Pause | length: Duration {
  moment    | 1s
  short     | 8s
  long      | 40s
  very_long | 6m
}

type Event =
  | queue(Which)
  | cancel(Which)
  | withdraw(Which)
  | reinstate(Which)
  | sensor(Which, SensorFault)
  | heater(Which, HeaterFault)
  | disk(can_save: Bool)
  | shutdown
  | crash
  | outage(Pause)

type Story = List<(Event, Pause)> where it.size <= 12

fn play_story(edit site: Works, story: Story) {
  for (event, pause) in story {
    match event {
      :queue(index) => site.queue(index) catch _ {}
      :cancel(index) => site.supervisor.cancel("k{index}") catch _ {}
      :withdraw(index) => site.withdraw(index) catch _ {}
      :reinstate(index) => site.reinstate(index) catch _ {}
      :sensor(index, fault) => site.ovens[index].sensor = fault
      :heater(index, fault) => site.ovens[index].heater = fault
      :disk(can_save) => site.can_save = can_save
      :shutdown => site.shut_down()
      :crash => site.restart()
      :outage(downtime) => site.restart(downtime.length)
    }

    site.check_status()
    site.run(pause.length)
    site.check_status()
  }

  for edit oven in site.ovens { oven = Oven { ..oven, sensor: :ok, heater: :ok } }
  site.can_save = true
  site.run(3h)
  expect site.total() == 0
  expect site.supervisor.kilns.all(kiln => kiln.is_off() and not kiln.has_unfinished_firing())
}

test "whatever fails, the rules hold, and everything ends once it's mended" (story: Story) {
  set_time_limit(120s)
  var site = works(55_000)
  for index in 0..3 { site.queue(index) }
  site.run(30m)
  play_story(edit site, story)
}

test "the rules hold too for firings that are resumed" (story: Story, is_soaking: Bool) {
  set_time_limit(120s)
  var site = resumable_works(55_000)
  for index in 0..3 { site.queue(index) }
  site.run(if is_soaking { 47m } else { 30m })
  site.restart(8s)
  play_story(edit site, story)
}

test "the rules hold too beside a kiln that's under repair" (story: Story) {
  set_time_limit(120s)
  var site = resumable_works(55_000)
  site.withdraw(2)
  site.ovens[2] = Oven { sensor: :quiet, heater: :deaf }
  site.save()
  site.restart()
  site.run(1s)
  for index in 0..2 { site.queue(index) }
  site.run(30m)
  expect site.statuses() == ["running", "running", "-"]
  play_story(edit site, story)
}
