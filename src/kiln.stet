// One kiln, which is either following a program or somewhere on its cooling schedule. Every firing
// ends in cooling, however it ends, and every kiln begins there.
import ./config { Config, KilnConfig }
import ./cooling { Cooling }
import ./firing { Firing, Status }
import ./journal { Journal }
import ./progress { Progress }
import ./supply { Wish }
import ./thermostat { Thermostat }
import ./units { Reading, Watts, fresh_for, max_watts }

// No kiln moves this many millidegrees between two polls, but a failing thermocouple does.
const max_jump = 50_000

pub type Mode = heating(Run) | cooling(Cooling)
pub data Run { reserve: Watts, started: MonotonicTime, progress: Progress, thermostat: Thermostat }

pub type Kiln {
  pub readonly config: KilnConfig,
  pub readonly firing: Firing? = none,
  pub readonly is_saved: Bool = false,  // `firing` is on the disk as it is here
  pub readonly mode: Mode = :cooling(:asking),
  pub readonly latest: Reading? = none,
  pub allowance: Watts = max_watts,
  heater_obeyed: MonotonicTime? = none,
  lost_after: Duration,
  stall_after: Duration,
}
  claim (@mode is :heating(_)) == (@firing?.status == :running)

  // A firing is timed against its own program.
  claim if @mode is :heating(run) { @firing?.program.steps == run.progress.steps }

pub fn Kiln.new(config: KilnConfig, factory: Config) -> Kiln {
  Kiln { config, lost_after: factory.lost_after.length, stall_after: factory.stall_after.length }
}

fn is_recent(time: MonotonicTime?, now: MonotonicTime, limit: Duration) -> Bool {
  time is some(then) and now - then <= limit
}

pub fn Kiln.sensor_is_fresh(self, now: MonotonicTime) -> Bool {
  is_recent(@latest?.at, now, fresh_for)
}

pub fn Kiln.heater_is_fresh(self, now: MonotonicTime) -> Bool {
  is_recent(@heater_obeyed, now, fresh_for)
}

fn Kiln.is_too_hot(self) -> Bool {
  @latest is some(reading) and reading.temperature > @config.max_celsius * 1000
}

pub fn Kiln.is_off(self) -> Bool { @mode is :cooling(:off) }

pub fn Kiln.is_waiting(self) -> Bool { @firing?.status == :waiting }

pub fn Kiln.has_unfinished_firing(self) -> Bool { @firing?.status is some(:waiting | :running) }

// Whether it would follow a change to its allowance at once.
pub fn Kiln.can_be_steered(self, now: MonotonicTime) -> Bool {
  @mode is :heating(_) and @sensor_is_fresh(now) and @heater_is_fresh(now)
}

// Whether it could start its firing now, if there were power for it.
pub fn Kiln.is_ready(self, now: MonotonicTime) -> Bool {
  @is_waiting()
    and @is_saved
    and @is_off()
    and @sensor_is_fresh(now)
    and @heater_is_fresh(now)
    and not @is_too_hot()
}

pub fn Kiln.load(edit self, take firing: Firing, edit log: Journal) {
  require @is_off() and not @has_unfinished_firing() and firing.status is :waiting

  log.add(@config.name, firing.summary())
  @firing = firing
  @is_saved = false
}

// Takes up what an earlier run saved. A firing that had started isn't resumed, since nobody knows
// what the kiln has done since.
pub fn Kiln.restore(edit self, saved: Firing, cap: Watts, edit log: Journal) {
  require @firing is none

  claim @firing?.id == saved.id and @mode is :cooling(_)
  claim if @is_waiting() { saved.status is :waiting }
  claim (@firing?.status == :done) == (saved.status is :done)

  fits = saved.program.misfit(@config.max_celsius, @config.rated_watts, cap) is none
  status: Status = match saved.status {
    :running => :failed(:interrupted)
    :waiting if not fits => :failed(:outdated)
    :waiting | :done | :failed(_) => saved.status
  }

  firing = Firing { ..saved, status }
  log.add(@config.name, "found {firing.summary()}")
  @firing = firing
  @is_saved = false
}

// The firing may have moved on while `on_disk` was being written.
pub fn Kiln.mark_saved(edit self, on_disk: Firing?) { @is_saved = @firing == on_disk }

pub fn Kiln.start(edit self, now: MonotonicTime, edit log: Journal) {
  require @is_ready(now)

  var firing = @firing else panic("a ready kiln has a firing")
  first = @latest else panic("a ready kiln has a reading")
  firing.status = :running
  log.add(@config.name, firing.summary())
  @mode = :heating(Run {
    reserve: firing.program.reserve_watts,
    started: now,
    progress: Progress.new(firing.program.steps, first),
    thermostat: Thermostat.new(@config.rated_watts, @config.tuning),
  })

  @firing = firing
  @is_saved = false
}

// Ends a firing that's waiting or running, and does nothing to any other.
pub fn Kiln.end(edit self, outcome: Status, edit log: Journal) {
  proved require outcome is :failed(_)
    or (outcome is :done and @mode is :heating(run) and run.progress.is_done())
  claim @mode is :cooling(_)

  var firing = @firing else return
  if firing.status is :done | :failed(_) { return }
  firing.status = outcome
  log.add(@config.name, firing.summary())
  if @mode is :heating(_) { @mode = :cooling(:asking) }
  @firing = firing
  @is_saved = false
}

// Gives a firing up if it can't safely go on.
pub fn Kiln.watch(edit self, now: MonotonicTime, edit log: Journal) {
  // No kiln goes on heating without a sensor.
  claim if @mode is :heating(_) { @latest is some(reading) and now - reading.at <= @lost_after }

  :heating(run) = @mode else return
  if not is_recent(@latest?.at, now, @lost_after) {
    @end(:failed(:sensor_lost), edit log)
  } else if not is_recent(@heater_obeyed, now, @lost_after) {
    @end(:failed(:heater_lost), edit log)
  } else if @is_too_hot() {
    @end(:failed(:too_hot), edit log)
  } else if now - run.progress.last_advanced > @stall_after {
    @end(:failed(:stalled), edit log)
  }
}

fn Kiln.believes(self, reading: Reading, now: MonotonicTime) -> Bool {
  if now - reading.at > fresh_for { return false }
  previous = @latest else return true
  (reading.temperature - previous.temperature).abs() <= max_jump or now - previous.at > @lost_after
}

// Takes the result of one poll of the sensor, which is none if it failed.
pub fn Kiln.sense(edit self, poll: Reading?, now: MonotonicTime, edit log: Journal) {
  // This comes first, so that a reading can't hide the silence that came before it.
  @watch(now, edit log)

  usable = if poll is some(reading) and @believes(reading, now) { poll } else { none }
  previous = @latest
  @latest = usable else previous

  var is_done = false
  if edit @mode is :heating(run) {
    finished_before = run.progress.finished_steps
    run.progress.observe(usable)
    if run.progress.finished_steps > finished_before {
      log.add(
        @config.name,
        "finished step {run.progress.finished_steps} of {run.progress.steps.size}",
      )
    }

    if usable is some(reading) and previous is some(earlier) {
      // Nothing is known about the time before that, so the thermostat doesn't act on it.
      elapsed = (reading.at - earlier.at).clamp(0s, fresh_for)
      allowance = if @is_saved { @allowance } else { 0 }
      run.thermostat.update(run.progress.setpoint() - reading.temperature, elapsed, allowance)
    }

    is_done = run.progress.is_done()
  }

  if is_done { @end(:done, edit log) }
}

// Takes the heater's confirmation of its latest command. It `obeyed` unless it draws more than it
// was told to.
pub fn Kiln.hear(edit self, watts: Watts, obeyed: Bool, now: MonotonicTime, edit log: Journal) {
  @watch(now, edit log)
  if obeyed { @heater_obeyed = now }

  :cooling(before) = copy @mode else return
  after = before.next(@config.cooling, watts, now)
  @mode = :cooling(after)
  if after == before { return }
  match after {
    :holding(_, _) => log.add(@config.name, "cooling at {watts} W")
    :off => log.add(@config.name, "heater off")
    :asking | :lowering(_) => {}
  }
}

pub fn Kiln.wish(self, now: MonotonicTime) -> Wish {
  // A kiln is never turned up blind, or outside a firing.
  claim if result is :exactly(_) {
    @firing?.status == :running and @latest is some(reading) and now - reading.at <= 5s
  }

  // The disk says that a firing has started before it gets any heat, so a crash can't repeat it.
  claim if result is :exactly(_) { @is_saved }

  // A cooling kiln follows its schedule, unless the cap leaves it less.
  claim if @mode is :cooling(cooling) and cooling.limit() is some(limit) {
    result == :at_most(min(limit, @allowance))
  }

  match @mode {
    :heating(run) if @is_saved and @sensor_is_fresh(now) =>
      :exactly(min(run.thermostat.demand(), @allowance))
    :heating(_) => :at_most(max_watts)
    :cooling(cooling) => :at_most(min(cooling.limit() else max_watts, @allowance))
  }
}
