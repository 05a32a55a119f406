// One kiln, which is either following a program or somewhere on its cooling schedule. Every firing
// ends in cooling, however it ends, and every kiln begins there unless it has a firing to resume.
//
// Whether its heater is excused (see supply.stet) is passed to each method that needs to know.
part sensing, sensing_terms

import ./config { Config, KilnConfig }
import ./cooling { Cooling, Hold, is_new_hold, is_next_step }
import ./firing { Cause, Firing, Status }
import ./journal { Journal }
import ./place { Place }
import ./program { Program }
import ./progress { Progress, is_at }
import ./save_state { SaveState, after_save }
import ./supply { Wish }
import ./thermostat { Thermostat }
import ./units { Reading, Watts, fresh_for, max_watts }

// How long a heater's last answer vouches for it.
const quiet_after = 5s

pub type Mode = heating(Run) | cooling(Cooling)

// Of two running firings, the one that started first has the lower `rank`.
pub data Run {
  reserve: Watts,
  rank: Int,
  progress: Progress,
  thermostat: Thermostat,
  phase: Phase = :unbroken,
}

pub type Phase =
  | unbroken         // no restart has interrupted it
  | resuming(Place)  // it stays at its saved place until its equipment has answered
  | resumed(at: MonotonicTime)

// Whether a poll counts toward the program. One that was asked for while it was resuming doesn't.
fn Phase.counts(self, poll: Reading?) -> Bool {
  match self {
    :unbroken => true
    :resuming(_) => false
    :resumed(at) => not (poll is some(reading) and reading.at < at)
  }
}

pub type Kiln {
  pub readonly config: KilnConfig,
  pub readonly is_withdrawn: Bool,  // it's out of service
  pub readonly service_save: SaveState = :found,
  pub readonly firing: Firing? = none,
  pub readonly firing_save: SaveState = :found,
  pub readonly mode: Mode = :cooling(:asking),
  pub readonly latest: Reading? = none,
  pub readonly is_switching_off: Bool = false,  // it got too hot while its heater was quiet
  pub allowance: Watts = max_watts,             // the most that its thermostat may have
  pub cut_to: Watts? = none,                    // what it has to drop to, because the cap is broken
  pub readonly heater_answered: MonotonicTime? = none,
  heater_obeyed: MonotonicTime? = none,
  // the sensor was lost, so this cooling goes by time alone
  pub readonly is_cooling_blind: Bool = false,
  watched_since: MonotonicTime,
  lost_after: Duration,
  stall_after: Duration,
}
  claim (@mode is :heating(_)) == (@firing?.status == :running)

  claim every method {
    identical(@config, old @config)
      and @lost_after == old @lost_after
      and @stall_after == old @stall_after
  }
  claim @lost_after >= max(fresh_for, quiet_after)

  // No firing is forgotten, runs a second time or has its outcome changed.
  claim every method { follows(old @firing, @firing) }

  // Only a poll of its sensor gives a kiln a reading, or moves its program on.
  claim every method except [sense, take_reading] { @latest == old @latest }
  claim every method except [sense, follow_program] {
    if old @mode is :heating(run) and run.phase is not :resuming(_) and @mode is :heating(_) {
      identical(@mode, old @mode)
    }
  }

  // A resuming firing is at its saved place, and doesn't outlast a good reading that's out of band.
  claim if @mode is :heating(run) and run.phase is :resuming(place) {
    is_at(run.progress, place)
      and not run.progress.is_done()
      and run.rank == place.rank
      and if @latest is some(reading) { run.progress.is_in_band(reading) }
  }

  // It keeps that place and its date until it fails, or runs again from just there, with its heater
  // heard and its kiln in band. No firing's rank changes.
  claim every method {
    if old @mode is :heating(before) and @mode is :heating(after) {
      after.rank == before.rank
        and if after.phase != before.phase {
          before.phase is :resuming(place)
            and after.phase is :resumed(at)
            and is_at(after.progress, place)
            and after.progress.last_advanced == at - place.time_stalled
            and (@heater_obeyed is some(heard) and at - heard <= 5s)
            and @latest is some(reading)
            and at - reading.at <= 5s
            and before.progress.is_in_band(reading)
        }
    }
  }
  claim every method {
    if old @mode is :heating(run) and run.phase is :resuming(_) { @firing?.status != :done }
  }

  // Every change to a firing waits to be saved. Only a save or a restart tells what's on the disk.
  claim every method except [mark_saved, restore] {
    @firing_save == if @firing == old @firing { old @firing_save } else { :unsaved }
  }

  // A kiln that's out of service is never fired.
  claim if @is_withdrawn { @firing?.status is not some(:waiting | :running) }

  // Only an operator changes that, and only a save vouches for it.
  claim every method except [set_service] { @is_withdrawn == old @is_withdrawn }
  claim every method except [set_service, mark_saved] { @service_save == old @service_save }

  // A firing has the steps and the reserve of its own program.
  claim if @mode is :heating(run) {
    @firing?.program.steps == run.progress.steps and @firing?.program.reserve_watts == run.reserve
  }
  claim if @mode is :heating(run) { @latest is not none or run.phase is :resuming(_) }

  // No firing goes on, or is done, on a reading above the kiln's maximum.
  claim if @mode is :heating(_) and @latest is not none { is_within(@latest, @config.max_celsius) }
  claim every method {
    if old @mode is :heating(_) and @firing?.status == :done {
      is_within(@latest, @config.max_celsius)
    }
  }

  // A kiln with a working sensor is never on a step that has warmed it by more than 5 degrees.
  claim if @mode is :cooling(:holding(hold)) and hold.start_temperature is some(start) {
    @is_cooling_blind or (@latest is some(reading) and reading.temperature <= start + 5000)
  }

  // A loss of the sensor lasts for the rest of that cooling, and isn't carried over to the next.
  claim every method except [watch, sense, hear] { @is_cooling_blind == old @is_cooling_blind }
  claim if @mode is :heating(_) | :cooling(:off) { not @is_cooling_blind }

  // Its way down the schedule doesn't begin until its heater has answered.
  claim if @heater_answered is none { @mode is :heating(_) | :cooling(:asking) }
  claim every method except [hear] { @heater_answered == old @heater_answered }

  // Only the heater's own word ends a switch-off, and no firing runs till then.
  claim every method except [hear] {
    if old @is_switching_off { @is_switching_off }
  }
  claim every method except [watch, sense, hear, guard_maximum] {
    @is_switching_off == old @is_switching_off
  }
  claim if @is_switching_off { @mode is :cooling(_) }

spec fn is_within(latest: Reading?, max_celsius: Int) -> Bool {
  latest is some(reading) and reading.temperature <= max_celsius * 1000
}

// Whether a saved firing asked to be resumed, and has a place that's recent enough as of `date`.
pub spec fn is_in_time(saved: Firing, place: Place?, date: Moment) -> Bool {
  saved.status is :running
    and saved.program.resume_within is some(limit)
    and place is some(found)
    and 0s <= date - found.date <= limit.length
}

// Whether a kiln's firing may go from `before` to `after`. Only a finished one can be replaced.
pub spec fn follows(before: Firing?, after: Firing?) -> Bool {
  earlier = before else return true
  later = after else return false
  is_same_load = later.id == earlier.id and later.program == earlier.program
  match earlier.status {
    :waiting => is_same_load and later.status is not :done
    :running => is_same_load and later.status is not :waiting
    :done | :failed(_) => later == earlier or later.status is :waiting
  }
}

pub spec fn is_same_but_for_limits(a: Kiln, b: Kiln) -> Bool {
  identical(b, Kiln { ..a, allowance: b.allowance, cut_to: b.cut_to })
}

pub spec fn is_same_but_for_switch_off(a: Kiln, b: Kiln) -> Bool {
  identical(b, Kiln { ..a, is_switching_off: b.is_switching_off })
}

pub fn Kiln.new(
  config: KilnConfig,
  is_withdrawn: Bool,
  factory: Config,
  now: MonotonicTime,
) -> Kiln {
  claim result.lost_after == factory.lost_after.length and result.watched_since == now
  claim result.stall_after == factory.stall_after.length
  claim result.is_withdrawn == is_withdrawn and result.service_save is :found

  Kiln {
    config,
    is_withdrawn,
    watched_since: now,
    lost_after: factory.lost_after.length,
    stall_after: factory.stall_after.length,
  }
}

fn is_recent(time: MonotonicTime?, now: MonotonicTime, limit: Duration) -> Bool {
  time is some(then) and now - then <= limit
}

pub fn Kiln.sensor_is_fresh(self, now: MonotonicTime) -> Bool {
  is_recent(@latest?.at, now, fresh_for)
}

fn Kiln.sensor_is_lost(self, now: MonotonicTime) -> Bool {
  now - (@latest?.at else @watched_since) > @lost_after
}

pub spec fn is_lost(kiln: Kiln, now: MonotonicTime) -> Bool {
  now - (kiln.latest?.at else kiln.watched_since) > kiln.lost_after
}

// Whether its cooling has to go by time alone, as of `now`. A kiln whose heater is taken to be off
// has no cooling for a loss to count against.
pub spec fn is_blind(kiln: Kiln, now: MonotonicTime, is_excused: Bool) -> Bool {
  not is_excused
    and (kiln.is_cooling_blind or (is_lost(kiln, now) and kiln.mode is not :cooling(:off)))
}

// Whether a working sensor shows the kiln above its maximum while its heater is quiet.
spec fn is_burning(kiln: Kiln, now: MonotonicTime, is_excused: Bool) -> Bool {
  not is_blind(kiln, now, is_excused)
    and now - (kiln.heater_obeyed else kiln.watched_since) > 5s
    and kiln.latest is some(reading)
    and now - reading.at <= 5s
    and reading.temperature > kiln.config.max_celsius * 1000
}

// Just after the start, a heater that hasn't answered is neither quiet nor obeying.
fn Kiln.heater_is_quiet(self, now: MonotonicTime) -> Bool {
  now - (@heater_obeyed else @watched_since) > quiet_after
}

// Whether it has lately confirmed a command, at no more power than it was told.
pub fn Kiln.heater_is_obeying(self, now: MonotonicTime) -> Bool {
  claim result == (@heater_obeyed is some(heard) and now - heard <= 5s)

  is_recent(@heater_obeyed, now, quiet_after)
}

// Whether it has lately confirmed a command, at any power.
pub fn Kiln.heater_is_answering(self, now: MonotonicTime) -> Bool {
  is_recent(@heater_answered, now, quiet_after)
}

fn Kiln.is_too_hot(self, poll: Reading?) -> Bool {
  poll is some(reading) and reading.temperature > @config.max_celsius * 1000
}

pub fn Kiln.is_off(self) -> Bool { @mode is :cooling(:off) }

pub fn Kiln.is_waiting(self) -> Bool { @firing?.status == :waiting }

pub fn Kiln.is_resuming(self) -> Bool { @mode is :heating(run) and run.phase is :resuming(_) }

pub fn Kiln.was_resumed(self) -> Bool { @mode is :heating(run) and run.phase is :resumed(_) }

// Whether this run has saved both its firing and its service as they are.
pub fn Kiln.is_saved(self) -> Bool {
  claim result == (@firing_save == :saved and @service_save == :saved)

  @firing_save is :saved and @service_save is :saved
}

pub fn Kiln.firing_summary(self) -> Text? {
  firing = try @firing
  if @is_resuming() { "firing {firing.id} resuming" } else { firing.summary() }
}

pub fn Kiln.has_unfinished_firing(self) -> Bool { @firing?.status is some(:waiting | :running) }

// The power that's set aside for it.
pub fn Kiln.reserve(self) -> Watts {
  if @mode is :heating(run) { run.reserve } else { 0 }
}

// Whether both are firing, and this one came first.
pub fn Kiln.is_ahead_of(self, other: Kiln) -> Bool {
  @mode is :heating(mine) and other.mode is :heating(theirs) and mine.rank < theirs.rank
}

// Whether it would follow a change to its allowance at once.
pub fn Kiln.can_be_steered(self, now: MonotonicTime) -> Bool {
  claim result
    == (@firing?.status == :running
      and not @is_resuming()
      and (@heater_obeyed is some(heard) and now - heard <= 5s)
      and (@latest is some(reading) and now - reading.at <= 5s))

  @mode is :heating(_) and not @is_resuming() and @sensor_is_fresh(now) and @heater_is_obeying(now)
}

// Whether it could start its firing now, if there were power for it.
pub fn Kiln.is_ready(self, now: MonotonicTime) -> Bool {
  claim result
    == (@firing?.status == :waiting
      and @firing_save is :saved
      and @service_save is :saved
      and @mode is :cooling(:off)
      and not @is_switching_off
      and (@heater_obeyed is some(heard) and now - heard <= 5s)
      and (@latest is some(reading)
        and now - reading.at <= 5s
        and reading.temperature <= @config.max_celsius * 1000))

  @is_waiting()
    and @is_saved()
    and @is_off()
    and not @is_switching_off
    and @sensor_is_fresh(now)
    and @heater_is_obeying(now)
    and not @is_too_hot(@latest)
}

// Whether it's running a firing whose place has to be saved again and again.
pub fn Kiln.has_moving_place(self) -> Bool {
  @mode is :heating(_)
    and not @is_resuming()
    and @firing_save.is_on_disk()
    and @firing?.program.resume_within is not none
}

// The place to save, if it's running a firing that can be resumed.
pub fn Kiln.place(self, now: MonotonicTime, date: Moment) -> Place? {
  // It's just where the firing is, and is dated afresh only once the firing is running again.
  claim if result is some(place) {
    @mode is :heating(run)
      and is_at(run.progress, place)
      and place.rank == run.rank
      and if run.phase is :resuming(found) {
        place == found
      } else {
        place.date == date
          and place.time_stalled == now - run.progress.last_advanced
          and place.is_start_saved == @firing_save.is_on_disk()
      }
  }

  :heating(run) = @mode else return none
  if run.phase is :resuming(found) { return found }
  if @firing?.program.resume_within is none { return none }
  Place { ..run.progress.place(run.rank, now, date), is_start_saved: @firing_save.is_on_disk() }
}

pub fn Kiln.load(edit self, take firing: Firing, edit log: Journal) {
  require @is_off() and not @has_unfinished_firing() and firing.status is :waiting
  require not @is_withdrawn

  log.add(@config.name, firing.summary())
  @firing = firing
  @firing_save = :unsaved
}

pub fn Kiln.set_service(edit self, is_withdrawn: Bool, edit log: Journal) {
  require not (is_withdrawn and @has_unfinished_firing())

  claim identical(self, Kiln { ..old self, is_withdrawn, service_save: @service_save })
  claim @service_save
    == if old @service_save is :saved and old @is_withdrawn == is_withdrawn {
      :saved
    } else {
      :unsaved
    }

  is_change = is_withdrawn != @is_withdrawn
  if is_change {
    log.add(@config.name, if is_withdrawn { "out of service" } else { "back in service" })
  }

  // A power cut could still undo what this run has only read, so asking for that needs a save too.
  if is_change or @service_save is :found { @service_save = :unsaved }
  @is_withdrawn = is_withdrawn
}

// Whether nothing has happened to it since the start.
pub fn Kiln.is_new(self) -> Bool {
  @firing is none and @latest is none and not @is_switching_off and not @is_cooling_blind
}

// Takes up what an earlier run saved. `date` is the clock's time at the start, and `unreserved` is
// what the resuming firings that started before this one have left of the cap.
pub fn Kiln.restore(
  edit self,
  saved: Firing,
  place: Place?,
  date: Moment,
  cap: Watts,
  unreserved: Int,
  edit log: Journal,
) {
  require @is_new() and not (@is_withdrawn and saved.status is :waiting | :running)
  spec is_allowed =
    saved.program.misfit((old @config).max_celsius, (old @config).rated_watts, cap) is none

  claim @firing?.id == saved.id and @firing?.program == saved.program
  claim @firing?.status == saved.status or @firing?.status is some(:failed(_))
  claim @is_waiting() == (saved.status is :waiting and is_allowed)
  claim (@firing?.status == :done) == (saved.status is :done)

  // A firing is resuming exactly if it asked for that, is in time and fits. Any other kiln cools.
  claim @is_resuming()
    == (is_in_time(saved, place, date) and is_allowed and saved.program.reserve_watts <= unreserved)
  claim if @mode is :heating(run) {
    run.phase is :resuming(found)
      and place == found
      and @firing_save.is_on_disk() == found.is_start_saved
  } else {
    identical(@mode, old @mode)
  }

  // It counts as on the disk only if it's just as it was read.
  claim @firing_save is not :saved
  claim if not @is_resuming() { @firing_save.is_on_disk() == (@firing == saved) }

  program = saved.program
  fits = program.misfit(@config.max_celsius, @config.rated_watts, cap) is none
  status: Status = match saved.status {
    :running =>
      after_interruption(program, place, date, fits and program.reserve_watts <= unreserved)
    :waiting if not fits => :failed(:outdated)
    :waiting | :done | :failed(_) => saved.status
  }

  @firing = Firing { ..saved, status }
  @firing_save = if status == saved.status { :found } else { :unsaved }
  if status is :running and place is some(found) {
    // A power cut could still undo a start whose save was cut short, and fire the load twice.
    if not found.is_start_saved { @firing_save = :unsaved }
    @mode = :heating(Run {
      reserve: program.reserve_watts,
      rank: found.rank,
      progress: Progress.resume(program.steps, found, @watched_since),
      thermostat: Thermostat.new(@config.rated_watts, @config.tuning),
      phase: :resuming(found),
    })
  }

  if @firing_summary() is some(summary) { log.add(@config.name, "found {summary}") }
}

fn after_interruption(program: Program, place: Place?, date: Moment, fits: Bool) -> Status {
  limit = program.resume_within else return :failed(:interrupted)
  found = place else return :failed(:interrupted)
  if not found.date.is_within_last(limit.length, date) { return :failed(:expired) }
  if fits { :running } else { :failed(:outdated) }
}

// Takes what a save that worked held of this kiln.
pub fn Kiln.mark_saved(edit self, saved_firing: Firing?, saved_as_withdrawn: Bool) {
  claim identical(self, Kiln { ..old self, firing_save: @firing_save, service_save: @service_save })
  claim @firing_save == if @firing == saved_firing { :saved } else { :unsaved }
  claim @service_save == if @is_withdrawn == saved_as_withdrawn { :saved } else { :unsaved }

  @firing_save = after_save(@firing == saved_firing)
  @service_save = after_save(@is_withdrawn == saved_as_withdrawn)
}

pub fn Kiln.start(edit self, rank: Int, now: MonotonicTime, edit log: Journal) {
  require @is_ready(now)

  claim @mode is :heating(run) and run.rank == rank and run.progress.finished_steps == 0

  var firing = @firing else panic("a ready kiln has a firing")
  first = @latest else panic("a ready kiln has a reading")
  firing.status = :running
  log.add(@config.name, firing.summary())
  @mode = :heating(Run {
    reserve: firing.program.reserve_watts,
    rank,
    progress: Progress.new(firing.program.steps, first),
    thermostat: Thermostat.new(@config.rated_watts, @config.tuning),
  })

  @firing = firing
  @firing_save = :unsaved
}

// Ends a firing that's waiting or running, and does nothing to any other.
pub fn Kiln.end(edit self, outcome: Status, edit log: Journal) {
  proved require outcome is :failed(_)
    or (outcome is :done and @mode is :heating(run) and run.progress.is_done())

  // Its cooling begins from whatever power the heater confirms next.
  claim @mode is :cooling(after)
    and if old @mode is :cooling(before) { after == before } else { after is :asking }

  var firing = @firing else return
  if firing.status is :done | :failed(_) { return }
  firing.status = outcome
  log.add(@config.name, firing.summary())
  if @mode is :heating(_) { @mode = :cooling(:asking) }
  @firing = firing
  @firing_save = :unsaved
}

// Gives a firing up if it can't safely go on, and notes equipment that cooling can't rely on.
pub fn Kiln.watch(edit self, now: MonotonicTime, is_excused: Bool, edit log: Journal) {
  proved require if is_excused { @mode is :cooling(:asking) }

  // No kiln goes on heating without a sensor.
  claim if @mode is :heating(_) and not @is_resuming() {
    @latest is some(reading) and now - reading.at <= @lost_after
  }

  // A firing goes on exactly as long as its sensor and heater aren't lost, and it hasn't stalled.
  claim if old @mode is :heating(run) {
    (@mode is :heating(_))
      == (not is_lost(old self, now)
        and now - (old @heater_obeyed else old @watched_since) <= @lost_after
        and (run.phase is :resuming(_) or now - run.progress.last_advanced <= old @stall_after))
  }

  claim @is_switching_off == (old @is_switching_off or is_burning(old self, now, is_excused))
  claim @is_cooling_blind == is_blind(old self, now, is_excused)
  claim match old @mode {
    :heating(_) => identical(@mode, old @mode) or @mode is :cooling(:asking)
    :cooling(before) => @mode is :cooling(after) and after == before
  }

  if is_excused {
    @is_cooling_blind = false
  } else if @sensor_is_lost(now) and not @is_off() {
    if @mode is :heating(_) { @end(:failed(:sensor_lost), edit log) }
    @is_cooling_blind = true
  }

  @guard_maximum(now, edit log)

  :heating(run) = @mode else return
  if now - (@heater_obeyed else @watched_since) > @lost_after {
    @end(:failed(:heater_lost), edit log)
  } else if not @is_resuming() and now - run.progress.last_advanced > @stall_after {
    @end(:failed(:stalled), edit log)
  }
}

// A quiet heater can't be stepped down, so above the maximum the load is given up to save the kiln.
fn Kiln.guard_maximum(edit self, now: MonotonicTime, edit log: Journal) {
  if @is_switching_off or @is_cooling_blind { return }
  if @sensor_is_fresh(now) and @is_too_hot(@latest) and @heater_is_quiet(now) {
    @is_switching_off = true
    log.add(@config.name, "too hot with a quiet heater, so it's being switched off")
  }
}

// A reading that was out of band would have failed the firing already.
fn Kiln.resume_if_in_touch(edit self, now: MonotonicTime, edit log: Journal) {
  if not @sensor_is_fresh(now) or not @heater_is_obeying(now) { return }
  id = @firing?.id else return
  if edit @mode is :heating(run) and copy run.phase is :resuming(place) {
    run.progress = Progress.resume(run.progress.steps, place, now)
    run.phase = :resumed(now)
    step = "step {place.finished_steps + 1} of {run.progress.steps.size}"
    log.add(@config.name, "firing {id} resumed at {step}")
  }
}

// Takes the heater's confirmation of its latest command. It `obeyed` unless it draws more than it
// was told to, and `is_excused` says whether it was taken to be off till now.
pub fn Kiln.hear(
  edit self,
  watts: Watts,
  obeyed: Bool,
  now: MonotonicTime,
  is_excused: Bool,
  edit log: Journal,
) {
  proved require if is_excused { @mode is :cooling(:asking) }

  claim @is_cooling_blind == (is_blind(old self, now, is_excused) and not @is_off())

  claim @heater_obeyed == if obeyed { now } else { old @heater_obeyed }
  claim @heater_answered == now

  // A firing is resumed as soon as it can be.
  claim if @is_resuming() { not (@sensor_is_fresh(now) and @heater_is_obeying(now)) }

  // A switch-off lasts until the heater confirms 0.
  claim @is_switching_off
    == (watts > 0 and (old @is_switching_off or is_burning(old self, now, is_excused)))

  // A kiln is off exactly when it's out of its firing and its heater says so.
  claim @is_off() == (@mode is :cooling(_) and watts == 0)

  // While its heater is on, a step lasts until its time is up, and then gives way to the next of
  // this kiln's schedule.
  claim if old @mode is :cooling(:holding(hold)) and watts > 0 {
    if now < hold.until {
      @mode is :cooling(:holding(after)) and after == hold
    } else {
      @mode is :cooling(:lowering(lower)) and is_next_step(@config.cooling, hold.limit, lower)
    }
  }

  // A step begins only when the heater has come down to it, and then with all of its time. A heater
  // that's above the whole schedule is sent to the first step.
  claim if @mode is :cooling(after) and old @mode is not :cooling(:holding(_)) and watts > 0 {
    if old @mode is :cooling(:lowering(limit)) and watts > limit {
      after == :lowering(limit)
    } else if @config.cooling.any(step => step.watts >= watts) {
      after is :holding(hold) and is_new_hold(@config.cooling, watts, now, hold)
    } else {
      after is :lowering(lower) and is_next_step(@config.cooling, watts, lower)
    }
  }

  @watch(now, is_excused, edit log)
  @heater_answered = now
  if obeyed { @heater_obeyed = now }
  if edit @mode is :heating(run) and run.phase is :resuming(_) { run.thermostat.go_on_from(watts) }
  @resume_if_in_touch(now, edit log)

  :cooling(before) = copy @mode else return
  after = before.next(@config.cooling, watts, now)
  @mode = :cooling(after)
  if after is :off {
    @is_cooling_blind = false
    @is_switching_off = false
  }

  if after == before { return }
  match after {
    :holding(_) => if not @is_switching_off { log.add(@config.name, "cooling at {watts} W") }
    :off => log.add(@config.name, "heater off")
    :asking | :lowering(_) => {}
  }
}

pub fn Kiln.wish(self, now: MonotonicTime) -> Wish {
  // A kiln is never turned up blind, or outside a firing.
  claim if result is :exactly(_) {
    @firing?.status == :running and @latest is some(reading) and now - reading.at <= 5s
  }

  // The disk says that a firing has started before it gets any heat, so a crash can't repeat it.
  claim if result is :exactly(_) { @firing_save.is_on_disk() }

  // A resuming firing's power is held, unless the cap leaves it less.
  claim if @is_resuming() { result == :at_most(@cut_to else max_watts) }

  // A firing that's saved and measured asks for what its thermostat wants, within its allowance.
  claim if @mode is :heating(run)
      and not @is_resuming()
      and @firing_save.is_on_disk()
      and @latest is some(reading)
      and now - reading.at <= 5s {
    result == :exactly(min(run.thermostat.demand(), min(@allowance, @cut_to else @allowance)))
  }

  // A cooling kiln follows its schedule, unless it's being switched off or the cap leaves it less.
  claim (result is :off) == @is_switching_off
  claim if not @is_switching_off and @mode is :cooling(cooling) and cooling.limit() is some(limit) {
    result == :at_most(min(limit, @cut_to else limit))
  }

  if @is_switching_off { return :off }
  most = @cut_to else max_watts
  match @mode {
    :heating(run) if @sensor_is_fresh(now) and not @is_resuming() => {
      watts = min(run.thermostat.demand(), min(@allowance, most))
      if @firing_save.is_on_disk() { :exactly(watts) } else { :at_most(watts) }
    }
    :heating(_) => :at_most(most)
    :cooling(cooling) => :at_most(min(cooling.limit() else most, most))
  }
}
