// What a kiln does with each poll of its sensor.
part of kiln

// No kiln moves this many millidegrees between two polls, but a failing thermocouple does.
const max_jump = 50_000

// Takes the result of one poll of the sensor, which is none if it failed.
pub fn Kiln.sense(
  edit self,
  poll: Reading?,
  now: MonotonicTime,
  is_excused: Bool,
  edit log: Journal,
) {
  proved require if is_excused { @mode is :cooling(:asking) }
  spec good = if poll is some(reading) and is_good(reading, old @latest, now) { poll } else { none }

  claim @latest == kept_reading(old self, poll, good, now)
  claim @is_cooling_blind == is_blind(old self, now, is_excused)

  // No kiln is left to burn, by this reading or the one before, and no other is switched off.
  claim @is_switching_off
    == (old @is_switching_off
      or is_burning(old self, now, is_excused)
      or is_burning(self, now, is_excused))

  claim only_warming_ends_a_step(old self, self, good)
  claim no_cooling_is_skipped(old self, self)

  // A firing is timed by each poll once, and a reading that's stale or jumps counts as a failure.
  claim before Progress.observe(_, observed) { observed == good }
  claim Progress.observe.calls.size <= 1
  claim is_timed_by(old self, self, good)
  claim waits_for_its_start_to_be_saved(old self, self)
  claim is_not_done_cold(old self, self, good)

  // No time counts from before it was resumed, and it's resumed as soon as it can be.
  claim before Progress.observe(_, observed) { is_since_resuming(old self, observed) }
  claim if @is_resuming() { not (@sensor_is_fresh(now) and @heater_is_obeying(now)) }

  // This comes first, so that a reading can't hide the silence that came before it.
  @watch(now, is_excused, edit log)

  previous = @latest
  usable = if poll is some(reading) and @believes(reading, now) { poll } else { none }
  if usable is some(reading) { @take_reading(reading, now, edit log) }
  @guard_maximum(now, edit log)
  @follow_program(usable, previous, edit log)
  @resume_if_in_touch(now, edit log)
}

fn Kiln.believes(self, reading: Reading, now: MonotonicTime) -> Bool {
  if now - reading.at > fresh_for { return false }
  previous = @latest else return true
  (reading.temperature - previous.temperature).abs() <= max_jump or @sensor_is_lost(now)
}

// Keeps a good reading, and ends the firing or the cooling step that it rules out.
fn Kiln.take_reading(edit self, reading: Reading, now: MonotonicTime, edit log: Journal) {
  claim only_warming_ends_a_step(old self, self, reading) and no_cooling_is_skipped(old self, self)
  claim if @mode is :heating(_) { identical(self, Kiln { ..old self, latest: reading }) }

  if @cause_to_fail(reading) is some(cause) { @end(:failed(cause), edit log) }
  if @cooling_after(reading, now, edit log) is some(after) { @mode = :cooling(after) }
  @latest = reading
}

fn Kiln.cause_to_fail(self, reading: Reading) -> Cause? {
  :heating(run) = @mode else return none
  if @is_too_hot(reading) { return :too_hot }
  if run.phase is :resuming(_) and not run.progress.is_in_band(reading) { return :drifted }
  none
}

// Where a reading takes its cooling. Returns none unless it's on a step that its sensor can end.
fn Kiln.cooling_after(self, reading: Reading, now: MonotonicTime, edit log: Journal) -> Cooling? {
  :cooling(:holding(hold)) = @mode else return none
  if @is_cooling_blind { return none }
  after = hold.after_reading(@config.cooling, reading)

  // A step outlasts its time while its heater is quiet, and then its end isn't early.
  if after is :lowering(_) and now < hold.until and not @is_switching_off {
    log.add(@config.name, "still warming, so this cooling step ends early")
  }

  after
}

// Moves a running firing on by one poll. `previous` is the last good reading before that.
fn Kiln.follow_program(edit self, poll: Reading?, previous: Reading?, edit log: Journal) {
  claim if old @mode is :cooling(_) { identical(self, old self) }

  var is_done = false
  if edit @mode is :heating(run) and run.phase.counts(poll) {
    is_start_saved = @firing_save.is_on_disk()
    if is_start_saved {
      run.count_time(poll, @config.name, edit log)
    } else {
      // It has had no heat yet, so its program begins afresh from wherever the kiln is.
      latest = @latest else panic("a firing has a reading")
      run.progress = Progress.new(run.progress.steps, latest)
    }

    if poll is some(reading) and previous is some(earlier) {
      run.steer(earlier, reading, if is_start_saved { @allowance } else { 0 })
    }

    is_done = run.progress.is_done()
  }

  if is_done { @end(:done, edit log) }
}

fn Run.count_time(edit self, poll: Reading?, kiln_name: Str, edit log: Journal) {
  finished_before = @progress.finished_steps
  @progress.observe(poll)
  if @progress.finished_steps > finished_before {
    log.add(kiln_name, "finished step {@progress.finished_steps} of {@progress.steps.size}")
  }
}

fn Run.steer(edit self, earlier: Reading, reading: Reading, allowance: Watts) {
  // Nothing is known about the time before that, so the thermostat doesn't act on it.
  elapsed = (reading.at - earlier.at).clamp(0s, fresh_for)
  @thermostat.update(@progress.setpoint() - reading.temperature, elapsed, allowance)
}
