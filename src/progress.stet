// How far a firing has got. Its clock runs only between two fresh readings that are both in band.
// That times a soak by measured temperature, and makes a ramp wait for a kiln that lags, which
// would otherwise catch up faster than the operator's rate. A peak has no later step to bring the
// kiln up to it, so it also waits for the kiln itself to arrive.
import ./place { Place }
import ./program { Ramp, Soak, Step, Steps }
import ./units { Millidegrees, Reading, fresh_for }

// How many millidegrees short of its temperature a peak may end.
const peak_tolerance = 2000

pub type Progress {
  pub readonly steps: Steps,
  pub readonly finished_steps: Size = 0,
  pub readonly time_in_step: Duration = 0s,
  pub readonly last_advanced: MonotonicTime,
  start_temperature: Millidegrees,      // where the present step began
  last_in_band: MonotonicTime? = none,  // the latest poll's time, if it was in band
  // in the present step, with none for a failure
  pub readonly polls: ProofOnly<List<Reading?>> = proof_only([]),
  first_temperature: ProofOnly<Millidegrees>,
  // the steps that earlier runs finished, and the time that they counted in the present one
  carried_steps: ProofOnly<Size> = proof_only(0),
  pub readonly carried_time: ProofOnly<Duration> = proof_only(0s),
  ended_at: ProofOnly<List<Millidegrees>> = proof_only([]),  // each later step's last reading
}
  claim @finished_steps <= @steps.size
  claim @time_in_step >= 0s
  claim if @steps.get(@finished_steps) is some(:soak(soak)) {
    @time_in_step.micros() == @carried_time.micros() + soak_micros(soak, @polls)
      and @time_in_step < soak.hold.length
      and @last_in_band == last_time_in_band(soak, @polls)
  }

  // Each peak that ended in this run had a reading within 2 degrees of it, or above it.
  claim @carried_steps + @ended_at.size == @finished_steps and every k, temperature in @ended_at {
    i = @carried_steps + k
    if is_peak(@steps, i, @first_temperature) { temperature >= (@steps[i].target() - 2) * 1000 }
  }
  claim @start_temperature == start_of(@steps, @finished_steps, @first_temperature)

spec fn start_of(steps: [Step], index: Int, first_temperature: Int) -> Int {
  if steps.get(index - 1) is some(before) { before.target() * 1000 } else { first_temperature }
}

// A rising ramp that's followed by neither a soak nor a ramp to a higher temperature.
spec fn is_peak(steps: [Step], index: Int, first_temperature: Int) -> Bool {
  some(:ramp(ramp)) = steps.get(index) else return false
  ramp.to * 1000 > start_of(steps, index, first_temperature)
    and steps.get(index + 1) is not some(:soak(_))
    and not (steps.get(index + 1) is some(:ramp(next)) and next.to > ramp.to)
}

spec fn has_reached(peak: Ramp, reading: Reading) -> Bool {
  (peak.to - peak.band) * 1000 <= reading.temperature <= (peak.to + peak.band) * 1000
    and reading.temperature >= (peak.to - 2) * 1000
}

// The time of the last poll, if it showed the kiln in the soak's band.
spec fn last_time_in_band(soak: Soak, polls: [Reading?]) -> MonotonicTime? {
  if polls.size == 0 { return none }
  reading = try polls[polls.size - 1]
  low = (soak.at - soak.band) * 1000
  high = (soak.at + soak.band) * 1000
  if low <= reading.temperature <= high { reading.at } else { none }
}

// The soak time that these polls vouch for: the gaps of at most 5 s between one poll and the next,
// where both were in band.
spec fn soak_micros(soak: Soak, polls: [Reading?]) -> Int {
  if polls.size == 0 { return 0 }
  earlier = polls[..polls.size - 1]
  if last_time_in_band(soak, earlier) is some(from)
      and last_time_in_band(soak, polls) is some(to)
      and 0s <= to - from <= 5s {
    return soak_micros(soak, earlier) + (to - from).micros()
  }

  soak_micros(soak, earlier)
}

pub fn Progress.new(take steps: Steps, first: Reading) -> Progress {
  claim result.finished_steps == 0 and result.steps == steps
  claim result.first_temperature == first.temperature
  claim result.carried_time == 0s

  Progress {
    steps,
    last_advanced: first.at,
    start_temperature: first.temperature,
    first_temperature: proof_only(first.temperature),
  }
}

// Whether it has just the steps and the time that `place` has, and so its setpoint too.
pub spec fn is_at(progress: Progress, place: Place) -> Bool {
  progress.finished_steps == place.finished_steps
    and progress.time_in_step == place.time_in_step
    and progress.start_temperature == place.start_temperature
}

// Goes on from `place`, as if no time had passed between then and `now`.
pub fn Progress.resume(take steps: Steps, place: Place, now: MonotonicTime) -> Progress {
  require place.is_in(steps)

  claim result.steps == steps and is_at(result, place) and not result.is_done()
  claim result.carried_time == place.time_in_step and result.polls.size == 0
  claim result.last_advanced == now - place.time_stalled and result.last_in_band is none

  Progress {
    steps,
    finished_steps: place.finished_steps,
    time_in_step: place.time_in_step,
    last_advanced: now - place.time_stalled,
    start_temperature: place.start_temperature,
    first_temperature: proof_only(place.start_temperature),
    carried_steps: proof_only(place.finished_steps),
    carried_time: proof_only(place.time_in_step),
  }
}

// `date` is the clock's time at `now`.
pub fn Progress.place(self, rank: Int, now: MonotonicTime, date: Moment) -> Place {
  claim is_at(self, result) and result.time_stalled == now - @last_advanced
  claim result.rank == rank and result.date == date

  Place {
    date,
    rank,
    finished_steps: @finished_steps,
    start_temperature: @start_temperature,
    time_in_step: @time_in_step,
    time_stalled: now - @last_advanced,
  }
}

pub fn Progress.is_done(self) -> Bool { @finished_steps == @steps.size }

// The temperature that the kiln should be at now.
pub fn Progress.setpoint(self) -> Int {
  match @steps.get(@finished_steps) {
    some(step) => setpoint_after(step, @start_temperature, @time_in_step)
    none => @start_temperature
  }
}

pub fn Progress.is_in_band(self, reading: Reading) -> Bool {
  claim result
    == (@steps.get(@finished_steps) is some(step)
      and @setpoint() - step.band() * 1000
        <= reading.temperature
        <= @setpoint() + step.band() * 1000)

  step = @steps.get(@finished_steps) else return false
  (reading.temperature - @setpoint()).abs() <= step.band() * 1000
}

fn setpoint_after(step: Step, start: Millidegrees, time: Duration) -> Int {
  target = step.target() * 1000
  :ramp(ramp) = step else return target
  moved = time.ms() * ramp.per_hour / 3600
  if start <= target { min(start + moved, target) } else { max(start - moved, target) }
}

fn Progress.is_on_peak(self) -> Bool {
  some(:ramp(ramp)) = @steps.get(@finished_steps) else return false
  if ramp.to * 1000 <= @start_temperature { return false }
  next = @steps.get(@finished_steps + 1) else return true
  next is :ramp(_) and next.target() <= ramp.to
}

fn has_had_its_time(step: Step, start: Millidegrees, time: Duration) -> Bool {
  match step {
    :ramp(ramp) => setpoint_after(step, start, time) == ramp.to * 1000
    :soak(soak) => time >= soak.hold.length
  }
}

// Takes the result of one poll of the sensor, which is none if it gave no usable reading.
pub fn Progress.observe(edit self, poll: Reading?) {
  // No step is skipped, or gone back to.
  claim @steps == old @steps
  claim old @finished_steps <= @finished_steps <= old @finished_steps + 1

  // A soak ends exactly when its own polls vouch for all the time that earlier runs left it.
  claim @carried_time == if @finished_steps > old @finished_steps { 0s } else { old @carried_time }
  claim @polls
    == if @finished_steps > old @finished_steps or @is_done() {
      if old @is_done() { old @polls } else { [] }
    } else {
      old @polls + [poll]
    }

  claim if (old @steps).get(old @finished_steps) is some(:soak(soak)) {
    (@finished_steps > old @finished_steps)
      == ((old @carried_time).micros() + soak_micros(soak, old @polls + [poll])
        >= soak.hold.length.micros())
  }

  // However its time was counted, a soak never ends on a cold kiln, or without a reading.
  claim if (old @steps).get(old @finished_steps) is some(:soak(soak))
      and @finished_steps > old @finished_steps {
    poll is some(reading) and reading.temperature >= (soak.at - soak.band) * 1000
  }

  // Once its setpoint has arrived, a peak ends on just the readings that are in band and at most 2
  // degrees short. Till then it keeps its aim, and nothing puts off a stall.
  claim if is_peak(@steps, old @finished_steps, old @first_temperature)
      and @steps.get(old @finished_steps) is some(:ramp(ramp))
      and old @setpoint() == ramp.to * 1000 {
    if poll is some(reading) and has_reached(ramp, reading) {
      @finished_steps > old @finished_steps
    } else {
      @finished_steps == old @finished_steps
        and @setpoint() == ramp.to * 1000
        and @last_advanced == old @last_advanced
    }
  }

  // The type's claim on peaks is about the readings that really began and ended the steps.
  claim @first_temperature == old @first_temperature and @carried_steps == old @carried_steps
  claim if @finished_steps > old @finished_steps {
    poll is some(reading) and @ended_at == old @ended_at + [reading.temperature]
  }

  step = @steps.get(@finished_steps) else return
  setpoint = @setpoint()
  is_on_peak = @is_on_peak()
  is_in_band = poll is some(shown) and @is_in_band(shown)
  previous = @last_in_band
  @polls = proof_only(@polls + [poll])
  @last_in_band = none
  reading = poll else return
  if not is_in_band { return }

  @last_in_band = reading.at
  target = step.target() * 1000

  // The wait at the top of a peak counts as time out of band.
  is_waiting = is_on_peak and setpoint == target
  if not is_waiting and previous is some(earlier) and 0s <= reading.at - earlier <= fresh_for {
    @time_in_step += reading.at - earlier
    @last_advanced = reading.at
  }

  if not has_had_its_time(step, @start_temperature, @time_in_step) { return }
  if is_on_peak {
    // The setpoint may have just moved, and left this reading below a narrow band.
    if target - reading.temperature > min(peak_tolerance, step.band() * 1000) { return }
    @last_advanced = reading.at
  }

  @start_temperature = target
  @finished_steps += 1
  @time_in_step = 0s
  @last_in_band = none
  @polls = proof_only([])
  @carried_time = proof_only(0s)
  @ended_at = proof_only(@ended_at + [reading.temperature])
}
