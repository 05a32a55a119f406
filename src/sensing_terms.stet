// The terms that the claims in sensing.stet are written in. None of this is built. `before` and
// `after` are a kiln on either side of one poll, and `good` is that poll's reading if it was good.
part of kiln

spec fn is_good(reading: Reading, previous: Reading?, now: MonotonicTime) -> Bool {
  now - reading.at <= 5s
    and if previous is some(last) { -50_000 <= reading.temperature - last.temperature <= 50_000 }
}

// Only a good reading is kept, except that a sensor which has been lost may start afresh.
spec fn kept_reading(before: Kiln, poll: Reading?, good: Reading?, now: MonotonicTime) -> Reading? {
  if poll is some(reading) and now - reading.at <= 5s and is_lost(before, now) {
    poll
  } else {
    good else before.latest
  }
}

// A cooling step's first good reading is its start, and one more than 5 degrees above that ends it
// for the next of this kiln's schedule. No other poll changes the step, and none does once the
// sensor has been lost.
spec fn only_warming_ends_a_step(before: Kiln, after: Kiln, good: Reading?) -> Bool {
  if before.mode is :cooling(:holding(hold)) {
    after.mode is :cooling(stage)
      and if not after.is_cooling_blind and good is some(reading) {
        match hold.start_temperature {
          some(start) if reading.temperature > start + 5000 =>
            stage is :lowering(lower) and is_next_step(after.config.cooling, hold.limit, lower)
          none if reading.at >= hold.since =>
            stage == :holding(Hold { ..hold, start_temperature: reading.temperature })
          else => stage == :holding(hold)
        }
      } else {
        stage == :holding(hold)
      }
  }
}

// No poll moves cooling on between steps, or begins it anywhere but at the heater's own power.
spec fn no_cooling_is_skipped(before: Kiln, after: Kiln) -> Bool {
  match before.mode {
    :heating(_) => after.mode is :heating(_) | :cooling(:asking)
    :cooling(:holding(_)) => true
    :cooling(earlier) => after.mode is :cooling(stage) and stage == earlier
  }
}

// A firing that goes on has steps left, and has added this poll to its step's, if the poll counts.
spec fn is_timed_by(before: Kiln, after: Kiln, good: Reading?) -> Bool {
  if after.mode is :heating(run) {
    before.mode is :heating(earlier)
      and (if earlier.phase is :resumed(_) and not earlier.phase.counts(good) {
        identical(run, earlier)
      } else {
        not run.progress.is_done()
      })
      and if after.firing_save.is_on_disk()
          and earlier.phase.counts(good)
          and run.progress.finished_steps == earlier.progress.finished_steps {
            run.progress.polls == earlier.progress.polls + [good]
          }
  }
}

// A firing has no heat until its start is saved, so till then its program doesn't move or end, and
// each good reading puts off a stall.
spec fn waits_for_its_start_to_be_saved(before: Kiln, after: Kiln) -> Bool {
  if before.mode is :heating(earlier)
      and earlier.phase is :unbroken
      and not before.firing_save.is_on_disk() {
    after.firing?.status != :done
      and if after.mode is :heating(run) {
        run.progress.finished_steps == 0
          and run.progress.time_in_step == 0s
          and run.progress.last_advanced == after.latest?.at
      }
  }
}

// However it was timed, a firing is never done without a good reading, or on one that's too cold
// for its last soak.
spec fn is_not_done_cold(before: Kiln, after: Kiln, good: Reading?) -> Bool {
  if before.mode is :heating(run) and not run.progress.is_done() and after.firing?.status == :done {
    good is some(reading)
      and if run.progress.steps.last() is some(:soak(soak)) {
        reading.temperature >= (soak.at - soak.band) * 1000
      }
  }
}

// The firing is running, and if it was resumed, `poll` wasn't asked for before that.
spec fn is_since_resuming(kiln: Kiln, poll: Reading?) -> Bool {
  kiln.mode is :heating(run)
    and run.phase is not :resuming(_)
    and if run.phase is :resumed(at) and poll is some(reading) { reading.at >= at }
}
