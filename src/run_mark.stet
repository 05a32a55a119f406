// The run number that one heater's commands carry. A heater ignores any command that isn't above
// the highest it has seen, and neither the clock nor the saved firings can be trusted to know that.
// So its own answer decides.

// What puts a heater's commands in order.
pub data Stamp { run: Int, number: Int }

// A supervisor that's running sends a heater a command more often than this.
const rival_silence = 2s

// The latest command from what may be a later supervisor, and when it was first seen.
data Sighting { stamp: Stamp, since: MonotonicTime }

pub type RunMark {
  pub readonly run: Int,
  is_final: Bool = false,  // the heater has obeyed it, or it has been raised
  rival: Sighting? = none,
}
  // It never falls, and is raised at most once, so two supervisors never fight over a heater.
  claim every method {
    @run >= old @run and if old @is_final { @is_final and @run == old @run }
  }

pub fn RunMark.new(run: Int) -> RunMark { RunMark { run } }

pub fn RunMark.note_obeyed(edit self) {
  claim @is_final and @run == old @run

  @is_final = true
}

// Takes the heater's word that it has seen `seen`, in answer to command `number`. Returns whether
// the run was raised above that. `date` is the clock's time at `now`.
pub fn RunMark.catch_up(
  edit self,
  number: Int,
  seen: Stamp,
  now: MonotonicTime,
  date: Moment,
) -> Bool {
  claim if result { @run > seen.run and @is_final } else { @run == old @run }

  // A heater that has never obeyed this run is caught up with at once. Only a run that's dated
  // since this one's is waited for, until it has sent nothing for 2 s.
  claim if not old @is_final
      and (seen.run > old @run or (seen.run == old @run and seen.number > number))
      and seen.run < Int.max_value() {
    result
      == (not (old @run < seen.run <= date.ms())
        or (old @rival is some(last) and last.stamp == seen and now - last.since >= 2s))
  }

  // That wait is timed from the first answer that named its latest command.
  claim if not @is_final and @run < seen.run <= date.ms() {
    @rival
      == if old @rival?.stamp == seen { old @rival } else { Sighting { stamp: seen, since: now } }
  }

  if @is_final or (seen.run, seen.number) <= (@run, number) { return false }
  if @run < seen.run <= date.ms() and not @has_rival_stopped(seen, now) { return false }
  @run = seen.run.checked_add(1) else return false
  @is_final = true
  true
}

fn RunMark.has_rival_stopped(edit self, seen: Stamp, now: MonotonicTime) -> Bool {
  if @rival is some(last) and last.stamp == seen { return now - last.since >= rival_silence }
  @rival = Sighting { stamp: seen, since: now }
  false
}
