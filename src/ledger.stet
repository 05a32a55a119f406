// What outlasts a restart. The heaters are asked for their power, so this only has which were off.
import cores
import error
import io
import json { Json }
import tasks
import ./firing { Firing }
import ./place { Place }

pub data Ledger {
  run: Int = 0,  // the highest number that this run's heater commands carry
  next_id: Int = 1,
  firings: Map<Text, Firing> = Map(),  // each kiln's latest, by its name
  places: Map<Text, Place> = Map(),  // of those that are running and have a `resume_within`
  withdrawn: Set<Text> = Set(),  // the kilns that are out of service
  off: Set<Text> = Set(),  // those that aren't firing, and whose heaters last confirmed 0
}

pub Ledger is Json { is_saved = true }

const read_timeout = 10s

fn file_in(folder: Path) -> Path { "{folder}/firings.json" }

// Hot kilns are waiting for this, so a disk that hangs counts as one that has failed.
fn read_in_time(file: Path) -> List<u8> {
  tasks.limit_waits(
    read_timeout,
    () => cores.without_blocking(() => io.read(file)),
  ) catch cores.Interrupted(_) {
    fail error.other("{file.display()} couldn't be read in {read_timeout}")
  }
}

pub fn load(folder: Path) -> Ledger {
  file = file_in(folder)
  text = read_in_time(file) catch io.Error { reason: :missing, .. } { return Ledger {} }
  saved = json.decode_saved<Ledger>(text) catch e {
    fail error.other("{file.display()} is damaged: {e}")
  }

  if saved.run == Int.max_value() {
    fail error.other("{file.display()} is damaged: no run can follow its last")
  }

  for name, place in saved.places {
    if not (saved.firings.get(name) is some(firing) and place.is_in(firing.program.steps)) {
      fail error.other("{file.display()} is damaged: {name}'s place isn't in its program")
    }
  }

  for name in saved.withdrawn {
    if saved.firings.get(name)?.status is some(:waiting | :running) {
      fail error.other("{file.display()} is damaged: {name} is out of service, but has a firing")
    }
  }

  saved
}

// The kilns that have firings. Those with places are in the order that their firings started.
pub fn Ledger.names_by_rank(self) -> List<Text> {
  claim every name, _ in @firings { result.has(name) }

  @firings.keys().sorted_by(name => @places.get(name)?.rank else -1)
}

// A disk that hangs holds up only the caller, and not the kilns.
pub fn Ledger.save(self, folder: Path) {
  text = json.encode(self)
  cores.without_blocking(() => io.save(file_in(folder), text))
}

// Heaters ignore a run whose number is below one that they've seen. The saved number covers a clock
// that was set back, and the clock covers a file that was lost. For both at once, see
// run_mark.stet.
pub fn Ledger.next_run(self, now: Moment) -> Int {
  claim result > @run and result >= now.ms()

  max(@run + 1, now.ms())
}
