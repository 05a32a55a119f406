// How a supervisor stops: by a handover, or by a shutdown that first cools the kilns.
import sockets
import tasks
import ./plant { Plant }
import ./wakeup { plant_changed }

const check_interval = 1s  // between looks at the heaters, while they're cooled
const last_wait = 5s       // for the disk, once the kilns are safe

pub type Ending =
  | clean  // every heater is off, and everything is saved
  | unclean
  | unable_to_start
  | handed_over  // the heaters are left as they are, for the next run

// Waits for a signal or a handover.
pub fn stop_when_told(signals: sockets.SignalQueue) -> Ending {
  claim if result is :clean { cool_and_save returned true }
  claim if result is :handed_over { last Plant.is_handed_over returned true }

  _ = tasks.race(
    () => signals.next(),
    () => plant_changed.wait_until(forever, () => Plant.is_handed_over()),
  )

  if Plant.is_handed_over() { return :handed_over }
  if cool_and_save(signals) { :clean } else { :unclean }
}

// The first signal begins the cooling, which takes as long as the schedules say. A second leaves at
// once, for an operator who is about to start another supervisor or has cut the power by hand.
fn cool_and_save(signals: sockets.SignalQueue) -> Bool {
  claim if result {
    Plant.shut_down called and last Plant.still_on returned names and names.is_empty()
  }

  begin_shutdown()
  if not wait_until_off(signals) {
    note_early_stop()
    return false
  }

  _ = plant_changed.wait_until(last_wait, () => not Plant.needs_save())
  is_saved = Plant.are_kilns_saved()
  Plant.note("supervisor", if is_saved { "stopped" } else { "stopped, with changes unsaved" })
  is_saved
}

pub fn begin_shutdown() {
  Plant.shut_down()
  if not Plant.still_on().is_empty() {
    Plant.note("supervisor", "will stop when these are off: {Plant.still_on().join(", ")}")
  }
}

// Returns false if a signal comes before every heater has confirmed that it's off.
pub fn wait_until_off(signals: sockets.SignalQueue) -> Bool {
  while not Plant.still_on().is_empty() {
    if signals.next(wait: check_interval) is not none { return false }
  }

  true
}

pub fn note_early_stop() {
  Plant.note("supervisor", "stopped early, and these may be on: {Plant.still_on().join(", ")}")
}
