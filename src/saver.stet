// The task that writes the supervisor's record to the state folder.
import tasks
import ./ledger { Ledger }
import ./plant { Plant }
import ./wakeup { plant_changed }

const place_interval = 5s  // between saves, while a firing's place is moving
const retry_interval = 1s

pub fn save(folder: Path) {
  claim before Plant.mark_saved(marked) {
    last Ledger.save(saved, _) returned _ and identical(saved, marked)
  }

  snapshot = Plant.begin_save(Clock.monotonic(), Clock.now())
  snapshot.save(folder)
  Plant.mark_saved(snapshot)
}

// Returns once there's something to save, or false if the task is canceled. The last save had
// `saved_places` that were moving. Any more have just started or been resumed, and are saved at
// once.
fn wait_for_change(saved_places: Int) -> Bool {
  loop {
    is_urgent = plant_changed.wait_until(place_interval, () => {
      Plant.needs_save()
        or Plant.handover_needs_save()
        or Plant.count_moving_places() > saved_places
    })

    if is_urgent { return true }
    if tasks.is_canceled() { return false }
    if Plant.count_moving_places() > 0 { return true }
  }
}

// A save has no time limit, since one that was given up on could land after the next.
pub fn keep_saved(folder: Path) {
  var was_failing = false, saved_places = 0
  while was_failing or wait_for_change(saved_places) {
    saved_places = Plant.count_moving_places()
    {
      save(folder)
      if replace(edit was_failing, false) { Plant.note("supervisor", "saving works again") }
    } catch e {
      if tasks.is_canceled() { return }
      Plant.mark_save_failed()
      if not replace(edit was_failing, true) {
        Plant.note("supervisor", "can't save, so no firing will start: {e}")
      }

      if tasks.sleep(retry_interval) is not :woke { return }
    }
  }
}
