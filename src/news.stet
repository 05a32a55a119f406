// Passes the supervisor's log lines on to the thread that prints them.
import ./output
import ./plant { Plant }
import ./wakeup { plant_changed }

// Returns at once.
pub fn print() { output.print(Plant.take_news()) }

// Prints each line until the task is canceled. While a write is under way, new lines stay in the
// journal, which limits them.
pub fn keep_printing() {
  while output.wait_for_log() and plant_changed.wait_until(forever, () => Plant.has_news()) {
    print()
  }
}
