// Starts a supervisor from its saved firings, and runs its tasks until it stops.
import sockets
import tasks
import ./config { Config, Wiring }
import ./control
import ./equipment { Link }
import ./ledger { Ledger }
import ./news
import ./output
import ./plant { Plant }
import ./polling
import ./saver
import ./stopping { Ending }
import ./supervisor { Supervisor }
import ./wakeup { plant_changed }

const first_wait = 2s  // for the disk, before the heaters are driven without it

// Runs until it's told to stop. If it can't use the saved firings or listen for commands, it says
// why, and runs only until the kilns are cooled.
pub fn run(
  factory: Config,
  wiring: [Wiring],
  folder: Path,
  signals: sockets.SignalQueue,
) -> Ending {
  // Whatever goes wrong, it doesn't give up and leave the kilns as they are.
  claim succeeds

  // Nothing goes round the functions whose claims say when these may be called.
  claim never uses Link.send except [polling.drive_heater]
  claim never uses Plant.confirm except [polling.drive_heater]
  claim never uses Plant.sense except [polling.watch_sensor]
  claim never uses Plant.mark_saved except [saver.save]

  // Any write of output can block its thread, so the one that tends the kilns makes none.
  claim never uses Stdout
  claim never uses Stderr
  claim never uses Console
  claim never uses Log

  // Once the firings have been read, only the saver's own task waits for the disk.
  claim never uses files except [control.listen, ledger.load, saver.keep_saved]

  saved = ledger.load(folder) catch e {
    output.complain("{e}")
    return only_cool(factory, wiring, Ledger {}, Ledger {}.next_run(Clock.now()), signals)
  }

  run_number = saved.next_run(Clock.now())
  restored = Supervisor.new(factory, saved, run_number, Clock.monotonic(), Clock.now()) catch e {
    output.complain("{e}")
    return only_cool(factory, wiring, saved, run_number, signals)
  }

  listener = control.listen(folder) catch e {
    output.complain("{e}")

    // The folder can be another's even so, if its lock was removed.
    if control.has_supervisor(folder) { return :unable_to_start }
    return only_cool(factory, wiring, saved, run_number, signals)
  }

  with Plant = take restored {
    ending = tasks.cancel_when(
      () => stopping.stop_when_told(signals),
      () => {
        _ = tasks.all(
          () => saver.keep_saved(folder),
          () => control.serve(listener),
          () => tend_kilns(factory, wiring, run_number, first_wait),
        )
      },
    )

    if ending is :handed_over { Plant.note("supervisor", "handed over") }
    news.print()
    ending
  }
}

// A shutdown from the very start, by a supervisor that has no firings. All that it takes from
// `saved` is which kilns needn't be waited for.
fn only_cool(
  factory: Config,
  wiring: [Wiring],
  saved: Ledger,
  run_number: Int,
  signals: sockets.SignalQueue,
) -> Ending {
  // The saved firings stay as they were found, and there's nothing to fire.
  claim never uses files
  claim never uses Plant.queue

  marks = Ledger { withdrawn: saved.withdrawn, off: saved.off }
  idle = Supervisor.new(factory, marks, run_number, Clock.monotonic(), Clock.now()) catch _ {
    panic("only a saved firing can be refused")
  }

  with Plant = take idle {
    stopping.begin_shutdown()
    is_off = tasks.cancel_when(
      () => {
        // A heater that's out of service is taken to be off only if it has had time to answer.
        if not saved.withdrawn.is_empty() { _ = tasks.sleep(equipment.timeout) }

        // A first signal only asks for what's being done already.
        stopping.wait_until_off(signals) or stopping.wait_until_off(signals)
      },
      () => tend_kilns(factory, wiring, run_number, 0s),
    )

    if is_off { Plant.note("supervisor", "stopped") } else { stopping.note_early_stop() }
    news.print()
  }

  :unable_to_start
}

// Looks after the kilns and prints the log, until the task is canceled.
fn tend_kilns(factory: Config, wiring: [Wiring], run_number: Int, disk_wait: Duration) {
  _ = tasks.all(
    polling.keep_time,
    news.keep_printing,
    () => tasks.each_index(
      wiring.size,
      i => polling.watch_sensor(i, factory.kilns[i].name, wiring[i].sensor),
    ),
    () => {
      // The run's number should be saved before a heater sees it, but a hot kiln can't wait long.
      _ = plant_changed.wait_until(disk_wait, () => Plant.are_kilns_saved())
      tasks.each_index(
        wiring.size,
        i => polling.drive_heater(i, factory.kilns[i].name, wiring[i].heater, run_number),
      )
    },
  )
}
