// The tasks of a running supervisor. Each sensor and each heater has its own, so one that has gone
// quiet delays nothing else.
import error
import settings
import sockets
import tasks
import ./config { Config, Wiring }
import ./control
import ./equipment { Link }
import ./ledger { Ledger }
import ./news
import ./output
import ./plant { Plant }
import ./run_mark { RunMark }
import ./saver
import ./supervisor { Supervisor }
import ./wakeup { plant_changed }

const poll_interval = 1s
const first_wait = 2s  // for the disk, before the heaters are driven without it
const last_wait = 5s   // for the disk, once the kilns are safe

pub type Ending =
  | clean  // every heater is off, and everything is saved
  | unclean
  | unable_to_start
  | handed_over  // the heaters are left as they are, for the next run

// Runs until it's told to stop. If it can't use the saved firings or listen for commands, it says
// why, and runs only until the kilns are cooled.
pub fn run(
  factory: Config,
  wiring: [Wiring],
  folder: Path,
  signals: sockets.SignalQueue,
) -> Ending {
  // Whatever goes wrong, it doesn't give up and leave the kilns as they are.
  claim succeeds

  // Nothing goes round the functions whose claims say when these may be called.
  claim never uses Link.send except [drive_heater]
  claim never uses Plant.confirm except [drive_heater]
  claim never uses Plant.sense except [watch_sensor]
  claim never uses Plant.mark_saved except [saver.save]

  // Any write of output can block its thread, so the one that tends the kilns makes none.
  claim never uses Stdout
  claim never uses Stderr
  claim never uses Console
  claim never uses Log

  // Once the firings have been read, only the saver's own task waits for the disk.
  claim never uses files except [control.listen, ledger.load, saver.keep_saved]

  saved = ledger.load(folder) catch e {
    output.complain("{e}")
    return only_cool(factory, wiring, Ledger {}, Ledger {}.next_run(Clock.now()), signals)
  }

  run_number = saved.next_run(Clock.now())
  restored = Supervisor.new(factory, saved, run_number, Clock.monotonic(), Clock.now()) catch e {
    output.complain("{e}")
    return only_cool(factory, wiring, saved, run_number, signals)
  }

  listener = control.listen(folder) catch e {
    output.complain("{e}")

    // The folder can be another's even so, if its lock was removed.
    if control.has_supervisor(folder) { return :unable_to_start }
    return only_cool(factory, wiring, saved, run_number, signals)
  }

  with Plant = take restored {
    ending = tasks.cancel_when(
      () => stop_when_told(signals),
      () => {
        _ = tasks.all(
          () => saver.keep_saved(folder),
          () => control.serve(listener),
          () => tend_kilns(factory, wiring, run_number, first_wait),
        )
      },
    )

    if ending is :handed_over { Plant.note("supervisor", "handed over") }
    news.print()
    ending
  }
}

// A shutdown from the very start, by a supervisor that has no firings. All that it takes from
// `saved` is which kilns needn't be waited for.
fn only_cool(
  factory: Config,
  wiring: [Wiring],
  saved: Ledger,
  run_number: Int,
  signals: sockets.SignalQueue,
) -> Ending {
  // The saved firings stay as they were found, and there's nothing to fire.
  claim never uses files
  claim never uses Plant.queue

  marks = Ledger { withdrawn: saved.withdrawn, off: saved.off }
  idle = Supervisor.new(factory, marks, run_number, Clock.monotonic(), Clock.now()) catch _ {
    panic("only a saved firing can be refused")
  }

  with Plant = take idle {
    begin_shutdown()
    is_off = tasks.cancel_when(
      () => {
        // A heater that's out of service is taken to be off only if it has had time to answer.
        if not saved.withdrawn.is_empty() { _ = tasks.sleep(equipment.timeout) }

        // A first signal only asks for what's being done already.
        wait_until_off(signals) or wait_until_off(signals)
      },
      () => tend_kilns(factory, wiring, run_number, 0s),
    )

    if is_off { Plant.note("supervisor", "stopped") } else { note_early_stop() }
    news.print()
  }

  :unable_to_start
}

// Looks after the kilns and prints the log, until the task is canceled.
fn tend_kilns(factory: Config, wiring: [Wiring], run_number: Int, disk_wait: Duration) {
  _ = tasks.all(
    keep_time,
    news.keep_printing,
    () => tasks.each_index(
      wiring.size,
      i => watch_sensor(i, factory.kilns[i].name, wiring[i].sensor),
    ),
    () => {
      // The run's number should be saved before a heater sees it, but a hot kiln can't wait long.
      _ = plant_changed.wait_until(disk_wait, () => Plant.are_kilns_saved())
      tasks.each_index(
        wiring.size,
        i => drive_heater(i, factory.kilns[i].name, wiring[i].heater, run_number),
      )
    },
  )
}

// Waits for a signal or a handover.
fn stop_when_told(signals: sockets.SignalQueue) -> Ending {
  claim if result is :clean { cool_and_save returned true }
  claim if result is :handed_over { last Plant.is_handed_over returned true }

  _ = tasks.race(
    () => signals.next(),
    () => plant_changed.wait_until(forever, () => Plant.is_handed_over()),
  )

  if Plant.is_handed_over() { return :handed_over }
  if cool_and_save(signals) { :clean } else { :unclean }
}

// The first signal begins the cooling, which takes as long as the schedules say. A second leaves at
// once, for an operator who is about to start another supervisor or has cut the power by hand.
fn cool_and_save(signals: sockets.SignalQueue) -> Bool {
  claim if result {
    Plant.shut_down called and last Plant.still_on returned names and names.is_empty()
  }

  begin_shutdown()
  if not wait_until_off(signals) {
    note_early_stop()
    return false
  }

  _ = plant_changed.wait_until(last_wait, () => not Plant.needs_save())
  is_saved = Plant.are_kilns_saved()
  Plant.note("supervisor", if is_saved { "stopped" } else { "stopped, with changes unsaved" })
  is_saved
}

fn begin_shutdown() {
  Plant.shut_down()
  if not Plant.still_on().is_empty() {
    Plant.note("supervisor", "will stop when these are off: {Plant.still_on().join(", ")}")
  }
}

// Returns false if a signal comes before every heater has confirmed that it's off.
fn wait_until_off(signals: sockets.SignalQueue) -> Bool {
  while not Plant.still_on().is_empty() {
    if signals.next(wait: poll_interval) is not none { return false }
  }

  true
}

fn note_early_stop() {
  Plant.note("supervisor", "stopped early, and these may be on: {Plant.still_on().join(", ")}")
}

fn keep_time() {
  while tasks.sleep(poll_interval) is :woke { Plant.tick(Clock.monotonic()) }
}

fn watch_sensor(index: Size, kiln: Str, address: settings.Peer) {
  // Its kiln is told just what the sensor last said, or that it failed.
  claim before Plant.sense(told, given, _) {
    told == index
      and if given is some(reading) { last Link.read returned answer and answer == reading }
  }

  var number = 0
  poll(index, kiln, "sensor", address, (edit link) => {
    number += 1
    reading = link.read(number) catch e {
      Plant.sense(index, none, Clock.monotonic())
      fail e
    }

    Plant.sense(index, reading, Clock.monotonic())
  })
}

// A retry is a new command, worked out afresh, since the last one may be out of date by then.
fn drive_heater(index: Size, kiln: Str, address: settings.Peer, run_number: Int) {
  // The heater is sent the command that was just counted for it, and only its answer confirms that.
  claim before Link.send(_, marked, sent) {
    marked >= run_number
      and last Plant.command(asked, _) returned made
      and asked == index
      and made == sent
  }

  claim before Plant.confirm(told, number, watts, _) {
    told == index
      and last Link.send(_, _, sent) returned answer
      and sent.number == number
      and answer == watts
  }

  var mark = RunMark.new(run_number)
  poll(index, kiln, "heater", address, (edit link) => {
    loop {
      command = Plant.command(index, Clock.monotonic())
      watts = link.send(mark.run, command) catch e {
        // A heater that only wants a higher run isn't failing, and is asked again at once.
        seen = link.last_seen else fail e
        if mark.catch_up(command.number, seen, Clock.monotonic(), Clock.now()) { continue }
        fail e
      }

      mark.note_obeyed()
      Plant.note_run(mark.run)
      Plant.confirm(index, command.number, watts, Clock.monotonic())
      return
    }
  })
}

// Has one exchange after another with a device until the task is canceled, and never gives up on
// it. It logs when the device begins to fail, and when it's back, but a kiln that's out of service
// is expected to be silent.
fn poll(
  index: Size,
  kiln: Str,
  device: Str,
  address: settings.Peer,
  exchange: fn(edit Link) fails error.Error,
) {
  var link = Link.new(address), was_failing = false
  loop {
    {
      link.connect()
      exchange(edit link)
      if replace(edit was_failing, false) { Plant.note(kiln, "{device} is back") }
    } catch e {
      link.disconnect()
      if tasks.is_canceled() { return }
      if not was_failing and not Plant.is_withdrawn(index) {
        was_failing = true
        Plant.note(kiln, "{device} is failing: {e}")
      }
    }

    if tasks.sleep(poll_interval) is not :woke { return }
  }
}
