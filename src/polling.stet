// The tasks that tell the supervisor what the equipment says and what the time is. Each sensor and
// each heater has its own, so one that has gone quiet delays nothing else.
import error
import settings
import tasks
import ./equipment { Link, Unconfirmed }
import ./plant { Plant }
import ./run_mark { RunMark }

const poll_interval = 1s

pub fn keep_time() {
  while tasks.sleep(poll_interval) is :woke { Plant.tick(Clock.monotonic()) }
}

pub fn watch_sensor(index: Size, kiln: Str, address: settings.Peer) {
  // Its kiln is told just what the sensor last said, or that it failed.
  claim before Plant.sense(told, given, _) {
    told == index
      and if given is some(reading) { last Link.read returned answer and answer == reading }
  }

  var number = 0
  poll(index, kiln, "sensor", address, (edit link) => {
    number += 1
    reading = link.read(number) catch e {
      Plant.sense(index, none, Clock.monotonic())
      fail e
    }

    Plant.sense(index, reading, Clock.monotonic())
  })
}

// A retry is a new command, worked out afresh, since the last one may be out of date by then.
pub fn drive_heater(index: Size, kiln: Str, address: settings.Peer, run_number: Int) {
  // The heater is sent the command that was just counted for it, and only its answer confirms that.
  claim before Link.send(_, marked, sent) {
    marked >= run_number
      and last Plant.command(asked, _) returned made
      and asked == index
      and made == sent
  }

  claim before Plant.confirm(told, number, watts, _) {
    told == index
      and last Link.send(_, _, sent) returned answer
      and sent.number == number
      and answer == watts
  }

  var mark = RunMark.new(run_number)
  poll(index, kiln, "heater", address, (edit link) => {
    loop {
      command = Plant.command(index, Clock.monotonic())
      watts = link.send(mark.run, command) catch Unconfirmed(e) {
        // A heater that only wants a higher run isn't failing, and is asked again at once.
        if mark.catch_up(command.number, e.seen, Clock.monotonic(), Clock.now()) { continue }
        fail e.reason
      }

      mark.note_obeyed()
      Plant.note_run(mark.run)
      Plant.confirm(index, command.number, watts, Clock.monotonic())
      return
    }
  })
}

// Has one exchange after another with a device until the task is canceled, and never gives up on
// it. It logs when the device begins to fail, and when it's back, but a kiln that's out of service
// is expected to be silent.
fn poll(
  index: Size,
  kiln: Str,
  device: Str,
  address: settings.Peer,
  exchange: fn(edit Link) fails error.Error,
) {
  var link = Link.new(address), was_failing = false
  loop {
    {
      link.connect()
      exchange(edit link)
      if replace(edit was_failing, false) { Plant.note(kiln, "{device} is back") }
    } catch e {
      link.disconnect()
      if tasks.is_canceled() { return }
      if not was_failing and not Plant.is_withdrawn(index) {
        was_failing = true
        Plant.note(kiln, "{device} is failing: {e}")
      }
    }

    if tasks.sleep(poll_interval) is not :woke { return }
  }
}
