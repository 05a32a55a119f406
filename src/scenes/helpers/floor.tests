// Plays the three kilns of demo/factory.json on a scene's network. The cap is checked here, at each
// command, against what the heaters really draw.
import net
import streams
import tasks

// A `deaf` device ignores what it's sent, and a `mute` one acts on it but doesn't answer. A `late`
// heater acts on each command after ten seconds, when the supervisor has long given up on it. A
// `curt` device hangs up after each answer, so every other command is lost.
pub type Fault = ok | deaf | mute | late | garbled | curt

// It holds 200 degrees on 18 kW.
pub data Oven {
  degrees: F64 = 20.0,
  peak: F64 = 20.0,
  shown: F64? = none,  // what its sensor says, in place of the truth
  wobble: F64 = 0.0,   // what its sensor adds to every other reading
  watts: Int = 0,
  newest_command: (Int, Int) = (0, 0),
  sensor: Fault = :ok,
  heater: Fault = :ok,
  time_in_band: Duration = 0s,           // within 5 degrees of 200
  history: List<Int> = [],               // each power that it has been at
  changed_at: List<MonotonicTime> = [],  // when each of those began
  settings: List<Int?> = [],             // what each command set, with none for a HOLD
}

pub type Ovens { ovens: List<Oven> = List.filled(3, Oven {}), updated: MonotonicTime? = none }

pub shared port Floor = Ovens {
  oven,
  set_sensor,
  set_heater,
  set_watts,
  set_degrees,
  leave_at,
  show,
  set_wobble,
  answer,
}

pub fn Ovens.new() -> Ovens { Ovens {} }

pub fn Ovens.oven(self, index: Int) -> Oven { @ovens[index] }

pub fn Ovens.set_sensor(edit self, index: Int, fault: Fault) { @ovens[index].sensor = fault }

pub fn Ovens.set_heater(edit self, index: Int, fault: Fault) { @ovens[index].heater = fault }

pub fn Ovens.set_watts(edit self, index: Int, watts: Int) {
  @catch_up(Clock.monotonic())
  @ovens[index].watts = watts
}

pub fn Ovens.set_degrees(edit self, index: Int, degrees: F64) {
  @catch_up(Clock.monotonic())
  @ovens[index].degrees = degrees
}

// Sets a heater's power, and forgets what it has been sent.
pub fn Ovens.leave_at(edit self, index: Int, watts: Int) {
  @ovens[index] = Oven { ..@ovens[index], watts, history: [], changed_at: [], settings: [] }
}

pub fn Ovens.show(edit self, index: Int, degrees: F64) { @ovens[index].shown = degrees }

pub fn Ovens.set_wobble(edit self, index: Int, degrees: F64) { @ovens[index].wobble = degrees }

fn Ovens.catch_up(edit self, now: MonotonicTime) {
  elapsed = now - (@updated else now)
  @updated = now
  for edit oven in @ovens {
    settled = 20.0 + F64(oven.watts) / 100.0
    oven.degrees = settled + (oven.degrees - settled) * (-elapsed.float_seconds() / 30.0).exp()
    oven.peak = max(oven.peak, oven.degrees)
    if 195.0 <= oven.degrees <= 205.0 { oven.time_in_band += elapsed }
  }
}

fn number(word: Str) -> Int {
  word.to_int() else panic("the supervisor sent {word} for a number")
}

pub fn Ovens.answer(edit self, index: Int, line: Str) -> Text {
  @catch_up(Clock.monotonic())
  edit oven = @ovens[index]
  words = line.words().list()
  if words is ["READ", id] {
    error = if number(id) % 2 == 0 { oven.wobble } else { 0.0 }
    return "TEMP {id} {((oven.shown else oven.degrees) + error).to_fixed(1)}"
  }

  oven.settings.push(words.get(3).map(watts => number(watts)))
  id = (number(words[1]), number(words[2]))
  if id > oven.newest_command {
    oven.newest_command = id
    if words is ["SET", _, _, watts] and number(watts) != oven.watts {
      oven.watts = number(watts)
      oven.history.push(oven.watts)
      oven.changed_at.push(Clock.monotonic())
    }
  }

  reply = "POWER {oven.newest_command.0} {oven.newest_command.1} {oven.watts}"
  expect oven.watts <= 40_000
  expect @ovens.sum(each_oven => each_oven.watts) <= 70_000
  reply
}

fn talk(device: Int, client: net.Conn) {
  index = device / 2
  var lines = streams.LineReader.new(256)
  while client.next_line(edit lines) {
    oven = Floor.oven(index)
    fault = if device % 2 == 0 { oven.sensor } else { oven.heater }
    if fault is :deaf { continue }
    if fault is :late and tasks.sleep(10s) is not :woke { return }
    reply = Floor.answer(index, lines.line().utf8_lossy())
    if fault is not :mute {
      client.add(if fault is :garbled { "\u{1b}?\n" } else { "{reply}\n" })
    }

    if fault is :curt { return }
  }
}

pub fn serve() {
  tasks.each_index(6, device => {
    port = net.Port.of(7001 + device) else panic("it's a port")
    listener = net.listen("127.0.0.1", port) catch e { panic("{e}") }
    tasks.workers(
      () => listener.next_client(),
      client => {
        talk(device, client) catch _ {}
      },
    )
  })
}
