// Talks to one sensor or one heater, by the line protocol in README.md.
import error
import net
import settings
import streams
import tasks
import ./run_mark { Stamp }
import ./supply { Command }
import ./units { Millidegrees, Reading, Watts }

pub const timeout = 2s
const max_line_bytes = 256

type Connection { socket: net.Conn, lines: streams.LineReader }

pub type Link { peer: settings.Peer, connection: Connection? = none }

// A heater's answer didn't confirm its command, but named `seen` as the highest that it has had.
pub data Unconfirmed { seen: Stamp, reason: error.Error }

pub fn Link.new(peer: settings.Peer) -> Link { Link { peer } }

pub fn Link.connect(edit self) {
  if @connection is not none { return }
  socket = net.connect_within(@peer.host, @peer.port, timeout)
  @connection = Connection { socket, lines: streams.LineReader.new_fail_fast(max_line_bytes) }
}

// Call this after any failure, or a late answer would be in the way of the next.
pub fn Link.disconnect(edit self) { @connection = none }

fn Link.ask(edit self, question: Str) -> Text {
  edit connection = @connection else panic("callers connect first")
  tasks.limit_waits(timeout, () => {
    connection.socket.add("{question}\n")
    if not connection.socket.next_line(edit connection.lines) { fail error.other("it hung up") }
    connection.lines.line().utf8_lossy()
  })
}

// Asks a sensor for a reading. The number ties the answer to this question.
pub fn Link.read(edit self, number: Int) -> Reading {
  at = Clock.monotonic()
  answer = @ask("READ {number}")
  temperature = parse_temperature(answer, number) else fail error.other("it answered {answer}")
  Reading { temperature, at }
}

fn parse_temperature(answer: Str, number: Int) -> Millidegrees? {
  degrees = try (try answer.strip_prefix("TEMP {number} ")).to_float()
  Millidegrees.of(try (degrees * 1000.0).round().to_int())
}

// Sends a heater a command, and returns the power that it confirms. `run` is higher each time that
// the supervisor starts, so the heater can tell an earlier run's commands from this one's.
pub fn Link.send(edit self, run: Int, command: Command) -> Watts {
  answer = @ask(match command.order {
    :hold => "HOLD {run} {command.number}"
    :set(watts) => "SET {run} {command.number} {watts}"
  })

  if parse_power(answer, run, command.number) is some(watts) { return watts }
  reason = error.other("it answered {answer}")
  seen = parse_stamp(answer) else fail reason
  fail Unconfirmed { seen, reason }
}

fn parse_stamp(answer: Str) -> Stamp? {
  ["POWER", run, number, _] = answer.split(' ').list() else return none
  Stamp { run: try run.to_int(), number: try number.to_int() }
}

fn parse_power(answer: Str, run: Int, number: Int) -> Watts? {
  Watts.of(try (try answer.strip_prefix("POWER {run} {number} ")).to_int())
}

test parse_temperature {
  "TEMP 7 1012.5", 7  => 1_012_500
  "TEMP 7 -4", 7      => -4000
  "TEMP 6 1012.5", 7  => none
  "TEMP 77 1012.5", 7 => none
  "TEMP 7 NaN", 7     => none
  "TEMP 7 1e300", 7   => none
  "TEMP 7 -300", 7    => none
  "TEMP 7 ", 7        => none
  "FAULT 7", 7        => none
}

test parse_power {
  "POWER 3 7 500", 3, 7   => 500
  "POWER 3 6 500", 3, 7   => none
  "POWER 2 7 500", 3, 7   => none
  "POWER 3 7 -1", 3, 7    => none
  "POWER 3 7 500 W", 3, 7 => none
}

test parse_stamp {
  "POWER 3 7 500" => Stamp { run: 3, number: 7 }
  "POWER 3 7"     => none
  "POWER x 7 500" => none
  "TEMP 3 7 500"  => none
}
