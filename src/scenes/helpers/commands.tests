// The operator's commands, and ways to read what they answer.
import json
import time
import server/scenarios {
  CommandResult, HostProcess, kill, read_file, run_command, start_command, wait,
}
import /src/ledger { Ledger }
import /src/place { Place }

pub const run_line = "run --config factory.json --state state"

// Returns once it has had time to hear from the equipment. `LogDisk` can stall a log in a file.
pub fn start_supervisor(logs_to_file: Bool = false) -> HostProcess {
  process = start_command(run_line, program: if logs_to_file { "logged" } else { "main" })
  wait(2s)
  process
}

pub fn queue(kiln: Str) -> CommandResult {
  run_command("queue {kiln} --program tiles.json --state state")
}

pub fn cancel(kiln: Str) -> CommandResult { run_command("cancel {kiln} --state state") }

pub fn withdraw(kiln: Str) -> CommandResult { run_command("withdraw {kiln} --state state") }

pub fn reinstate(kiln: Str) -> CommandResult { run_command("reinstate {kiln} --state state") }

pub fn hand_over() -> CommandResult { run_command("handover --state state") }

pub fn refusal(reason: Str) -> CommandResult {
  CommandResult { exit_code: 1, stderr: "kilns: {reason}\n" }
}

pub fn expect_failure(result: CommandResult, exit_code: Int, message: Str) {
  expect result.exit_code == exit_code and result.stdout == "" and result.stderr.contains(message)
}

pub fn status() -> Text { run_command("status --state state").stdout }

pub fn becomes(time: Duration, text: Str) -> Bool {
  for _ in 0..time / 2s {
    if status().contains(text) { return true }
    wait(2s)
  }

  false
}

pub fn east_line() -> Text { status().lines()[2] }

pub fn total() -> Text { status().lines()[3] }

// How long `status` says that north has been in its step.
pub fn time_in_band() -> Duration {
  shown = copy (status().lines()[0].cut_text(" in band").0.cut_last(' ').1 else "")
  time.parse_duration(shown) else panic("north is firing")
}

pub fn shut_down(supervisor: HostProcess) {
  supervisor.signal(:term)
  expect supervisor.wait_for_exit(1m) == 0
}

pub fn expect_handover(supervisor: HostProcess) {
  expect hand_over() == CommandResult { stdout: "handed over\n" }
  expect supervisor.wait_for_exit(100ms) == 4
  expect supervisor.stdout().ends_with("supervisor: handed over\n")
}

pub type Restart = crash | shutdown | handover

pub fn restart(supervisor: HostProcess, how: Restart) -> HostProcess {
  match how {
    :crash => kill()
    :shutdown => shut_down(supervisor)
    :handover => expect_handover(supervisor)
  }

  start_supervisor()
}

pub fn saved_ledger() -> Ledger {
  text = read_file("state/firings.json") else panic("the firings were saved")
  json.decode_saved<Ledger>(text) catch e { panic("{e}") }
}

pub fn saved_place() -> Place {
  saved = saved_ledger()
  saved.places.get("north") else panic("north has a place")
}
