// Ways to bring the kilns to a state that several scenes need, and to check what they did.
import server/scenarios { HostProcess, kill, wait }
import ./commands { becomes, queue, restart, start_supervisor, status, time_in_band, withdraw }
import ./floor { Floor }

pub fn fire_north_to(degrees: F64) {
  expect queue("north").exit_code == 0
  while Floor.oven(0).degrees < degrees { wait(100ms) }
}

// Returns partway through the soak, once the power has settled from the ramp's.
pub fn wait_until_north_is_soaking() {
  expect becomes(2m, "step 2 of 3")
  wait(12s)
  expect status().lines()[0].contains("step 2 of 3") and 10_000 < Floor.oven(0).watts <= 20_000
}

// Queues a firing for each of `kilns`, and returns once north is 40 s into its soak.
pub fn soak_for_40s(kilns: [Str] = ["north"]) -> HostProcess {
  supervisor = start_supervisor()
  for kiln in kilns { expect queue(kiln).exit_code == 0 }
  wait(40s)
  while time_in_band() < 40s { wait(500ms) }
  supervisor
}

// Kills the supervisor, and leaves north's heater at 8 kW for `time`, with its record cleared.
pub fn kill_for(time: Duration) {
  kill()
  Floor.leave_at(0, 8000)
  wait(time)
}

// Starts a supervisor on a heater at 25 kW, with a sensor that keeps showing `degrees`.
pub fn start_on_hot_kiln(degrees: F64, logs_to_file: Bool = false) -> HostProcess {
  Floor.set_watts(0, 25_000)
  Floor.show(0, degrees)
  start_supervisor(logs_to_file)
}

pub fn show_for(time: Duration, degrees: F64) {
  Floor.show(0, degrees)
  wait(time)
}

pub fn set_east(fault: floor.Fault) {
  Floor.set_sensor(2, fault)
  Floor.set_heater(2, fault)
}

// Returns the supervisor that's started once east is withdrawn and its equipment is switched off.
pub fn restart_without_east() -> HostProcess {
  supervisor = start_supervisor()
  expect withdraw("east").exit_code == 0
  set_east(:deaf)
  restart(supervisor, :crash)
}

pub fn was_sent_no_setting() -> Bool { Floor.oven(0).settings.all(setting => setting is none) }

// North kept its 25 kW for the first step's 30 s, and then had the last step's 10 s.
pub fn expect_whole_schedule(since: MonotonicTime) {
  oven = Floor.oven(0)
  expect oven.history == [5000, 0]
  expect oven.changed_at is [lowered, off]
    and 30s <= lowered - since <= 32s
    and 10s <= off - lowered <= 12s
}

pub const switching_off = "north: too hot with a quiet heater, so it's being switched off\n"

pub const resumed = "north: firing 1 resumed at step 2 of 2\n"
