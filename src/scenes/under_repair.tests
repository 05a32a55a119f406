// A kiln that's out of service holds nothing up, but is still protected if it's found on.
import server/scenarios { HostProcess, wait }
import ./helpers/commands {
  becomes, east_line, queue, reinstate, restart, shut_down, start_supervisor, status, total,
  withdraw,
}
import ./helpers/floor { Floor, Ovens }
import ./helpers/log_disk { LogDisk, Stall }
import ./helpers/setup { with_cold_kilns }
import ./helpers/steps { restart_without_east, set_east }

with Floor = Ovens.new(), LogDisk = Stall {}

const still_warming = "east: still warming, so this cooling step ends early\n"

// East is under repair, and its sensor has been silent for longer than `lost_after`.
fn restart_in_a_long_repair() -> HostProcess {
  supervisor = restart_without_east()
  wait(33s)
  supervisor
}

fn switch_east_heater_on(fault: floor.Fault) {
  Floor.set_watts(2, 30_000)
  Floor.set_heater(2, fault)
}

test "a kiln under repair takes no share of the cap, and holds up no shutdown" with scenarios {
  with_cold_kilns(() => {
    supervisor = restart_without_east()
    expect east_line() == "east: out of service" and total() == "total: 0 W of 70000 W"
    for kiln in ["north", "south"] { _ = queue(kiln) }
    wait(2s)
    expect status().count("running") == 2
    expect becomes(3m, "firing 1 done") and becomes(4s, "firing 2 done")
    shut_down(supervisor)
    expect Floor.oven(0).watts == 0 and Floor.oven(1).watts == 0
    expect not supervisor.stdout().contains("east")
  })
}

test "firings go on rising across a handover, beside a kiln under repair" with scenarios {
  with_cold_kilns(() => {
    first = start_supervisor()
    for kiln in ["north", "south"] { _ = queue(kiln) }
    wait(20s)
    _ = withdraw("east")
    set_east(:deaf)
    expect restart(first, :handover).stdout().count("resumed at step 1 of 2") == 2
    wait(25s)
    expect status().count("step 2 of 2") == 2
    expect becomes(2m, "firing 1 done") and becomes(4s, "firing 2 done")
  })
}

test "withdrawing a silent kiln starts the firing or ends the shutdown that it held up"
    with scenarios {
  with_cold_kilns(() => {
    first = start_supervisor()
    set_east(:deaf)
    second = restart(first, :crash)
    for kiln in ["north", "south"] { _ = queue(kiln) }
    wait(10s)
    expect status().contains("firing 2 waiting")
    if each(true, false) {
      expect withdraw("east").exit_code == 0 and becomes(4s, "firing 2 running")
    } else {
      second.signal(:term)
      expect second.wait_for_exit(2m) is none
      expect withdraw("east").exit_code == 0 and second.wait_for_exit(2s) == 0
    }
  })
}

test "a withdrawn kiln's silence is logged only once it's reinstated" with scenarios {
  with_cold_kilns(() => {
    supervisor = start_supervisor()
    _ = withdraw("east")
    for fault in [floor.Fault.deaf, :ok, :garbled, :deaf] {
      set_east(fault)
      wait(40s)
    }

    Floor.set_heater(2, :ok)
    wait(5s)
    expect supervisor.stdout().ends_with("east: out of service\n")
    _ = reinstate("east")
    set_east(:deaf)
    wait(10s)
    for device in ["sensor", "heater"] {
      expect supervisor.stdout().count("east: {device} is failing") == 1
    }
  })
}

test "a withdrawn heater that's found on is counted, cooled and waited for" with scenarios {
  with_cold_kilns(() => {
    supervisor = restart_without_east()
    Floor.set_watts(2, 25_000)
    Floor.show(2, 150.0)
    set_east(:ok)
    wait(4s)
    expect withdraw("east").exit_code == 0 and total() == "total: 25000 W of 70000 W"
    shut_down(supervisor)
    expect Floor.oven(2).history == [5000, 0]
  })
}

test "a withdrawn heater that went silent while on still counts after a restart" with scenarios {
  with_cold_kilns(() => {
    first = start_supervisor()
    _ = withdraw("east")
    Floor.set_watts(2, 25_000)
    wait(2s)
    set_east(:deaf)
    second = restart(first, :crash)
    expect withdraw("east").exit_code == 0 and total() == "total: 40000 W of 70000 W"
    second.signal(:term)
    expect second.wait_for_exit(2m) is none
  })
}

test "a withdrawn kiln that's too hot with a quiet heater is switched off" with scenarios {
  with_cold_kilns(() => {
    _ = restart_without_east()
    Floor.set_watts(2, 25_000)
    Floor.show(2, 181.0)
    Floor.set_sensor(2, :ok)
    Floor.set_heater(2, :mute)
    wait(10s)
    expect Floor.oven(2).history == [0]
  })
}

test "after a restart in a repair, a sensor that's back ends the steps that warm its kiln"
    with scenarios {
  with_cold_kilns(() => {
    supervisor = restart_in_a_long_repair()
    Floor.set_sensor(2, :ok)
    wait(10s)
    switch_east_heater_on(:ok)
    wait(1m)
    expect Floor.oven(2).peak < 70.0 and Floor.oven(2).history == [5000, 0]
    expect supervisor.stdout().count(still_warming) == 2
  })
}

test "after a restart in a repair, a sensor that's back gets a quiet heater switched off"
    with scenarios {
  with_cold_kilns(() => {
    supervisor = restart_in_a_long_repair()
    Floor.set_sensor(2, :ok)
    wait(10s)
    switch_east_heater_on(:mute)
    wait(1m)
    expect 180.0 < Floor.oven(2).peak < 200.0 and Floor.oven(2).history == [0]
    expect supervisor.stdout().count("east: too hot with a quiet heater") == 1
  })
}

test "after a restart in a repair, a heater that's on before its sensor is cooled by time alone"
    with scenarios {
  with_cold_kilns(() => {
    supervisor = restart_in_a_long_repair()
    switch_east_heater_on(:ok)
    switched_on = Clock.monotonic()
    wait(5s)
    Floor.set_sensor(2, :ok)
    wait(1m)
    expect Floor.oven(2).history == [5000, 0] and not supervisor.stdout().contains(still_warming)
    expect Floor.oven(2).changed_at is [lowered, off]
      and 30s <= lowered - switched_on <= 35s
      and 10s <= off - lowered <= 12s
  })
}
