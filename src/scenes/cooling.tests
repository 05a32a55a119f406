// A kiln's way down its cooling schedule, and the steps that end early because they warm it.
import server/scenarios { HostProcess, kill, wait }
import ./helpers/commands { becomes, cancel, queue, start_supervisor, status }
import ./helpers/floor { Floor, Ovens }
import ./helpers/log_disk { LogDisk, Stall }
import ./helpers/setup { with_hot_kiln, with_tool }
import ./helpers/steps {
  expect_whole_schedule, fire_north_to, show_for, start_on_hot_kiln, switching_off,
  wait_until_north_is_soaking,
}

with Floor = Ovens.new(), LogDisk = Stall {}

// North left its firing's power early, had the whole of the last step, and stayed under `degrees`.
fn expect_one_early_end(supervisor: HostProcess, degrees: F64) {
  oven = Floor.oven(0)
  expect oven.peak < degrees
  expect oven.history.last_items(3) is [last_firing_power, 5000, 0] and last_firing_power > 20_000
  expect oven.changed_at.last_items(2) is [lowered, off] and 10s <= off - lowered <= 12s
  expect supervisor.stdout().count("north: still warming, so this cooling step ends early\n") == 1
}

table Interruption | outcome: Str {
  cancel           | "it was canceled"
  shutdown         | "the supervisor was shut down"
  crash            | "the supervisor stopped unexpectedly"
}

test "heaters that are found on are stepped down" with scenarios {
  with_tool(() => {
    Floor.set_watts(0, 30_000)
    Floor.set_watts(1, 9000)
    supervisor = start_supervisor()
    wait(45s)
    expect Floor.oven(0).history == [20_000, 10_000, 4000, 0]
    expect Floor.oven(1).history == [4000, 0]
    expect supervisor.stdout().contains("north: cooling at 10000 W")
  })
}

test "a failing heater is retried, and holds up no other kiln" with scenarios {
  fault = each(floor.Fault.deaf, :mute, :late, :garbled)
  with_tool(() => {
    for index in 0..2 { Floor.set_watts(index, 10_000) }
    Floor.set_heater(0, fault)
    supervisor = start_supervisor()
    wait(40s)
    expect Floor.oven(0).watts == 10_000 and Floor.oven(1).watts == 0
    expect supervisor.stdout().count("north: heater is failing") == 1
    expect not supervisor.stdout().contains("\u{1b}")

    Floor.set_heater(0, :ok)
    wait(30s)
    expect Floor.oven(0).history == [4000, 0]
    expect supervisor.stdout().contains("north: heater is back")
  })
}

test "a sensor that's lost in a soak cools its kiln, and the other firing goes on" with scenarios {
  fault = each(floor.Fault.deaf, :late, :garbled)
  with_tool(() => {
    _ = start_supervisor()
    for kiln in ["north", "south"] { _ = queue(kiln) }
    wait_until_north_is_soaking()
    Floor.set_sensor(0, fault)
    wait(6s)
    changes = Floor.oven(0).history.size
    wait(80s)
    expect Floor.oven(0).history[changes..] == [10_000, 4000, 0]
    expect status().contains("north: no reading, 0 W, off; firing 1 failed: the sensor was lost")
    expect status().contains("firing 2 done")
  })
}

test "a heater that answers is cooled by its schedule, even above the maximum" with scenarios {
  with_hot_kiln(() => {
    started = Clock.monotonic()
    supervisor = start_on_hot_kiln(each(178.0, 181.0))
    show_for(1m, 180.1)
    expect_whole_schedule(started)
    expect not supervisor.stdout().contains(switching_off)
  })
}

test "a firing that's done on a steep ramp isn't heated past its maximum" with scenarios {
  with_hot_kiln(() => {
    supervisor = start_supervisor()
    _ = queue("north")
    expect becomes(2m, "off; firing 1 done")
    expect_one_early_end(supervisor, 180.0)
  })
}

test "a heater that hangs up after each answer is turned down, as well as up" with scenarios {
  with_hot_kiln(() => {
    Floor.set_heater(0, :curt)
    _ = start_supervisor()
    _ = queue("north")
    expect becomes(2m, "off; firing 1 done")
    expect Floor.oven(0).history.last_items(2) == [5000, 0] and Floor.oven(0).peak < 180.0
  })
}

test "a steep ramp that's cut short doesn't go on heating the kiln" with scenarios {
  interruption = each(Interruption.all)
  with_hot_kiln(() => {
    var supervisor = start_supervisor()
    fire_north_to(130.0)
    match interruption {
      :cancel => expect cancel("north").exit_code == 0
      :shutdown => supervisor.signal(:term)
      :crash => {
        kill()
        supervisor = start_supervisor()
      }
    }

    wait(1m)
    expect supervisor.stdout().contains("firing 1 failed: {interruption.outcome}")
    expect_one_early_end(supervisor, 165.0)
  })
}
