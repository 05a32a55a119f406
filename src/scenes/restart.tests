// A start keeps the saved firings, and cools the kilns whose firings it doesn't resume.
import server/scenarios {
  kill, move_clock, power_loss, run_command, set_disk_fault, wait, write_file,
}
import ./helpers/commands { becomes, cancel, queue, run_line, start_supervisor, status }
import ./helpers/floor { Floor, Ovens }
import ./helpers/log_disk { LogDisk, Stall }
import ./helpers/setup {
  Factory, configure, program_of, ramp_to, with_cold_kilns, with_resumable, with_tool,
}
import ./helpers/steps {
  expect_whole_schedule, kill_for, soak_for_40s, start_on_hot_kiln, wait_until_north_is_soaking,
}

with Floor = Ovens.new(), LogDisk = Stall {}

test "after a power cut a started firing is cooled, and a waiting one is fired" with scenarios {
  with_tool(() => {
    _ = start_supervisor()
    for kiln in ["north", "south", "east"] { _ = queue(kiln) }
    wait_until_north_is_soaking()
    power_loss()
    changes = Floor.oven(0).history.size
    move_clock(-24h)

    _ = start_supervisor()
    expect becomes(5m, "firing 3 done")
    expect Floor.oven(0).history[changes..] == [10_000, 4000, 0]
    expect status().count("failed: the supervisor stopped unexpectedly") == 2
    expect queue("north").stdout == "firing 4 is queued for north\n"
  })
}

test "a firing that was saved as canceled or done stays so, and is cooled" with scenarios {
  outcome = each("done", "failed: it was canceled")
  with_resumable(() => {
    _ = soak_for_40s()
    if outcome == "done" { wait(22s) } else { _ = cancel("north") }
    kill_for(1s)
    started = Clock.monotonic()
    _ = start_supervisor()
    expect becomes(50s, "off; firing 1 {outcome}\n")
    expect_whole_schedule(started)
  })
}

test "a firing that the last release saved as running fails as it did" with scenarios {
  with_resumable(() => {
    firing = "\{\"id\":1,\"program\":{program_of(ramp_to(150))},\"status\":\"running\"}"
    write_file("state/firings.json", "\{\"run\":5,\"next_id\":2,\"firings\":\{\"north\":{firing}}}")
    _ = start_on_hot_kiln(100.0)
    expect becomes(50s, "off; firing 1 failed: the supervisor stopped unexpectedly")
  })
}

// Written by the built program, at a handover.
const saved_firings: [u8] = embed "helpers/saved_firings.json"

test "firings, places and marks that an earlier release saved are all taken up" with scenarios {
  with_cold_kilns(() => {
    write_file("state/firings.json", saved_firings)
    Floor.set_sensor(0, :deaf)
    Floor.set_heater(2, :deaf)
    _ = start_supervisor()
    expect status().lines() == [
      "north: no reading, 0 W, step 2 of 2, aiming at 25.0 C, 8s in band; firing 1 resuming",
      "south: 20.0 C, 0 W, off; firing 2 waiting",
      "east: out of service; firing 3 failed: it was canceled",
      "total: 0 W of 70000 W",
    ]
  })
}

test "a restart checks the saved firings against the new config" with scenarios {
  with_tool(() => {
    Floor.set_sensor(0, :deaf)
    _ = start_supervisor()
    _ = queue("north")
    kill()

    configure(Factory { names: ["west", "south", "east"], max_celsius: 1300 })
    renamed = run_command(run_line)
    expect renamed.exit_code == 2 and renamed.stderr.contains("no kiln north")

    configure(Factory { max_celsius: 150 })
    _ = start_supervisor()
    expect status().contains("firing 1 failed: it doesn't fit the new config")
  })
}

test "a restart on a full disk still cools the kilns" with scenarios {
  with_tool(() => {
    _ = start_supervisor()
    kill()
    Floor.set_watts(0, 10_000)
    set_disk_fault(:full)
    supervisor = start_supervisor()
    wait(30s)
    expect Floor.oven(0).history == [4000, 0] and supervisor.stdout().contains("can't save")
  })
}

test "a restart still cools the kilns if the disk hangs in its first save" with scenarios {
  with_tool(() => {
    _ = start_supervisor()
    kill()
    Floor.set_watts(0, 10_000)

    // The slow sync gives the test time to hang the disk once the firings have been read.
    set_disk_fault(:slow(3s))
    _ = start_supervisor()
    set_disk_fault(:stalled("state"))
    wait(40s)
    expect Floor.oven(0).history == [4000, 0]
  })
}
