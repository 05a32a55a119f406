// Queueing and canceling firings, the cap that they share, and when one is done.
import tasks
import server/scenarios { CommandResult, run_command, wait, write_file }
import ./helpers/commands { becomes, cancel, queue, refusal, run_line, start_supervisor, status }
import ./helpers/floor { Floor, Ovens }
import ./helpers/log_disk { LogDisk, Stall }
import ./helpers/setup {
  Factory, configure, demo_program, ramp_to, soak_at, with_hot_kiln, with_tool, write_program,
}
import ./helpers/steps { show_for }

with Floor = Ovens.new(), LogDisk = Stall {}

// Fires `steps` with a sensor that keeps showing 75 degrees, till the first setpoint has arrived.
fn fire_from_75(steps: Str) {
  write_program(steps)
  Floor.show(0, 75.0)
  _ = start_supervisor()
  expect queue("north").exit_code == 0
  wait(7s)
}

test "three firings that are queued at once are all done, under a cap that suits two"
    with scenarios {
  with_tool(() => {
    supervisor = start_supervisor()
    names = ["north", "south", "east"]
    expect tasks.map_index(3, i => queue(names[i])).all(result => result.exit_code == 0)
    wait(10s)
    expect status().count("running") == 2 and status().count("waiting") == 1

    wait(5m)
    expect status().count(" done") == 3 and status().ends_with("total: 0 W of 70000 W\n")
    for index in 0..3 { expect Floor.oven(index).time_in_band >= 20s }
    expect supervisor.stdout().contains("east: finished step 2 of 3")
  })
}

test "a heater that acts late never takes the total over the cap" with scenarios {
  with_tool(() => {
    _ = start_supervisor()
    for kiln in ["north", "south", "east"] { _ = queue(kiln) }
    for _ in 0..6 {
      wait(6s)
      Floor.set_heater(0, :late)
      wait(4s)
      Floor.set_heater(0, :ok)
    }

    expect becomes(5m, "firing 3 done")
  })
}

test "of two operators who queue for one kiln at once, one is refused" with scenarios {
  with_tool(() => {
    _ = start_supervisor()
    results = simulate(only: [], () => tasks.map_index(2, _ => queue("north")))
    expect results.has(CommandResult { stdout: "firing 1 is queued for north\n" })
    expect results.has(refusal("the kiln has a firing already"))
  })
}

test "a canceled firing is cooled, and the kiln can then be loaded again" with scenarios {
  with_tool(() => {
    _ = start_supervisor()
    _ = queue("north")
    wait(30s)
    expect cancel("north").stdout == "north's firing is canceled\n"
    expect queue("north").stderr.contains("hasn't confirmed that it's off")
    expect becomes(1m, "off; firing 1 failed: it was canceled")
    expect Floor.oven(0).history.last_items(3) == [10_000, 4000, 0]
    expect queue("north").stdout == "firing 2 is queued for north\n"
  })
}

test "each kind of mistake has its exit code" with scenarios {
  with_tool(() => {
    expect run_command("status --state state").exit_code == 3
    _ = start_supervisor()
    expect run_command(run_line)
      == CommandResult { exit_code: 2, stderr: "kilns: another supervisor is running\n" }
    expect queue("west") == refusal("there's no kiln of that name")
    expect cancel("north") == refusal("the kiln has no firing to cancel")
    expect run_command("queue north").exit_code == 2
    write_file("tiles.json", demo_program.replace("per_hour", "per_hr"))
    expect queue("north").exit_code == 2
  })
}

test "a firing isn't done until it's within 2 degrees of its top" with scenarios {
  with_hot_kiln(() => {
    fire_from_75(ramp_to(90))
    expect status().contains("aiming at 90.0 C, 4s in band; firing 1 running")
    show_for(5s, 87.9)
    expect status().contains("aiming at 90.0 C, 4s in band; firing 1 running")
    show_for(2s, 88.0)
    expect status().contains("firing 1 done")
  })
}

test "a firing that never reaches its peak fails as out of band" with scenarios {
  with_hot_kiln(() => {
    configure(Factory { ovens: [0], stall_after: "20s" })
    fire_from_75(ramp_to(90))
    wait(17s)
    expect status().contains("firing 1 running")
    wait(3s)
    expect status().contains("firing 1 failed: the kiln stayed out of band for too long")
  })
}

test "a ramp waits for the kiln only if it's a peak" with scenarios {
  soak = soak_at(90, "10s")
  (steps, outcome) = each(
    ("{ramp_to(90)}, {ramp_to(70)}", "step 1 of 2"),
    ("{ramp_to(90)}, {ramp_to(90)}", "step 1 of 2"),
    ("{ramp_to(90)}, {soak}", "step 2 of 2"),
    ("{ramp_to(90)}, {ramp_to(94)}", "step 2 of 2"),
    (ramp_to(60), "firing 1 done"),
  )
  with_hot_kiln(() => {
    fire_from_75(steps)
    expect status().contains(outcome)
    wait(1m)
    expect status().contains(outcome)
  })
}
