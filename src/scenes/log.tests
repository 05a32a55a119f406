// Output that's unread or stalled holds up no kiln, command or exit.
import server/scenarios { HostProcess, wait, write_file }
import ./helpers/commands { becomes, hand_over, queue, start_supervisor, status }
import ./helpers/floor { Floor, Ovens }
import ./helpers/log_disk { LogDisk, Stall }
import ./helpers/setup { with_steep_program, with_tool, write_soak }
import ./helpers/steps { expect_whole_schedule, fire_north_to, start_on_hot_kiln }

with Floor = Ovens.new(), LogDisk = Stall {}

// The log's lines without their times.
fn logged_events(supervisor: HostProcess) -> List<Text> {
  supervisor.stdout().lines().map(line => copy (line.cut(' ').1 else line))
}

fn expect_north_is_driven_for(time: Duration) {
  for _ in 0..time / 1500ms {
    before = Floor.oven(0).settings.size
    wait(1500ms)
    expect Floor.oven(0).settings.size > before
  }
}

test "the kilns are still looked after when nobody reads the log" with scenarios {
  with_tool(() => {
    Floor.set_watts(0, 10_000)
    start_supervisor().close_output()
    wait(30s)
    expect Floor.oven(0).history == [4000, 0]
  })
}

test "a write to the log that takes a minute holds up no kiln or command, and loses no line"
    with scenarios {
  with_steep_program(() => {
    supervisor = start_supervisor(logs_to_file: true)
    fire_north_to(130.0)
    LogDisk.set_stalled(true)
    asked = Clock.monotonic()
    expect queue("south").exit_code == 0 and Clock.monotonic() - asked < 5s
    expect_north_is_driven_for(1m)
    expect status().contains("firing 2 running")

    LogDisk.set_stalled(false)
    expect becomes(2m, "firing 1 done") and becomes(2m, "firing 2 done")
    expect Floor.oven(0).peak < 165.0
    expect logged_events(supervisor)
        .filter(event => event.contains("firing") or event.contains("finished"))
      == [
        "north: firing 1 waiting",
        "north: firing 1 running",
        "south: firing 2 waiting",
        "south: firing 2 running",
        "north: finished step 1 of 2",
        "south: finished step 1 of 2",
        "north: finished step 2 of 2",
        "north: firing 1 done",
        "south: finished step 2 of 2",
        "south: firing 2 done",
      ]
  })
}

test "a complaint that can't be written keeps no kiln from being cooled" with scenarios {
  with_steep_program(() => {
    write_file("state/firings.json", "\{")
    LogDisk.set_stalled(true)
    started = Clock.monotonic()
    expect start_on_hot_kiln(150.0, logs_to_file: true).wait_for_exit(45s) == 2
    expect_whole_schedule(started)
  })
}

test "a stalled log doesn't put off a handover, or the exit at a second signal" with scenarios {
  is_handover = each(true, false)
  with_steep_program(() => {
    write_soak(resume_within: "30s")
    supervisor = start_supervisor(logs_to_file: true)
    fire_north_to(60.0)
    LogDisk.set_stalled(true)
    if is_handover {
      expect hand_over().exit_code == 0
    } else {
      supervisor.signal(:term)
      wait(2s)
      supervisor.signal(:term)
    }

    expect supervisor.wait_for_exit(2s) == if is_handover { 4 } else { 1 }
  })
}

test "a shutdown cools the kilns while the log is stalled, and then finishes the log"
    with scenarios {
  with_steep_program(() => {
    supervisor = start_supervisor(logs_to_file: true)
    fire_north_to(130.0)
    LogDisk.set_stalled(true)
    supervisor.signal(:term)
    wait(1m)
    expect Floor.oven(0).watts == 0 and Floor.oven(0).peak < 160.0

    LogDisk.set_stalled(false)
    expect supervisor.wait_for_exit(1s) == 0
    expect logged_events(supervisor).last_items(2) == ["north: heater off", "supervisor: stopped"]
  })
}
