// Which firings go on after a restart, from where, and with what power.
import server/scenarios { move_clock, set_disk_fault, start_command, wait }
import /src/firing { Cause }
import ./helpers/commands {
  becomes, cancel, expect_handover, queue, run_line, saved_place, start_supervisor, status,
  time_in_band,
}
import ./helpers/floor { Floor, Ovens }
import ./helpers/log_disk { LogDisk, Stall }
import ./helpers/setup { Factory, configure, ramp_to, with_resumable, write_program, write_soak }
import ./helpers/steps {
  expect_whole_schedule, kill_for, resumed, show_for, soak_for_40s, was_sent_no_setting,
}

with Floor = Ovens.new(), LogDisk = Stall {}

type Delay = late_start | clock_set_back | killed_while_resuming

test "a firing goes on from its place after a crash, at the same power" with scenarios {
  with_resumable(() => {
    _ = soak_for_40s()
    kill_for(15s)
    carried = saved_place().time_in_step
    started = Clock.monotonic()
    supervisor = start_supervisor()
    expect supervisor.stdout().count(resumed) == 1 and 30s <= carried <= 41s
    expect carried - 1s < time_in_band() <= carried + 2s

    while status().contains("firing 1 running\n") { wait(500ms) }
    expect status().contains("firing 1 done") and Floor.oven(0).history.is_empty()
    expect 60s <= carried + (Clock.monotonic() - started) <= 63s
  })
}

test "a ramp is resumed at its setpoint, and not from the kiln's temperature" with scenarios {
  with_resumable(() => {
    Floor.show(0, 48.0)
    supervisor = start_supervisor()
    _ = queue("north")
    while not status().contains("aiming at 60.0 C") { wait(200ms) }
    expect_handover(supervisor)
    Floor.show(0, 70.0)
    next = start_command(run_line)
    wait(500ms)
    expect next.stdout().contains("north: firing 1 resumed at step 1 of 2\n")
    expect status().contains("aiming at 60.0 C, 3s in band; firing 1 running\n")
  })
}

test "the time counted toward a stall is carried over, and the time down isn't" with scenarios {
  with_resumable(() => {
    configure(Factory { ovens: [0], stall_after: "20s" })
    write_program(ramp_to(100), resume_within: "30s")
    Floor.show(0, 90.0)
    supervisor = start_supervisor()
    _ = queue("north")
    while not status().contains("aiming at 100.0 C") { wait(200ms) }
    wait(15s)
    expect_handover(supervisor)
    wait(10s)
    _ = start_supervisor()
    wait(2s)
    expect status().contains("firing 1 running\n")
    wait(2s)
    expect status().contains("firing 1 failed: the kiln stayed out of band for too long\n")
  })
}

test "a firing that has just been resumed outlasts another crash" with scenarios {
  with_resumable(() => {
    _ = soak_for_40s()
    kill_for(20s)
    Floor.set_sensor(0, :deaf)
    _ = start_supervisor()
    Floor.set_sensor(0, :ok)
    wait(2s)
    kill_for(20s)
    expect start_supervisor().stdout().contains(resumed)
  })
}

test "a firing is resumed, heated and timed though the disk is full" with scenarios {
  with_resumable(() => {
    _ = soak_for_40s()
    kill_for(1s)
    set_disk_fault(:full)
    _ = start_supervisor()
    show_for(4s, 96.0)
    expect status().contains("firing 1 running\n") and Floor.oven(0).watts > 8000
    expect becomes(26s, "firing 1 done (not saved)")
  })
}

test "a firing that didn't ask to be resumed fails, and is cooled" with scenarios {
  with_resumable(() => {
    write_soak(resume_within: none)
    _ = soak_for_40s()
    kill_for(15s)
    _ = start_supervisor()
    expect becomes(50s, "off; firing 1 failed: the supervisor stopped unexpectedly")
  })
}

test "a firing that was interrupted for too long fails, and is cooled" with scenarios {
  delay = each(Delay.all)
  with_resumable(() => {
    _ = soak_for_40s()
    kill_for(15s)
    match delay {
      :late_start => wait(16s)
      :clock_set_back => move_clock(-1h)
      :killed_while_resuming => {
        Floor.set_sensor(0, :deaf)
        _ = start_supervisor()
        wait(8s)
        expect status().contains("firing 1 resuming\n")
        kill_for(6s)
        Floor.set_sensor(0, :ok)
      }
    }

    started = Clock.monotonic()
    _ = start_supervisor()
    expect becomes(50s, "off; firing 1 failed: it was interrupted for too long")
    expect_whole_schedule(started)
  })
}

test "the first reading after a restart has to be in band" with scenarios {
  (degrees, outcome) = each(
    (95.0, "running"),
    (105.0, "running"),
    (94.9, "failed: the kiln was out of band after a restart"),
    (105.1, "failed: the kiln was out of band after a restart"),
    (180.1, "failed: the kiln went above its max_celsius"),
  )
  with_resumable(() => {
    _ = soak_for_40s()
    kill_for(15s)
    Floor.show(0, degrees)
    expect start_supervisor().stdout().contains(resumed) == (outcome == "running")
    expect status().contains("firing 1 {outcome}\n")
  })
}

test "a program that would now be refused isn't resumed, but lateness is named first"
    with scenarios {
  (down, cause) =
    each((1s, "it doesn't fit the new config"), (31s, "it was interrupted for too long"))
  with_resumable(() => {
    _ = soak_for_40s()
    kill_for(down)
    configure(Factory { ovens: [0], max_celsius: 104 })
    _ = start_supervisor()
    expect status().contains("firing 1 failed: {cause}\n")
  })
}

test "under a lower cap, the firing that started first is the one that's resumed" with scenarios {
  with_resumable(() => {
    _ = soak_for_40s(["north", "south", "east"])
    kill_for(1s)
    Floor.leave_at(1, 8000)
    configure(Factory { ovens: [1, 0, 2], cap: 50_000 })
    Floor.set_sensor(0, :deaf)
    supervisor = start_supervisor()
    Floor.set_sensor(0, :ok)
    wait(8s)
    expect supervisor.stdout().contains(resumed) and Floor.oven(0).history.is_empty()
    expect status().contains("firing 2 failed: it doesn't fit the new config\n")
  })
}

test "a cancel, a shutdown or a lost heater fails a resuming firing as usual" with scenarios {
  cause = each(Cause.canceled, :shut_down, :heater_lost)
  with_resumable(() => {
    _ = soak_for_40s()
    kill_for(1s)
    Floor.set_heater(0, :mute)
    supervisor = start_supervisor()
    wait(27s)
    expect status().contains("firing 1 resuming\n") and time_in_band() <= 40s
    if cause is :canceled { _ = cancel("north") }
    if cause is :shut_down { supervisor.signal(:term) }
    wait(2s)
    expect status().contains("firing 1 failed: {cause.message}\n") and was_sent_no_setting()
  })
}

test "a resuming firing keeps its power and its reserve until its sensor is lost" with scenarios {
  with_resumable(() => {
    _ = soak_for_40s(["north", "south", "east"])
    kill_for(1s)
    Floor.leave_at(1, 8000)
    Floor.set_sensor(0, :deaf)
    started = Clock.monotonic()
    expect start_supervisor().stdout().contains("south: firing 2 resumed at step 2 of 2\n")
    Floor.show(1, 106.0)  // so that south's soak outlasts north's wait
    wait(27s)
    expect status().contains("firing 1 resuming\n") and status().contains("firing 3 waiting\n")
    expect was_sent_no_setting()

    wait(3s)
    expect status().contains("firing 1 failed: the sensor was lost\n")
    expect status().contains("firing 3 running\n")
    Floor.set_sensor(0, :ok)
    for degrees in [100.0, 110.0, 120.0] { show_for(15s, degrees) }
    expect_whole_schedule(started + 30s)
  })
}

test "a resumed firing doesn't dip for another kiln's heater that hasn't answered" with scenarios {
  with_resumable(() => {
    _ = soak_for_40s(["south", "north"])
    kill_for(1s)
    for index in each(1, 2)..3 { Floor.set_heater(index, :deaf) }
    supervisor = start_supervisor()
    wait(15s)
    expect supervisor.stdout().contains("north: firing 2 resumed")
    expect Floor.oven(0).history.is_empty()
  })
}
