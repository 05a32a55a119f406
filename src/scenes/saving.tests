// What's saved and when, and what goes on while the disk fails.
import server/scenarios { DiskFault, kill, power_loss, set_disk_fault, wait }
import ./helpers/commands {
  becomes, cancel, queue, saved_place, start_supervisor, status, time_in_band,
}
import ./helpers/floor { Floor, Ovens }
import ./helpers/log_disk { LogDisk, Stall }
import ./helpers/setup { with_hot_kiln, with_resumable, with_tool }
import ./helpers/steps { show_for }

with Floor = Ovens.new(), LogDisk = Stall {}

test "whatever fails, an accepted firing isn't forgotten, and none is fired twice" with scenarios {
  set_time_limit(120s)
  with_tool(() => {
    _ = start_supervisor()
    was_accepted = simulate(() => {
      result = queue("north")
      wait(4s)
      result.exit_code == 0
    })

    power_loss()
    was_heated = not Floor.oven(0).history.is_empty()
    _ = start_supervisor()
    if was_accepted { expect status().contains("firing 1") }
    if was_heated { expect status().contains("firing 1 failed") }
  })
}

test "on a bad disk, hot kilns are looked after and no firing starts" with scenarios {
  fault: DiskFault = each(:full, :stalled("state"))
  with_tool(() => {
    _ = start_supervisor()
    _ = queue("north")
    wait(4s)
    set_disk_fault(fault)
    expect queue("south").stderr
      == "kilns: firing 2 is queued for south, but that isn't saved yet\n"
    expect becomes(4m, "off; firing 1 done")
    expect Floor.oven(1).history.is_empty()

    set_disk_fault(:ok)
    expect becomes(10s, "firing 2 running")
  })
}

test "status says that a cancel isn't saved, until it is" with scenarios {
  fault: DiskFault = each(:full, :stalled("state"))
  with_hot_kiln(() => {
    Floor.set_sensor(0, :deaf)
    _ = start_supervisor()
    _ = queue("north")
    set_disk_fault(fault)
    expect cancel("north").exit_code == 3
    canceled = "north: no reading, 0 W, off; firing 1 failed: it was canceled"
    expect status().lines()[0] == "{canceled} (not saved)"

    set_disk_fault(:ok)
    wait(2s)
    expect status().lines()[0] == canceled
  })
}

test "after a restart on a full disk, only a firing that it changed isn't saved" with scenarios {
  with_tool(() => {
    Floor.set_sensor(1, :deaf)
    _ = start_supervisor()
    for kiln in ["north", "south"] { _ = queue(kiln) }
    wait(3s)
    kill()
    set_disk_fault(:full)
    _ = start_supervisor()
    expect status().contains("firing 1 failed: the supervisor stopped unexpectedly (not saved)\n")
    expect status().contains("firing 2 waiting\n") and status().count("(not saved)") == 1
  })
}

test "a place is saved at least every 10 s, and is never ahead of its firing" with scenarios {
  with_resumable(() => {
    _ = start_supervisor()
    _ = queue("north")
    wait(3s)
    for _ in 0..50 {
      wait(1s)
      place = saved_place()
      expect place.date.is_within_last(10s, Clock.now())
      expect time_in_band() - 10s <= place.time_in_step < time_in_band() + 1s
    }
  })
}

test "a place that can't be saved doesn't hold up its firing, or mark it" with scenarios {
  fault: DiskFault = each(:full, :stalled("state"))
  with_resumable(() => {
    _ = start_supervisor()
    _ = queue("north")
    wait(3s)
    set_disk_fault(fault)
    wait(20s)
    show_for(10s, 96.0)
    expect status().contains("; firing 1 running\n") and Floor.oven(0).watts > 8000
    expect becomes(36s, "firing 1 done")
  })
}

test "no firing starts once a place has failed to save, until saving works" with scenarios {
  with_resumable(() => {
    Floor.set_sensor(1, :deaf)
    _ = start_supervisor()
    for kiln in ["north", "south"] { _ = queue(kiln) }
    wait(3s)
    set_disk_fault(:full)
    wait(10s)
    Floor.set_sensor(1, :ok)
    wait(10s)
    expect status().contains("firing 2 waiting\n")
    set_disk_fault(:ok)
    expect becomes(6s, "firing 2 running\n")
  })
}
