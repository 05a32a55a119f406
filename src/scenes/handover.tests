// A planned restart: when it's granted, refused or called off.
import tasks
import server/scenarios { DiskFault, power_loss, run_command, set_disk_fault, start_command, wait }
import ./helpers/commands {
  becomes, cancel, expect_failure, expect_handover, hand_over, queue, refusal, saved_ledger,
  saved_place, start_supervisor, status, time_in_band,
}
import ./helpers/floor { Floor, Ovens }
import ./helpers/log_disk { LogDisk, Stall }
import ./helpers/setup { with_resumable, with_tool, write_soak }
import ./helpers/steps { resumed, show_for, soak_for_40s }

with Floor = Ovens.new(), LogDisk = Stall {}

test "a handover needs a state folder, and a supervisor in it" with scenarios {
  with_tool(() => {
    expect_failure(hand_over(), 3, "supervisor")
    expect_failure(run_command("handover"), 2, "state")
  })
}

test "a handover leaves the heater as it is, and loses none of the soak" with scenarios {
  with_resumable(() => {
    Floor.show(0, 99.0)
    supervisor = soak_for_40s(["north", "south", "east"])
    watts = Floor.oven(0).watts
    expect_handover(supervisor)
    wait(25s)
    expect Floor.oven(0).watts == watts and watts > 8000
    expect saved_place().time_in_step.seconds() == 40
    expect start_supervisor().stdout().contains(resumed) and 40s <= time_in_band() <= 42s
    expect status().contains("firing 3 waiting\n") and becomes(2m, "firing 3 done")
  })
}

test "a handover is refused while a firing couldn't be resumed" with scenarios {
  with_resumable(() => {
    Floor.show(1, 96.0)
    supervisor = start_supervisor()
    _ = queue("north")
    write_soak(resume_within: none)
    _ = queue("south")
    wait(10s)
    expect hand_over() == refusal("south's firing has no resume_within")
    wait(5s)
    expect status().count("running\n") == 2

    _ = cancel("south")
    expect_handover(supervisor)
    expect start_supervisor().stdout().contains(resumed)
    expect becomes(50s, "off; firing 2 failed: it was canceled")
    expect Floor.oven(1).history.last_items(2) == [5000, 0]
  })
}

test "a shutdown or a switch-off refuses a handover, even one that's saving" with scenarios {
  is_shutdown = each(true, false)
  with_resumable(() => {
    Floor.set_heater(1, :mute)
    Floor.show(1, 179.0)
    supervisor = start_supervisor()
    wait(5s)
    set_disk_fault(:stalled("state"))
    early = start_command("handover --state state")
    wait(1s)
    if is_shutdown { supervisor.signal(:term) } else { Floor.show(1, 181.0) }
    wait(2s)
    set_disk_fault(:ok)

    reason = if is_shutdown {
      "the supervisor is shutting down"
    } else {
      "south's heater is being switched off"
    }

    expect early.wait_for_exit(2s) == 1 and early.stderr() == "kilns: {reason}\n"
    expect hand_over() == refusal(reason)
    expect supervisor.wait_for_exit(20s) is none
  })
}

test "a handover that can't save is called off for good" with scenarios {
  fault: DiskFault = each(:full, :stalled("state"), :slow(6s))
  with_resumable(() => {
    write_soak(hold: "10m", resume_within: "30s")
    supervisor = soak_for_40s()
    set_disk_fault(fault)
    expect_failure(hand_over(), 3, "called off")
    set_disk_fault(:ok)
    expect supervisor.wait_for_exit(30s) is none and time_in_band() >= 60s
    expect queue("south").exit_code == 0 and becomes(4s, "firing 2 running")
    expect_handover(supervisor)
  })
}

test "operators who hand over, cancel and queue at once are each told the truth" with scenarios {
  with_resumable(() => {
    supervisor = start_supervisor()
    _ = queue("north")
    wait(3s)
    requests = ["handover", "handover", "cancel north", "queue south --program tiles.json"]
    codes = simulate(only: [], () => {
      tasks.map_index(4, i => run_command("{requests[i]} --state state").exit_code)
    })

    expect codes[..2].has(0) and supervisor.wait_for_exit(10s) == 4
    _ = start_supervisor()
    if codes[2] == 0 { expect status().contains("firing 1 failed: it was canceled") }
    if codes[3] == 0 { expect status().contains("firing 2 running") }
  })
}

test "whatever fails in a handover, no time is gained, and none is lost if it worked"
    with scenarios {
  with_resumable(() => {
    write_soak(hold: "1h", resume_within: "1000000h")
    supervisor = start_supervisor()
    _ = queue("north")
    wait(8s)
    show_for(1s, 110.0)
    earned = time_in_band()
    has_worked = simulate(() => hand_over().exit_code == 0)
    power_loss()

    // One of the faults is a SIGTERM, and a handover mustn't be granted after that has taken
    // effect. Another fault can keep it out of the log, or off the disk.
    if supervisor.stdout().contains("firing 1 failed: the supervisor was shut down")
        or saved_ledger().firings.get("north")?.status == :failed(:shut_down) {
      expect not has_worked
      return
    }

    Floor.set_sensor(0, :deaf)
    was_clock_set_back = saved_place().date > Clock.now()
    _ = start_supervisor()
    if was_clock_set_back {
      expect status().contains("firing 1 failed: it was interrupted for too long\n")
      return
    }

    expect status().contains("firing 1 resuming\n") and time_in_band() <= earned
    if has_worked { expect time_in_band() == earned }
  })
}
