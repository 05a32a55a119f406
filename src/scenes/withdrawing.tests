// When `withdraw` and `reinstate` are refused, and that what they say outlasts a restart.
import tasks
import server/scenarios {
  CommandResult, DiskFault, kill, power_loss, run_command, set_disk_fault, wait,
}
import ./helpers/commands {
  Restart, becomes, cancel, east_line, expect_failure, queue, refusal, reinstate, restart,
  shut_down, start_supervisor, status, time_in_band, total, withdraw,
}
import ./helpers/floor { Floor, Ovens }
import ./helpers/log_disk { LogDisk, Stall }
import ./helpers/setup {
  Factory, configure, with_cold_kilns, with_hot_kiln, with_resumable, with_tool, write_soak,
}
import ./helpers/steps {
  expect_whole_schedule, kill_for, restart_without_east, set_east, soak_for_40s, start_on_hot_kiln,
}

with Floor = Ovens.new(), LogDisk = Stall {}

type LastHeard = never_heard | firing | found_on

const not_answering = "the kiln's heater isn't answering"

test "withdraw and reinstate need a kiln, a state folder and a supervisor" with scenarios {
  (rest, exit_code, message) = each(
    ("east --state data", 3, "supervisor"),
    ("--state data", 2, "KILN"),
    ("east", 2, "--state"),
  )
  with_tool(() => {
    expect_failure(run_command("{each("withdraw", "reinstate")} {rest}"), exit_code, message)
  })
}

test "a withdrawn kiln takes no firing until it's reinstated" with scenarios {
  with_cold_kilns(() => {
    first = start_supervisor()
    for _ in 0..2 {
      expect withdraw("east") == CommandResult { stdout: "east is out of service\n" }
    }

    expect queue("east") == refusal("the kiln is out of service")
    shut_down(first)
    expect first.stdout().count("east: out of service\n") == 1

    second = start_supervisor()
    expect queue("east") == refusal("the kiln is out of service")
    expect reinstate("east") == CommandResult { stdout: "east is back in service\n" }
    expect east_line() == "east: 20.0 C, 0 W, off"
    expect queue("east").stdout == "firing 1 is queued for east\n"
    expect reinstate("north") == CommandResult { stdout: "north is back in service\n" }
    expect becomes(3m, "firing 1 done")
    expect second.stdout().count("service") == 1
    expect second.stdout().contains("east: back in service\n")
  })
}

test "a kiln can't be withdrawn with an unfinished firing, or under an unknown name"
    with scenarios {
  with_resumable(() => {
    supervisor = soak_for_40s(["north", "south", "east"])
    before = status()
    for kiln in ["north", "east"] {
      expect withdraw(kiln) == refusal("the kiln's firing isn't finished")
    }

    for result in [withdraw("west"), reinstate("west")] {
      expect result == refusal("there's no kiln of that name")
    }

    expect status() == before and not supervisor.stdout().contains("service")
    _ = cancel("east")
    expect withdraw("east").exit_code == 0
    expect east_line() == "east: out of service; firing 3 failed: it was canceled"

    kill_for(1s)
    Floor.set_sensor(0, :deaf)
    _ = start_supervisor()
    expect status().contains("firing 1 resuming\n")
    expect withdraw("north") == refusal("the kiln's firing isn't finished")
  })
}

test "a kiln can't be withdrawn until it has been cooled" with scenarios {
  with_hot_kiln(() => {
    started = Clock.monotonic()
    _ = start_on_hot_kiln(150.0)
    while Floor.oven(0).watts > 0 {
      expect withdraw("north") == refusal("the kiln's heater hasn't confirmed that it's off")
      wait(4s)
    }

    expect_whole_schedule(started)
    expect withdraw("north").exit_code == 0
  })
}

test "a kiln that was idle when it went silent can be withdrawn after restarts" with scenarios {
  with_cold_kilns(() => {
    supervisor = start_supervisor()
    _ = queue("east")
    expect becomes(3m, "off; firing 1 done")
    set_east(:deaf)
    _ = restart(restart(supervisor, each(Restart.all)), :crash)
    expect east_line().starts_with("east: no reading, 40000 W (unconfirmed)")
    expect withdraw("east").exit_code == 0 and east_line() == "east: out of service; firing 1 done"
  })
}

test "a silent heater that may be on can't be withdrawn after a restart" with scenarios {
  last_heard = each(LastHeard.all)
  with_cold_kilns(() => {
    if last_heard is :never_heard { set_east(:deaf) }
    supervisor = start_supervisor()
    write_soak(resume_within: none)
    if last_heard is :firing { _ = queue("east") } else { Floor.set_watts(2, 35_000) }
    wait(if last_heard is :firing { 10s } else { 1s })
    set_east(:deaf)
    _ = restart(restart(supervisor, :crash), :crash)
    expect withdraw("east") == refusal("the kiln's heater hasn't confirmed that it's off")
    expect Floor.oven(2).watts > 0 and status().ends_with("total: 40000 W of 70000 W\n")
  })
}

test "of operators who withdraw a kiln and queue for it at once, just one side wins"
    with scenarios {
  with_cold_kilns(() => {
    _ = start_supervisor()
    requests = ["withdraw east", "withdraw east", "queue east --program tiles.json"]
    codes = simulate(only: [], () => {
      tasks.map_index(3, i => run_command("{requests[i]} --state state").exit_code)
    })

    wait(5s)
    expect codes == if Floor.oven(2).history.is_empty() { [0, 0, 1] } else { [1, 1, 0] }
  })
}

test "only a withdrawn kiln needs its heater to have answered lately" with scenarios {
  with_cold_kilns(() => {
    _ = start_supervisor()
    _ = withdraw("east")
    set_east(:deaf)
    Floor.set_sensor(0, :deaf)
    Floor.set_heater(0, :deaf)
    wait(10s)
    expect reinstate("east") == refusal(not_answering)
    expect reinstate("north") == CommandResult { stdout: "north is back in service\n" }
  })
}

test "a dark kiln can't be reinstated, so the other firings keep their power" with scenarios {
  with_cold_kilns(() => {
    configure(Factory { max_celsius: 1300 })
    write_soak(250, hold: "200s")
    supervisor = restart_without_east()
    for index in 0..2 { Floor.set_wobble(index, 0.1) }
    for kiln in ["north", "south"] { _ = queue(kiln) }
    while status().count("step 2 of 2") < 2 or time_in_band() < 32s { wait(1s) }

    logged = supervisor.stdout()
    expect reinstate("east") == refusal(not_answering)
    for _ in 0..40 {
      wait(1s)
      for index in 0..2 { expect 245.0 <= Floor.oven(index).degrees <= 255.0 }
    }

    expect east_line() == "east: out of service" and supervisor.stdout() == logged
    Floor.set_heater(2, :ok)
    wait(5s)
    expect reinstate("east") == CommandResult { stdout: "east is back in service\n" }
  })
}

test "a withdrawn heater never counts at its rating on its way back into service" with scenarios {
  with_cold_kilns(() => {
    _ = restart_without_east()
    expect reinstate("east").exit_code == 1 and total() == "total: 0 W of 70000 W"
    set_east(:ok)
    wait(5s)
    expect reinstate("east").exit_code == 0 and total() == "total: 0 W of 70000 W"
    expect east_line() == "east: 20.0 C, 0 W, off"
  })
}

test "steady firings don't dip for a reinstated heater that goes silent again" with scenarios {
  with_resumable(() => {
    _ = restart_without_east()
    for index in 0..2 { Floor.show(index, 99.0) }
    for kiln in ["north", "south"] { _ = queue(kiln) }
    wait(20s)
    for index in 0..2 { Floor.show(index, 100.0) }
    wait(5s)
    before = copy Floor.oven(1).history
    Floor.set_heater(2, :ok)
    wait(4s)
    Floor.set_heater(2, :deaf)
    expect reinstate("east").exit_code == 0
    wait(20s)
    expect Floor.oven(1).watts > 0 and Floor.oven(1).history == before
  })
}

test "status says that a withdrawal or its end isn't saved, until it is" with scenarios {
  fault: DiskFault = each(:full, :stalled("state"))
  with_cold_kilns(() => {
    _ = start_supervisor()
    for (request, line) in [("withdraw", "out of service"), ("reinstate", "20.0 C, 0 W, off")] {
      set_disk_fault(fault)
      for _ in 0..2 {
        expect run_command("{request} east --state state").exit_code == 3
      }

      expect east_line() == "east: {line} (not saved)" and reinstate("north").exit_code == 0
      set_disk_fault(:ok)
      wait(2s)
      expect east_line() == "east: {line}"
      kill()
      _ = start_supervisor()
      expect east_line() == "east: {line}"
    }
  })
}

test "a mark that this run has only read isn't vouched for" with scenarios {
  with_cold_kilns(() => {
    _ = start_supervisor()
    _ = withdraw("east")
    kill()
    set_disk_fault(:full)
    _ = start_supervisor()
    expect east_line() == "east: out of service"
    expect withdraw("east").exit_code == 3 and east_line() == "east: out of service (not saved)"
  })
}

test "whatever fails, no restart undoes a withdraw or a reinstate that worked" with scenarios {
  set_time_limit(120s)
  is_withdrawing = each(true, false)
  request = "{if is_withdrawing { "withdraw" } else { "reinstate" }} east --state state"
  with_cold_kilns(() => {
    _ = start_supervisor()
    if not is_withdrawing { _ = withdraw("east") }

    // The second try asks for what the first may have made so.
    has_worked = simulate(() => {
      run_command(request).exit_code == 0 or run_command(request).exit_code == 0
    })

    power_loss()
    _ = start_supervisor()
    if has_worked {
      expect (east_line() == "east: out of service") == is_withdrawing
    }
  })
}

test "a withdrawn kiln's mark is forgotten once it's dropped from the config" with scenarios {
  with_cold_kilns(() => {
    first = start_supervisor()
    _ = withdraw("east")
    shut_down(first)
    configure(Factory { ovens: [0, 1] })
    shut_down(start_supervisor())
    configure(Factory {})
    _ = start_supervisor()
    expect east_line() == "east: 20.0 C, 0 W, off"
  })
}
