// A start has control of the heaters, whatever run numbers they've seen.
import server/scenarios {
  kill, move_clock, remove_file, run_command, set_disk_fault, start_command, wait, write_file,
}
import ./helpers/commands { becomes, queue, run_line, shut_down, start_supervisor, status }
import ./helpers/floor { Floor, Ovens }
import ./helpers/log_disk { LogDisk, Stall }
import ./helpers/setup { with_hot_kiln, with_steep_program }
import ./helpers/steps { fire_north_to, start_on_hot_kiln }

with Floor = Ovens.new(), LogDisk = Stall {}

// What becomes of the saved firings in an earlier run, or after it.
type Fate = kept | not_saved | removed | damaged

// A run before the one that's tested, and how far the clock is then set back.
data EarlierRun { fate: Fate, seconds: Seconds, set_back: SetBack }

type EarlierRuns = List<EarlierRun> where it.size <= 3

type Seconds = Int where 0 <= it <= 20

table SetBack | length: Duration {
  not_at_all  | 0s
  a_little    | 10s
  an_hour     | 1h
  forward     | -1h
}

test "a start has control of the heaters though the clock was set back and the firings removed"
    with scenarios {
  with_steep_program(() => {
    move_clock(1h)
    _ = start_supervisor()
    fire_north_to(122.0)
    kill()
    move_clock(-1h)
    remove_file("state/firings.json")

    supervisor = start_supervisor()
    expect becomes(1m, "0 W, off\nsouth") and Floor.oven(0).peak < 160.0
    expect queue("south").exit_code == 0 and becomes(4s, "firing 1 running")
    wait(10s)
    expect Floor.oven(1).watts > 0
    shut_down(supervisor)
    expect Floor.oven(1).watts == 0 and not supervisor.stdout().contains("failing")
  })
}

test "a start has control of the heaters though the clock was set back and a run couldn't save"
    with scenarios {
  with_steep_program(() => {
    move_clock(1h)
    shut_down(start_supervisor())
    move_clock(-1h)
    set_disk_fault(:full)
    _ = start_supervisor()
    wait(58s)
    kill()
    set_disk_fault(:ok)
    Floor.set_degrees(0, 122.0)
    Floor.set_watts(0, 22_000)

    _ = start_supervisor()
    wait(1m)
    expect Floor.oven(0).history == [5000, 0] and Floor.oven(0).peak < 160.0
  })
}

test "whatever came before, a start controls a heater within 5 s of its first answer" (
  earlier_runs: EarlierRuns,
  silent_seconds: Seconds,
) with scenarios {
  with_hot_kiln(() => {
    for earlier in earlier_runs {
      if earlier.fate is :not_saved { set_disk_fault(:full, optional: true) }
      _ = start_supervisor()
      wait(1s * earlier.seconds)
      kill()
      set_disk_fault(:ok)
      if earlier.fate is :removed { remove_file("state/firings.json") }
      if earlier.fate is :damaged { write_file("state/firings.json", "\{") }
      move_clock(-earlier.set_back.length)
    }

    Floor.leave_at(0, 35_000)
    Floor.show(0, 150.0)
    Floor.set_heater(0, :deaf)
    _ = start_command(run_line)
    wait(1s * silent_seconds)
    Floor.set_heater(0, :ok)
    expect scenarios.becomes_true(5s, () => not Floor.oven(0).settings.is_empty())
    wait(5s)
    expect Floor.oven(0).history == [30_000]
  })
}

test "a heater that a start had to catch up with can be switched off unheard after the next"
    with scenarios {
  with_hot_kiln(() => {
    _ = start_supervisor()
    kill()
    move_clock(-1h)
    write_file("state/firings.json", `{"run": 1, "withdrawn": ["north"], "off": ["north"]}`)
    _ = start_supervisor()
    kill()
    Floor.set_heater(0, :mute)
    _ = start_on_hot_kiln(181.0)
    wait(8s)
    expect Floor.oven(0).history == [0]
  })
}

test "a supervisor that's started later takes a heater over, and keeps it" with scenarios {
  // With a silent heater, either supervisor may be the first to hear from it.
  (set_back, silence) = each((0s, 0s), (1h, 0s), (0s, 3s), (0s, 4s), (0s, 5s))
  with_hot_kiln(() => {
    if silence > 0s { Floor.set_heater(0, :deaf) }
    _ = start_supervisor()
    move_clock(-set_back)
    _ = start_command("run --config factory.json --state other")
    wait(silence)
    Floor.set_heater(0, :ok)
    wait(10s)
    expect run_command("queue north --program tiles.json --state other").exit_code == 0
    wait(2m)
    expect run_command("status --state other").stdout.contains("0 W, off; firing 1 done")
    expect status().contains("W (unconfirmed)")
  })
}
