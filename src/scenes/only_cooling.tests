// A start that can't use the saved firings, or can't listen, cools the kilns and then exits.
import io
import server/scenarios {
  CommandResult, kill, main_host, move_clock, power_loss, read_file, read_file_bytes, remove_file,
  run_command, set_disk_fault, start_command, wait, write_file,
}
import ./helpers/commands {
  becomes, expect_failure, queue, run_line, start_supervisor, status, withdraw,
}
import ./helpers/floor { Floor, Ovens }
import ./helpers/log_disk { LogDisk, Stall }
import ./helpers/setup {
  Factory, configure, program_of, ramp_to, with_cold_kilns, with_hot_kiln, with_resumable,
  with_steep_program, with_tool,
}
import ./helpers/steps {
  expect_whole_schedule, fire_north_to, restart_without_east, start_on_hot_kiln,
}

with Floor = Ovens.new(), LogDisk = Stall {}

type Damage =
  | cut_short(at: u8)
  | stray_byte(at: u8)
  | newer_version
  | unknown_kiln
  | last_run
  | unreadable

type Power = Int where 0 <= it <= 20_000

// Spoils saved firings that have one waiting for east.
fn spoil_firings(damage: Damage) {
  path = "state/firings.json"
  saved = read_file(path) else panic("the firings were saved")
  match damage {
    :cut_short(at) => write_file(path, saved[..Int(at) % saved.size])
    :stray_byte(at) => write_file(path, concat([saved[..at], [255], saved[at..]]))
    :newer_version => write_file(path, saved.replace("next_id", "next_firing"))
    :unknown_kiln => write_file(path, saved.replace("east", "west"))
    :last_run => write_file(path, "\{\"run\": {Int.max_value()}}")
    :unreadable => main_host().edit_disk((edit disk) => disk.denied.push(path))
  }
}

fn expect_kept_and_cooled(damage: Damage, found_at: [Power], clock_change: Duration) {
  with_tool(() => {
    Floor.set_sensor(2, :deaf)
    _ = start_supervisor()
    _ = queue("east")
    kill()
    spoil_firings(damage)
    move_clock(clock_change)
    found = read_file_bytes("state/firings.json")
    for index, watts in found_at { Floor.set_watts(index, watts) }

    supervisor = start_supervisor()
    expect supervisor.stderr().starts_with("kilns: ") and queue("north").exit_code == 3
    expect supervisor.wait_for_exit(1m) == 2 and supervisor.stderr().lines().size == 1
    expect read_file_bytes("state/firings.json") == found
    for index, watts in found_at {
      expect Floor.oven(index).history == [10_000, 4000, 0].filter(step => step < watts)
    }
  })
}

fn put_file_in_place_of_socket() {
  main_host().run_function(() => io.remove("state/control.sock") catch e { panic("{e}") })
  write_file("state/control.sock", "not a socket\n")
}

test "a damaged file of firings is reported, and left as it is" with scenarios {
  with_tool(() => {
    write_file("state/firings.json", "not json")
    result = run_command(run_line)
    expect result.exit_code == 2 and result.stderr.contains("is damaged")
    expect read_file("state/firings.json") == "not json"
  })
}

test "a hot kiln is cooled though the saved firings are damaged" with scenarios {
  with_hot_kiln(() => {
    write_file("state/firings.json", "\{")
    started = Clock.monotonic()
    supervisor = start_on_hot_kiln(150.0)
    expect supervisor.stderr().contains("is damaged")
    for request in ["queue north --program tiles.json", "cancel north", "status"] {
      expect run_command("{request} --state state").exit_code == 3
    }

    expect supervisor.wait_for_exit(1m) == 2
    expect_whole_schedule(started)
    expect read_file("state/firings.json") == "\{"
  })
}

test "whatever is wrong with the saved firings, they're kept and every kiln is cooled" (
  damage: Damage,
  found_at: [Power; 3],
  clock_change_hours: i8,
) with scenarios {
  expect_kept_and_cooled(damage, found_at, 1h * clock_change_hours)
}

test "the kilns are cooled though the firings can't be read, or leave no run number"
    with scenarios {
  expect_kept_and_cooled(each(:unreadable, :last_run), [20_000, 0, 1], 0s)
}

test "a place that its program doesn't have counts as damage" with scenarios {
  (right, wrong) = each(
    (`"finished_steps":1`, `"finished_steps":2`),
    (`"time_in_step":`, `"time_in_step":6`),
    (`"time_in_step":`, `"time_in_step":-`),
    (`"time_stalled":`, `"time_stalled":-1`),
    (`"start_temperature":`, `"start_temperature":1`),
    (`"rank":0`, `"rank":9223372036854775807`),
    (`"places":{"north"`, `"places":{"south"`),
  )
  with_resumable(() => {
    _ = start_supervisor()
    _ = queue("north")
    wait(20s)
    kill()
    spoiled = (read_file("state/firings.json") else panic("it was saved")).replace(right, wrong)
    write_file("state/firings.json", spoiled)
    supervisor = start_on_hot_kiln(100.0)
    expect supervisor.stderr().contains("place isn't in its program")
    expect supervisor.wait_for_exit(1m) == 2 and Floor.oven(0).history == [5000, 0]
    expect read_file("state/firings.json") == spoiled
  })
}

test "a waiting firing that's saved for a withdrawn kiln counts as damage" with scenarios {
  with_cold_kilns(() => {
    firing = "\{\"id\":1,\"program\":{program_of(ramp_to(150))},\"status\":\"waiting\"}"
    write_file("state/firings.json", "\{\"firings\":\{\"east\":{firing}},\"withdrawn\":[\"east\"]}")
    result = run_command(run_line)
    expect result.exit_code == 2 and result.stderr.contains("east is out of service, but has a")
  })
}

test "a hot kiln is cooled though a waiting firing's kiln isn't in the config" with scenarios {
  with_hot_kiln(() => {
    configure(Factory { ovens: [0], names: ["west"] })
    Floor.set_sensor(0, :deaf)
    _ = start_supervisor()
    _ = queue("west")
    kill()

    configure(Factory { ovens: [0] })
    Floor.set_sensor(0, :ok)
    move_clock(each(0s, -24h))
    started = Clock.monotonic()
    supervisor = start_on_hot_kiln(150.0)
    expect supervisor.stderr().contains("no kiln west")
    supervisor.signal(:term)
    expect supervisor.wait_for_exit(1m) == 2
    expect_whole_schedule(started)
  })
}

test "a hot kiln is cooled though a power cut spoiled both the firings and the clock"
    with scenarios {
  with_hot_kiln(() => {
    _ = start_supervisor()
    power_loss()
    write_file("state/firings.json", "\{")
    move_clock(-24h)
    expect start_on_hot_kiln(150.0).wait_for_exit(1m) == 2
    expect Floor.oven(0).history == [5000, 0]
  })
}

test "a read of the saved firings that hangs fails after 10 s, and the kiln is cooled"
    with scenarios {
  with_hot_kiln(() => {
    write_file("state/firings.json", "\{}")
    set_disk_fault(:stalled("state/firings.json"))
    started = Clock.monotonic()
    supervisor = start_on_hot_kiln(150.0)
    wait(7900ms)
    expect supervisor.stderr() == ""
    wait(200ms)
    expect supervisor.stderr() == "kilns: \"state/firings.json\" couldn't be read in 10s\n"
    expect supervisor.wait_for_exit(1m) == 2
    expect_whole_schedule(started + 10s)
    set_disk_fault(:ok)
    expect read_file("state/firings.json") == "\{}"
  })
}

test "a read of the saved firings that takes 9 s is waited for" with scenarios {
  with_hot_kiln(() => {
    write_file("state/firings.json", "\{}")
    set_disk_fault(:stalled("state/firings.json"))
    supervisor = start_supervisor()
    wait(7s)
    set_disk_fault(:ok)
    wait(5s)
    expect supervisor.stderr() == "" and queue("north").exit_code == 0
  })
}

test "with damaged firings, it waits for a quiet heater until a second signal" with scenarios {
  with_hot_kiln(() => {
    write_file("state/firings.json", "\{")
    Floor.set_heater(0, :deaf)
    supervisor = start_on_hot_kiln(150.0)
    expect run_command(run_line)
      == CommandResult { exit_code: 2, stderr: "kilns: another supervisor is running\n" }
    for _ in 0..2 {
      expect supervisor.wait_for_exit(2m) is none
      supervisor.signal(each(:term, :int))
    }

    expect supervisor.wait_for_exit(100ms) == 2
    expect supervisor.stdout().ends_with("these may be on: north\n")
  })
}

test "a start that can't listen cools the kilns, and leaves the folder as it was" with scenarios {
  with_steep_program(() => {
    _ = start_supervisor()
    fire_north_to(130.0)
    kill()
    put_file_in_place_of_socket()
    found = read_file("state/firings.json")

    supervisor = start_command(run_line)
    wait(100ms)
    expect supervisor.stderr().contains("can't listen")
    for request in ["status", "reinstate east"] {
      expect_failure(run_command("{request} --state state"), 3, "supervisor")
    }

    expect supervisor.wait_for_exit(1m) == 2 and supervisor.stdout().count("heater off") == 3
    expect Floor.oven(0).peak < 160.0 and Floor.oven(0).history.last_items(2) == [5000, 0]
    expect read_file("state/firings.json") == found
    expect read_file("state/control.sock") == "not a socket\n"

    remove_file("state/control.sock")
    _ = start_supervisor()
    expect status().contains("firing 1 failed: the supervisor stopped unexpectedly")
  })
}

test "a folder whose lock was removed still belongs to the supervisor that's running"
    with scenarios {
  with_steep_program(() => {
    _ = start_supervisor()
    fire_north_to(130.0)
    remove_file("state/lock")
    refused = run_command(run_line)
    expect refused.exit_code == 2 and refused.stdout == ""
    expect becomes(2m, "firing 1 done")
  })
}

test "a start that only cools doesn't overlook a withdrawn heater that's on" with scenarios {
  with_hot_kiln(() => {
    _ = start_supervisor()
    _ = withdraw("north")
    kill()
    put_file_in_place_of_socket()
    started = Clock.monotonic()
    expect start_on_hot_kiln(150.0).wait_for_exit(1m) == 2
    expect_whole_schedule(started)
  })
}

test "cooling for a config that lacks a firing's kiln doesn't wait for one under repair"
    with scenarios {
  with_cold_kilns(() => {
    _ = restart_without_east()
    _ = queue("south")
    kill()
    configure(Factory { ovens: [0, 2] })
    supervisor = start_supervisor()
    expect supervisor.stderr().contains("no kiln south") and supervisor.wait_for_exit(1s) == 2
  })
}
