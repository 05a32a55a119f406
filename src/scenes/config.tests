// Which configs and programs are accepted, and that a bad config touches no heater.
import server/scenarios { CommandResult, run_command, write_file }
import ./helpers/commands { cancel, expect_failure, queue, run_line }
import ./helpers/floor { Floor, Ovens }
import ./helpers/log_disk { LogDisk, Stall }
import ./helpers/setup {
  Factory, configure, demo_config, ramp_to, soak_at, with_hot_kiln, with_tool, write_program,
}

with Floor = Ovens.new(), LogDisk = Stall {}

fn kiln_entry(name: Str, watts: Int, sensor_port: Int, heater_port: Int) -> Text {
  """
    \{"name": "{name}", "rated_watts": {watts}, "max_celsius": 1300,
      "sensor": "127.0.0.1:{sensor_port}", "heater": "127.0.0.1:{heater_port}",
      "cooling": [\{"watts": 8000, "hold": "1h30m"}, \{"watts": 2000, "hold": "90s"}]}
    """
}

fn three_kilns() -> List<Text> {
  [
    kiln_entry("north", 40_000, 7001, 7002),
    kiln_entry("south-2", 32_500, 7003, 7004),
    kiln_entry("test_kiln", 15_000, 7005, 7006),
  ]
}

fn check_config(fields: Str, kilns: [Text]) -> CommandResult {
  write_file("factory.json", "\{{fields}, \"kilns\": [{kilns.join(", ")}]}")
  run_command("check --config factory.json")
}

test "a config may be at the edge of what's allowed" with scenarios {
  with_tool(() => {
    limits = `"cap_watts": 100000, "lost_after": "5s", "stall_after": "1h30m"`
    expect check_config(limits, three_kilns())
      == CommandResult { stdout: "3 kilns, rated 87500 W in all, under a cap of 100000 W\n" }

    // One device is both its sensor and its heater, and it's rated above the cap.
    expect check_config(`"cap_watts": 30000`, [kiln_entry("north", 40_000, 7001, 7001)])
      == CommandResult { stdout: "1 kiln, rated 40000 W in all, under a cap of 30000 W\n" }
  })
}

test "a config that's just past that edge is refused" with scenarios {
  twins: List<Text> = [
    kiln_entry("north", 40_000, 7001, 7002),
    kiln_entry("north", 40_000, 7003, 7004),
  ]
  (fields, kilns, message) = each(
    (`"cap_watts": 100000, "lost_after": "4s"`, three_kilns(), "at least 5s"),
    (`"cap_watts": 100000, "stall_afer": "1h"`, three_kilns(), "stall_afer"),
    (`"cap_watts": 70000`, twins, "same name"),
  )
  with_tool(() => expect_failure(check_config(fields, kilns), 2, message))
}

// Each is a slip in the demo's config, and what the operator is told.
table Slip         | right: Str       | wrong: Str                  | message: Str {
  no_cap           | "70000"          | "0"                         | "cap_watts must be above 0"
  negative_rating  | "40000"          | "-1"                        | "rated_watts"
  same_name        | "south"          | "north"                     | "the same name"
  odd_name         | "south"          | "so uth"                    | "must be letters"
  misspelled       | "cap_watts"      | "cap_wats"                  | "cap_wat"
  rising_schedule  | `"watts": 4000`  | `"watts": 10000`            | "fewer watts"
  no_hold          | "10s"            | "0s"                        | "a time above zero"
  no_port          | "127.0.0.1:7003" | "127.0.0.1"                 | "south's sensor must be"
  shared_heater    | "7004"           | "7002"                      | "south's heater is another"
  crossed_wires    | "7001"           | "7004"                      | "south's heater is another"
  no_time_to_retry | "70000"          | `70000, "lost_after": "1s"` | "at least 5s"
}

test "a good config is summed up" with scenarios {
  with_tool(() => {
    expect run_command("check --config factory.json")
      == CommandResult { stdout: "3 kilns, rated 120000 W in all, under a cap of 70000 W\n" }
  })
}

test "a schedule that could warm its kiln is accepted, and a flat one isn't" with scenarios {
  with_hot_kiln(() => {
    accepted = CommandResult { stdout: "1 kiln, rated 40000 W in all, under a cap of 70000 W\n" }
    expect run_command("check --config factory.json") == accepted

    expect_failure(queue("north"), 3, "supervisor")

    configure(Factory { ovens: [0], cooling: [(40_000, "2h")] })
    expect run_command("check --config factory.json") == accepted

    configure(Factory { ovens: [0], cooling: [(30_000, "30s"), (30_000, "10s")] })
    expect_failure(run_command("check --config factory.json"), 2, "fewer")
  })
}

test "a slip in the config is refused, with its reason" with scenarios {
  slip = each(Slip.all)
  with_tool(() => {
    write_file("factory.json", demo_config.replace(slip.right, slip.wrong))
    result = run_command("{each("check", "run --state state")} --config factory.json")
    expect result.exit_code == 2 and result.stderr.contains(slip.message)
  })
}

test "with damaged firings, a bad config is still refused at once" with scenarios {
  (right, wrong, message) =
    each(("7003", "7002", "another"), (`"cap_watts": 70000,`, "", "cap_watts"))
  with_hot_kiln(() => {
    write_file("state/firings.json", "\{")
    write_file("factory.json", demo_config.replace(right, wrong))
    refused = run_command(run_line)
    expect_failure(refused, 2, message)
    expect Floor.oven(0).settings.is_empty()
    for unsent in [run_command("status --state state"), queue("north")] {
      expect_failure(unsent, 3, "supervisor")
    }
  })
}

test "a bad config, or a state folder that can't be opened, touches no heater" with scenarios {
  (factory, folder, message) = each(
    (Factory { ovens: [0], cap: none }, "state", "cap_watts"),
    (Factory { ovens: [0] }, "plain", "plain"),
  )
  with_hot_kiln(() => {
    configure(factory)
    write_file("state/control.sock", "not a socket\n")
    write_file("plain", "not a folder\n")
    refused = run_command("run --config factory.json --state {folder}")
    expect_failure(refused, 2, message)
    expect Floor.oven(0).settings.is_empty()
  })
}

test "resume_within is optional, and has to be a time above zero" with scenarios {
  (field, exit_code, message) = each(
    (`"resume_within": "30s",`, 3, "supervisor"),
    ("", 3, "supervisor"),
    (`"resume_within": "0s",`, 2, "resume_within"),
    (`"resume_within": 30,`, 2, "resume_within"),
    (`"resume_within": "soon",`, 2, "resume_within"),
  )
  with_tool(() => {
    steps = "{ramp_to(100)}, {soak_at(100, "60s")}"
    write_file("tiles.json", "\{\"reserve_watts\": 30000, {field} \"steps\": [{steps}]}")
    expect_failure(queue("north"), exit_code, message)
  })
}

test "a bad program is refused before the supervisor is asked, and a cancel needs one"
    with scenarios {
  with_tool(() => {
    write_program("{ramp_to(900, per_hour: 150)}, {soak_at(901, "20m")}")
    expect_failure(queue("north"), 2, "soak")
    expect_failure(run_command("queue north --program absent.json --state state"), 2, "absent.json")
    expect_failure(cancel("north"), 3, "supervisor")
  })
}
