// These tests run the real main on a simulated machine.
import server/scenarios { CommandResult, HostProcess, run_command, start_command, wait, write_file }
import ./floor { Floor, Ovens }

const demo_config: [u8] = embed "../demo/factory.json"

with Floor = Ovens.new()

fn with_tool(scene: fn()) {
  scenarios.run(
    main,
    autostart: false,
    files: [("factory.json", demo_config)],
    beside: floor.serve,
    scene,
  )
}

test "a good config is summed up" with scenarios {
  with_tool(() => {
    expect run_command("check --config factory.json")
      == CommandResult { stdout: "3 kilns, rated 120000 W in all, under a cap of 70000 W\n" }
  })
}

// Each is a slip in the demo's config, and what the operator is told.
table Slip         | right: Str       | wrong: Str                  | message: Str {
  no_cap           | "70000"          | "0"                         | "cap_watts must be above 0"
  negative_rating  | "40000"          | "-1"                        | "rated_watts"
  same_name        | "south"          | "north"                     | "the same name"
  odd_name         | "south"          | "so uth"                    | "must be letters"
  misspelled       | "cap_watts"      | "cap_wats"                  | "cap_wat"
  rising_schedule  | `"watts": 4000`  | `"watts": 10000`            | "fewer watts"
  no_hold          | "10s"            | "0s"                        | "a time above zero"
  no_port          | "127.0.0.1:7003" | "127.0.0.1"                 | "south's sensor must be"
  shared_heater    | "7004"           | "7002"                      | "south's heater is another"
  no_time_to_retry | "70000"          | `70000, "lost_after": "1s"` | "at least 5s"
}

test "a slip in the config is refused, with its reason" with scenarios {
  slip = each(Slip.all)
  with_tool(() => {
    write_file("factory.json", demo_config.replace(slip.right, slip.wrong))
    result = run_command("check --config factory.json")
    expect result.exit_code == 2 and result.stderr.contains(slip.message)
  })
}

fn start_supervisor() -> HostProcess {
  process = start_command("run --config factory.json")
  wait(2s)
  process
}

test "heaters that are found on are stepped down" with scenarios {
  with_tool(() => {
    Floor.set_watts(0, 30_000)
    Floor.set_watts(1, 9000)
    supervisor = start_supervisor()
    wait(45s)
    expect Floor.oven(0).history == [20_000, 10_000, 4000, 0]
    expect Floor.oven(1).history == [4000, 0]
    expect supervisor.stdout().contains("north: cooling at 10000 W")
  })
}

test "a failing heater is retried, and holds up no other kiln" with scenarios {
  fault = each(floor.Fault.deaf, :mute, :late, :garbled)
  with_tool(() => {
    for index in 0..2 { Floor.set_watts(index, 10_000) }
    Floor.set_heater(0, fault)
    supervisor = start_supervisor()
    wait(40s)
    expect Floor.oven(0).watts == 10_000 and Floor.oven(1).watts == 0
    expect supervisor.stdout().count("north: heater is failing") == 1
    expect not supervisor.stdout().contains("\u{1b}")

    Floor.set_heater(0, :ok)
    wait(30s)
    expect Floor.oven(0).history == [4000, 0]
    expect supervisor.stdout().contains("north: heater is back")
  })
}

test "the kilns are still looked after when nobody reads the log" with scenarios {
  with_tool(() => {
    Floor.set_watts(0, 10_000)
    start_supervisor().close_output()
    wait(30s)
    expect Floor.oven(0).history == [4000, 0]
  })
}
