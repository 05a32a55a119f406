// What a scene begins with: a simulated machine that runs the real main, a config and a program.
import server/scenarios { write_file }
import /src/main
import ./floor { Floor }
import ./log_disk { main_with_log_file }

pub const demo_config: [u8] = embed "../../../demo/factory.json"

pub const demo_program: [u8] = embed "../../../demo/tiles.json"

pub fn with_tool(scene: fn()) {
  scenarios.run(
    main.main,
    autostart: false,
    files: [("factory.json", demo_config), ("tiles.json", demo_program)],
    other_programs: _ => main_with_log_file(),
    beside: floor.serve,
    scene,
  )
}

// North alone, with a ramp that ends while the kiln is still climbing fast.
pub fn with_hot_kiln(scene: fn()) {
  with_tool(() => {
    configure(Factory { ovens: [0] })
    write_program(ramp_to(150))
    scene()
  })
}

// Three cold kilns, and a program that two of them can run at once.
pub fn with_cold_kilns(scene: fn()) {
  with_tool(() => {
    configure(Factory {})
    write_soak(per_hour: 7200, resume_within: "30s")
    scene()
  })
}

// Three cold kilns, with a program whose ramp would take one past its maximum unwatched.
pub fn with_steep_program(scene: fn()) {
  with_cold_kilns(() => {
    write_soak(150)
    scene()
  })
}

// Three kilns that show 100 degrees, so a firing goes straight to its soak.
pub fn with_resumable(scene: fn()) {
  with_tool(() => {
    configure(Factory {})
    write_soak(resume_within: "30s")
    for index in 0..3 { Floor.show(index, 100.0) }
    scene()
  })
}

// The config that a scene runs under. By default, each kiln's first cooling step covers enough
// power to take it far above its maximum.
pub data Factory {
  ovens: List<Int> = [0, 1, 2],  // the floor's ovens that it lists, in this order
  names: List<Text> = ["north", "south", "east"],
  cap: Int? = 70_000,
  stall_after: Text? = none,
  max_celsius: Int = 180,
  cooling: List<(Int, Text)> = [(30_000, "30s"), (5000, "10s")],
}

pub fn configure(factory: Factory) {
  steps = factory.cooling.map(((watts, hold)) => "\{\"watts\": {watts}, \"hold\": \"{hold}\"}")
  kilns = factory.ovens.map(index => """
    \{"name": "{factory.names[index]}", "rated_watts": 40000, "max_celsius": {factory.max_celsius},
      "sensor": "127.0.0.1:{7001 + 2 * index}", "heater": "127.0.0.1:{7002 + 2 * index}",
      "cooling": [{steps.join(", ")}],
      "tuning": \{"proportional_band": 20, "integral_time": "10s", "swing_time": "5s"}}
    """)

  var fields = ""
  if factory.cap is some(watts) { fields += "\"cap_watts\": {watts}, " }
  if factory.stall_after is some(limit) { fields += "\"stall_after\": \"{limit}\", " }
  write_file("factory.json", "\{{fields}\"kilns\": [{kilns.join(", ")}]}")
}

// Sets the program that `queue` asks for.
pub fn write_program(steps: Str, resume_within: Str? = none) {
  write_file("tiles.json", program_of(steps, resume_within))
}

// Sets that program to a ramp and then a soak.
pub fn write_soak(
  degrees: Int = 100,
  hold: Str = "60s",
  per_hour: Int = 14_400,
  resume_within: Str? = none,
) {
  write_program("{ramp_to(degrees, per_hour)}, {soak_at(degrees, hold)}", resume_within)
}

pub fn program_of(steps: Str, resume_within: Str? = none) -> Text {
  option = if resume_within is some(limit) { "\"resume_within\": \"{limit}\", " } else { "" }
  "\{\"reserve_watts\": 30000, {option}\"steps\": [{steps}]}"
}

pub fn ramp_to(degrees: Int, per_hour: Int = 14_400) -> Text {
  "\{\"type\": \"ramp\", \"to\": {degrees}, \"per_hour\": {per_hour}}"
}

pub fn soak_at(degrees: Int, hold: Str) -> Text {
  "\{\"type\": \"soak\", \"at\": {degrees}, \"band\": 5, \"hold\": \"{hold}\"}"
}
