import ./samples

type Device = Int where 1 <= it <= 6
type Wires = List<(Device, Device)> where 1 <= it.size <= 3

test "a config's addresses are accepted exactly when no two kilns share one" (wires: Wires) {
  factory = samples.factory(70_000, wires.size)
  kilns = List.filled_by(wires.size, i => KilnConfig {
    ..factory.kilns[i],
    sensor: system.any_setting("kilns.test:{wires[i].0}"),
    heater: system.any_setting("KILNS.test:{wires[i].1}"),
  })

  config = Config { ..factory, kilns }
  if any device in 1..=6 {
    wires.count(wire => wire.0 == device or wire.1 == device) > 1
  } {
    expect config.wiring() fails BadAddress { .. }
  } else {
    for i, wiring in config.wiring() {
      expect wiring.sensor.port.number() == wires[i].0 and wiring.heater.port.number() == wires[i].1
    }
  }
}
