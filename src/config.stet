// The operator's description of the factory: the power cap, and each kiln's ratings, equipment and
// cooling schedule.
import json { Json }
import settings
import system
import ./units { Band, Celsius, Period, Watts }

pub data Config {
  cap_watts: Watts,
  kilns: List<KilnConfig>,
  lost_after: Period = Period { length: 30s },   // how long equipment may be quiet in a firing
  stall_after: Period = Period { length: 30m },  // how long a firing may make no progress
}
  where cap_watts > 0, "cap_watts must be above 0",
    kilns.size > 0, "there must be at least one kiln",
    Set.of(kilns.map(kiln => kiln.name)).size == kilns.size, "two kilns have the same name",
    lost_after.length >= 5s, "lost_after must be at least 5s, to leave time for a retry"

pub data KilnConfig {
  name: Name,
  rated_watts: Watts,
  max_celsius: Celsius,
  sensor: system.Setting,
  heater: system.Setting,
  cooling: Schedule,
  tuning: Tuning = Tuning {},
} where rated_watts > 0, "rated_watts must be above 0"

pub type Name = Text where is_name(it), "must be letters, digits, - and _"

fn is_name(text: Str) -> Bool {
  not text.is_empty() and text.bytes.all(b => b.is_letter() or b.is_digit() or b is '-' | '_')
}

// The steps that a kiln's power goes down by. After the last, the heater is turned off.
pub type Schedule = List<CoolingStep>
  where is_schedule(it),
    "must have at least one step, each with fewer watts than the one before, and none with 0"

pub data CoolingStep { watts: Watts, hold: Period }

fn is_schedule(steps: [CoolingStep]) -> Bool {
  steps.size > 0
    and steps.all(step => step.watts > 0)
    and every i in 1..steps.size { steps[i].watts < steps[i - 1].watts }
}

// How hard the thermostat steers. The defaults suit a kiln that takes hours to fire.
pub data Tuning {
  proportional_band: Band = 30,                    // the shortfall that calls for full power
  integral_time: Period = Period { length: 10m },  // how soon a steady shortfall counts double
  swing_time: Period = Period { length: 1m },      // the least time from off to full power, or back
}

pub Config is Json

// Where a kiln's equipment listens.
pub data Wiring { sensor: settings.Peer, heater: settings.Peer }

pub data BadAddress { message: Text }

// Returns each kiln's addresses, in the order of `kilns`.
pub fn Config.wiring(self) -> List<Wiring> {
  var owners = Map<Text, Text>(), wiring = List<Wiring>()
  for kiln in @kilns {
    wiring.push(Wiring {
      sensor: claim_address(edit owners, kiln.name, "sensor", kiln.sensor),
      heater: claim_address(edit owners, kiln.name, "heater", kiln.heater),
    })
  }

  wiring
}

// Two kilns with one address is a slip of the pen that would fire one kiln by another's sensor.
fn claim_address(
  edit owners: Map<Text, Text>,
  kiln: Str,
  device: Str,
  address: system.Setting,
) -> settings.Peer {
  peer = settings.parse_peer(address)
    else fail BadAddress { message: "{kiln}'s {device} must be HOST:PORT" }

  if owners.get_or_insert("{peer.host.lower_ascii()}:{peer.port.number()}", kiln) != kiln {
    fail BadAddress { message: "{kiln}'s {device} is another kiln's too" }
  }

  peer
}
