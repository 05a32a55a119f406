// The record of one load of tiles, from when it's queued until the kiln is next loaded.
import ./program { Program }

// Ids rise in the order that firings are queued.
pub data Firing { id: Int, program: Program, status: Status = :waiting }

pub type Status = waiting | running | done | failed(Cause)

pub table Cause | message: Str {
  sensor_lost   | "the sensor was lost"
  heater_lost   | "the heater stopped answering or obeying"
  too_hot       | "the kiln went above its max_celsius"
  stalled       | "the kiln stayed out of band for too long"
  canceled      | "it was canceled"
  shut_down     | "the supervisor was shut down"
  interrupted   | "the supervisor stopped unexpectedly"
  outdated      | "it doesn't fit the new config"
  expired       | "it was interrupted for too long"
  drifted       | "the kiln was out of band after a restart"
}

pub fn Firing.summary(self) -> Text {
  match @status {
    :waiting => "firing {@id} waiting"
    :running => "firing {@id} running"
    :done => "firing {@id} done"
    :failed(cause) => "firing {@id} failed: {cause.message}"
  }
}
