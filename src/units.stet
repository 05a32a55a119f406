// The quantities that the rest of the program works in. Their ranges are far beyond any tile
// factory's, and are only there to keep a wild number from a file or a device out of the sums.
import time

pub const max_watts = 1_000_000_000

pub type Watts = Int where 0 <= it <= max_watts

// A temperature as the operator writes it, in whole degrees.
pub type Celsius = Int where 0 <= it <= 10_000

// How many degrees a kiln may be from its setpoint, either way.
pub type Band = Int where 1 <= it <= 10_000

// A length of time that the operator writes as text, such as "90s" or "1h30m".
pub data Period { length: Duration } where length > 0s

pub Period is Shown {
  fn text(self) -> Text { time.format_duration(@length) }
}

pub Period is FromText {
  misfit = "must be a time above zero, such as 90s or 1h30m"

  fn read(text: Str) -> Period? {
    length = try time.parse_duration(text)
    if length > 0s { Period { length } } else { none }
  }
}

// A measured temperature, or a setpoint on its way between two whole degrees.
pub type Millidegrees = Int where -273_150 <= it <= 10_000_000

// `at` is when the sensor was asked, so a slow answer never looks fresher than it is.
pub data Reading { temperature: Millidegrees, at: MonotonicTime }

// How long a reading can be trusted for.
pub const fresh_for = 5s
