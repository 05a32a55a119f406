// Runs the program with its output in a file, on a disk that a scene can stall.
import sim
import system
import /src/main

// The disk that a program's output goes to. A write blocks its thread for as long as that's
// stalled.
pub data Stall { is_on: Bool = false }

pub locked port LogDisk = Stall { set_stalled, is_stalled }

pub fn Stall.set_stalled(edit self, is_on: Bool) { @is_on = is_on }

pub fn Stall.is_stalled(self) -> Bool { @is_on }

data LogFile {}

fn wait_for_log_disk() {
  while LogDisk.is_stalled() { sim.block_core(100ms) }
}

LogFile is Stdout {
  fn write(self, data: [u8]) {
    wait_for_log_disk()
    Stdout.write(data)
  }

  fn flush(self) -> Stdout.flush { :done }

  fn write_unbuffered(self, data: [u8], _more_ms: Int) -> Stdout.write_unbuffered {
    @write(data)
    :done
  }
}

LogFile is Log {
  fn line(self, s: LogLine) {
    wait_for_log_disk()
    Log.line(s)
  }

  fn record(self, _r: system.LogRecord) { panic("the program logs only lines") }
  fn is_enabled(self, _level: system.LogLevel) -> Bool { true }
}

pub fn main_with_log_file() -> u8 {
  with Stdout, Log = LogFile {} { main.main() }
}
