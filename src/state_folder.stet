// Opens and locks the folder that has a supervisor's saved firings and its control socket.
import error
import io
import tasks

const vetting_wait = 1s  // since a hot kiln may be unwatched meanwhile

pub type Verdict = pending | missing | passed | refused(reason: Text)

// What `vet` has found, for `open` to read on another thread.
pub type Findings { verdict: Verdict = :pending }

pub locked port Vetting = Findings { record, verdict }

const vetted = tasks.Notify.new()

pub fn Findings.new() -> Findings { Findings {} }

fn Findings.record(edit self, take verdict: Verdict) {
  @verdict = verdict
  vetted.wake_all()
}

fn Findings.verdict(self) -> Verdict { @verdict }

// Finds out whether another user may have put the folder there. If so, or if it's open to other
// users, the runtime writes to standard error from the calling thread, whatever provides Log. That
// can block, so the thread that tends the kilns mustn't call this.
pub fn vet(folder: Path) {
  Vetting.record(judge(folder) catch e { :refused("{e}") })
}

fn judge(folder: Path) -> Verdict {
  if not io.exists(folder) { return :missing }
  io.make_private_folders(folder, durable: false)
  :passed
}

// Two supervisors would each hand out the whole cap, so this also locks the folder. `vet` has to be
// called beside it.
pub fn open(folder: Path) -> io.Lock {
  verdict: Verdict = if io.exists(folder) { wait_for_verdict() } else { :missing }
  match verdict {
    :missing => io.make_private_folders(folder)
    :refused(reason) => fail error.other("{reason}")
    :passed | :pending => {}
  }

  // A folder with a lock in it was synced by an earlier run, and a restart mustn't wait on a sync.
  io.make_folders(folder, durable: not io.exists("{folder}/lock"))
  io.lock("{folder}/lock", 0s) catch io.Error { reason: :busy, .. } {
    fail error.other("another supervisor is running")
  }
}

fn wait_for_verdict() -> Verdict {
  _ = vetted.wait_until(vetting_wait, () => Vetting.verdict() is not :pending)
  Vetting.verdict()
}
