// A supervisor's standard output and standard error. A write to either can block its thread for any
// length of time, as on a disk that has stalled, so each has a thread of its own.
import cores
import exec
import io
import net
import sockets
import system
import tasks

const brief_wait = 1s  // for a write, while a hot kiln may be unwatched
const last_wait = 5s   // for the log's reader, once the kilns are safe

pub type Stream = log | errors

pub type Job = print(Text) | complain(Text) | prelude

fn Job.stream(self) -> Stream {
  if self is :print(_) { :log } else { :errors }
}

// What the supervisor has asked those threads to do. A job stays here until it has ended.
pub type Jobs { unfinished: List<Job> = [], is_closed: Bool = false }

const jobs_changed = tasks.Notify.new()

pub locked port Outbox = Jobs { add, next, mark_done, is_idle, close, is_closed }

pub fn Jobs.new() -> Jobs { Jobs {} }

fn Jobs.add(edit self, take job: Job) {
  @unfinished.push(job)
  jobs_changed.wake_all()
}

fn Jobs.next(self, stream: Stream) -> Job? {
  @unfinished.first_where(job => job.stream() == stream)
}

fn Jobs.mark_done(edit self, stream: Stream) {
  at = @unfinished.find_where(job => job.stream() == stream) else panic("its thread had a job")
  _ = @unfinished.remove(at)
  jobs_changed.wake_all()
}

fn Jobs.is_idle(self, stream: Stream) -> Bool { @unfinished.all(job => job.stream() != stream) }

fn Jobs.close(edit self) {
  @is_closed = true
  jobs_changed.wake_all()
}

fn Jobs.is_closed(self) -> Bool { @is_closed }

// Runs `supervise` beside the two threads, and returns its exit code. If a write is still held up a
// moment after that, it ends the program with that code instead. `prelude` is for work in which the
// runtime itself may write to standard error, and is the first thing that stream's thread does.
pub fn with_writers(prelude: concurrent fn(), supervise: concurrent fn() -> u8) -> u8 {
  Outbox.add(:prelude)
  (_, exit_code) = tasks.all(
    // Core 0 is the caller's own thread.
    () => cores.each(3, core => if core > 0 { keep_writing(Stream.all[core - 1], prelude) }),
    () => {
      code = supervise()
      Outbox.close()
      if not jobs_changed.wait_until(brief_wait, is_all_written) { leave(code) }
      code
    },
  )

  exit_code
}

// The runtime would report lost output on standard error, which may be just as stalled.
fn leave(exit_code: u8) -> never {
  if Exec.standard_stream(:error) is :ok(stream) { Net.close(stream) }
  tasks.quit(exit_code)
}

// Returns at once. The lines are printed after those that were given before.
pub fn print(lines: Str) { Outbox.add(:print(lines)) }

// Returns once all those lines have been printed, or false if the task is canceled.
pub fn wait_for_log() -> Bool { jobs_changed.wait_until(forever, () => Outbox.is_idle(:log)) }

// The line that any command writes to standard error when it can't do its job.
pub fn complaint(message: Str) -> LogLine { "kilns: {system.unquoted_line(message)}" }

// Returns at once, and has `message` written to standard error.
pub fn complain(message: Str) { Outbox.add(:complain(message)) }

// Ends the log, and waits for it to be written. A slow reader gets `last_wait`, but a write to a
// file can't be called off. Returns false if a signal comes first.
pub fn finish(signals: sockets.SignalQueue) -> Bool {
  Outbox.close()
  _ = tasks.race(() => signals.next(), () => jobs_changed.wait_until(forever, is_all_written))
  is_all_written()
}

fn is_all_written() -> Bool { Outbox.is_idle(:log) and Outbox.is_idle(:errors) }

fn keep_writing(stream: Stream, prelude: concurrent fn()) {
  tasks.cancel_when(
    () => {
      while wait_for_job(stream) is some(job) {
        carry_out(job, prelude)
        Outbox.mark_done(stream)
      }
    },
    () => if jobs_changed.wait_until(forever, () => Outbox.is_closed()) {
      _ = tasks.sleep(last_wait)
    },
  )
}

fn wait_for_job(stream: Stream) -> Job? {
  _ = jobs_changed.wait_until(forever, () => Outbox.is_closed() or not Outbox.is_idle(stream))
  Outbox.next(stream)
}

// The kilns matter more than the output, so what can't be written is dropped.
fn carry_out(job: Job, prelude: fn()) {
  match job {
    :print(lines) => io.write_stdout(lines) catch _ {}
    :complain(message) => Log.line(complaint(message))
    :prelude => prelude()
  }
}
