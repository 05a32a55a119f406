// The operator's commands, which reach a running supervisor through a socket in its state folder.
// Each connection has one line of JSON each way.
import error
import json { Json }
import net
import streams
import system
import tasks
import ./plant { Plant }
import ./program { Program }
import ./wakeup { plant_changed }

pub type Request =
  | queue(kiln: Text, program: Program)
  | cancel(kiln: Text)
  | withdraw(kiln: Text)
  | reinstate(kiln: Text)
  | status
  | handover

pub type Reply = ok(Text) | refused(Text) | not_saved(Text)

Request is Json
Reply is Json

const timeout = 30s
const save_timeout = 10s
const probe_timeout = 2s

fn socket_in(folder: Path) -> Path { "{folder}/control.sock" }

fn read_line(connection: net.Conn) -> Text {
  var lines = streams.LineReader.new(system.no_limit)
  if not connection.next_line(edit lines) { fail error.other("it hung up") }
  lines.line().utf8_lossy()
}

pub fn ask(folder: Path, request: Request) -> Reply {
  tasks.limit_waits(timeout, () => {
    connection = net.connect_at(socket_in(folder))
    connection.add("{json.encode(request)}\n")
    json.try_decode<Reply>(read_line(connection)) else fail error.other("its reply makes no sense")
  })
}

// Hot kilns may be waiting for this, so one that's slow to answer doesn't count.
pub fn has_supervisor(folder: Path) -> Bool {
  _ = tasks.limit_waits(probe_timeout, () => ask(folder, :status)) catch _ { return false }
  true
}

pub fn listen(folder: Path) -> net.Conn { net.listen_at(socket_in(folder)) }

// Answers requests until the task is canceled.
pub fn serve(listener: net.Conn) {
  tasks.workers(
    () => listener.next_client(),
    client => {
      // A client that has gone away can't be told anything.
      tasks.limit_waits(timeout, () => answer(client)) catch _ {}
    },
  )
}

fn answer(client: net.Conn) {
  reply: Reply = match json.try_decode<Request>(read_line(client)) {
    some(request) => carry_out(request) catch refusal { :refused(refusal.message()) }
    none => :refused("the request makes no sense")
  }

  // A handover cancels this task, and its reply still has to go out.
  as_cleanup(() => client.add("{json.encode(reply)}\n"))
}

fn carry_out(request: Request) -> Reply {
  // The operator isn't told that a repair has begun or ended while a restart could undo that.
  claim if request is :withdraw(kiln) | :reinstate(kiln) and succeeds and result is :ok(_) {
    last Plant.is_service_saved(asked) returned true and asked == kiln
  }

  match request {
    :queue(kiln, program) => once_saved("firing {Plant.queue(kiln, program)} is queued for {kiln}")
    :cancel(kiln) => {
      Plant.cancel(kiln)
      once_saved("{kiln}'s firing is canceled")
    }
    :withdraw(kiln) => {
      Plant.withdraw(kiln)
      once_service_is_saved(kiln, "{kiln} is out of service")
    }
    :reinstate(kiln) => {
      Plant.reinstate(kiln, Clock.monotonic())
      once_service_is_saved(kiln, "{kiln} is back in service")
    }
    :status => :ok(Plant.status(Clock.monotonic()))
    :handover => hand_over()
  }
}

fn hand_over() -> Reply {
  deadline = Clock.monotonic() + save_timeout
  Plant.ask_for_handover()
  _ = plant_changed.wait_until(save_timeout, () => not Plant.handover_needs_save())

  // If the whole program was held up, the operator may have been told that there was no answer.
  Plant.settle_handover(Clock.monotonic() <= deadline)
  if Plant.is_handed_over() {
    :ok("handed over")
  } else {
    :not_saved("the supervisor couldn't save, so the handover is called off")
  }
}

fn once_saved(news: Str) -> Reply {
  announce(news, plant_changed.wait_until(save_timeout, () => Plant.are_kilns_saved()))
}

// Asking for what's already so doesn't wait on anything else that's unsaved.
fn once_service_is_saved(kiln: Str, news: Str) -> Reply {
  claim if succeeds and result is :ok(_) {
    last Plant.is_service_saved(asked) returned true and asked == kiln
  }

  announce(news, plant_changed.wait_until(save_timeout, () => Plant.is_service_saved(kiln)))
}

fn announce(news: Str, is_saved: Bool) -> Reply {
  if is_saved { :ok(news) } else { :not_saved("{news}, but that isn't saved yet") }
}
