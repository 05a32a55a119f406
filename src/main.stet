// kilns: takes tile kilns through their firing programs, under one power cap.
import cli
import io
import json
import settings
import sockets
import ./config { Config, Wiring }
import ./control { Request }
import ./daemon
import ./output
import ./program { Program }
import ./state_folder { Findings, Vetting }

// Supervises tile kilns under one power cap.
type Command =
  | check(Check)                // check a config file, and touch no equipment
  | run(Run)                    // supervise the kilns
  | queue(kiln: Text, Queue)    // queue a firing for a kiln that's loaded and shut
  | cancel(kiln: Text, Ask)     // cancel a kiln's firing, and cool it if it had started
  | withdraw(kiln: Text, Ask)   // take an idle kiln out of service, which doesn't make it safe
  | reinstate(kiln: Text, Ask)  // put a kiln back in service
  | status(Ask)                 // show what each kiln is doing
  | handover(Ask)               // stop the supervisor, and leave its firings for the next to resume

data Check { config: cli.File }
data Run { config: cli.File, state: cli.File }
data Queue { program: cli.File, state: cli.File }
data Ask { state: cli.File }

Command is cli.Cli
Check is cli.Cli { config as "--config FILE" }
Run is cli.Cli { config as "--config FILE", state as "--state FOLDER" }
Queue is cli.Cli { program as "--program FILE", state as "--state FOLDER" }
Ask is cli.Cli { state as "--state FOLDER" }

fn load_config() -> Config {
  settings.load(() => {
    file = match cli.given<Command>() {
      :check(options) => options.config.path()
      :run(options) => options.config.path()
      :queue(_, _)
        | :cancel(_, _)
        | :withdraw(_, _)
        | :reinstate(_, _)
        | :status(_)
        | :handover(_) => panic("these commands have no config")
    }

    settings.read_json<Config>(file)
  })
}

fn check_config() -> u8 {
  factory = load_config() catch e { return complain(2, "{e}") }
  _ = factory.wiring() catch e { return complain(2, e.message) }
  kilns = factory.kilns.size.with_noun("kiln", "kilns")
  rated = factory.kilns.sum(kiln => kiln.rated_watts)
  Console.print("{kilns}, rated {rated} W in all, under a cap of {factory.cap_watts} W")
  0
}

fn supervise(folder: Path) -> u8 {
  factory = load_config() catch e { return complain(2, "{e}") }
  wiring = factory.wiring() catch e { return complain(2, e.message) }

  with output.Outbox = output.Jobs.new(), Vetting = Findings.new() {
    // A terminal that closes shouldn't spoil the firings.
    sockets.ignore_signals([:hup], () => {
      sockets.receive_signals([:term, :int], signals => {
        output.with_writers(
          () => state_folder.vet(folder),
          () => run_to_exit(factory, wiring, folder, signals),
        )
      })
    })
  }
}

fn run_to_exit(
  factory: Config,
  wiring: [Wiring],
  folder: Path,
  signals: sockets.SignalQueue,
) -> u8 {
  // The lock ends with this block, so the next supervisor needn't wait for this one's log.
  ending = {
    _lock = state_folder.open(folder)
    daemon.run(factory, wiring, folder, signals)
  } catch e {
    output.complain("{e}")
    return 2
  }

  match ending {
    :clean => if output.finish(signals) { 0 } else { 1 }
    :unclean => 1
    :unable_to_start => 2
    :handed_over => 4
  }
}

fn queue_firing(kiln: Text, options: Queue) -> u8 {
  text = io.read(options.program.path()) catch e { return complain(2, "{e}") }
  tiles = json.decode_strict<Program>(text) catch e { return complain(2, "{options.program}: {e}") }
  ask(options.state.path(), :queue(kiln, tiles))
}

fn ask(folder: Path, request: Request) -> u8 {
  reply = control.ask(folder, request) catch e {
    return complain(3, "no answer from the supervisor: {e}")
  }

  match reply {
    :ok(text) => Console.print(text)
    :refused(reason) => return complain(1, reason)
    :not_saved(warning) => return complain(3, warning)
  }

  0
}

fn complain(exit_code: u8, message: Str) -> u8 { io.report(exit_code, output.complaint(message)) }

fn main() -> u8 {
  command = cli.read<Command>("kilns") catch e { return cli.report(e) }
  match command {
    :check(_) => check_config()
    :run(options) => supervise(options.state.path())
    :queue(kiln, options) => queue_firing(kiln, options)
    :cancel(kiln, options) => ask(options.state.path(), :cancel(kiln))
    :withdraw(kiln, options) => ask(options.state.path(), :withdraw(kiln))
    :reinstate(kiln, options) => ask(options.state.path(), :reinstate(kiln))
    :status(options) => ask(options.state.path(), :status)
    :handover(options) => ask(options.state.path(), :handover)
  }
}
