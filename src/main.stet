// kilns: takes tile kilns through their firing programs, under one power cap.
import cli
import io
import settings
import system
import ./config { Config }
import ./daemon

// Supervises tile kilns under one power cap.
type Command =
  | check(Check)  // check a config file, and touch no equipment
  | run(Run)      // supervise the kilns

data Check { config: cli.File }
data Run { config: cli.File }

Command is cli.Cli
Check is cli.Cli { config as "--config FILE" }
Run is cli.Cli { config as "--config FILE" }

fn load_config() -> Config {
  settings.load(() => {
    file = match cli.given<Command>() {
      :check(options) => options.config.path()
      :run(options) => options.config.path()
    }

    settings.read_json<Config>(file)
  })
}

fn check_config() -> u8 {
  factory = load_config() catch e { return complain(2, "{e}") }
  _ = factory.wiring() catch e { return complain(2, e.message) }
  kilns = factory.kilns.size.with_noun("kiln", "kilns")
  rated = factory.kilns.sum(kiln => kiln.rated_watts)
  Console.print("{kilns}, rated {rated} W in all, under a cap of {factory.cap_watts} W")
  0
}

fn supervise() -> u8 {
  factory = load_config() catch e { return complain(2, "{e}") }
  wiring = factory.wiring() catch e { return complain(2, e.message) }
  daemon.run(factory, wiring)
  0
}

fn complain(exit_code: u8, message: Str) -> u8 {
  io.report(exit_code, "kilns: {system.unquoted_line(message)}")
}

fn main() -> u8 {
  command = cli.read<Command>("kilns") catch e { return cli.report(e) }
  match command {
    :check(_) => check_config()
    :run(_) => supervise()
  }
}
