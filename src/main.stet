// kilns: takes tile kilns through their firing programs, under one power cap.
import cli
import io
import settings
import system
import ./config { Config }

// Supervises tile kilns under one power cap.
type Command =
  | check(Check)  // check a config file, and touch no equipment

data Check { config: cli.File }

Command is cli.Cli
Check is cli.Cli { config as "--config FILE" }

fn load_config() -> Config {
  settings.load(() => {
    :check(options) = cli.given<Command>()
    settings.read_json<Config>(options.config.path())
  })
}

fn check_config() -> u8 {
  factory = load_config() catch e { return complain(2, "{e}") }
  _ = factory.wiring() catch e { return complain(2, e.message) }
  rated = factory.kilns.sum(kiln => kiln.rated_watts)
  Console.print(
    "{factory.kilns.size.with_noun("kiln", "kilns")}, rated {rated} W in all, under a cap of {factory.cap_watts} W"
  )
  0
}

fn complain(exit_code: u8, message: Str) -> u8 {
  io.report(exit_code, "kilns: {system.unquoted_line(message)}")
}

fn main() -> u8 {
  command = cli.read<Command>("kilns") catch e { return cli.report(e) }
  match command {
    :check(_) => check_config()
  }
}
