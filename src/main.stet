// tielines PLANT COMMAND
//
// Hands out a broadcast plant's tie lines, and reclaims the ones that no route uses any more.
import cli
import io
import settings
import system
import ./plant { Plant }

// Hands out tie lines, and reclaims the ones that no route uses.
data Options {
  plant: cli.File,  // the JSON file that lists the frames and the ties
  command: Command,
}

type Command =
  | check  // check the plant file

Options is cli.Cli { plant as "PLANT", command as "COMMAND" }

fn load_plant() -> Plant {
  loaded = settings.load(() => settings.read_json<Plant>(cli.given<Options>().plant.path()))
  loaded.check()
  loaded
}

fn report(exit_code: u8, message: Str) -> u8 {
  io.report(exit_code, "tielines: {system.unquoted_line(message)}")
}

fn main() -> u8 {
  options = cli.read<Options>("tielines") catch e { return cli.report(e) }
  wiring = load_plant() catch e { return report(2, "{e}") }

  match options.command {
    :check => {
      Console.print("{wiring.frames.size.with_noun("frame")}, {wiring.ties.size.with_noun("tie")}")
      0
    }
  }
}
