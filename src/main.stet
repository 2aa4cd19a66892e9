// battery-count passage [--seed N]
import cli
import io
import ./crossing

// Compares a boat's old battery monitor with a new charge estimator.
data Options { command: Command }

type Command =
  | passage(PassageOptions)  // print the log of a made-up Atlantic crossing

data PassageOptions {
  seed: Int = 1,  // varies the clouds, the loads and the sensors' noise
}

Options is cli.Cli { command as "COMMAND" }
PassageOptions is cli.Cli { seed as "--seed N" }

fn print(text: Str) -> u8 {
  io.with_stdout(add => add(text)) catch e {
    return io.report(3, "battery-count: the output is incomplete: {e}")
  }

  0
}

fn main() -> u8 {
  options = cli.read<Options>("battery-count") catch e { return cli.report(e) }
  match options.command {
    :passage(chosen) => print(crossing.make_log(chosen.seed))
  }
}
