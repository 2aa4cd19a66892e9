// battery-count replay [LOG] [--reserve PERCENT]
// battery-count passage [--seed N]
import cli
import io
import system
import ./crossing
import ./log_reader { BadLog, read_passage }
import ./replay { Replay }
import ./report
import ./shedding { ReservePercent }

const default_seed = 1

// Compares a boat's old battery monitor with a new charge estimator.
data Options { command: Command }

type Command =
  | replay(ReplayOptions)    // replay a passage through both, and compare them
  | passage(PassageOptions)  // print the log of a made-up Atlantic crossing

data ReplayOptions {
  log: cli.FileOrDash?,  // a passage's log, or - for standard input (default: the made-up crossing)
  reserve: ReservePercent = 50,  // how much of its capacity the battery should hold at sunrise
}

data PassageOptions {
  seed: Int = default_seed,  // varies the clouds, the loads and the sensors' noise
}

Options is cli.Cli { command as "COMMAND" }
ReplayOptions is cli.Cli { log as "LOG", reserve as "--reserve PERCENT" }
PassageOptions is cli.Cli { seed as "--seed N" }

type NotUtf8 {}

fn print(text: Str) -> u8 {
  io.with_stdout(add => add(text)) catch e {
    return io.report(3, "battery-count: the output is incomplete: {e}")
  }

  0
}

fn read_log(log: cli.FileOrDash?) -> Text {
  file = log else return crossing.make_log(default_seed)
  reader = io.reader_or_stdin(file.path())
  reader.read_all().into_text() else fail NotUtf8 {}
}

fn run_replay(options: ReplayOptions) -> u8 {
  passage = read_passage(read_log(options.log)) catch failure {
    return match failure {
      io.Error(e) => io.report(2, "battery-count: {e}")
      NotUtf8(_) => io.report(1, "battery-count: the log isn't UTF-8")
      BadLog(e) => {
        message = system.unquoted_line(e.problem.message)
        io.report(1, "battery-count: line {e.line_number}: {message}")
      }
    }
  }

  print(report.write(passage, Replay.of(passage, options.reserve)))
}

fn main() -> u8 {
  options = cli.read<Options>("battery-count") catch e { return cli.report(e) }
  match options.command {
    :replay(chosen) => run_replay(chosen)
    :passage(chosen) => print(crossing.make_log(chosen.seed))
  }
}
