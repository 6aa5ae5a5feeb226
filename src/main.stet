// The command: reads a scenario, runs it and prints the results.
import cli
import io
import system
import ./report
import ./scenario { Scenario }
import ./tables

// Simulates wireless stations that contend for one channel.
data Options {
  file: cli.FileOrDash,  // the scenario, in JSON, or - for standard input
}

Options is cli.Cli { file as "SCENARIO" }

// Each case holds the message for the user.
type Failure = bad_input(Text) | write_failed(Text)

fn load(options: Options) -> Scenario {
  source = io.reader_or_stdin(options.file.path()).read_all() catch e {
    fail Failure.bad_input("{e}")
  }

  scenario.read(source) catch e { fail Failure.bad_input("{options.file.text()}: {e.message}") }
}

fn run(options: Options) {
  output = tables.describe(report.measure(load(options)))
  io.with_stdout(print => print(output)) catch e {
    fail Failure.write_failed("the output is incomplete: {e.text()}")
  }
}

fn report_error(exit_code: u8, message: Str) -> u8 {
  io.report(exit_code, "airtime: {system.unquoted_line(message)}")
}

fn main() -> u8 {
  options = cli.read<Options>("airtime") catch e { return cli.report(e) }
  run(options) catch failure {
    return match failure {
      :bad_input(message) => report_error(2, message)
      :write_failed(message) => report_error(3, message)
    }
  }

  0
}
