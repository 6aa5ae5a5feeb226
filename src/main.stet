// The command: reads a scenario, runs it and prints the results.
import cli
import io
import json
import system
import ./backoff { Window }
import ./report
import ./scenario { RetryLimit, Scenario, Seconds }
import ./sweep { RtsSetting, Sweep }
import ./tables { Mentioned }

// Simulates wireless stations that contend for one channel. Repeat -r, --cw-min, --cw-max,
// --rts-bytes, --rts-retry-limit or --seed to compare their values.
data Options {
  file: cli.FileOrDash,               // the scenario, in JSON, or - for standard input
  retry_limit: List<RetryLimit>,      // the most retries of one frame's data
  cw_min: List<Window>,               // the most backoff slots for a first attempt
  cw_max: List<Window>,               // the most backoff slots for any retry
  rts_bytes: List<RtsSetting>,        // use RTS/CTS for payloads over N bytes, or off
  rts_retry_limit: List<RetryLimit>,  // the most retries of one frame's RTS
  seed: List<Int>,                    // chooses the random numbers
  seconds: Seconds?,                  // how much time to simulate
  as_json: Bool,                      // print every run's full report, as a JSON list
}

Options is cli.Cli {
  file as "SCENARIO"
  retry_limit as "-r --retry-limit N"
  cw_min as "--cw-min N"
  cw_max as "--cw-max N"
  rts_bytes as "--rts-bytes N"
  rts_retry_limit as "--rts-retry-limit N"
  seed as "--seed N"
  as_json as "--json"
}

// Each case holds the message for the user.
type Failure = bad_input(Text) | write_failed(Text)

fn load(options: Options) -> Scenario {
  source = io.reader_or_stdin(options.file.path()).read_all() catch e {
    fail Failure.bad_input("{e}")
  }

  scenario.read(source) catch e { fail Failure.bad_input("{options.file.text()}: {e.message}") }
}

fn plan_runs(options: Options, take base: Scenario) -> List<Scenario> {
  if options.seconds is some(seconds) { base.seconds = seconds }
  settings = Sweep {
    retry_limits: options.retry_limit,
    cw_mins: options.cw_min,
    cw_maxes: options.cw_max,
    rts_settings: options.rts_bytes,
    rts_retry_limits: options.rts_retry_limit,
    seeds: options.seed,
  }

  settings.apply(base) catch e { fail Failure.bad_input(e.message) }
}

fn find_mentioned(options: Options, base: Scenario) -> Mentioned {
  has_rts_option = not options.rts_bytes.is_empty() or not options.rts_retry_limit.is_empty()
  station_rts = base.stations.any(station => station.rts_bytes is not none)
  Mentioned {
    rts: has_rts_option or base.access.rts_bytes is not none or station_rts,
    station_rts,
    lifetime: base.traffic.any(traffic => traffic.lifetime_ms is not none),
  }
}

fn run(options: Options) {
  base = load(options)
  mentioned = find_mentioned(options, base)
  reports = plan_runs(options, base).map(each => report.measure(each))
  output = if options.as_json {
    json.pretty(json.encode(reports)) + "\n"
  } else if reports is [only] {
    tables.describe(only, mentioned)
  } else {
    tables.compare(reports, mentioned)
  }

  io.with_stdout(print => print(output)) catch e {
    fail Failure.write_failed("the output is incomplete: {e.text()}")
  }
}

fn report_error(exit_code: u8, message: Str) -> u8 {
  io.report(exit_code, "airtime: {system.unquoted_line(message)}")
}

fn main() -> u8 {
  options = cli.read<Options>("airtime") catch e { return cli.report(e) }
  run(options) catch failure {
    return match failure {
      :bad_input(message) => report_error(2, message)
      :write_failed(message) => report_error(3, message)
    }
  }

  0
}
