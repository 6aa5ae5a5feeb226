// The settings to try in place of a scenario's own.
import ./backoff { Window }
import ./scenario { Invalid, RetryLimit, RtsBytes, Scenario }

// A value of `rts_bytes` as the user writes it, which is a number or `off`.
pub data RtsSetting { bytes: RtsBytes? }

pub RtsSetting is Shown {
  fn text(self) -> Text { @bytes.map(bytes => "{bytes}") else "off" }
}

pub RtsSetting is FromText {
  misfit = "must be 0 to 10000000, or off"

  fn read(text: Str) -> RtsSetting? {
    if text == "off" { return RtsSetting { bytes: none } }
    RtsSetting { bytes: try RtsBytes.of(try text.to_int()) }
  }
}

// An empty list keeps the scenario's value.
pub data Sweep {
  retry_limits: List<RetryLimit> = [],
  cw_mins: List<Window> = [],
  cw_maxes: List<Window> = [],
  rts_settings: List<RtsSetting> = [],
  rts_retry_limits: List<RetryLimit> = [],
  seeds: List<Int> = [],
}

// Returns a scenario for each combination of the settings, in the order of a comparison's rows. The
// first setting here changes slowest, and the last changes from each row to the next.
pub fn Sweep.apply(self, base: Scenario) -> List<Scenario> {
  var runs: List<Scenario> = [base]
  vary(edit runs, @retry_limits, (edit run, limit) => run.access.retry_limit = limit)
  vary(edit runs, @cw_mins, (edit run, slots) => run.access.cw_min = slots)
  vary(edit runs, @cw_maxes, (edit run, slots) => run.access.cw_max = slots)
  vary(edit runs, @rts_settings, (edit run, setting) => run.access.rts_bytes = setting.bytes)
  vary(edit runs, @rts_retry_limits, (edit run, limit) => run.access.rts_retry_limit = limit)
  vary(edit runs, @seeds, (edit run, seed) => run.seed = seed)

  if runs.first_where(run => run.access.cw_min > run.access.cw_max) is some(run) {
    fail Invalid { message: "cw_min {run.access.cw_min} is above cw_max {run.access.cw_max}" }
  }

  runs
}

// Replaces each run with one for each value, if there are any.
fn vary<T>(edit runs: List<Scenario>, values: [T], set: fn(edit Scenario, T)) {
  if values.is_empty() { return }
  runs = runs.flat_map(run => values.map(value => {
    var varied = run
    set(edit varied, value)
    varied
  }))
}
