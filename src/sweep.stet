// The settings to try in place of a scenario's own.
import ./backoff { Window }
import ./scenario { Access, Invalid, RetryLimit, RtsBytes, Scenario }

// A value of `rts_bytes` as the user writes it, which is a number or `off`.
pub data RtsSetting { bytes: RtsBytes? }

pub RtsSetting is Shown {
  fn text(self) -> Text { @bytes.map(bytes => "{bytes}") else "off" }
}

pub RtsSetting is FromText {
  misfit = "must be 0 to 10000000, or off"

  fn read(text: Str) -> RtsSetting? {
    if text == "off" { return RtsSetting { bytes: none } }
    RtsSetting { bytes: try RtsBytes.of(try text.to_int()) }
  }
}

// An empty list keeps the scenario's value.
pub data Sweep {
  retry_limits: List<RetryLimit> = [],
  cw_mins: List<Window> = [],
  cw_maxes: List<Window> = [],
  rts_settings: List<RtsSetting> = [],
  rts_retry_limits: List<RetryLimit> = [],
  seeds: List<Int> = [],
}

// Returns a scenario for each combination of the settings.
pub fn Sweep.apply(self, base: Scenario) -> List<Scenario> {
  var variants = List<Scenario>()
  for retry_limit in or_just(@retry_limits, base.access.retry_limit) {
    for cw_min in or_just(@cw_mins, base.access.cw_min) {
      for cw_max in or_just(@cw_maxes, base.access.cw_max) {
        if cw_min > cw_max {
          fail Invalid { message: "cw_min {cw_min} is above cw_max {cw_max}" }
        }

        for access in @with_each_rts(Access { ..base.access, retry_limit, cw_min, cw_max }) {
          for seed in or_just(@seeds, base.seed) {
            variants.push(Scenario { ..base, access, seed })
          }
        }
      }
    }
  }

  variants
}

fn Sweep.with_each_rts(self, base: Access) -> List<Access> {
  or_just(@rts_settings, RtsSetting { bytes: base.rts_bytes }).flat_map(setting => {
    or_just(@rts_retry_limits, base.rts_retry_limit)
      .map(rts_retry_limit => Access { ..base, rts_bytes: setting.bytes, rts_retry_limit })
  })
}

fn or_just<T: Plain>(values: [T], default: T) -> List<T> {
  if values.is_empty() { [default] } else { copy values }
}
