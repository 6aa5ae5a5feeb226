// The settings to try in place of a scenario's own.
import ./backoff { Window }
import ./scenario { Access, Invalid, RetryLimit, Scenario }

// An empty list keeps the scenario's value.
pub data Sweep {
  retry_limits: List<RetryLimit> = [],
  cw_mins: List<Window> = [],
  cw_maxes: List<Window> = [],
  seeds: List<Int> = [],
}

// Returns a scenario for each combination of the settings.
pub fn Sweep.apply(self, base: Scenario) -> List<Scenario> {
  var variants = List<Scenario>()
  for retry_limit in or_just(@retry_limits, base.access.retry_limit) {
    for cw_min in or_just(@cw_mins, base.access.cw_min) {
      for cw_max in or_just(@cw_maxes, base.access.cw_max) {
        if cw_min > cw_max {
          fail Invalid { message: "cw_min {cw_min} is above cw_max {cw_max}" }
        }

        access = Access { ..base.access, retry_limit, cw_min, cw_max }
        for seed in or_just(@seeds, base.seed) { variants.push(Scenario { ..base, access, seed }) }
      }
    }
  }

  variants
}

fn or_just<T: Plain>(values: [T], default: T) -> List<T> {
  if values.is_empty() { [default] } else { copy values }
}
