// When a flow's frames are offered to its sender. Times are in microseconds.
import random { Rng }
import ./scenario { Arrivals, Mbps, Payload }

// The time is kept as a float, so that rounding each gap doesn't change the load.
pub type Source { pattern: Arrivals, mean_gap_us: F64, rng: Rng, next_us: F64 = 0.0 }

pub fn Source.new(mbps: Mbps, bytes: Payload, pattern: Arrivals, take rng: Rng) -> Source {
  var source = Source { pattern, mean_gap_us: F64(8 * bytes) / mbps, rng }

  // Steady flows begin at a random point in their period, or they'd all be in step.
  source.next_us = match pattern {
    :steady => source.rng.float() * source.mean_gap_us
    :random => source.gap()
  }

  source
}

pub fn Source.next_time(self) -> Int {
  @next_us.ceil().to_int() else panic("runs and gaps have ranges")
}

pub fn Source.step(edit self) {
  gap = @gap()
  @next_us += gap
}

fn Source.gap(edit self) -> F64 {
  match @pattern {
    :steady => @mean_gap_us
    :random => -@mean_gap_us * (1.0 - @rng.float()).ln()
  }
}
