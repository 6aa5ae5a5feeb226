// The signals that are in the air, and what they do to each other.

// The exchange that a signal belongs to: who sent its data frame, and when.
pub data Origin { station: Int, start: Int }

pub data Signal {
  origin: Origin,
  to: Int,

  // The power at each station. It's infinite at the one that's sending, which therefore senses a
  // busy channel and can't receive.
  power_mw: List<F64>,

  // The most interference that it survives. This is negative if the noise alone is too much.
  bearable_mw: F64,
}

pub type Reception = decoded | too_weak | collided(List<Origin>)

type Flight { signal: Signal, culprits: List<Origin> = [] }

pub type Medium {
  flights: List<Flight> = [],
  is_judged: Bool = true,  // false from when a signal begins until its harm has been worked out
}

pub fn Medium.new() -> Medium { Medium {} }

pub fn Medium.energy_at(self, station: Int) -> F64 {
  var total = 0.0
  for flight in @flights { total += flight.signal.power_mw[station] }
  total
}

pub fn Medium.begin(edit self, take signal: Signal) {
  @flights.push(Flight { signal })
  @is_judged = false
}

// Interference only rises when a signal begins, so that's when each one is checked. One bad moment
// spoils a whole frame. Call this once all of a microsecond's signals have begun, or the blame
// would depend on their order.
pub fn Medium.judge(edit self) {
  if @is_judged { return }
  for victim in 0..@flights.size {
    if @is_drowned(victim) {
      for culprit in @culprits(victim) { @flights[victim].culprits.push_unique(culprit) }
    }
  }

  @is_judged = true
}

pub fn Medium.finish(edit self, origin: Origin) -> Reception {
  @judge()
  at = @flights.find_where(flight => flight.signal.origin == origin)
    else panic("it isn't in the air")
  flight = @flights.remove(at)
  if flight.signal.bearable_mw < 0.0 { return :too_weak }
  if flight.culprits.is_empty() { :decoded } else { :collided(flight.culprits) }
}

fn Medium.is_drowned(self, victim: Int) -> Bool {
  signal = @flights[victim].signal
  var interference = 0.0
  for i, other in @flights {
    if i != victim { interference += other.signal.power_mw[signal.to] }
  }

  0.0 <= signal.bearable_mw < interference
}

// Blames the strongest interferers until they add up to the damage, and any other that would have
// been enough alone. That leaves out the faint ones that just happened to be in the air.
fn Medium.culprits(self, victim: Int) -> List<Origin> {
  signal = @flights[victim].signal
  var others = List<(F64, Origin)>()
  for i, other in @flights {
    if i != victim {
      others.push((other.signal.power_mw[signal.to], other.signal.origin))
    }
  }

  others.sort_by(other => -other.0)
  var culprits = List<Origin>(), blamed = 0.0
  for (power, origin) in others {
    if blamed > signal.bearable_mw and power <= signal.bearable_mw { break }
    culprits.push(origin)
    blamed += power
  }

  culprits
}
