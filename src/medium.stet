// The signals that are in the air, and what they do to each other.

// The attempt that a signal belongs to: who sent its first frame, and when.
pub data Origin { station: Int, start: Int }

pub type Power = F64 where it >= 0.0

pub data Signal {
  origin: Origin,
  to: Int,

  // The power at each station. It's infinite at the one that's sending, which therefore senses a
  // busy channel and can't receive.
  power_mw: Frozen<List<Power>>,

  // The most interference that it survives. This is negative if the noise alone is too much.
  bearable_mw: F64,
}

pub type Reception = decoded | too_weak | collided(List<Origin>)

// Powers are added up as shares of the limit that their sum is held to. Those are whole numbers, so
// a sum doesn't depend on its order, and a signal that ends can be taken out of it exactly. A
// billionth of a dB is 32,000 shares, and an Int holds the sum of 65,000 signals.
pub const whole = 1 << 47
pub type Share = Int where 0 <= it <= whole + 1

pub fn share(power: F64, limit: F64) -> Share {
  claim (result > whole) == (power > limit)
  claim if power >= limit { result >= whole }

  if power < limit {
    (power / limit * F64(whole)).to_int(0, whole) else panic("no power is negative")
  } else {
    whole + Int(power > limit)
  }
}

pub spec fn Signal.power_at(self, station: Int) -> F64 { @power_mw.get(station) else 0.0 }

// The power of some signals at a station, as a share of a limit.
pub spec fn total_share(signals: [Signal], station: Int, limit: F64) -> Int {
  signals.sum(signal => share(signal.power_at(station), limit))
}

// The sum of all the other signals at this one's receiver, as a share of what it can bear.
spec fn interference_with(signal: Signal, signals: [Signal]) -> Int {
  total_share(signals, signal.to, signal.bearable_mw)
    - share(signal.power_at(signal.to), signal.bearable_mw)
}

// Whether a signal is far enough above the noise and the sum of all the others.
spec fn is_clear(signals: [Signal], at: Int) -> Bool {
  signals.get(at) is some(signal) and interference_with(signal, signals) <= whole
}

// How much of what the victim can bear this signal takes up.
fn Signal.harm_to(self, victim: Signal) -> Share { share(@power_mw[victim.to], victim.bearable_mw) }

type Flight {
  signal: Signal,
  interference: Int,  // the harm of all the other signals
  culprits: List<Origin> = [],

  // The least harm that was last blamed. Fainter signals can come and go without changing who is to
  // blame, and any other resets this to none.
  least_blamed: Share? = none,
}
  claim if @least_blamed is not none { not @culprits.is_empty() }

// The change is another signal's harm as it begins, and minus that as it ends.
fn Flight.change_interference(edit self, change: Int) {
  @interference += change
  if @least_blamed is some(least) and change.abs() >= least { @least_blamed = none }
}

spec fn Flight.is_intact(self) -> Bool { @culprits.is_empty() and not (@signal.bearable_mw < 0.0) }

pub type Medium {
  pub readonly busy_mw: F64,  // the least sum of signals that makes the channel busy
  sensed: List<Int>,          // for each station, the signals' share of that
  flights: List<Flight> = [],
  is_judged: Bool = true,  // false from when a signal begins until its harm has been worked out
}
  // The running totals are never out of date.
  claim every flight in @flights { flight.signal.power_mw.size == @sensed.size }
  claim every station, total in @sensed { total == total_share(@signals(), station, @busy_mw) }
  claim every flight in @flights {
    flight.interference == interference_with(flight.signal, @signals())
  }

  // A signal is only intact while it's clear of everything that overlaps it.
  claim if @is_judged {
    every i, flight in @flights {
      if flight.is_intact() { is_clear(@signals(), i) }
    }
  }

pub spec fn Medium.signals(self) -> [Signal] { @flights.map(flight => flight.signal) }

pub fn Medium.new(stations: Size, busy_mw: F64) -> Medium {
  claim result.signals().is_empty() and identical(result.busy_mw, busy_mw)

  Medium { busy_mw, sensed: List.filled(stations, 0) }
}

pub spec fn Medium.reaches_limit(self, station: Int) -> Bool {
  total_share(@signals(), station, @busy_mw) >= whole
}

pub fn Medium.is_busy(self, station: Int) -> Bool {
  claim result == @reaches_limit(station)

  @sensed[station] >= whole
}

pub fn Medium.begin(edit self, take signal: Signal) {
  require signal.power_mw.size == @sensed.size
  claim identical(@signals(), (old self).signals() + [old signal])

  // Nothing is spoiled until it's judged, and nothing recovers.
  claim every i, flight in @flights {
    if (old @flights).get(i) is some(was) {
      flight.culprits == was.culprits
    } else {
      flight.culprits.is_empty()
    }
  }

  // It never lowers what a station senses.
  claim every station: Int {
    if (old self).reaches_limit(station) { @reaches_limit(station) }
  }

  for station, edit total in @sensed { total += share(signal.power_mw[station], @busy_mw) }
  var interference = 0
  for at, edit other in @flights {
    invariant interference == total_share((old self).signals()[..at], signal.to, signal.bearable_mw)
    invariant has_changed(@flights, old @flights, at, signal, 1)

    other.change_interference(signal.harm_to(other.signal))
    interference += other.signal.harm_to(signal)
  }

  @flights.push(Flight { signal, interference })
  @is_judged = false
}

// Interference only rises when a signal begins, so that's when each one is checked. One bad moment
// spoils a whole frame. Call this once all of a microsecond's signals have begun, or the blame
// would depend on their order.
pub fn Medium.judge(edit self) {
  claim @is_judged and identical(@signals(), (old self).signals())

  // It spoils exactly the signals that aren't clear, and a spoiled one never recovers.
  claim every i, flight in @flights {
    flight.is_intact() == ((old @flights)[i].is_intact() and is_clear(@signals(), i))
  }

  if @is_judged { return }
  for victim in 0..@flights.size {
    invariant every i, flight in @flights {
      flight.is_intact()
        == ((old @flights)[i].is_intact() and (i >= victim or is_clear(@signals(), i)))
    }

    if @flights[victim].is_drowned() and @flights[victim].least_blamed is none {
      culprits = @culprits(victim)
      @flights[victim].blame(culprits)
    }
  }

  @is_judged = true
}

fn Flight.blame(edit self, culprits: [Interferer]) {
  claim identical(@signal, old @signal) and @interference == old @interference
  claim @culprits.is_empty() == ((old @culprits).is_empty() and culprits.is_empty())

  for culprit in culprits {
    @culprits.push_unique(culprit.origin)
    @least_blamed = culprit.harm
  }
}

pub fn Medium.finish(edit self, origin: Origin) -> Reception {
  spec before = (old self).signals()
  spec place = before.find_where(signal => signal.origin == origin)
  claim place is some(at) and identical(@signals(), before.without(at))

  // It's decoded exactly if it has been clear all along.
  claim if place is some(at) {
    (result is :decoded) == ((old @flights)[at].is_intact() and is_clear(before, at))
  }

  // No other signal is spoiled by its end, or recovers.
  claim if place is some(at) {
    every i, flight in @flights {
      was_at = if i < at { i } else { i + 1 }
      flight.is_intact() == ((old @flights)[was_at].is_intact() and is_clear(before, was_at))
    }
  }

  @judge()
  at = @flights.find_where(flight => flight.signal.origin == origin)
    else panic("it isn't in the air")
  flight = @flights.remove(at)
  for station, edit total in @sensed { total -= share(flight.signal.power_mw[station], @busy_mw) }
  prove identical(@signals(), before.without(at))
  prove every other in @flights {
    interference_with(other.signal, before.without(at))
      == other.interference
        - share(flight.signal.power_at(other.signal.to), other.signal.bearable_mw)
  } by {
    sum_without(
      before,
      at,
      signal => share(signal.power_at(other.signal.to), other.signal.bearable_mw),
    )
  }

  spec others = @flights
  for done, edit other in @flights {
    invariant has_changed(@flights, others, done, flight.signal, -1)

    other.change_interference(-flight.signal.harm_to(other.signal))
  }

  prove identical(@signals(), before.without(at))
  if flight.signal.bearable_mw < 0.0 { return :too_weak }
  if flight.culprits.is_empty() { :decoded } else { :collided(flight.culprits) }
}

fn Flight.is_drowned(self) -> Bool { @interference > whole and not (@signal.bearable_mw < 0.0) }

data Interferer { origin: Origin, harm: Share }

// Blames the strongest interferers until they add up to the damage, and any other that's as strong
// as one of those or would have been enough alone. That leaves out the faint ones that just
// happened to be in the air. The strongest come first.
fn Medium.culprits(self, victim: Int) -> List<Interferer> {
  claim not result.is_empty()

  // Those under this add up to less than the excess, so the rest are enough without them.
  flight = @flights[victim]
  faint = (flight.interference - whole) / @flights.size
  var suspects = List<Interferer>()
  for i, other in @flights {
    harm = other.signal.harm_to(flight.signal)
    if i != victim and harm >= faint {
      suspects.push(Interferer { origin: other.signal.origin, harm })
    }
  }

  // All that are enough alone do the same harm, so they tie.
  suspects.sort_by(suspect => -suspect.harm)
  var count = 1, blamed: Int = suspects[0].harm
  while count < suspects.size
      and (blamed <= whole or suspects[count].harm == suspects[count - 1].harm) {
    blamed += suspects[count].harm
    count += 1
  }

  suspects.truncate(count)
  suspects
}

// Whether the first flights have had a signal's harm added or taken away, and nothing else is new.
spec fn has_changed(
  flights: [Flight],
  before: [Flight],
  count: Int,
  signal: Signal,
  sign: Int,
) -> Bool {
  flights.size == before.size and every i, flight in flights {
    harm = share(signal.power_at(flight.signal.to), flight.signal.bearable_mw)
    identical(flight.signal, before[i].signal)
      and flight.culprits == before[i].culprits
      and flight.interference == before[i].interference + if i < count { sign * harm } else { 0 }
  }
}
