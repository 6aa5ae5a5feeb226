// The signals that are in the air, and what they do to each other.

// The attempt that a signal belongs to: who sent its first frame, and when.
pub data Origin { station: Int, start: Int }

pub type Power = F64 where it >= 0.0

pub data Signal {
  origin: Origin,
  to: Int,

  // The power at each station. It's infinite at the one that's sending, which therefore senses a
  // busy channel and can't receive.
  power_mw: List<Power>,

  // The most interference that it survives. This is negative if the noise alone is too much.
  bearable_mw: F64,
}

pub type Reception = decoded | too_weak | collided(List<Origin>)

// The power of some signals at a station, added up in order. It can leave out the one at `skipped`.
pub spec fn total_power(signals: [Signal], station: Int, skipped: Int) -> F64 {
  claim result >= 0.0
  claim every i, signal in signals {
    if i != skipped { signal.power_at(station) <= result }
  }

  last = signals.last() else return 0.0
  earlier = total_power(signals[..signals.size - 1], station, skipped)
  if skipped == signals.size - 1 { earlier } else { earlier + last.power_at(station) }
}

pub spec fn Signal.power_at(self, station: Int) -> F64 { @power_mw.get(station) else 0.0 }

// Whether a signal is far enough above the noise and the sum of all the others.
spec fn is_clear(signals: [Signal], at: Int) -> Bool {
  signals.get(at) is some(signal) and not (signal.bearable_mw < total_power(signals, signal.to, at))
}

type Flight { signal: Signal, culprits: List<Origin> = [] }

spec fn Flight.is_intact(self) -> Bool { @culprits.is_empty() and not (@signal.bearable_mw < 0.0) }

pub type Medium {
  flights: List<Flight> = [],
  is_judged: Bool = true,  // false from when a signal begins until its harm has been worked out
}
  // A signal is only intact while it's clear of everything that overlaps it.
  claim if @is_judged {
    every i, flight in @flights {
      if flight.is_intact() { is_clear(@signals(), i) }
    }
  }

pub spec fn Medium.signals(self) -> [Signal] { @flights.map(flight => flight.signal) }

pub fn Medium.new() -> Medium {
  claim result.signals().is_empty()

  Medium {}
}

pub fn Medium.energy_at(self, station: Int) -> F64 {
  claim result == total_power(@signals(), station, -1)

  var total = 0.0
  for at, flight in @flights {
    invariant total == total_power(@signals()[..at], station, -1)

    total += flight.signal.power_mw[station]
  }

  total
}

pub fn Medium.begin(edit self, take signal: Signal) {
  claim identical(@signals(), (old self).signals() + [old signal])
  claim identical(@flights, old @flights + [Flight { signal: old signal }])

  // It never lowers what a station senses.
  claim every station: Int {
    total_power((old self).signals(), station, -1) <= total_power(@signals(), station, -1)
  }

  @flights.push(Flight { signal })
  @is_judged = false
}

// Interference only rises when a signal begins, so that's when each one is checked. One bad moment
// spoils a whole frame. Call this once all of a microsecond's signals have begun, or the blame
// would depend on their order.
pub fn Medium.judge(edit self) {
  claim @is_judged and identical(@signals(), (old self).signals())

  // It spoils exactly the signals that aren't clear, and a spoiled one never recovers.
  claim every i, flight in @flights {
    flight.is_intact() == ((old @flights)[i].is_intact() and is_clear(@signals(), i))
  }

  if @is_judged { return }
  for victim in 0..@flights.size {
    invariant not @is_judged and identical(@signals(), (old self).signals())
    invariant every i, flight in @flights {
      flight.is_intact()
        == ((old @flights)[i].is_intact() and (i >= victim or is_clear(@signals(), i)))
    }

    if @is_drowned(victim) {
      culprits = @culprits(victim)
      @flights[victim].blame(culprits)
    }
  }

  @is_judged = true
}

fn Flight.blame(edit self, culprits: [Origin]) {
  claim identical(@signal, old @signal)
  claim @culprits.is_empty() == ((old @culprits).is_empty() and culprits.is_empty())

  for culprit in culprits { @culprits.push_unique(culprit) }
}

pub fn Medium.finish(edit self, origin: Origin) -> Reception {
  spec before = (old self).signals()
  spec place = before.find_where(signal => signal.origin == origin)
  claim place is some(at) and identical(@signals(), before.without(at))

  // It's decoded exactly if it has been clear all along.
  claim if place is some(at) {
    (result is :decoded) == ((old @flights)[at].is_intact() and is_clear(before, at))
  }

  // No other signal is spoiled by its end, or recovers.
  claim if place is some(at) {
    every i, flight in @flights {
      was_at = if i < at { i } else { i + 1 }
      flight.is_intact() == ((old @flights)[was_at].is_intact() and is_clear(before, was_at))
    }
  }

  @judge()
  at = @flights.find_where(flight => flight.signal.origin == origin)
    else panic("it isn't in the air")
  flight = @flights.remove(at)
  prove identical(@signals(), before.without(at))
  prove every i, other in @signals() {
    total_power(@signals(), other.to, i)
      <= total_power(before, other.to, if i < at { i } else { i + 1 })
  } by {
    falls_without(before, at, other.to, i)
  }

  if flight.signal.bearable_mw < 0.0 { return :too_weak }
  if flight.culprits.is_empty() { :decoded } else { :collided(flight.culprits) }
}

fn Medium.is_drowned(self, victim: Int) -> Bool {
  claim result == (0.0 <= @flights[victim].signal.bearable_mw and not is_clear(@signals(), victim))

  signal = @flights[victim].signal
  var interference = 0.0
  for i, other in @flights {
    invariant interference == total_power(@signals()[..i], signal.to, victim)

    if i != victim { interference += other.signal.power_mw[signal.to] }
  }

  0.0 <= signal.bearable_mw < interference
}

// Blames the strongest interferers until they add up to the damage, and any other that's as strong
// as one of those or would have been enough alone. That leaves out the faint ones that just
// happened to be in the air.
fn Medium.culprits(self, victim: Int) -> List<Origin> {
  claim if @flights.size > 1 and 0.0 <= @flights[victim].signal.bearable_mw {
    not result.is_empty()
  }

  signal = @flights[victim].signal
  var others = List<(F64, Origin)>()
  for i, other in @flights {
    invariant others.size == i - Int(victim < i)

    if i != victim {
      others.push((other.signal.power_mw[signal.to], other.signal.origin))
    }
  }

  others.sort_by(other => -other.0)
  var culprits = List<Origin>(), blamed = 0.0, weakest = F64.infinity()
  for (power, origin) in others {
    if blamed > signal.bearable_mw and power <= signal.bearable_mw and power < weakest { break }
    culprits.push(origin)
    blamed += power
    weakest = power
  }

  culprits
}

// Rounding never makes the interference rise when a signal ends.
proof fn falls_without(signals: [Signal], gone: Int, station: Int, skipped: Int) {
  require 0 <= gone < signals.size
  claim total_power(signals.without(gone), station, skipped)
    <= total_power(signals, station, if skipped < gone { skipped } else { skipped + 1 })

  earlier = signals[..signals.size - 1]
  if gone < earlier.size {
    falls_without(earlier, gone, station, skipped)
    adding_keeps_order(
      total_power(earlier.without(gone), station, skipped),
      total_power(earlier, station, if skipped < gone { skipped } else { skipped + 1 }),
      signals[earlier.size].power_at(station),
    )
  } else {
    prove identical(signals.without(gone), earlier)
    if skipped >= gone { skips_nothing(earlier, station, skipped) }
  }
}

proof fn skips_nothing(signals: [Signal], station: Int, skipped: Int) {
  require skipped >= signals.size
  claim total_power(signals, station, skipped) == total_power(signals, station, skipped + 1)
}

proof fn adding_keeps_order(less: F64, more: F64, power: F64) {
  require 0.0 <= less <= more and power >= 0.0
  claim less + power <= more + power
}
