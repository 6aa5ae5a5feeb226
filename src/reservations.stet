// How long each station has to keep quiet for, even if it senses no signal. A reservation can be
// made longer, but never shorter. Times are in microseconds.
import ./medium { Power }
import ./powers { Powers }

pub type Reservations {
  // For each station, the end of the last exchange that it knows of. It keeps quiet until then,
  // even if it can't hear the answer.
  pub readonly exchange_until: List<Int>,

  // For each station, the end of the last reservation that a CTS has put on it. That outlasts the
  // CTS's own exchange, and holds even if no data follows.
  pub readonly cts_until: List<Int>,
  last_cts_until: Int = 0,  // After this, there's no need to look at that list.
}
  claim @exchange_until.size == @cts_until.size
  claim every until in @cts_until { until <= @last_cts_until }

pub fn Reservations.new(stations: Size) -> Reservations {
  Reservations { exchange_until: List.filled(stations, 0), cts_until: List.filled(stations, 0) }
}

pub fn Reservations.holds(self, station: Int, now: Int) -> Bool {
  @exchange_until[station] > now or @is_under_cts(station, now)
}

pub fn Reservations.is_under_cts(self, station: Int, now: Int) -> Bool {
  @last_cts_until > now and @cts_until[station] > now
}

// When the next of the CTSs' reservations runs out.
pub fn Reservations.next_cts_end(self, now: Int) -> Int? {
  claim (result is none) == every until in @cts_until { until <= now }
  claim if result is some(end) {
    end > now and @cts_until.has(end) and every until in @cts_until { until <= now or end <= until }
  }

  if @last_cts_until <= now { return none }
  var next: Int? = none
  for until in @cts_until {
    if until > now { next = min(next else until, until) }
  }

  next
}

pub fn Reservations.hold_for_exchange(edit self, station: Int, end: Int) {
  @exchange_until[station] = max(@exchange_until[station], end)
}

// Holds every station that hears an exchange's frame, given the frame's power at each.
pub fn Reservations.hold_listeners(edit self, powers: Powers, power_mw: [Power], end: Int) {
  proved require power_mw.size == @exchange_until.size
  claim @cts_until == old @cts_until
  claim every station, until in @exchange_until {
    was = (old @exchange_until)[station]
    until == if power_mw[station] >= powers.sense_mw { max(was, end) } else { was }
  }

  for station, edit until in @exchange_until {
    if powers.is_heard(power_mw[station]) { until = max(until, end) }
  }
}

pub fn Reservations.hold_for_cts(edit self, station: Int, end: Int) {
  @cts_until[station] = max(@cts_until[station], end)
  @last_cts_until = max(@last_cts_until, end)
}
