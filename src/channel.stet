// The shared channel. It carries exchanges, and knows which stations sense it as busy. Here they
// begin, and advance.stet takes them through their stages. Times are in microseconds.
part advance, proofs/channel

import ./choice
import ./exchange { Exchange, Frame, Kind, Timing }
import ./links { greatest_sum_mw, least_sum_mw, milliwatts }
import ./medium { Medium, Origin, Reception, Signal }
import ./ongoing { Ongoing }
import ./powers { Powers, Threshold, is_sent_by, received_mw }
import ./reservations { Reservations }
import ./scenario { Rate, RtsBytes, Scenario }

pub type Channel {
  pub readonly powers: Powers,
  timing: Timing,
  rts_bytes: List<RtsBytes?>,  // by sender
  noise_mw: F64,
  pub readonly now: Int = 0,
  medium: Medium,
  ongoing: List<Ongoing> = [],
  reservations: Reservations,
}
  claim @medium.busy_mw <= @powers.sense_mw
  claim @reservations.cts_until.size == @station_count()
  claim every each in @ongoing {
    each.is_in_order() and @has_station(each.exchange.frame.sender)
  }

  // No exchange begins during one whose frame its sender heard, except in the same microsecond.
  claim every first in @ongoing, second in @ongoing {
    if first.exchange.start < second.exchange.start {
      not @hears(second.exchange.frame.sender, first.exchange)
    }
  }

  // Nor does one begin once data that its sender's own CTS cleared is under way.
  claim every first in @ongoing, second in @ongoing {
    if first.exchange.frame.kind is :cleared(_) and first.exchange.start < second.exchange.start {
      second.exchange.frame.sender != first.exchange.frame.receiver
    }
  }

  // A station has one exchange at a time.
  claim every i, first in @ongoing, j, second in @ongoing {
    if i != j { first.exchange.frame.sender != second.exchange.frame.sender }
  }

  // `exchange_until` holds a station back for every exchange that it knows of, and nothing else.
  claim every station, until in @reservations.exchange_until, each in @ongoing {
    if @knows_of(station, each.exchange) { each.exchange.end <= until }
  }
  claim every station, until in @reservations.exchange_until {
    until <= @now or any each in @ongoing {
      each.exchange.end == until and @knows_of(station, each.exchange)
    }
  }

  // The medium has one signal for each exchange that's in the air, and no others.
  claim every each in @ongoing {
    if each.is_in_air() {
      any signal in @medium.signals() { signal.origin == each.exchange.origin() }
    }
  }
  claim every signal in @medium.signals() {
    any each in @ongoing {
      each.is_in_air() and @is_signal_of(signal, each.exchange, each.stage is :answering)
    }
  }
  claim every i, first in @medium.signals(), j, second in @medium.signals() {
    if i != j { first.origin != second.origin }
  }

  claim every method {
    identical(@powers.links, old @powers.links)
      and @powers.sense_mw == old @powers.sense_mw
      and @medium.busy_mw == old @medium.busy_mw
      and @rts_bytes == old @rts_bytes
  }

// A station senses a busy channel if it knows of an exchange that isn't over, if it's under a CTS's
// reservation, or if all the signals in the air add up to the sensing level.
pub spec fn Channel.senses_busy(self, station: Int) -> Bool {
  (any each in @ongoing { @knows_of(station, each.exchange) })
    or @is_under_cts(station)
    or @medium.reaches_limit(station)
}

spec fn Channel.is_under_cts(self, station: Int) -> Bool {
  @reservations.cts_until.get(station) is some(until) and @now < until
}

// Whether this exchange's CTS begins now, and a third station hears it and isn't sending.
spec fn Channel.reserves(self, each: Ongoing, station: Int) -> Bool {
  frame = each.exchange.frame
  frame.kind is :rts
    and each.stage is :answering
    and each.exchange.answer_start == @now
    and station != frame.sender
    and station != frame.receiver
    and received_mw(@powers.links, frame.receiver, station, @now) >= @powers.sense_mw
    and not @is_sending(station)
}

spec fn Channel.is_sending(self, station: Int) -> Bool {
  any each in @ongoing {
    (each.stage is :sending and each.exchange.frame.sender == station)
      or (each.stage is :answering and each.exchange.frame.receiver == station)
  }
}

// Whether each station's reservation is the longest of the one it had and those that begin now.
spec fn Channel.has_reservations(self, before: [Int]) -> Bool {
  @reservations.cts_until.size == before.size and every station, until in @reservations.cts_until {
    until >= before[station]
      and (every each in @ongoing {
        if @reserves(each, station) { until >= each.exchange.attempt_end }
      })
      and (until == before[station] or any each in @ongoing {
        @reserves(each, station) and until == each.exchange.attempt_end
      })
  }
}

// When it decides whether to answer an RTS, other stations' RTSs that have ended don't count.
spec fn Channel.must_not_answer(self, station: Int) -> Bool {
  (any each in @ongoing {
    is_ignored = each.exchange.frame.kind is :rts
      and each.exchange.frame.sender != station
      and each.exchange.frame_end <= @now
    @now < each.exchange.end and @knows_of(station, each.exchange) and not is_ignored
  })
    or @is_under_cts(station)
    or @medium.reaches_limit(station)
}

// It knows of an exchange if it sent the frame, heard it, or cleared or decoded it as its receiver.
spec fn Channel.knows_of(self, station: Int, exchange: Exchange) -> Bool {
  station == exchange.frame.sender
    or @hears(station, exchange)
    or (station == exchange.frame.receiver and exchange.frame.kind is :cleared(_))
    or (station == exchange.frame.receiver and exchange.frame_reception is some(:decoded))
}

spec fn Channel.hears(self, station: Int, exchange: Exchange) -> Bool {
  received_mw(@powers.links, exchange.frame.sender, station, exchange.start) >= @powers.sense_mw
}

// Whether a signal is this exchange's frame, or else its answer, at every station.
spec fn Channel.is_signal_of(self, signal: Signal, exchange: Exchange, is_answer: Bool) -> Bool {
  from = if is_answer { exchange.frame.receiver } else { exchange.frame.sender }
  start = if is_answer { exchange.answer_start } else { exchange.start }
  to = if is_answer { exchange.frame.sender } else { exchange.frame.receiver }
  signal.origin == exchange.origin()
    and signal.to == to
    and is_sent_by(@powers.links, signal.power_mw, from, start)
}

pub spec fn Channel.protects(self, sender: Int, bytes: Int) -> Bool {
  0 <= sender < @rts_bytes.size and @rts_bytes[sender] is some(most) and bytes > most
}

// Protected data goes only after its own CTS arrived, and just when it's due.
pub spec fn Channel.allows(self, frame: Frame) -> Bool {
  match frame.kind {
    :plain => not @protects(frame.sender, frame.bytes)
    :rts => true
    :cleared(handshake) => handshake.sender == frame.sender and handshake.end == @now
  }
}

pub spec fn Channel.station_count(self) -> Int { @powers.links.station_count }
pub spec fn Channel.has_station(self, station: Int) -> Bool { 0 <= station < @station_count() }

pub spec fn Channel.has_exchange(self, sender: Int) -> Bool {
  any each in @ongoing { each.exchange.frame.sender == sender }
}

// Whether every exchange is at the stage that it has at this time, and no reservation has run out.
pub spec fn Channel.is_current(self, time: Int) -> Bool {
  (every each in @ongoing { each.is_current(time) })
    and every until in @reservations.cts_until { until <= @now or time < until }
}

pub spec fn Channel.has_no_change_before(self, time: Int) -> Bool {
  (every each in @ongoing { time <= each.stage_end() })
    and every until in @reservations.cts_until { until <= @now or time <= until }
}

pub fn Channel.new(scenario: Scenario) -> Channel {
  claim result.now == 0
    and result.is_current(0)
    and result.station_count() == scenario.stations.size
  claim result.powers.sense_mw == milliwatts(scenario.radio.sense_dbm)
  claim result.medium.busy_mw == min(result.powers.sense_mw, least_sum_mw(scenario.radio.sense_dbm))
  claim every i, station in scenario.stations, bytes: Int {
    result.protects(i, bytes)
      == ((station.rts_bytes else scenario.access.rts_bytes) is some(most) and bytes > most)
  }

  claim every station: Int {
    not result.senses_busy(station) and not result.has_exchange(station)
  }

  // A sum counts to nine places of a dB, so its limit is usually just under `sense_dbm`. But if
  // that has more places, rounding can put the limit above it. Taking the lesser sees to it that
  // one signal that's heard always makes the channel busy.
  powers = Powers(scenario)
  busy_mw: Threshold = min(powers.sense_mw, least_sum_mw(scenario.radio.sense_dbm))
  Channel {
    powers,
    timing: Timing { access: scenario.access, control_rate: scenario.rates[0] },
    rts_bytes: scenario.stations.map(station => station.rts_bytes else scenario.access.rts_bytes),
    noise_mw: milliwatts(scenario.radio.noise_dbm),
    medium: Medium(scenario.stations.size, busy_mw),
    reservations: Reservations(scenario.stations.size),
  }
}

// What an attempt to send this payload begins with.
pub fn Channel.first_kind(self, sender: Int, bytes: Int) -> Kind {
  claim result == if @protects(sender, bytes) { :rts } else { :plain }

  if @rts_bytes[sender] is some(most) and bytes > most { :rts } else { :plain }
}

pub fn Channel.is_busy(self, station: Int) -> Bool {
  proved require @is_current(@now)
  claim @has_station(station) and result == @senses_busy(station)

  // One signal that's loud enough is never lost in the sum.
  claim every signal in @medium.signals() {
    if signal.power_at(station) >= @powers.sense_mw { result }
  }

  @reservations.holds(station, @now) or @medium.is_busy(station)
}

pub fn Channel.next_change(self) -> Int? {
  claim (result is none)
    == (@ongoing.is_empty() and every until in @reservations.cts_until { until <= @now })
  claim if result is some(time) { @has_no_change_before(time) }
  claim if result is some(time) {
    @reservations.cts_until.has(time) or any each in @ongoing { time == each.stage_end() }
  }

  // Nothing begins or ends before then.
  claim if @is_current(@now) and result is some(next) {
    next > @now and every time in @now..next { @is_current(time) }
  }

  stage_end = @ongoing.min_by(each => each.stage_end())?.stage_end()
  cts_end = @reservations.next_cts_end(@now) else return stage_end
  min(stage_end else cts_end, cts_end)
}

// Starts all the RTSs and data of this microsecond. They go together, since none of their senders
// can sense the others in time.
pub fn Channel.send(edit self, frames: [Frame]) {
  // A station never starts an RTS or data while it senses a busy channel.
  proved require every frame in frames {
    @has_station(frame.sender) and not @senses_busy(frame.sender)
  }

  proved require every frame in frames { @allows(frame) }
  proved require every i in 0..frames.size, j in 0..i { frames[j].sender != frames[i].sender }
  proved require @is_current(@now)
  claim @now == old @now and @is_current(@now) and @has_added(old self, frames)
  claim @reservations.cts_until == old @reservations.cts_until
  claim every station: Int {
    @has_exchange(station)
      == ((old self).has_exchange(station) or any frame in frames { frame.sender == station })
  }

  // More signals never make the channel idle.
  claim every station in 0..@station_count() {
    if (old self).senses_busy(station) { @senses_busy(station) }
  }

  for at, frame in frames {
    invariant @has_added(old self, frames[..at])

    @begin_frame(frame)
  }
}

fn Channel.begin_frame(edit self, frame: Frame) {
  proved require @has_station(frame.sender) and not @has_exchange(frame.sender)
  proved require every each in @ongoing {
    each.exchange.start == @now
      or (each.exchange.start < @now and not @knows_of(frame.sender, each.exchange))
  }

  claim @now == old @now and @ongoing.size == old @ongoing.size + 1
  claim @reservations.cts_until == old @reservations.cts_until
  claim identical(@ongoing[..old @ongoing.size], old @ongoing)
  claim @ongoing.last() is some(added)
    and identical(added.exchange.frame, frame)
    and added.is_current(@now)
    and added.exchange.start == @now
  claim every station in 0..@station_count() {
    if (old self).senses_busy(station) { @senses_busy(station) }
  }

  exchange = @timing.plan(frame, @now)
  rate = if frame.kind is :rts { @timing.control_rate } else { frame.rate }
  signal = @signal(exchange.origin(), frame.sender, frame.receiver, rate)
  @reservations.hold_listeners(@powers, signal.power_mw, exchange.end)
  if frame.kind is :cleared(_) {
    @reservations.hold_for_exchange(frame.receiver, exchange.end)
  }

  @medium.begin(signal)
  @ongoing.push(Ongoing { exchange })
}

fn Channel.signal(edit self, origin: Origin, from: Int, to: Int, rate: Rate) -> Signal {
  claim result.origin == origin
    and result.to == to
    and is_sent_by(@powers.links, result.power_mw, from, @now)

  level_dbm = @powers.links.level(from, to, @now)
  bearable_mw = greatest_sum_mw(level_dbm, rate.min_snr_db) - @noise_mw
  Signal { origin, to, power_mw: @powers.reach(from, @now), bearable_mw }
}
