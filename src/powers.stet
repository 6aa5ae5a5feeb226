// What each station receives from the others, in milliwatts, and whether it hears them. Working
// that out is slow, so each station's powers are kept for as long as their fades last.
import ./links { Links, milliwatts }
import ./medium { Power }
import ./scenario { Scenario }

pub type Threshold = F64 where it > 0.0

// The power at each station of a transmission that began in this fading period.
data Reach { period: Int, power_mw: Frozen<List<Power>> }

pub type Powers {
  pub readonly links: Links,
  pub readonly sense_mw: Threshold,  // the least signal that's heard
  reaches: List<Reach?>,             // for each station, that of its last signal
}
  // What's kept is never out of date.
  claim every from, known in @reaches {
    if known is some(reach) { is_reach(@links, reach.power_mw, from, reach.period) }
  }

// The power at a station of a transmission that began at `start`.
pub spec fn received_mw(links: Links, from: Int, station: Int, start: Int) -> F64 {
  received_in(links, from, station, links.period(start))
}

// Whether these are that transmission's powers at all the stations.
pub spec fn is_sent_by(links: Links, power_mw: [Power], from: Int, start: Int) -> Bool {
  is_reach(links, power_mw, from, links.period(start))
}

spec fn received_in(links: Links, from: Int, station: Int, period: Int) -> F64 {
  opaque
  if station == from { return F64.infinity() }
  milliwatts(links.level_in(from, station, period))
}

spec fn is_reach(links: Links, power_mw: [Power], from: Int, period: Int) -> Bool {
  power_mw.size == links.station_count
    and every station, power in power_mw { power == received_in(links, from, station, period) }
}

pub fn Powers.new(scenario: Scenario) -> Powers {
  claim result.links.station_count == scenario.stations.size
  claim result.sense_mw == milliwatts(scenario.radio.sense_dbm)

  Powers {
    links: Links(scenario),
    sense_mw: milliwatts(scenario.radio.sense_dbm),
    reaches: List.filled(scenario.stations.size, none),
  }
}

// The power at each station of a transmission that begins now.
pub fn Powers.reach(edit self, from: Int, now: Int) -> Frozen<List<Power>> {
  claim is_sent_by(@links, result, from, now)

  period = @links.period(now)
  if @reaches[from]?.period != period {
    power_mw: List<Power> =
      List.filled_by(@links.station_count, station => faded_power(@links, from, station, period))
    @reaches[from] = Reach { period, power_mw: Frozen.of(power_mw) }
  }

  reach = @reaches[from] else panic("it was just worked out")
  reach.power_mw
}

// Whether a signal is enough, by itself, to make the channel busy.
pub fn Powers.is_heard(self, power: Power) -> Bool { power >= @sense_mw }

// Whether a station hears a transmission that began at `start`.
pub inline fn Powers.hears(self, station: Int, from: Int, start: Int) -> Bool {
  claim result == (received_mw(@links, from, station, start) >= @sense_mw)

  period = @links.period(start)
  if @reaches[from] is some(reach) and reach.period == period {
    return @is_heard(reach.power_mw[station])
  }

  @is_heard(faded_power(@links, from, station, period))
}

inline fn faded_power(links: Links, from: Int, station: Int, period: Int) -> Power {
  claim result == received_in(links, from, station, period)

  if station == from { F64.infinity() } else { milliwatts(links.level_in(from, station, period)) }
}
